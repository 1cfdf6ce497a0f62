import ./phrases { Phrasebook }

const scene = "@a @b +c "

// Follows the line in one lane, knowing only `scene`, and returns the lane once it's past them all.
fn followed(line: Str, number: Size) -> Lane {
  text = "{line}\n{" ".repeat(pattern_bytes)}"
  var book = Phrasebook.new(), guesses = Guesses.new()
  reading = book.read("{scene}\n{" ".repeat(pattern_bytes)}", 2) else panic("it's valid")
  guesses.remember(text, reading.found, book.phrases[reading.found])

  var lanes = Lanes.new(), output = List.filled(text.size, u32(7))
  for other in 0..lane_count {
    if other == number { continue }
    lanes.set(other, Lane { at: line.size, written: line.size })
    lanes.retire(other)
  }

  // A lane may be stuck at first, since its team starts in the middle of a step.
  for _ in 0..2 {
    if lanes.get(number).at > 0 { break }
    expect lanes.follow(guesses, book.patterns, text, edit output) == u64(1) << number
  }

  expect output[..lanes.get(number).written].all(id => id == reading.found)
  lanes.get(number)
}

test "a lane stops where the text differs from its guess" {
  ending = each("", "@a @b +cc ", "@a @x +c ", "@z ", " @a @b +c ")
  expect followed(scene.repeat(3) + ending, each(0, 7, 12, 23))
    == Lane { at: 3 * scene.size, written: 3, passage_count: 6, event_count: 9 }
}

test "a lane passes a phrase that has another separator after it" {
  expect followed("{scene}@a @b +c{each("", "\r", "\t@a")}", each(0, 12, 23))
    == Lane { at: 2 * scene.size - 1, written: 2, passage_count: 4, event_count: 6 }
}

test "a long line's counts don't overflow" {
  lane = followed(scene.repeat(30_000), 3)
  expect lane.event_count == 90_000 and lane.passage_count == 60_000
}
