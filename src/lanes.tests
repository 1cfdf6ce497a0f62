import ./phrases { Phrasebook }

const scene = "@a @b +c "

// Follows the text in one lane, knowing only `scene`. Returns the lane as it was at each stop.
fn stops(line: Str, number: Int) -> List<Lane> {
  text = "{line}\n{" ".repeat(pattern_bytes)}"
  var book = Phrasebook.new(), guesses = Guesses.new()
  reading = book.read("{scene}\n{" ".repeat(pattern_bytes)}", 2) else panic("it's valid")
  guesses.remember(text, 0, reading.found, book.phrases[reading.found])

  var lanes = Lanes { live: u64(1) << number }, seen = List<Lane>()
  var output = List.filled(text.size, u32(7))
  lanes.all[number].guess = guesses.at(text, 0)
  while text[lanes.all[number].at..].starts_with(scene) {
    expect lanes.follow(guesses, book.patterns, text, edit output) == lanes.live
    seen.push(lanes.all[number])
    lanes.all[number].passed = 0
  }

  expect output.count(id => id == reading.found) == lanes.all[number].written
  seen
}

test "a lane stops where the text differs from its guess" {
  ending = each("", "@a @b +c", "@a @b +cc ", "@a @x +c ", "@z ", " @a @b +c ")
  [lane] = stops(scene.repeat(3) + ending, each(0, 7, 15)) else panic("one stop")
  expect lane.at == 3 * scene.size and lane.written == 3
  expect event_count_of(lane.passed) == 9 and passage_count_of(lane.passed) == 6
}

test "a long line's counts are collected before they overflow" {
  seen = stops(scene.repeat(30_000), 3)
  expect seen.sum(lane => event_count_of(lane.passed)) == 90_000
  expect seen.sum(lane => passage_count_of(lane.passed)) == 60_000
}
