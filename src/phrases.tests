// Cuts a line of events into phrases, and returns the words of each.
fn Phrasebook.cut(edit self, line: Str) -> List<Text> {
  text = "{line}\n{" ".repeat(pattern_bytes)}"
  var at = 0, pieces = List<Text>()
  while at < line.size {
    rest = text.bytes[at..]
    reading = @read(rest, rest.find_in_or_end(separators)) else return pieces + ["invalid"]
    phrase = @phrases[reading.found]
    words = @contents.events_of(reading.found).map(event => @vocabulary.word(event).utf8_lossy())
    expect phrase.passage_count == words.count(word => word.starts_with("@"))
    pieces.push(words.join(" "))
    @credit(reading.found, 1)
    at += phrase.size
  }

  pieces
}

test "phrases shrink to the words that keep coming together" {
  var book = Phrasebook.new()
  for _ in 0..30 {
    for line in ["@a @b +c @d @e", "@a @b +c @f", "@a @b +c @g +c"] { _ = book.cut(line) }
  }

  expect book.cut("@a @b +c @g +c") == ["@a @b +c", "@g +c"]
}

test "a rare exception doesn't break up a phrase" {
  var book = Phrasebook.new()
  for round in 1..=1000 {
    expect book.cut("@a @b +c") == ["@a @b +c"]
    if round % 20 == 0 { expect book.cut("@a @bb") == ["@a", "@bb"] }
  }
}

test "a check is a phrase by itself" {
  var book = Phrasebook.new()
  expect book.cut("@a +b !c !d @e @f") == ["@a +b", "!c", "!d", "@e @f"]
  expect book.cut("@g +h =c =d @i") == ["@g +h", "=c", "=d", "@i"]
}

test "an invalid word is never learned" {
  var book = Phrasebook.new()
  line = "@a {each("b", "@", "@b\u{0}")} @c"
  for _ in 0..2 { expect book.cut(line) == ["@a", "invalid"] }
}

test "the phrases spell the line, whatever came before" (lines: List<List<u8>>) {
  var book = Phrasebook.new()
  sizes = [1, 2, 3, 29, 30, 31, 58, 59, 60, 61, 62, 63, 64, 200]
  for picks in lines + lines {
    line = picks
      .map(pick => "{["@", "+", "!", "="][pick / 14 % 4]}{"x".repeat(sizes[pick % 14])}")
      .join(" ")
    expect book.cut(line).join(" ") == line
  }
}
