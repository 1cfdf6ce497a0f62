fn words_of(batch: Batch) -> List<Text> {
  List.filled_by(batch.pages.size, id => batch.vocabulary.word(u32(id)).utf8_lossy())
}

test "each event has a bit for every line that has it" {
  batch = parse("r1 @hall +key @hall\n\n# a comment\nr2 @hall @key\nr3\n", 0)
  expect words_of(batch) == ["@hall", "+key", "@key"]
  expect batch.pages.map(page => page[0]) == [0b1001, 0b0001, 0b1000]
  expect batch.playthrough_count == 3 and batch.broken.is_empty()
}

test "a broken playthrough is kept in order" {
  batch = parse("r1 @hall\nr2 +key @hall !stuck @hall", 2)
  expect batch.broken
    == [Playthrough { id: "r2", line: 1026, passage_count: 2, events: [1, 0, 2, 0] }]
}

test "tabs, extra spaces, CR LF and a byte-order mark are all accepted" {
  batch = parse("\u{feff}  r1\t@café  \t!stuck \r\n \r\nr2\r\n", 0)
  expect words_of(batch) == ["@café", "!stuck"]
  expect batch.playthrough_count == 2 and batch.broken[0].id == "r1"
}

test "a bad line is refused, with its number and the word at fault" {
  expect parse("r1 @a\n@a +b", 0) fails InvalidLine { line: 2, problem: :missing_id, word: "@a" }
  expect parse("r1 @a b", 1) fails InvalidLine { line: 513, problem: :unknown_event, word: "b" }
  expect parse("r1 @a !", 0) fails InvalidLine { line: 1, problem: :missing_name, word: "!" }
  expect parse("r1 @a\u{1b}[2J", 0) fails InvalidLine { problem: :unprintable, .. }
  expect parse("r1 @a @a\u{0}", 0) fails InvalidLine { problem: :unprintable, .. }
  expect parse("r\u{0} @a", 0) fails InvalidLine { problem: :unprintable, .. }
  expect parse(concat(["r1 @", [0xff]]), 0) fails InvalidLine { problem: :unprintable, .. }
}
