import random
import ./syntax { InvalidLine }

// Returns each playthrough's line, its counts of passages and events, and its words.
fn Parser.describe(edit self, chunk: [u8]) -> List<Text> {
  line_count = @parse(concat([chunk, "\n", "@a ".repeat(padding)[..padding]]))
  expect line_count == chunk.count(byte => byte == '\n') + 1
  @drafts.map(draft => {
    words = @words_of(draft.start, draft.end)
    up_to_checks = if draft.has_checks() {
      @words_of(draft.start, draft.checks_end).size
    } else {
      0
    }

    expect up_to_checks == (words.find_last_where(word => word[0] is '!' | '=') else -1) + 1
    expect (draft.has_checks() and @is_broken(draft)) == words.any(word => word.starts_with("!"))

    id = chunk[draft.id_start..draft.id_end].utf8_lossy()
    "{draft.line + 1} {draft.passage_count} {draft.event_count} {([id] + words).join(" ")}"
  })
}

fn Parser.words_of(self, start: Size, end: Size) -> List<Text> {
  events = @output[start..end].flat_map(id => @book.contents.events_of(id).list())
  events.map(event => @book.vocabulary.word(event).utf8_lossy())
}

fn parsed(chunk: [u8]) -> List<Text> {
  var parser = Parser.new()
  parser.describe(chunk)
}

fn plainly_parsed(chunk: Str) -> List<Text> {
  var runs = List<Text>()
  for index, line in chunk.split('\n').list() {
    words = line.words().list()
    if words.is_empty() or words[0].starts_with("#") { continue }
    passage_count = words.count(word => word.starts_with("@"))
    runs.push("{index + 1} {passage_count} {words.size - 1} {words.join(" ")}")
  }

  runs
}

test "playthroughs are kept in order, without blank lines and comments" {
  expect parsed("r1 @hall +key @hall\n\n# a comment\nr2 +key @key !stuck @hall\nr3 +key")
    == ["1 2 3 r1 @hall +key @hall", "4 2 4 r2 +key @key !stuck @hall", "5 0 1 r3 +key"]
}

test "tabs, extra spaces and CR LF are all accepted" {
  expect parsed("  r1\t@café  \t!stuck \r\n \r\nré +a\r\n")
    == ["1 1 2 r1 @café !stuck", "3 0 1 ré +a"]
}

test "an id may begin with a tilde" { expect parsed("~r +a") == ["1 0 1 ~r +a"] }

test "a bad line is refused, with its number and the word at fault" {
  expect parsed("r1 @a\n@a +b") fails InvalidLine { line: 2, problem: :missing_id, word: "@a" }
  expect parsed("r1 @a\nré\r") fails InvalidLine { line: 2, problem: :no_events, word: "ré" }
  expect parsed("r1 @a b") fails InvalidLine { line: 1, problem: :unknown_event, word: "b" }
  expect parsed("# a\nr1 #b") fails InvalidLine { line: 2, problem: :unknown_event, word: "#b" }
  expect parsed("r1 @a !") fails InvalidLine { line: 1, problem: :missing_name, word: "!" }
  expect parsed("r1 @a =") fails InvalidLine { line: 1, problem: :missing_name, word: "=" }
  expect parsed("r1 +a ~a") fails InvalidLine { line: 1, problem: :unknown_event, word: "~a" }
  expect parsed("=a @b") fails InvalidLine { line: 1, problem: :missing_id, word: "=a" }
  expect parsed("r1 @a\u{1b}[2J") fails InvalidLine { problem: :unprintable, .. }
  expect parsed("r1 @a @a\u{0}") fails InvalidLine { problem: :unprintable, .. }
  expect parsed("r\u{0} @a") fails InvalidLine { problem: :unprintable, .. }
  expect parsed("r\u{7f} @a") fails InvalidLine { problem: :unprintable, .. }
  expect parsed("{"r".repeat(40)}\u{1} @a") fails InvalidLine { problem: :unprintable, .. }
  expect parsed(concat(["r1 @", [0xff]])) fails InvalidLine { problem: :unprintable, .. }
}

test "the first bad line is the one reported, though another lane finds its own sooner" {
  expect parsed("r {"@a ".repeat(99)}late\n" + "r soon\n".repeat(99)) fails InvalidLine {
    line: 1,
    problem: :unknown_event,
    word: "late",
  }
}

// Scenes of short and long words, which are now and then cut short or oddly spaced.
fn random_chunk(edit rng: random.Rng, scene_count: Int, line_count: Int) -> Text {
  var chunk = ""
  for line in 0..line_count {
    chunk.add(["r{line}", "é", " \t_r", "# r", "\n\r\nr", "r".repeat(30 + line % 5)][rng.below(6)])
    for _ in 0..rng.below(20) {
      scene = rng.below(scene_count)
      for word in 0..=scene % 4 {
        if rng.below(40) == 0 { break }
        chunk.add(if rng.below(30) > 0 { " " } else { ["\t", "  ", "\r", " \t "][rng.below(4)] })
        chunk.add(["@", "@", "+", "@", "!", "="][(scene + word) % 6])
        chunk.add("{"x".repeat([0, 5, 12, 29, 30, 61, 70][(scene + word * word) % 7])}{scene}")
      }
    }

    chunk.add(["\n", "\n", " \n", "\r\n"][rng.below(4)])
  }

  chunk
}

fn is_bare_id(line: Str) -> Bool { line.words().list() is [id] and not id.starts_with("#") }

test "chunk after chunk is parsed as a plain split would" (seed: u32, scenes: u8, lines: u8) {
  var rng = random.new(seed), parser = Parser.new()
  for _ in 0..3 {
    drawn = random_chunk(edit rng, 1 + scenes % 40, lines % 64)
    if drawn.split('\n').list().find_where(is_bare_id) is some(index) {
      expect parser.describe(drawn) fails InvalidLine { line: index + 1, problem: :no_events, .. }
    }

    chunk = drawn.split('\n')
      .map(line => if is_bare_id(line) { "{line} @idle" } else { copy line })
      .join("\n")
    expect parser.describe(chunk) == plainly_parsed(chunk)
  }
}

test "a line may have more phrases, and more distinct ones, than two bytes can count" {
  set_time_limit(120s)
  line = "r {List.filled_by(66_000, n => "!{n}").join(" ")}\n"
  expect parsed(line.repeat(3)) == plainly_parsed(line.repeat(3))
}
