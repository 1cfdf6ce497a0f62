import system { FakeDisk }
import ./samples {
  archive_of, evidence_for, expect_consistent, log_with_passes, random_log, sieve_of,
}
import ./syntax { Problem }

with Fs, Disk, FileInfo, FileControl = FakeDisk.new()

// Describes the playthroughs in the log's order. Each has to end by failing, so that it's kept.
fn contents(archive: Archive) -> List<Text> {
  all = archive.playthroughs
  runs = archive.failing(archive.bugs[0]).map(row => all.get(row)).sorted_by(run => run.line)
  expect runs.size == all.size
  runs.map(run => "{run.line} {run.id} {run.events.map(event => archive.word(event)).join(" ")}")
}

fn loaded(log: Str, chunk_bytes: Size, is_stream: Bool) -> List<Text> {
  io.save("log", log)
  if not is_stream { return contents(load("log", chunk_bytes)) }
  with Workers = Pool {} {
    parsed = read_stream(io.reader("log"), chunk_bytes)
    contents(Archive.new(Workers.take_shards(), parsed.batches))
  }
}

test "no line is lost or repeated, wherever the chunks end" {
  log = "\u{feff}r1 @a +b !c\n\nr2 {"@long ".repeat(5)}!c \r\n# r\nr !c\nr3 !c{each("", "\n")}"
  is_stream = each(false, true)
  for chunk_bytes in 1..=log.size + 1 {
    expect loaded(log, chunk_bytes, is_stream)
      == ["1 r1 @a +b !c", "3 r2 @long @long @long @long @long !c", "5 r !c", "6 r3 !c"]
  }
}

test "the first bad line has its number in the whole log" {
  log = "r @a\n\n".repeat(10) + "r oops\n@a\n"
  expect loaded(log, each(1, 7, 20, 999), each(false, true)) fails InvalidLine {
    line: 21,
    problem: :unknown_event,
    word: "oops",
  }
}

// Each line that isn't skipped records a failure, or has been cut short of one.
table SampleLine | text: Str                                | problem: Problem? {
  spaces         | "r @a +b !bug"                           | none
  tabs           | "r\t@a\t!bug\r"                          | none
  one_event      | "r !bug"                                 | none
  blank          | " \t"                                    | none
  comment        | "#nightly"                               | none
  commas         | "r,@a,+b,!bug"                           | :no_events
  json           | `{"id":"r","events":["@a","+b","!bug"]}` | :no_events
  no_break_space | "r\u{a0}@a\u{a0}!bug"                    | :odd_space('\u{a0}')
  bare_id        | "r"                                      | :no_events
  padded_id      | "\u{feff} r \t\r"                        | :no_events
  no_id          | "!bug"                                   | :missing_id
  no_signs       | "r a b bug"                              | :unknown_event
}

// The valid lines come in runs, so that the lanes have learned them before an invalid one.
test "a log loads with all of its failures, or else is refused at its first invalid line" (
  runs: List<(SampleLine, u8)>,
  chunk_bytes: u16,
  is_stream: Bool,
  has_last_break: Bool,
) {
  lines = [SampleLine.spaces] + runs.flat_map(((line, count)) => {
    List.filled(if line.problem is none { 1 + count % 32 } else { 1 }, line)
  })

  log = lines.map(line => line.text).join("\n") + if has_last_break { "\n" } else { "" }
  size = 1 + chunk_bytes % 2048
  first_invalid = lines.find_where(line => line.problem is not none)
  failures = loaded(log, size, is_stream) catch InvalidLine(bad) {
    expect first_invalid == bad.line - 1 and lines[bad.line - 1].problem == bad.problem
    return
  }

  expect first_invalid is none and failures.size == log.count("!bug")
}

test "a playthrough with no events is refused on every line of a log" {
  (chunk_bytes, is_stream) = (each(16, 100, 9999), each(false, true))
  for index in 0..60 {
    var lines = List.filled(60, "r @a +b !bug")
    lines[index] = "bare"
    expect loaded(lines.join("\n"), chunk_bytes, is_stream) fails InvalidLine {
      line: index + 1,
      problem: :no_events,
      word: "bare",
    }
  }
}

test "cores that share the workers load the whole log, or else fail" {
  log = random_log(1, 40).lines().map(line => "r{line} !end\n").join("")
  io.save("log", log)
  archive = simulate(() => load("log", 64)) catch io.Error(_) { return }
  expect contents(archive) == contents(archive_of(log))
}

test "the records agree with the bitmaps, however the log is cut into chunks" {
  io.save("log", each(random_log(2, 300), log_with_passes(2, 300)))
  archive = load("log", each(1, 64, 5000))
  expect archive.bugs.size == 2
  for bug in archive.bugs { expect_consistent(evidence_for(sieve_of(archive), bug)) }
}

test "a file that has become shorter is an error" {
  io.save("log", "r @a\n")
  var buffer = List<u8>()
  expect read_lines(io.open("log"), 6, 3, 6, edit buffer) fails io.Error { reason: :busy, .. }
}
