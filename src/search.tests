import random
import ./events { EventId }
import ./model { Row }
import ./rounds { bundle_size }
import ./samples { archive_of, evidence_for, known_causes, log_with_passes, random_log, sieve_of }
import ./sieve { Sieve }

fn rows_for(sieve: Sieve, bug: EventId, width: Width, top: Width = 9999) -> List<Row> {
  evidence = evidence_for(sieve, bug)
  search(evidence, top, width).map(finding => Row {
    words: finding.conditions.map(id => copy sieve.archive.word(evidence.suspects[id].event)),
    failing: finding.tally.failing,
    passing: finding.tally.passing,
    score: finding.score,
  })
}

// Describes the findings for the log's commonest bug.
fn findings_in(log: Str, width: Width = 64) -> List<Text> {
  archive = archive_of(log)
  rows_for(sieve_of(archive), archive.bugs[0], width)
    .map(row => "{row.words.join(" ")} {row.score}")
}

test "a pair is found when neither half is enough" {
  expect findings_in("r +dead @wedding !ghost\nr +dead\nr @wedding\nr @wedding\nr @idle")
    == ["+dead @wedding 10000", "+dead 7071", "@wedding 5773"]
}

test "a triple is found from a single seed" {
  expect findings_in("r +a +b +c !bug\nr +a +b\nr +a +c\nr +b +c", width: 1)[0] == "+a +b +c 10000"
}

test "a condition that leaves the score as it was is left out" {
  expect findings_in("r @start +a +b !bug\nr @start +b\nr @start") == ["+a 10000", "+b 7071"]
}

test "a triple is left out if it only ties with a pair that wasn't its seed" {
  log = "r +a +b +c !bug\nr +a +b\nr +a +c\nr +b\nr +b\nr +c\nr +c"
  expect findings_in(log, width: 1).first_items(2) == ["+a +b 7071", "+a 5773"]
}

test "a suspect in exactly half of the passing playthroughs is extended" {
  log = "r @hall +ring +vow @chapel !bug\n".repeat(4)
    + "r @hall @chapel !bug\nr @hall +ring @chapel\nr @hall +vow @chapel\n".repeat(2)
  expect findings_in(log, width: 1).first_items(2) == ["+ring +vow 8164", "+ring 6666"]
}

test "a suspect in just over half of the passing playthroughs has to be among the strongest" {
  log = "r @hall +ring +vow @chapel !bug\n".repeat(5)
    + "r @hall @chapel !bug\nr @hall +ring +vow @chapel\n"
    + "r @hall +ring @chapel\nr @hall +vow @chapel\n".repeat(2)
  expect findings_in(log, width: 1)[0] == "+ring 7216"
}

test "a pair that the main line would have hidden is extended to a triple" {
  log = "r @hall +map +ring +vow !bug\n".repeat(5)
    + "r @hall !bug\n".repeat(2)
    + "r @hall +map +ring\nr @hall +map +vow\nr @hall +ring +vow\n"
    + "r @hall +map\nr @hall +ring\nr @hall +vow"
  expect findings_in(log, width: 1)[0] == "+map +ring +vow 8451"
}

test "a suspect that's on both lists takes a place on each" {
  log = "r @hall +cloak +ring +vow !bug\nr @hall +ring +vow !bug\n".repeat(2)
    + "r @hall +cloak !bug\n"
    + "r @hall +ring\nr @hall +vow\n".repeat(5)
    + "r @hall\n".repeat(4)
  expect findings_in(log, width: 1)[0] == "+cloak 7745"
}

test "a lone unset flag has to rule out a tenth of the passing playthroughs" {
  expect findings_in("r !bug\nr +x =bug\n{"r =bug\n".repeat(9)}") == ["~x 3162"]
  expect findings_in("r !bug\nr +x =bug\n{"r =bug\n".repeat(10)}").is_empty()
}

test "a lone unset flag that rules out too little keeps its place on the lists" {
  // ~x is the strongest suspect, and none is in at most half of the passing playthroughs.
  log = "r @a @b !bug\nr !bug\nr +x =bug\n"
    + "r @a =bug\nr @b =bug\n".repeat(5)
    + "r @a @b =bug\n".repeat(3)
  expect findings_in(log, width: 1).is_empty()
  expect findings_in(log, width: 2) == ["@a @b 3535"]
}

test "a triple has to beat a pair that was dropped for ruling out too little" {
  // With @a, ~x rules out 9 of 100 and scores 3146. With both passages it would score 3099.
  passing = [
    ("@a @b", 44),
    ("@a @b +x", 5),
    ("@a", 47),
    ("@a +x", 4),
    ("@b", 15),
    ("@b +x", 5),
    ("", 100),
  ]
  log = "r @a @b !bug\n".repeat(7)
    + "r @a !bug\n".repeat(3)
    + passing.map(((words, count)) => "r {words} =bug\n".repeat(count)).join("")
  expect findings_in(log) == ["@a 3015", "@b ~x 2724", "@b 2539"]
}

test "there are no findings if everyone fails, or if nothing came before the failure" {
  expect findings_in("r +a !bug\nr +b !bug").is_empty()
  expect findings_in("r !bug +a\nr +b").is_empty()
}

fn expect_plain_ranking(log: Str, width: Width, without: [Str] = []) {
  archive = archive_of(log)
  sieve = sieve_of(archive, without)
  runs = model.runs_of(log)
  for bug in archive.bugs {
    ranking = model.ranking(runs, archive.word(bug), width, without)
    expect rows_for(sieve, bug, width) == ranking
    for top in 1..=4 {
      expect rows_for(sieve, bug, width, top) == ranking.first_items(top)
    }
  }
}

test "the ranking matches a plain search" (seed: u32, line_count: u8, width: u8) {
  set_time_limit(120s)
  expect_plain_ranking(random_log(seed, line_count % 64), 1 + width % 12)
}

test "the ranking matches a plain search, for tracked checks" (
  seed: u32,
  line_count: u8,
  width: u8,
) {
  set_time_limit(120s)
  expect_plain_ranking(log_with_passes(seed, line_count % 64), 1 + width % 12)
}

test "the ranking of what's left matches a plain search" (
  seed: u32,
  line_count: u8,
  width: u8,
  choice: u32,
) {
  set_time_limit(120s)
  expect_plain_ranking(random_log(seed, line_count % 64), 1 + width % 12, known_causes(choice))
  expect_plain_ranking(log_with_passes(seed, line_count % 64), 1 + width % 12, known_causes(choice))
}

// The flags are rare enough that lacking one rules out about a tenth, and are rarer in failures.
fn log_with_rare_flags(seed: u32, line_count: Size) -> Text {
  var rng = random.new(seed), log = ""
  for _ in 0..line_count {
    is_failing = rng.below(6) == 0
    passages = ["@a", "@b", "@c"].filter(_ => rng.below(10) < if is_failing { 9 } else { 6 })
    flags = ["+d", "+e", "+f", "+g"].filter(_ => rng.below(if is_failing { 50 } else { 10 }) == 0)
    log.add("r {(passages + flags).join(" ")} {if is_failing { "!bug" } else { "=bug" }}\n")
  }

  log
}

test "the ranking matches a plain search, with flags that rule out about a tenth" (
  seed: u32,
  line_count: u8,
  width: u8,
) {
  set_time_limit(120s)
  expect_plain_ranking(log_with_rare_flags(seed, 20 + line_count % 40), 1 + width % 8)
}

// With one check, the overlap table has room for only some of these events. Any of them may come
// after the failure, so the bounds on a suspect's tally are loose.
fn log_with_late_events(seed: u32, line_count: Size) -> Text {
  var rng = random.new(seed), log = ""
  for _ in 0..line_count {
    var words = List.filled_by(rng.below(16), _ => "@{rng.below(18)}")
    if rng.below(2) == 0 { words.insert(rng.below(words.size + 1), "!bug") }
    if words.is_empty() { words.push("@idle") }
    log.add("r {words.join(" ")}\n")
  }

  log
}

test "the ranking matches a plain search, with suspects beyond the overlap table" (
  seed: u32,
  line_count: u8,
  width: u8,
) {
  set_time_limit(120s)
  expect_plain_ranking(log_with_late_events(seed, 8 + line_count % 24), 1 + width % 4)
}

// A main line with early endings, and flags that about half of the playthroughs set. Two of those
// cause the failure, which also strikes at random, and may come before some of the rest.
fn log_with_main_line(seed: u32, line_count: Size) -> Text {
  var rng = random.new(seed), log = ""
  passages = List.filled_by(2 + rng.below(13), n => "@m{n}")
  for _ in 0..line_count {
    length = if rng.below(3) == 0 { 1 + rng.below(passages.size) } else { passages.size }
    flags = List.filled_by(5, n => "+f{n}").filter(_ => rng.below(2) == 0)
    var words = passages[..length].list() + flags
    if flags.has("+f0") and flags.has("+f1") or rng.below(4) == 0 {
      words.insert(words.size - rng.below(2), "!bug")
    }

    log.add("r {words.join(" ")}\n")
  }

  log
}

test "the ranking matches a plain search, in a story with a main line" (
  seed: u32,
  line_count: u8,
  width: u8,
) {
  set_time_limit(120s)
  expect_plain_ranking(log_with_main_line(seed, 8 + line_count % 24), 1 + width % 4)
}

// The harm, without the model: neither a longer story nor a narrower beam may lose the cause.
test "no main line hides a pair of flags that always fails" (length: u8, width: u8) {
  passages = List.filled_by(1 + length % 90, n => "@m{n}")
  main_line = passages.join(" ")
  whole = "r +ring +vow {main_line} !bug\nr {main_line} !bug\n".repeat(5)
    + "r +ring {main_line}\nr +vow {main_line}\n".repeat(6)
  endings = List.filled_by(passages.size, ending => "r @start {passages[..ending].join(" ")}\n")

  // Most of the passing playthroughs reach the end.
  log = whole.repeat(1 + endings.size / 12) + endings.join("")
  expect findings_in(log, width: 1 + width % 64)[0] == "+ring +vow 7071"
}

test "every seed is extended, in a beam of more than one bundle" {
  count = bundle_size + 6
  log = List.filled_by(count, i => "r +a{i} @b{i} !bug\nr +a{i}\nr @b{i}").join("\n")
  pairs = findings_in(log, width: 2 * count).filter(finding => finding.contains(" @b"))
  expect pairs.size == count
}

test "the ranking matches a plain search over several pages" {
  expect_plain_ranking(random_log(2, 1200), 3)
}

// The harm, without the model: tamper with what follows a failure, and nothing may change.
test "what follows a failure has no effect on its explanations" (seed: u32, line_count: u8) {
  log = random_log(seed, line_count) + "r @a !planted\n"
  cut = log.lines().map(line => {
    (before, after) = line.cut_text("!planted")
    if after is none { copy line } else { "{before}!planted +aftermath @a +b @e !planted" }
  })

  expect planted_rows(cut.join("\n")) == planted_rows(log)
}

fn planted_rows(log: Str) -> List<Text> {
  archive = archive_of(log)
  bug = archive.bugs.first_where(each => archive.word(each) == "!planted")
    else panic("it's planted")
  rows_for(sieve_of(archive), bug, 8).map(row => "{row}")
}

// Every pair and triple beats its parts here, so the leaders are finished ahead of the rest.
test "the ranking matches a plain search when the first block is misleading" {
  set_time_limit(120s)
  var rng = random.new(3), log = ""
  words = ["@a", "@b", "@c", "+d", "+e", "+f", "+g", "+h", "+i"]
  for line in 0..4400 {
    is_failing = line % 40 == 0
    var seen = words.filter(_ => rng.below(10) < if is_failing { 9 } else { 3 })
    if seen.is_empty() { seen.push("@idle") }
    late = if 2630 < line < 2930 { " @a @b @c +d" } else { "" }
    log.add("r {seen.join(" ")}{if is_failing { " !bug" } else { late }}\n")
  }

  expect_plain_ranking(log, 1)
}
