import random
import ./model
import ./report
import ./samples { archive_of, evidence_for, known_causes, log_with_passes, random_log, sieve_of }

fn expect_plain_examples(log: Str) {
  archive = archive_of(log)
  runs = model.runs_of(log)
  for bug in archive.bugs {
    check = archive.word(bug)
    failing = archive.failing(bug)
    diagnosis = diagnose(sieve_of(archive), bug, 10, 8)
    candidates = Candidates.new(archive.playthroughs, failing)
    expect example_of(archive, evidence_for(sieve_of(archive), bug), candidates, []).line
      == model.example_line(runs, check, [])
    for explanation in diagnosis.explanations {
      words = explanation.conditions.map(condition => copy archive.word(condition.event))
      expect explanation.example.line == model.example_line(runs, check, words)

      twins = explanation.conditions
        .flat_map(condition => condition.twins)
        .map(twin => copy archive.word(twin))
      expect model.counts(runs, check, words + twins)
        == (explanation.tally.failing, explanation.tally.passing)
    }
  }
}

test "each example is the first of the shortest that a plain scan finds" (
  seed: u32,
  line_count: u8,
) {
  expect_plain_examples(random_log(seed, line_count))
}

test "so is each example of a tracked check" (seed: u32, line_count: u8) {
  expect_plain_examples(log_with_passes(seed, line_count))
}

fn expect_plain_remainder(log: Str, without: [Str]) {
  archive = archive_of(log)
  sieve = sieve_of(archive, without)
  runs = model.runs_of(log)
  for bug in archive.bugs {
    check = archive.word(bug)
    diagnosis = diagnose(sieve, bug, 10, 8)
    expect (diagnosis.heading.total.failing, diagnosis.heading.total.passing)
      == model.counts(runs, check, [], without)
    expect (diagnosis.heading.unreached else 0, diagnosis.heading.set_aside else 0)
      == model.uncounted(runs, check, without)
    if diagnosis.explanations.is_empty() {
      expect diagnosis.shortest?.line == model.example_line(runs, check, [], without)
    }

    for explanation in diagnosis.explanations {
      words = explanation.conditions.map(condition => copy archive.word(condition.event))
      expect explanation.example.line == model.example_line(runs, check, words, without)
    }
  }
}

test "the heading and the examples of what's left match a plain scan" (
  seed: u32,
  line_count: u8,
  choice: u32,
) {
  expect_plain_remainder(random_log(seed, line_count), known_causes(choice))
  expect_plain_remainder(log_with_passes(seed, line_count), known_causes(choice))
}

// Makes sure that `gate` is tracked, and is a bug.
const gate_lines = "r +key =gate\nr @a !gate\n"

fn gate_diagnosis(sieve: Sieve) -> Diagnosis {
  archive = sieve.archive
  gate = archive.bugs.first_where(bug => archive.word(bug) == "!gate") else panic("it fails")
  diagnose(sieve, gate, 99, 8)
}

// Leaves out the examples, which go by the lengths and lines of whole playthroughs.
fn gate_findings(log: Str, without: [Str] = []) -> List<Text> {
  archive = archive_of(log)
  sieve = sieve_of(archive, without)
  diagnosis = gate_diagnosis(sieve)
  ["{diagnosis.heading.total}"] + diagnosis.explanations.map(explanation => {
    events = explanation.conditions.flat_map(condition => [condition.event] + condition.twins)
    "{events.map(event => archive.word(event)).join(" ")} {explanation.tally} {explanation.score}"
  })
}

// Rule 2, without the model.
test "neither what comes too late nor an unreached playthrough moves a tracked check" (
  seed: u32,
  line_count: u8,
) {
  var rng = random.new(seed), tampered = ""
  log = gate_lines + log_with_passes(seed, line_count)
  extras = ["@a", "+b", "+key", "+curse", "+rare", "+new", "@new", "=noise", "!noise"]
  for line in log.lines() {
    words = line.words().list()
    end = words.find("!gate") else words.find_last_where(word => word == "=gate") else continue
    var late = extras.filter(_ => rng.below(2) == 0)
    if words[end] == "!gate" { late.push(["!gate", "=gate", "@a"][rng.below(3)]) }
    tampered.add("{words[..end + 1].join(" ")} {late.join(" ")}\n")
    tampered.add("r @start {extras.filter(_ => rng.below(2) == 0).join(" ")}\n")
  }

  expect gate_findings(tampered) == gate_findings(log)
  expect gate_findings(tampered, known_causes(seed)) == gate_findings(log, known_causes(seed))
}

// Rule 8, without the model, and as a writer reads it.
test "a flag that's reported unset was set by a passing playthrough, and not by the example" (
  seed: u32,
  line_count: u8,
) {
  log = gate_lines + log_with_passes(seed, line_count)
  archive = archive_of(log)
  passed = log.lines()
    .filter(line => line.contains("=gate") and not line.contains("!gate"))
    .flat_map(line => line.cut_text("=gate").0.words().list())

  for paragraph in report.section(archive, gate_diagnosis(sieve_of(archive))).split_text("\n\n") {
    words = paragraph.words().map(word => word.trim_prefix("[").trim_suffix("]"))
    route = paragraph.cut_text("shortest example").1 else continue
    for word in words.filter(word => word.starts_with("~")) {
      flag = "+{word[1..]}"
      expect passed.has(flag)
      expect not route.words().any(shown => shown == flag or shown == "[{flag}]")
    }
  }
}

// Rules 4 and 11, without the model, and as a writer reads them.
test "a heading accounts for every playthrough, and no route shows a known cause" (
  seed: u32,
  line_count: u8,
  choice: u32,
) {
  log = random_log(seed, line_count / 2) + log_with_passes(seed, line_count / 2)
  without = known_causes(choice)
  archive = archive_of(log)
  sieve = sieve_of(archive, without)
  for bug in archive.bugs {
    section = report.section(archive, diagnose(sieve, bug, 99, 8))
    expect section.lines()[1].words().filter_map(word => word.to_int()).sum()
      == log.lines().count(line => not line.is_blank())
    expect not section.words().any(word => without.has(word.trim_prefix("[").trim_suffix("]")))
  }
}

test "a bug is warned of just if a plain scan says so" (seed: u32, line_count: u8, choice: u32) {
  // In a long log, nearly every bug has a warning.
  (size, without) = (line_count % 32, known_causes(choice))
  for log in [random_log(seed, size), log_with_passes(seed, size)] {
    archive = archive_of(log)
    sieve = sieve_of(archive, without)
    for bug in archive.bugs {
      line = report.section(archive, diagnose(sieve, bug, 1, 1)).lines()[2]
      expect line == match model.warning(model.runs_of(log), archive.word(bug), without) {
        some(count) => "  Warning: a --without event came after {count} of these failures,"
          + " so the comparison may be unfair."
        none => ""
      }
    }
  }
}

// The harm, without the model. Every route fails one time in three, so nothing is to blame.
test "--without never blames a harmless choice without a warning" (
  seed: u32,
  route_count: u8,
  is_tracked: Bool,
) {
  var rng = random.new(seed), log = ""
  for _ in 0..=route_count % 6 {
    [before, after] = List.filled_by(2, _ => {
      ["+a", "+b", "@c", "+dead"].filter(_ => rng.below(3) == 0).join(" ")
    }) else panic("there are two")

    pass = if is_tracked { "=gate" } else { "" }
    log.add("r @start {before} !gate {after}\n")
    log.add("r @start {before} {pass} {after} {pass}\n".repeat(2))
  }

  archive = archive_of(log)
  sieve = sieve_of(archive, ["+dead"])
  section = report.section(archive, gate_diagnosis(sieve))
  expect section.contains("No suspects") or section.contains("Warning")
}
