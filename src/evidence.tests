import ./model
import ./samples {
  archive_of, evidence_for, expect_consistent, known_causes, log_with_passes, random_log, sieve_of,
}
import ./trials { Plan, Trial, Trials }

fn tally_of(evidence: Evidence, seed: [SuspectId], extra: SuspectId) -> Tally? {
  plan = Plan { seeds: [seed], trials: [Trial.new(0, extra, 0)] }
  var trials = Trials.start(evidence, plan)
  trials.finish().first()?.tally
}

// Describes the suspects for the log's commonest bug.
fn suspects_in(log: Str) -> List<Text> {
  archive = archive_of(log)
  evidence = evidence_for(sieve_of(archive), archive.bugs[0])
  List.filled_by(evidence.suspects.size, id => {
    tally = tally_of(evidence, [], id) else panic("a suspect has failed")
    "{archive.word(evidence.suspects[id].event)} {tally.failing} {tally.passing}"
  })
}

test "what happened only after the first failure isn't a suspect" {
  expect suspects_in("r1 @a !bug @after +late !bug\nr2 @a @after") == ["@a 1 1"]
}

test "an event counts only in the playthroughs where it came first" {
  expect suspects_in("r1 +x +x !bug\nr2 !bug +x\nr3 +x") == ["+x 1 1"]
}

test "another check isn't a suspect, and failing it neither breaks nor cuts a passing playthrough" {
  expect suspects_in("r1 !other @a !bug\nr2 !other @a\nr3 !bug\nr4 !bug") == ["@a 1 1"]
}

test "twins are merged under a flag if there's one, whatever follows the failure" {
  archive = archive_of("r1 @b @a +z !bug\nr2 !bug @a\nr3 @a @b +z\nr4 @idle")
  [suspect] = evidence_for(sieve_of(archive), archive.bugs[0]).suspects else panic("one suspect")
  expect archive.word(suspect.event) == "+z"
  expect suspect.twins.map(twin => archive.word(twin)) == ["@a", "@b"]
}

test "a flag is unset unless it came before the first failure, or the first pass" {
  log = "r1 !bug +x\nr2 +x !bug\nr3 +x =bug\nr4 =bug +x =bug\nr5 =bug +x\nr6 =bug\nr7 +x"
  expect suspects_in(log) == ["+x 1 2", "~x 1 3"]
}

test "an unset flag is only a suspect if a passing playthrough had set it in time" {
  expect suspects_in("r1 !bug\nr2 +x !bug\nr3 =bug +x\nr4 +x @a") == ["+x 1 0"]
}

test "a check that isn't tracked has no unset flags, though another one is" {
  expect suspects_in("r1 @a =bug !bug\nr2 !bug !other\nr3 +x =other") == ["@a 1 0"]
}

test "equal counts from different playthroughs don't make twins" {
  expect suspects_in("r1 @a @b !bug\nr2 @a\nr3 @b") == ["@a 1 1", "@b 1 1"]
  expect suspects_in("r1 @a @b !bug\nr2 @a !bug\nr3 @b !bug") == ["@a 2 0", "@b 2 0"]

  // These differ only in a later block than the one that's hashed.
  same = "r @a @b !bug\n{"r @a @b\n".repeat(7000)}"
  expect suspects_in("{same}r @a\nr @b") == ["@a 1 7001", "@b 1 7001"]
}

test "the lead-ups are parts of the failing playthroughs, over several shards and blocks" {
  archive = archive_of(random_log(4, each(1, 64, 200, 14_000)))
  for bug in archive.bugs { expect_consistent(evidence_for(sieve_of(archive), bug)) }
}

fn expect_plain_counts(log: Str, without: [Str] = []) {
  archive = archive_of(log)
  sieve = sieve_of(archive, without)
  runs = model.runs_of(log)
  for bug in archive.bugs {
    evidence = evidence_for(sieve, bug)
    expect_consistent(evidence)
    check = archive.word(bug)
    words = evidence.suspects.map(suspect => copy archive.word(suspect.event))
    expect (evidence.total.failing, evidence.total.passing)
      == model.counts(runs, check, [], without)
    for id, suspect in evidence.suspects {
      tally = tally_of(evidence, [], id) else panic("a suspect has failed")
      expect (tally.failing, tally.passing) == model.counts(runs, check, [words[id]], without)
      expect suspect.failing == tally.failing
      expect evidence.at_best(id).passing <= tally.passing <= evidence.at_worst(id).passing

      other = (id + 3) % words.size
      (failing, passing) = model.counts(runs, check, [words[0], words[other], words[id]], without)
      expect tally_of(evidence, [0, other], id)
        == if failing > 0 { Tally { failing, passing } } else { none }
    }
  }
}

test "counts match a plain scan" (seed: u32, line_count: u8) {
  expect_plain_counts(random_log(seed, line_count))
}

test "counts match a plain scan over several pages" { expect_plain_counts(random_log(1, 2000)) }

test "a tracked check's counts match a plain scan" (seed: u32, line_count: u8) {
  expect_plain_counts(log_with_passes(seed, line_count))
}

test "a tracked check's counts match a plain scan over several blocks" {
  set_time_limit(120s)
  expect_plain_counts(log_with_passes(1, 300) + "r +key =gate +b =gate\n".repeat(4096))
}

test "the counts of what's left match a plain scan" (seed: u32, line_count: u8, choice: u32) {
  expect_plain_counts(random_log(seed, line_count), known_causes(choice))
  expect_plain_counts(log_with_passes(seed, line_count), known_causes(choice))
}
