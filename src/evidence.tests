import ./model
import ./samples { archive_of, evidence_for, random_log }
import ./trials { Trials }

// Describes the suspects for the log's commonest bug.
fn suspects_in(log: Str) -> List<Text> {
  archive = archive_of(log)
  evidence_for(archive, archive.bugs()[0]).suspects.map(suspect => {
    "{archive.word(suspect.event)} {suspect.tally.failing} {suspect.tally.passing}"
  })
}

test "what happened only after the first failure isn't a suspect" {
  expect suspects_in("r1 @a !bug @after +late !bug\nr2 @a @after") == ["@a 1 1"]
}

test "an event counts only in the playthroughs where it came first" {
  expect suspects_in("r1 +x +x !bug\nr2 !bug +x\nr3 +x") == ["+x 1 1"]
}

test "another check isn't a suspect, and failing it neither breaks nor cuts a passing playthrough" {
  expect suspects_in("r1 !other @a !bug\nr2 !other @a\nr3 !bug\nr4 !bug") == ["@a 1 1"]
}

test "twins are merged under a flag if there's one, whatever follows the failure" {
  archive = archive_of("r1 @b @a +z !bug\nr2 !bug @a\nr3 @a @b +z\nr4")
  [suspect] = evidence_for(archive, archive.bugs()[0]).suspects else panic("one suspect")
  expect archive.word(suspect.event) == "+z"
  expect suspect.twins.map(twin => archive.word(twin)) == ["@a", "@b"]
}

test "equal counts from different playthroughs don't make twins" {
  expect suspects_in("r1 @a @b !bug\nr2 @a\nr3 @b") == ["@a 1 1", "@b 1 1"]
  expect suspects_in("r1 @a @b !bug\nr2 @a !bug\nr3 @b !bug") == ["@a 2 0", "@b 2 0"]
}

fn expect_plain_counts(log: Str) {
  archive = archive_of(log)
  runs = model.runs_of(log)
  for bug in archive.bugs() {
    evidence = evidence_for(archive, bug)
    check = archive.word(bug)
    words = evidence.suspects.map(suspect => archive.word(suspect.event))
    expect (evidence.total.failing, evidence.total.passing) == model.counts(runs, check, [])
    for id, suspect in evidence.suspects {
      expect (suspect.tally.failing, suspect.tally.passing)
        == model.counts(runs, check, [words[id]])

      other = (id + 3) % words.size
      (failing, passing) = model.counts(runs, check, [words[0], words[other], words[id]])
      var trials = Trials.new(evidence)
      trials.add_seed([0, other])
      trials.add(0, id, 1)
      trials.start()
      expect trials.finish().first()?.tally
        == if failing > 0 { Tally { failing, passing } } else { none }
    }
  }
}

test "counts match a plain scan" (seed: u32, line_count: u8) {
  expect_plain_counts(random_log(seed, line_count))
}

test "counts match a plain scan over several pages" { expect_plain_counts(random_log(1, 2000)) }
