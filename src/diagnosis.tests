import ./model
import ./samples { archive_of, evidence_for, log_with_passes, random_log }

fn expect_plain_examples(log: Str) {
  archive = archive_of(log)
  runs = model.runs_of(log)
  for bug in archive.bugs {
    check = archive.word(bug)
    failing = archive.failing(bug)
    diagnosis = diagnose(archive, bug, 10, 8)
    candidates = Candidates.new(archive.playthroughs, failing)
    expect example_of(archive, evidence_for(archive, bug), candidates, []).line
      == model.example_line(runs, check, [])
    for explanation in diagnosis.explanations {
      words = explanation.conditions.map(condition => copy archive.word(condition.event))
      expect explanation.example.line == model.example_line(runs, check, words)

      twins = explanation.conditions
        .flat_map(condition => condition.twins)
        .map(twin => copy archive.word(twin))
      expect model.counts(runs, check, words + twins)
        == (explanation.tally.failing, explanation.tally.passing)
    }
  }
}

test "each example is the first of the shortest that a plain scan finds" (
  seed: u32,
  line_count: u8,
) {
  expect_plain_examples(random_log(seed, line_count))
}

test "so is each example of a tracked check" (seed: u32, line_count: u8) {
  expect_plain_examples(log_with_passes(seed, line_count))
}
