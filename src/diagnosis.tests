import ./model
import ./samples { archive_of, random_log }

test "each example is the first of the shortest that a plain scan finds" (
  seed: u32,
  line_count: u8,
) {
  log = random_log(seed, line_count)
  archive = archive_of(log)
  runs = model.runs_of(log)
  for bug in archive.bugs {
    check = archive.word(bug)
    failing = archive.failing(bug)
    diagnosis = diagnose(archive, bug, 10, 8)
    expect example_of(archive, Candidates.new(archive.playthroughs, failing), bug, []).line
      == model.example_line(runs, check, [])
    for explanation in diagnosis.explanations {
      words = explanation.conditions.map(condition => archive.word(condition.event))
      expect explanation.example.line == model.example_line(runs, check, words)

      twins = explanation.conditions
        .flat_map(condition => condition.twins)
        .map(twin => archive.word(twin))
      expect model.counts(runs, check, words + twins)
        == (explanation.tally.failing, explanation.tally.passing)
    }
  }
}
