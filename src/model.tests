// A slow and obvious version of the rules, which works on the log's text and calls none of the
// program's code.

pub data Run { id: Str, line: Int, words: List<Str> }

pub fn runs_of(log: Str) -> List<Run> {
  var runs = List<Run>()
  for index, line in log.lines() {
    words = line.words().list()
    if words.size > 0 {
      runs.push(Run { id: words[0], line: index + 1, words: copy words[1..] })
    }
  }

  runs
}

// Whether the run has all of the conditions, before it fails the check if it does.
pub fn Run.meets(self, check: Str, conditions: [Str]) -> Bool {
  counted = @words[..@words.find(check) else @words.size]
  conditions.all(condition => counted.has(condition))
}

// Returns how many of the runs that meet the conditions fail the check, and how many pass it.
pub fn counts(runs: [Run], check: Str, conditions: [Str]) -> (Int, Int) {
  var failing = 0, passing = 0
  for run in runs {
    if not run.meets(check, conditions) { continue }
    if run.words.has(check) { failing += 1 } else { passing += 1 }
  }

  (failing, passing)
}
