// A slow and obvious version of the rules, which works on the log's text and calls none of the
// program's code.

pub data Run { id: Str, line: Int, words: List<Str> }

pub fn runs_of(log: Str) -> List<Run> {
  var runs = List<Run>()
  for index, line in log.lines() {
    words = line.words().list()
    if words.size > 0 {
      runs.push(Run { id: words[0], line: index + 1, words: copy words[1..] })
    }
  }

  runs
}

fn Run.last_pass(self, check: Str) -> Int? {
  @words.find_last_where(word => word.starts_with("=") and word[1..] == check[1..])
}

fn is_tracked(runs: [Run], check: Str) -> Bool {
  runs.any(run => not run.words.has(check) and run.last_pass(check) is not none)
}

// Leaves out the runs that never reached a tracked check.
fn reached_runs(runs: [Run], check: Str) -> List<Run> {
  is_for_all = not is_tracked(runs, check)
  runs.filter(run => is_for_all or run.words.has(check) or run.last_pass(check) is not none)
}

fn Run.is_set_aside(self, check: Str, without: [Str]) -> Bool {
  without.any(word => @meets(check, [copy word]))
}

fn counted_runs(runs: [Run], check: Str, without: [Str]) -> List<Run> {
  reached_runs(runs, check).filter(run => not run.is_set_aside(check, without))
}

// Returns how many runs never reached the check, and how many are set aside.
pub fn uncounted(runs: [Run], check: Str, without: [Str]) -> (Int, Int) {
  reached = reached_runs(runs, check)
  (runs.size - reached.size, reached.count(run => run.is_set_aside(check, without)))
}

// Returns the number that the bug's warning gives, or none if it has no warning.
pub fn warning(runs: [Run], check: Str, without: [Str]) -> Int? {
  late = counted_runs(runs, check, without).count(run => {
    run.words.find(check) is some(at) and run.words[at..].any(word => without.has(word))
  })

  is_untracked = not is_tracked(runs, check)
  has_lost_one = reached_runs(runs, check).any(run => {
    before_first_pass = run.words[..run.words.find("={check[1..]}") else 0]
    not run.words.has(check)
      and run.is_set_aside(check, without)
      and (is_untracked or not before_first_pass.any(word => without.has(word)))
  })

  if late > 0 and has_lost_one { late } else { none }
}

// Whether the run has all of the conditions, before it first fails the check if it does, or else
// before it last passes it. `~name` needs the flag not to come before the first failure, or else
// the first pass.
pub fn Run.meets(self, check: Str, conditions: [Text]) -> Bool {
  counted = @words[..@words.find(check) else @last_pass(check) else @words.size]
  conditions.all(condition => {
    name = condition.strip_prefix("~") else return counted.has(condition)
    deadline = @words.find(check) else @words.find("={check[1..]}") else panic("it was reached")
    not @words[..deadline].has("+{name}")
  })
}

// Returns how many of the runs that meet the conditions fail the check, and how many pass it.
pub fn counts(runs: [Run], check: Str, conditions: [Text], without: [Str] = []) -> (Int, Int) {
  counts_among(counted_runs(runs, check, without), check, conditions)
}

fn counts_among(runs: [Run], check: Str, conditions: [Text]) -> (Int, Int) {
  var failing = 0, passing = 0
  for run in runs {
    if not run.meets(check, conditions) { continue }
    if run.words.has(check) { failing += 1 } else { passing += 1 }
  }

  (failing, passing)
}

pub data Row { words: List<Text>, failing: Int, passing: Int, score: Int }

// Finds the score by bisection, with no square root and no division of the counts.
fn row_for(runs: [Run], check: Str, words: [Text]) -> Row {
  (all_failing, _) = counts_among(runs, check, [])
  (failing, passing) = counts_among(runs, check, words)
  var score = 0
  for bit in reverse 0..14 {
    level = score + (1 << bit)
    if failing > 0
        and level * level * all_failing * (failing + passing) <= (10_000 * failing).pow(2) {
      score = level
    }
  }

  Row { words: words.sorted(), failing, passing, score }
}

fn best_first(rows: [Row]) -> List<Row> {
  rows.sorted_by(row => (-row.score, row.words.size, -row.failing, row.passing, row.words[..]))
}

// Whether the row scores higher than every smaller set of its conditions.
fn beats_its_parts(runs: [Run], check: Str, row: Row) -> Bool {
  for left_out in row.words {
    if row_for(runs, check, [left_out]).score >= row.score { return false }
    rest = row.words.filter(word => word != left_out)
    if row_for(runs, check, rest).score >= row.score { return false }
  }

  true
}

// Whether each unset flag rules out at least a tenth of the passing runs that meet the rest.
fn rules_out_enough(runs: [Run], check: Str, row: Row) -> Bool {
  row.words.all(word => {
    if not word.starts_with("~") { return true }
    (_, others) = counts_among(runs, check, row.words.filter(other => other != word))
    others - row.passing >= others.ceil_div(10)
  })
}

// Of the words that count in the same runs, only the first is kept.
fn suspects(runs: [Run], check: Str) -> List<Text> {
  logged = Set.of(runs.flat_map(run => run.words)).keys().sorted()
  var words = logged.map(word => copy word), kept = List<Text>()
  for word in logged {
    if not (word.starts_with("+") and is_tracked(runs, check)) { continue }
    unset = "~{word[1..]}"
    if runs.any(run => not run.words.has(check) and not run.meets(check, [unset])) {
      words.push(unset)
    }
  }

  for word in words {
    if word[0] is '!' | '=' or counts_among(runs, check, [word]).0 == 0 { continue }
    if not kept.any(
      other => runs.all(run => run.meets(check, [word]) == run.meets(check, [other]))
    ) {
      kept.push(word)
    }
  }

  kept
}

// Scores every extension of the strongest `width` rows of each size, with no shortcuts. Singles
// have a second list, of those that count in at most half of the passing runs.
pub fn ranking(all: [Run], check: Str, width: Int, without: [Str] = []) -> List<Row> {
  runs = counted_runs(all, check, without)
  words = suspects(runs, check)
  (failing, passing) = counts_among(runs, check, [])
  var rows = best_first(words.map(word => row_for(runs, check, [word])))
  var strongest = copy rows.first_items(width)
  strongest.extend(rows.filter(row => row.passing <= passing - row.passing).first_items(width))
  for _ in 2..=3 {
    var longer = List<Row>()
    for seed in strongest {
      for word in words.filter(word => not seed.words.has(word)) {
        row = row_for(runs, check, seed.words + [word])
        if beats_its_parts(runs, check, row) and rules_out_enough(runs, check, row) {
          longer.push_unique(row)
        }
      }
    }

    strongest = copy best_first(longer).first_items(width)
    rows.extend(strongest)
  }

  rows.retain(row => rules_out_enough(runs, check, row))
  best_first(
    rows.filter(
      row => row.failing * (passing - row.passing) > (failing - row.failing) * row.passing
    )
  )
}

pub fn example_line(runs: [Run], check: Str, conditions: [Text], without: [Str] = []) -> Int? {
  counted_runs(runs, check, without)
    .filter(run => run.words.has(check) and run.meets(check, conditions))
    .min_by(run => (run.words.count(word => word.starts_with("@")), run.words.size, run.line))
    .map(run => run.line)
}
