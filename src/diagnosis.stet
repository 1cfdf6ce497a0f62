// Joins a bug's best findings to their examples.
part proofs/diagnosis

import ./archive { Archive }
import ./bitmaps { Bitmaps }
import ./events { EventId, UnsetFlags }
import ./evidence { Evidence, none_is_left_out }
import ./findings { Finding, Width }
import ./lead_ups { are_conditions_met }
import ./playthroughs { Playthrough, Row }
import ./rounds
import ./scoring { Score, Tally }
import ./search
import ./sieve { Heading, Sides, Sieve }
import ./timeline { Candidates, Cut, beats, comes_before, meets, shows }

pub data Condition { event: EventId, twins: List<EventId> }

pub data Explanation {
  conditions: List<Condition>,
  tally: Tally,
  score: Score,
  example: Playthrough,
}

// If there are no explanations, `shortest` shows the bug all the same, unless every failure was set
// aside.
pub data Diagnosis {
  check: EventId,
  heading: Heading,
  explanations: List<Explanation>,
  shortest: Playthrough?,
}

spec fn Explanation.events(self) -> [EventId] { @conditions.map(condition => condition.event) }

// The playthroughs that are left of one bug's, to go through one at a time.
spec data Scan { sieve: Sieve, sides: Sides }

spec fn Scan.recorded(self, row: Row) -> [EventId] { @sieve.archive.playthroughs.recorded(row) }

// Only a tracked check has unset flags.
spec fn Scan.unset_flags(self) -> UnsetFlags {
  if @sides.passing is :untracked { UnsetFlags {} } else { @sieve.archive.unset_flags }
}

spec fn Scan.count(self, rows: [Row], cut: Cut, events: [EventId]) -> Int {
  claim 0 <= result <= rows.size

  rows.count(row => every event in events { meets(@recorded(row), cut, @unset_flags(), event) })
}

// A failing one counts if what was recorded of it meets all of the conditions at the first failure.
spec fn Scan.failing(self, events: [EventId]) -> Int {
  claim 0 <= result <= @sides.failing.size

  @count(@sides.failing, :first(@sides.check), events)
}

// A passing one counts if it meets them by its last pass. If the check isn't tracked, it counts
// if it has all of their bits, and none that sets it aside.
spec fn Scan.passing(self, events: [EventId]) -> Int {
  match @sides.passing {
    :tracked(pass, rows) => @count(rows, :last(pass), events)
    :untracked => @sieve.archive.bitmaps.scan_left(events, @sides.check, @sieve.without)
  }
}

spec fn Scan.score(self, events: [EventId]) -> Int {
  opaque

  require @sieve.has_totals(@sides)

  scoring.score(
    Tally { failing: @failing(events), passing: @passing(events) },
    @sides.heading.total,
  )
}

spec fn Scan.bears_out(self, explanation: Explanation) -> Bool {
  require @sieve.has_totals(@sides)

  events = explanation.events()

  // Rule 1: the counts are those of the scan.
  explanation.tally.failing == @failing(events)
    and explanation.tally.passing == @passing(events)
    and explanation.score == @score(events)
    and (every condition in explanation.conditions {
      every blamed in [condition.event] + condition.twins {
        @is_fair_to_blame(blamed, explanation.example)
      }
    })
    // Rule 3: leaving out any extra condition gives a lower score.
    and (events.size == 1
      or every at in 0..events.size { @score(events.without(at)) < explanation.score })
    // Rule 9: an unset flag rules out a tenth of the passing ones that meet the other conditions.
    and every at, event in events {
      others = @passing(events.without(at))
      @unset_flags().flag_of(event) is none or 10 * (others - @passing(events)) >= others
    }
}

spec fn Scan.is_fair_to_blame(self, blamed: EventId, example: Playthrough) -> Bool {
  // Rule 2: it held at some playthrough's first failure.
  @failing([blamed]) > 0
    // Rule 8: if it's an unset flag, a passing playthrough had set it in time and the example
    // hadn't.
    and if @unset_flags().flag_of(blamed) is some(flag) {
      not comes_before(example.events, :first(@sides.check), flag)
        and @sides.passing is :tracked(pass, rows)
        and any row in rows { comes_before(@recorded(row), :first(pass), flag) }
    }
}

// Rule 4: it's one of the rows and shows the events, and no other that does so is shorter, or
// as short and earlier.
spec fn is_best_example(
  example: Playthrough,
  archive: Archive,
  rows: [Row],
  check: EventId,
  unset_flags: UnsetFlags,
  events: [EventId],
) -> Bool {
  all = archive.playthroughs
  shows(example.events, check, unset_flags, events) and any row in rows {
    example.is_from(all, row) and every other in rows {
      if shows(all.recorded(other), check, unset_flags, events) { not beats(all, other, row) }
    }
  }
}

spec fn Scan.has_best_example(self, example: Playthrough, events: [EventId]) -> Bool {
  is_best_example(example, @sieve.archive, @sides.failing, @sides.check, @unset_flags(), events)
}

pub fn diagnose(sieve: Sieve, check: EventId, top: Width, width: Width) -> Diagnosis {
  // The playthroughs and the heading are the sieve's, so its claims cover them.
  spec left = sieve.sides(check)
  spec scan = Scan { sieve, sides: left }
  claim result.check == check and result.heading == left.heading

  // Rule 4: no example was set aside.
  claim every explanation in result.explanations {
    not sieve.is_set_aside(explanation.example.events, :first(check))
  }

  claim if result.shortest is some(example) {
    not sieve.is_set_aside(example.events, :first(check))
  }

  claim every explanation in result.explanations {
    scan.has_best_example(explanation.example, explanation.events())
  }

  claim match result.shortest {
    some(example) => result.explanations.is_empty() and scan.has_best_example(example, [])
    none => not result.explanations.is_empty() or left.failing.is_empty()
  }

  // The explanations are all of the search's findings, in order, so its claims cover them.
  spec gathered = Evidence.gather(sieve, left)
  spec best = search.search(gathered, top, width)
  claim result.explanations.size == best.size
  claim every at, explanation in result.explanations { stands_for(explanation, best[at], gathered) }

  claim if gathered.is_consistent() {
    every explanation in result.explanations { scan.bears_out(explanation) }
  }

  (archive, sides) = (sieve.archive, sieve.sides(check))
  evidence = Evidence.gather(sieve, sides)
  prove scan.has_evidence(evidence)
  prove evidence.baseline.unset_flags() == scan.unset_flags()
  candidates = Candidates.new(archive.playthroughs, sides.failing)
  found = search.search(evidence, top, width)
  explanations = found.map(finding => explain(archive, evidence, candidates, finding))
  prove every explanation in explanations {
    scan.has_best_example(explanation.example, explanation.events())
  }

  prove every at, explanation in explanations {
    if evidence.is_consistent() { scan.bears_out(explanation) }
  } by {
    sound_finding_is_borne_out(scan, evidence, found[at], explanation)
  }

  shortest = if explanations.is_empty() and not sides.failing.is_empty() {
    example_of(archive, evidence, candidates, [])
  } else {
    none
  }

  Diagnosis { check, heading: sides.heading, explanations, shortest }
}

fn explain(
  archive: Archive,
  evidence: Evidence,
  candidates: Candidates,
  finding: Finding,
) -> Explanation {
  proved require candidates.are_from(archive.playthroughs)
  claim stands_for(result, finding, evidence)
  claim is_best_example(
    result.example,
    archive,
    candidates.rows,
    evidence.check,
    evidence.baseline.unset_flags(),
    result.events(),
  )

  conditions = finding.conditions.map(id => {
    Condition { event: evidence.suspects[id].event, twins: evidence.suspects[id].twins }
  })

  example = example_of(archive, evidence, candidates, conditions.map(condition => condition.event))
  Explanation { conditions, tally: finding.tally, score: finding.score, example }
}

fn example_of(
  archive: Archive,
  evidence: Evidence,
  candidates: Candidates,
  conditions: [EventId],
) -> Playthrough {
  proved require candidates.are_from(archive.playthroughs)
  claim is_best_example(
    result,
    archive,
    candidates.rows,
    evidence.check,
    evidence.baseline.unset_flags(),
    conditions,
  )

  row = candidates.shortest_example(evidence.check, evidence.baseline.unset_flags(), conditions)
    else panic("the bitmaps counted a failing playthrough that meets these conditions")
  archive.playthroughs.get(row)
}
