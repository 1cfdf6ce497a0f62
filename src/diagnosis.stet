// Joins a bug's best findings to their examples.
part proofs/diagnosis

import ./archive { Archive, Passes }
import ./bitmaps { Bitmaps }
import ./events { EventId, Opposites }
import ./evidence { Evidence, none_is_left_out }
import ./findings { Finding, Width }
import ./lead_ups { are_conditions_met }
import ./playthroughs { Playthrough, Row }
import ./rounds
import ./scoring { Score, Tally }
import ./search
import ./timeline { Candidates, Cut, beats, comes_before, meets, shows }

pub data Condition { event: EventId, twins: List<EventId> }

pub data Explanation {
  conditions: List<Condition>,
  tally: Tally,
  score: Score,
  example: Playthrough,
}

// If there are no explanations, `shortest` shows the bug all the same, unless every failure was set
// aside. Only a tracked check has a number of playthroughs that never reached it, and there's only
// a number set aside if that was asked for. Only a bug that gets a warning has `late_failures`.
pub data Diagnosis {
  check: EventId,
  total: Tally,
  unreached: Size?,
  set_aside: Size?,
  late_failures: Size?,
  explanations: List<Explanation>,
  shortest: Playthrough?,
}

spec fn Explanation.events(self) -> [EventId] { @conditions.map(condition => condition.event) }

// The playthroughs that are left of one bug's, to go through one at a time.
spec data Scan { archive: Archive, check: EventId, rows: List<Row>, passes: Passes?, total: Tally }

spec fn Scan.opposites(self) -> Opposites { @archive.opposites_for(@passes) }

spec fn Scan.count(self, rows: [Row], cut: Cut, events: [EventId]) -> Int {
  claim 0 <= result <= rows.size

  rows.count(row => {
    recorded = @archive.playthroughs.recorded(row)
    every event in events { meets(recorded, cut, @opposites(), event) }
  })
}

// A failing one counts if what was recorded of it meets all of the conditions at the first failure.
spec fn Scan.failing(self, events: [EventId]) -> Int {
  claim 0 <= result <= @rows.size

  @count(@rows, :first(@check), events)
}

// A passing one counts if it meets them by its last pass. If the check isn't tracked, it counts
// if it has all of their bits, and none that sets it aside.
spec fn Scan.passing(self, events: [EventId]) -> Int {
  passes = @passes else return @archive.bitmaps.scan_left(events, @check, @archive.without)
  @count(passes.rows, :last(passes.event), events)
}

spec fn Scan.has_totals(self) -> Bool {
  @total.failing == @rows.size
    and @total.passing == (@passes?.rows.size else @archive.untracked_passing(@check, @rows.size))
}

spec fn Scan.score(self, events: [EventId]) -> Int {
  opaque

  require @has_totals()

  scoring.score(Tally { failing: @failing(events), passing: @passing(events) }, @total)
}

spec fn Scan.bears_out(self, explanation: Explanation) -> Bool {
  require @has_totals()

  events = explanation.events()

  // Rule 1: the counts are those of the scan.
  explanation.tally.failing == @failing(events)
    and explanation.tally.passing == @passing(events)
    and explanation.score == @score(events)
    and (every condition in explanation.conditions {
      every blamed in [condition.event] + condition.twins {
        @is_fair_to_blame(blamed, explanation.example)
      }
    })
    // Rule 3: leaving out any extra condition gives a lower score.
    and (events.size == 1
      or every at in 0..events.size { @score(events.without(at)) < explanation.score })
    // Rule 9: an unset flag rules out a tenth of the passing ones that meet the other conditions.
    and every at, event in events {
      others = @passing(events.without(at))
      @opposites().of(event) is none or 10 * (others - @passing(events)) >= others
    }
}

spec fn Scan.is_fair_to_blame(self, blamed: EventId, example: Playthrough) -> Bool {
  // Rule 2: it held at some playthrough's first failure.
  @failing([blamed]) > 0
    // Rule 8: if it's an unset flag, a passing playthrough had set it in time and the example
    // hadn't.
    and if @opposites().of(blamed) is some(flag) {
      not comes_before(example.events, :first(@check), flag)
        and @passes is some(passes)
        and any row in passes.rows {
          comes_before(@archive.playthroughs.recorded(row), :first(passes.event), flag)
        }
    }
}

// Rule 4: it's one of the rows and shows the events, and no other that does so is shorter, or
// as short and earlier.
spec fn is_best_example(
  example: Playthrough,
  archive: Archive,
  rows: [Row],
  check: EventId,
  opposites: Opposites,
  events: [EventId],
) -> Bool {
  all = archive.playthroughs
  shows(example.events, check, opposites, events) and any row in rows {
    example.is_from(all, row) and every other in rows {
      if shows(all.recorded(other), check, opposites, events) { not beats(all, other, row) }
    }
  }
}

pub fn diagnose(archive: Archive, check: EventId, top: Width, width: Width) -> Diagnosis {
  spec rows = archive.rows_left(archive.failing(check), :first(check))
  spec passes = archive.passes_left(archive.passes(check))
  spec opposites = archive.opposites_for(passes)
  claim Scan { archive, check, rows, passes, total: result.total }.has_totals()
  claim match archive.passes(check) {
    some(found) =>
      result.unreached == archive.playthroughs.size - archive.failing(check).size - found.rows.size
    none => result.unreached is none
  }

  // Rule 11: the heading adds up.
  claim (result.set_aside is none) == archive.without.is_empty()
  claim result.total.failing
      + result.total.passing
      + (result.unreached else 0)
      + (result.set_aside else 0)
    == archive.playthroughs.size

  // Rule 4: no example was set aside.
  claim every explanation in result.explanations {
    not archive.is_set_aside(explanation.example.events, :first(check))
  }

  claim if result.shortest is some(example) {
    not archive.is_set_aside(example.events, :first(check))
  }

  claim every explanation in result.explanations {
    is_best_example(explanation.example, archive, rows, check, opposites, explanation.events())
  }

  claim match result.shortest {
    some(example) => result.explanations.is_empty()
      and is_best_example(example, archive, rows, check, opposites, [])
    none => not result.explanations.is_empty() or rows.is_empty()
  }

  // The explanations are all of the search's findings, in order, so its claims cover them.
  spec gathered = Evidence.gather(archive, check, rows, passes)
  spec best = search.search(gathered, top, width)
  claim result.check == check and result.explanations.size == best.size
  claim every at, explanation in result.explanations { stands_for(explanation, best[at], gathered) }

  claim if gathered.is_consistent() {
    every explanation in result.explanations {
      Scan { archive, check, rows, passes, total: result.total }.bears_out(explanation)
    }
  }

  (all_failing, all_passes) = (archive.failing(check), archive.passes(check))
  unreached: Size? = if all_passes is some(all) {
    archive.playthroughs.size - all_failing.size - all.rows.size
  } else {
    none
  }

  failing = archive.rows_left(all_failing, :first(check))
  passes_left = archive.passes_left(all_passes)
  evidence = Evidence.gather(archive, check, failing, passes_left)
  candidates = Candidates.new(archive.playthroughs, failing)
  found = search.search(evidence, top, width)
  explanations = found.map(finding => explain(archive, evidence, candidates, finding))

  spec scan = Scan { archive, check, rows: failing, passes, total: evidence.total }
  prove every at, explanation in explanations {
    if evidence.is_consistent() { scan.bears_out(explanation) }
  } by {
    sound_finding_is_borne_out(scan, evidence, found[at], explanation)
  }

  shortest = if explanations.is_empty() and not failing.is_empty() {
    example_of(archive, evidence, candidates, [])
  } else {
    none
  }

  total = evidence.total
  set_aside: Size? = if archive.without.is_empty() {
    none
  } else {
    archive.playthroughs.size - total.failing - total.passing - (unreached else 0)
  }

  late_failures = archive.late_failures(check, total, passes_left)
  Diagnosis { check, total, unreached, set_aside, late_failures, explanations, shortest }
}

fn explain(
  archive: Archive,
  evidence: Evidence,
  candidates: Candidates,
  finding: Finding,
) -> Explanation {
  proved require candidates.are_from(archive.playthroughs)
  claim stands_for(result, finding, evidence)
  claim is_best_example(
    result.example,
    archive,
    candidates.rows,
    evidence.check,
    evidence.opposites(),
    result.events(),
  )

  conditions = finding.conditions.map(id => {
    Condition { event: evidence.suspects[id].event, twins: evidence.suspects[id].twins }
  })

  example = example_of(archive, evidence, candidates, conditions.map(condition => condition.event))
  Explanation { conditions, tally: finding.tally, score: finding.score, example }
}

fn example_of(
  archive: Archive,
  evidence: Evidence,
  candidates: Candidates,
  conditions: [EventId],
) -> Playthrough {
  proved require candidates.are_from(archive.playthroughs)
  claim is_best_example(
    result,
    archive,
    candidates.rows,
    evidence.check,
    evidence.opposites(),
    conditions,
  )

  row = candidates.shortest_example(evidence.check, evidence.opposites(), conditions)
    else panic("the bitmaps counted a failing playthrough that meets these conditions")
  archive.playthroughs.get(row)
}
