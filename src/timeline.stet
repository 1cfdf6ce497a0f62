// What came before a failure, and which playthrough shows it best.
import ./events { EventId }
import ./playthroughs { Playthroughs, Row }

// Returns the events before the check first failed. Only these can be blamed for it.
pub fn lead_up(events: [EventId], check: EventId) -> [EventId] {
  claim result.size < events.size and result == events[..result.size]
  claim events[result.size] == check and not result.has(check)

  events[..events.find(check) else panic("the playthrough fails the check")]
}

// The playthroughs that fail a check. `short` has those of them with at most `few_passages`, among
// which there's usually an example.
pub type Candidates { all: read Playthroughs, rows: [Row], few_passages: Size, short: List<Row> }

// Takes the limit from the shortest of a sample, so that it keeps about one in this many.
const sample_step = 64

pub fn Candidates.new(all: Playthroughs, rows: [Row]) -> Candidates {
  few_passages = rows.first_items(sample_step).map(row => all.passage_count(row)).min() else 0
  Candidates {
    all,
    rows,
    few_passages,
    short: rows.filter(row => all.passage_count(row) <= few_passages),
  }
}

pub fn Candidates.shortest_example(self, check: EventId, conditions: [EventId]) -> Row? {
  shortest_example(@all, @short, check, conditions)
    else shortest_example(@all, @rows, check, conditions)
}

// Returns the shortest of the candidates that shows the conditions leading up to the failure, and
// the first in the log of those that tie. All of the candidates fail the check.
pub fn shortest_example(
  all: Playthroughs,
  candidates: [Row],
  check: EventId,
  conditions: [EventId],
) -> Row? {
  claim if result is some(best) {
    candidates.has(best) and shows(all.events(best), check, conditions)
  }

  claim every other in candidates {
    if shows(all.events(other), check, conditions) {
      result is some(best) and not is_shorter(all, other, best)
    }
  }

  var shortest: Row? = none
  for candidate in candidates {
    // Comparing lengths first saves reading most of the playthroughs.
    if shortest is some(best) and not is_shorter(all, candidate, best) { continue }
    if has_before_failure(all.events(candidate), check, conditions) { shortest = candidate }
  }

  shortest
}

fn has_before_failure(events: [EventId], check: EventId, conditions: [EventId]) -> Bool {
  claim result == shows(events, check, conditions)

  before = lead_up(events, check)
  conditions.all(condition => before.has(condition))
}

inline fn is_shorter(all: Playthroughs, a: Row, b: Row) -> Bool {
  claim result
    == ((all.passage_count(a), all.event_count(a), all.line(a))
      < (all.passage_count(b), all.event_count(b), all.line(b)))

  if all.passage_count(a) != all.passage_count(b) {
    return all.passage_count(a) < all.passage_count(b)
  }

  if all.event_count(a) != all.event_count(b) { return all.event_count(a) < all.event_count(b) }
  all.line(a) < all.line(b)
}

// The playthrough fails the check, and each condition happened before it first did.
spec fn shows(events: [EventId], check: EventId, conditions: [EventId]) -> Bool {
  events.find(check) is some(failure)
    and conditions.all(condition => events[..failure].has(condition))
}
