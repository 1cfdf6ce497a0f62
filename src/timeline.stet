// What came before a failure, and which playthrough shows it best.
import ./batch { Playthrough }
import ./events { EventId }

// Returns the events before the check first failed. Only these can be blamed for it.
pub fn lead_up(events: [EventId], check: EventId) -> [EventId] {
  claim result.size < events.size and result == events[..result.size]
  claim events[result.size] == check and not result.has(check)

  events[..events.find(check) else panic("the playthrough fails the check")]
}

// Returns the shortest of the candidates that shows the conditions leading up to the failure, and
// the first of those that tie. Candidates are positions in `broken`, and all of them fail the
// check.
pub fn shortest_example(
  broken: [Playthrough],
  candidates: [Size],
  check: EventId,
  conditions: [EventId],
) -> Size? {
  require every candidate in candidates { candidate < broken.size }
  claim if result is some(best) {
    candidates.has(best) and shows(broken[best], check, conditions)
  }

  claim every other in candidates {
    if shows(broken[other], check, conditions) {
      result is some(best) and not is_shorter(broken[other], broken[best])
    }
  }

  var shortest: Size? = none
  for candidate in candidates {
    // Comparing lengths first saves reading most of the playthroughs.
    if shortest is some(best) and not is_shorter(broken[candidate], broken[best]) { continue }
    if has_before_failure(broken[candidate], check, conditions) { shortest = candidate }
  }

  shortest
}

fn has_before_failure(playthrough: Playthrough, check: EventId, conditions: [EventId]) -> Bool {
  claim result == shows(playthrough, check, conditions)

  before = lead_up(playthrough.events, check)
  conditions.all(condition => before.has(condition))
}

fn is_shorter(a: Playthrough, b: Playthrough) -> Bool {
  claim result == ((a.passage_count, a.events.size) < (b.passage_count, b.events.size))

  a.passage_count < b.passage_count
    or (a.passage_count == b.passage_count and a.events.size < b.events.size)
}

// The playthrough fails the check, and each condition happened before it first did.
spec fn shows(playthrough: Playthrough, check: EventId, conditions: [EventId]) -> Bool {
  playthrough.events.find(check) is some(failure)
    and conditions.all(condition => playthrough.events[..failure].has(condition))
}
