// What came before a failure, and which playthrough shows it best.
import ./events { EventId }

// Returns the events before the check first failed. Only these can be blamed for it.
pub fn lead_up(events: [EventId], check: EventId) -> [EventId] {
  require events.has(check)
  claim result.size < events.size and result == events[..result.size]
  claim events[result.size] == check and not result.has(check)

  events[..events.find(check) else panic("the playthrough fails the check")]
}
