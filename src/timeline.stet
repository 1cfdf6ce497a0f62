// What came before a failure, and which playthrough shows it best.
import ./events { EventId, UnsetFlags }
import ./playthroughs { Length, Playthroughs, Row }

// Returns the events before the check first failed. Only these can be blamed for it.
pub fn lead_up(events: [EventId], check: EventId) -> [EventId] {
  claim result.size < events.size and result == events[..result.size]
  claim events[result.size] == check and not result.has(check)

  events[..events.find(check) else panic("the playthrough fails the check")]
}

// Where a playthrough stops counting: at the first or the last time that it has this check.
pub type Cut = first(EventId) | last(EventId)

pub inline fn Cut.check(self) -> EventId {
  match self {
    :first(check) | :last(check) => check
  }
}

pub spec fn comes_before(events: [EventId], cut: Cut, event: EventId) -> Bool {
  match cut {
    :first(check) => events.find(check) is some(at) and events[..at].has(event)
    :last(check) =>
      events.find_last_where(each => each == check) is some(at) and events[..at].has(event)
  }
}

// A passage or a flag has to come before the cut. A flag is unset unless it came before the check's
// first appearance, wherever the cut is.
pub spec fn meets(
  events: [EventId],
  cut: Cut,
  unset_flags: UnsetFlags,
  condition: EventId,
) -> Bool {
  flag = unset_flags.flag_of(condition) else return comes_before(events, cut, condition)
  not comes_before(events, :first(cut.check()), flag)
}

// The playthroughs that fail a check. `short` has those of them with at most `few_passages`, among
// which there's usually an example.
pub type Candidates {
  all: read Playthroughs,
  pub readonly rows: [Row],
  few_passages: Size,
  short: List<Row>,
}
  claim every row in @short { @rows.has(row) and @all.passages(row) <= @few_passages }
  claim every row in @rows {
    if @all.passages(row) <= @few_passages { @short.has(row) }
  }

pub spec fn Candidates.are_from(self, all: Playthroughs) -> Bool { identical(@all, all) }

// The limit is the shortest of this many, so it keeps about one in this many.
const sample_size = 64

pub fn Candidates.new(all: Playthroughs, rows: [Row]) -> Candidates {
  claim result.rows == rows and result.are_from(all)

  few_passages = rows.first_items(sample_size).map(row => all.passage_count(row)).min() else 0
  var short = List<Row>()
  for row in rows {
    if all.passage_count(row) <= few_passages { short.push(row) }
  }

  Candidates { all, rows, few_passages, short }
}

// Returns the shortest one that shows the conditions leading up to the failure, and the first in
// the log of those that tie.
pub fn Candidates.shortest_example(
  self,
  check: EventId,
  unset_flags: UnsetFlags,
  conditions: [EventId],
) -> Row? {
  claim if result is some(best) {
    @rows.has(best) and shows(@all.recorded(best), check, unset_flags, conditions)
  }

  claim every other in @rows {
    if shows(@all.recorded(other), check, unset_flags, conditions) {
      result is some(best) and not beats(@all, other, best)
    }
  }

  found = shortest_among(@all, @short, check, unset_flags, conditions)
    else return shortest_among(@all, @rows, check, unset_flags, conditions)

  // This one is among the short ones.
  prove @all.passages(found) <= @few_passages

  // So every candidate that was left out has more passages.
  prove every other in @rows { @short.has(other) or @all.passages(other) > @few_passages }

  found
}

fn shortest_among(
  all: Playthroughs,
  candidates: [Row],
  check: EventId,
  unset_flags: UnsetFlags,
  conditions: [EventId],
) -> Row? {
  claim if result is some(best) {
    candidates.has(best) and shows(all.recorded(best), check, unset_flags, conditions)
  }

  claim every other in candidates {
    if shows(all.recorded(other), check, unset_flags, conditions) {
      result is some(best) and not beats(all, other, best)
    }
  }

  var shortest: Row? = none
  for candidate in candidates {
    // Comparing lengths first saves reading most of the playthroughs.
    if shortest is some(best) and not is_shorter(all.length(candidate), all.length(best)) {
      continue
    }

    if meets_by_failure(all.events(candidate), check, unset_flags, conditions) {
      shortest = candidate
    }
  }

  shortest
}

fn meets_by_failure(
  events: [EventId],
  check: EventId,
  unset_flags: UnsetFlags,
  conditions: [EventId],
) -> Bool {
  claim result == shows(events, check, unset_flags, conditions)

  before = lead_up(events, check)
  conditions.all(condition => match unset_flags.flag_of(condition) {
    some(flag) => not before.has(flag)
    none => before.has(condition)
  })
}

fn is_shorter(a: Length, b: Length) -> Bool {
  claim result
    == ((a.passage_count, a.event_count, a.line) < (b.passage_count, b.event_count, b.line))

  if a.passage_count != b.passage_count { return a.passage_count < b.passage_count }
  if a.event_count != b.event_count { return a.event_count < b.event_count }
  a.line < b.line
}

// The first has fewer passages, or else fewer events, or else an earlier line.
pub spec fn beats(all: Playthroughs, a: Row, b: Row) -> Bool {
  all.passages(a) < all.passages(b)
    or (all.passages(a) == all.passages(b) and is_shorter(all.length(a), all.length(b)))
}

// The playthrough fails the check, and meets each condition when it first does.
pub spec fn shows(
  events: [EventId],
  check: EventId,
  unset_flags: UnsetFlags,
  conditions: [EventId],
) -> Bool {
  events.has(check)
    and every condition in conditions { meets(events, :first(check), unset_flags, condition) }
}
