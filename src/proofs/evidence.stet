part of evidence

// Of the positions before `end` that have the events, those that don't pass are among the check's.
proof fn passing_or_failing(side: Bitmaps, check: EventId, events: [EventId], end: Int) {
  require 0 <= end
  decreases end
  claim range_list(0, end).count(position => side.meets(events, none, position))
    == range_list(0, end).count(position => side.meets(events, check, position))
      + met_at_all(side, positions_of(side, check, end), events)

  if end > 0 { passing_or_failing(side, check, events, end - 1) }
}

spec fn met_at_all(side: Bitmaps, failures: [Int], events: [EventId]) -> Int {
  failures.count(position => side.meets(events, none, position))
}

spec fn met_in_time(failing_side: Bitmaps, end: Int, events: [EventId]) -> Int {
  range_list(0, end).count(index => failing_side.meets(events, none, index))
}

// How many of the first `end` failures meet the conditions, but only after failing.
spec fn met_late(evidence: Evidence, failures: [Int], end: Int, events: [EventId]) -> Int {
  require 0 <= end <= failures.size

  met_at_all(evidence.passing_side.value, failures[..end], events)
    - met_in_time(evidence.failing_side, end, events)
}

spec fn Evidence.failures(self) -> [Int] {
  positions_of(@passing_side.value, @check, @passing_side.position_count())
}

proof fn what_is_consistent(evidence: Evidence) {
  require evidence.is_consistent()
  claim if evidence.baseline is :tracked(_) { evidence.failures().size == 0 }
  claim if evidence.baseline is :whole_log(_) { evidence.failures().size == evidence.total.failing }
  claim evidence.baseline is not :whole_log(_) or every index, position in evidence.failures() {
    every event: EventId {
      if evidence.failing_side.has(event, index) { evidence.passing_side.has(event, position) }
    }
  }

  claim every event: EventId {
    evidence.passing_side.scan_all([event], evidence.check) <= evidence.total.passing
  }
}

// A pair is only met late where one of its events is.
proof fn late_pairs(evidence: Evidence, failures: [Int], end: Int, a: EventId, b: EventId) {
  require 0 <= end <= failures.size
  require every index, position in failures {
    every event: EventId {
      if evidence.failing_side.has(event, index) { evidence.passing_side.has(event, position) }
    }
  }

  decreases end
  claim met_late(evidence, failures, end, [a]) >= 0
  claim met_late(evidence, failures, end, [a, b])
    <= met_late(evidence, failures, end, [a]) + met_late(evidence, failures, end, [b])

  if end > 0 { late_pairs(evidence, failures, end - 1, a, b) }
}

proof fn single_bounds(evidence: Evidence, event: EventId) {
  require evidence.is_consistent(), evidence.baseline is :whole_log(_)

  (side, check) = (evidence.passing_side.value, evidence.check)
  with_check = side.scan_all([event], none) - side.scan_all([event], check)
  claim with_check == side.scan_all([event, check], none)
  claim evidence.failing_side.scan_all([event], none) <= with_check <= evidence.total.failing

  what_is_consistent(evidence)
  passing_or_failing(side, check, [event], side.position_count())
  with_or_without(side, check, event, side.position_count())
  bitmaps.scan_stops_at_end(evidence.failing_side, evidence.total.failing, [event])
  late_pairs(evidence, evidence.failures(), evidence.total.failing, event, event)
}

// No more of an event's positions are left out than the check has.
proof fn few_are_left_out(side: Bitmaps, check: EventId, event: EventId) {
  require check < side.sizes.size
  claim 0 <= side.scan_all([event], none) - side.scan_all([event], check) <= side.sizes[check]

  with_or_without(side, check, event, side.position_count())
  bitmaps.scan_is_within(side, [event, check], check, none)
  bitmaps.size_is_scan(side, check)
}

proof fn with_or_without(side: Bitmaps, check: EventId, event: EventId, end: Int) {
  require 0 <= end
  decreases end
  claim range_list(0, end).count(position => side.meets([event], none, position))
    == range_list(0, end).count(position => side.meets([event], check, position))
      + range_list(0, end).count(position => side.meets([event, check], none, position))

  if end > 0 { with_or_without(side, check, event, end - 1) }
}

spec fn Evidence.late(self, events: [EventId]) -> Int {
  @passing_side.scan_all(events, none)
    - @passing_side.scan_all(events, @check)
    - @failing_side.scan_all(events, none)
}

proof fn late_is_met_late(evidence: Evidence, events: [EventId]) {
  require evidence.failures().size == evidence.total.failing, events.size > 0
  claim evidence.late(events)
    == met_late(evidence, evidence.failures(), evidence.total.failing, events)

  passing_or_failing(
    evidence.passing_side.value,
    evidence.check,
    events,
    evidence.passing_side.position_count(),
  )
  bitmaps.scan_stops_at_end(evidence.failing_side, evidence.total.failing, events)
}

proof fn pair_bound(evidence: Evidence, a: EventId, b: EventId) {
  require evidence.is_consistent(), evidence.baseline is :whole_log(_)
  claim evidence.late([a, b]) <= evidence.late([a]) + evidence.late([b])

  // Each of the three is a count over the failures, where they can be compared one at a time.
  late_is_met_late(evidence, [a, b])
  late_is_met_late(evidence, [a])
  late_is_met_late(evidence, [b])
  late_pairs(evidence, evidence.failures(), evidence.total.failing, a, b)
}

// Conditions are met by no more playthroughs than one of them is, or than there are.
pub proof fn tally_is_within(evidence: Evidence, conditions: [Int], one: Int) {
  require conditions.has(one)

  tally = evidence.tally(conditions)
  claim tally.failing <= evidence.tally([one]).failing <= evidence.total.failing
  claim if evidence.is_consistent() { tally.passing <= evidence.total.passing }

  (events, event) = (evidence.events_of(conditions), evidence.events_of([one])[0])
  bitmaps.scan_is_within(evidence.passing_side.value, events, event, evidence.check)
  bitmaps.scan_stops_at_end(evidence.failing_side, evidence.total.failing, [event])
  if evidence.is_consistent() {
    what_is_consistent(evidence)

    // The one condition's bound is a bound for them all.
    prove evidence.passing_side.scan_all([event], evidence.check) <= evidence.total.passing
  }
}

pub proof fn better_tally_rates_higher(evidence: Evidence, tally: Tally, better: Tally) {
  require tally.failing <= better.failing <= evidence.total.failing, better.passing <= tally.passing
  require better.failing == tally.failing or better.passing == 0
  claim evidence.rating(tally) <= evidence.rating(better)

  scoring.better_tally_scores_higher(tally, better, evidence.total)
}

// Neither the order of conditions nor a repeat of one changes their tally.
pub proof fn same_tallies(evidence: Evidence, a: [Int], b: [Int]) {
  require every id in a { b.has(id) }, every id in b { a.has(id) }
  claim evidence.tally(a) == evidence.tally(b)

  (first, second) = (evidence.events_of(a), evidence.events_of(b))
  bitmaps.same_scans(evidence.failing_side, first, second, none)
  bitmaps.same_scans(evidence.passing_side.value, first, second, evidence.check)
}

// A tracked check's bitmaps have no failures to leave out.
pub proof fn none_is_left_out(evidence: Evidence, events: [EventId]) {
  require evidence.is_consistent(), evidence.baseline is :tracked(_)
  claim evidence.passing_side.scan_all(events, evidence.check)
    == evidence.passing_side.scan_all(events, none)

  what_is_consistent(evidence)
  passing_or_failing(
    evidence.passing_side.value,
    evidence.check,
    events,
    evidence.passing_side.position_count(),
  )
}
