part of evidence

// Of the positions before `end` that have the events, those that don't pass are among the check's.
proof fn passing_or_failing(whole: Bitmaps, check: EventId, events: [EventId], end: Int) {
  require 0 <= end
  decreases end
  claim range_list(0, end).count(position => whole.meets(events, none, position))
    == range_list(0, end).count(position => whole.meets(events, check, position))
      + met_at_all(whole, positions_of(whole, check, end), events)

  if end > 0 { passing_or_failing(whole, check, events, end - 1) }
}

spec fn met_at_all(whole: Bitmaps, failures: [Int], events: [EventId]) -> Int {
  failures.count(position => whole.meets(events, none, position))
}

spec fn met_in_time(lead_ups: Bitmaps, end: Int, events: [EventId]) -> Int {
  range_list(0, end).count(index => lead_ups.meets(events, none, index))
}

// How many of the first `end` failures meet the conditions, but only after failing.
spec fn met_late(evidence: Evidence, failures: [Int], end: Int, events: [EventId]) -> Int {
  require 0 <= end <= failures.size

  met_at_all(evidence.passing_side.value, failures[..end], events)
    - met_in_time(evidence.lead_ups, end, events)
}

spec fn Evidence.failures(self) -> [Int] {
  positions_of(@passing_side.value, @check, @passing_side.position_count())
}

proof fn what_is_consistent(evidence: Evidence) {
  require evidence.is_consistent()
  claim if evidence.is_tracked { evidence.failures().size == 0 }
  claim if evidence.is_whole { evidence.failures().size == evidence.total.failing }
  claim not evidence.is_whole or every index, position in evidence.failures() {
    every event: EventId {
      if evidence.lead_ups.has(event, index) { evidence.passing_side.has(event, position) }
    }
  }

  claim every event: EventId {
    evidence.passing_side.scan_all([event], evidence.check) <= evidence.total.passing
  }
}

// A pair is only met late where one of its events is.
proof fn late_pairs(evidence: Evidence, failures: [Int], end: Int, a: EventId, b: EventId) {
  require 0 <= end <= failures.size
  require every index, position in failures {
    every event: EventId {
      if evidence.lead_ups.has(event, index) { evidence.passing_side.has(event, position) }
    }
  }

  decreases end
  claim met_late(evidence, failures, end, [a]) >= 0
  claim met_late(evidence, failures, end, [a, b])
    <= met_late(evidence, failures, end, [a]) + met_late(evidence, failures, end, [b])

  if end > 0 { late_pairs(evidence, failures, end - 1, a, b) }
}

// The lead-ups have no bits past the last failing playthrough.
proof fn only_failures_count(lead_ups: Bitmaps, end: Int, events: [EventId]) {
  require 0 <= end, ends_by(lead_ups, end), events.size > 0
  claim lead_ups.scan_all(events, none) == met_in_time(lead_ups, end, events)

  (low, high) = (min(end, lead_ups.position_count()), max(end, lead_ups.position_count()))
  prove every index in low..high {
    not lead_ups.has(events[0], index) and not lead_ups.meets(events, none, index)
  }

  range_list_join(0, low, high)
}

proof fn single_bounds(evidence: Evidence, event: EventId) {
  require evidence.is_consistent(), evidence.is_whole

  (whole, check) = (evidence.passing_side.value, evidence.check)
  with_check = whole.scan_all([event], none) - whole.scan_all([event], check)
  claim with_check == whole.scan_all([event, check], none)
  claim evidence.lead_ups.scan_all([event], none) <= with_check <= evidence.total.failing

  what_is_consistent(evidence)
  passing_or_failing(whole, check, [event], whole.position_count())
  with_or_without(whole, check, event, whole.position_count())
  only_failures_count(evidence.lead_ups, evidence.total.failing, [event])
  late_pairs(evidence, evidence.failures(), evidence.total.failing, event, event)
}

// No more of an event's positions are left out than the check has.
proof fn few_are_left_out(whole: Bitmaps, check: EventId, event: EventId) {
  require check < whole.sizes.size
  claim 0 <= whole.scan_all([event], none) - whole.scan_all([event], check) <= whole.sizes[check]

  with_or_without(whole, check, event, whole.position_count())
  bitmaps.scan_is_within(whole, [event, check], check, none)
  bitmaps.size_is_scan(whole, check)
}

proof fn with_or_without(whole: Bitmaps, check: EventId, event: EventId, end: Int) {
  require 0 <= end
  decreases end
  claim range_list(0, end).count(position => whole.meets([event], none, position))
    == range_list(0, end).count(position => whole.meets([event], check, position))
      + range_list(0, end).count(position => whole.meets([event, check], none, position))

  if end > 0 { with_or_without(whole, check, event, end - 1) }
}

spec fn Evidence.late(self, events: [EventId]) -> Int {
  @passing_side.scan_all(events, none)
    - @passing_side.scan_all(events, @check)
    - @lead_ups.scan_all(events, none)
}

proof fn late_is_met_late(evidence: Evidence, events: [EventId]) {
  require evidence.failures().size == evidence.total.failing, events.size > 0
  claim evidence.late(events)
    == met_late(evidence, evidence.failures(), evidence.total.failing, events)

  passing_or_failing(
    evidence.passing_side.value,
    evidence.check,
    events,
    evidence.passing_side.position_count(),
  )
  only_failures_count(evidence.lead_ups, evidence.total.failing, events)
}

proof fn pair_bound(evidence: Evidence, a: EventId, b: EventId) {
  require evidence.is_consistent(), evidence.is_whole
  claim evidence.late([a, b]) <= evidence.late([a]) + evidence.late([b])

  // Each of the three is a count over the failures, where they can be compared one at a time.
  late_is_met_late(evidence, [a])
  late_is_met_late(evidence, [b])
  late_is_met_late(evidence, [a, b])
  late_pairs(evidence, evidence.failures(), evidence.total.failing, a, b)
}

// Conditions are met by no more playthroughs than one of them is, or than there are.
pub proof fn tally_is_within(evidence: Evidence, conditions: [Int], one: Int) {
  require conditions.has(one)

  tally = evidence.tally(conditions)
  claim tally.failing <= evidence.tally([one]).failing <= evidence.total.failing
  claim if evidence.is_consistent() { tally.passing <= evidence.total.passing }

  (events, event) = (evidence.events_of(conditions), evidence.events_of([one])[0])
  prove evidence.events_of([one]) == [event] and events.has(event)
  bitmaps.scan_is_within(evidence.passing_side.value, events, event, evidence.check)
  only_failures_count(evidence.lead_ups, evidence.total.failing, [event])
  if evidence.is_consistent() {
    what_is_consistent(evidence)

    // The one condition's bound is a bound for them all.
    prove evidence.passing_side.scan_all([event], evidence.check) <= evidence.total.passing
  }
}

pub proof fn better_tally_rates_higher(evidence: Evidence, tally: Tally, better: Tally) {
  require tally.failing <= better.failing <= evidence.total.failing, better.passing <= tally.passing
  require better.failing == tally.failing or better.passing == 0
  claim evidence.rating(tally) <= evidence.rating(better)

  scoring.better_tally_scores_higher(tally, better, evidence.total)
}

// Neither the order of conditions nor a repeat of one changes their tally.
pub proof fn same_tallies(evidence: Evidence, a: [Int], b: [Int]) {
  require every id in a { b.has(id) }, every id in b { a.has(id) }
  claim evidence.tally(a) == evidence.tally(b)

  (first, second) = (evidence.events_of(a), evidence.events_of(b))
  prove every event in first { second.has(event) }
  bitmaps.same_scans(evidence.lead_ups, first, second, none)
  bitmaps.same_scans(evidence.passing_side.value, first, second, evidence.check)
}

// A tracked check's bitmaps have no failures to leave out.
pub proof fn none_is_left_out(evidence: Evidence, events: [EventId]) {
  require evidence.is_consistent(), evidence.is_tracked
  claim evidence.passing_side.scan_all(events, evidence.check)
    == evidence.passing_side.scan_all(events, none)

  what_is_consistent(evidence)
  passing_or_failing(
    evidence.passing_side.value,
    evidence.check,
    events,
    evidence.passing_side.position_count(),
  )
}

pub proof fn scan_ends_with_rows(made: Bitmaps, row_count: Int, events: [EventId]) {
  require 0 <= row_count, events.size > 0
  require every event: EventId {
    every index: Int { index < row_count or not made.has(event, index) }
  }

  claim made.scan_all(events, none)
    == range_list(0, row_count).count(index => made.meets(events, none, index))

  only_failures_count(made, row_count, events)
}
