part of diagnosis

spec fn stands_for(explanation: Explanation, finding: Finding, evidence: Evidence) -> Bool {
  explanation.tally == finding.tally
    and explanation.score == finding.score
    and explanation.conditions.size == finding.conditions.size
    and every at, condition in explanation.conditions {
      evidence.suspects.get(finding.conditions[at]) is some(suspect)
        and condition.event == suspect.event
        and condition.twins == suspect.twins
    }
}

spec fn Scan.has_evidence(self, evidence: Evidence) -> Bool {
  @sieve.has_totals(@sides) and evidence.is_of(@sieve, @sides)
}

proof fn bits_count_as_rows(
  scan: Scan,
  made: Bitmaps,
  cut: Cut,
  rows: [Row],
  events: [EventId],
  end: Int,
) {
  require are_conditions_met(scan.sieve.archive, made, cut, scan.unset_flags(), rows),
    0 <= end <= rows.size
  decreases end
  claim range_list(0, end).count(index => made.meets(events, none, index))
    == scan.count(rows[..end], cut, events)

  if end > 0 { bits_count_as_rows(scan, made, cut, rows, events, end - 1) }
}

proof fn counts_agree(scan: Scan, made: Bitmaps, cut: Cut, rows: [Row], events: [EventId]) {
  require are_conditions_met(scan.sieve.archive, made, cut, scan.unset_flags(), rows),
    events.size > 0
  claim scan.count(rows, cut, events) == made.scan_all(events, none)

  bitmaps.scan_stops_at_end(made, rows.size, events)
  bits_count_as_rows(scan, made, cut, rows, events, rows.size)
}

proof fn tallies_agree(scan: Scan, evidence: Evidence, conditions: [Int]) {
  require scan.has_evidence(evidence), evidence.is_consistent(), conditions.size > 0

  events = evidence.events_of(conditions)
  claim scan.failing(events) == evidence.tally(conditions).failing
  claim scan.passing(events) == evidence.tally(conditions).passing

  counts_agree(scan, evidence.failing_side, :first(scan.sides.check), scan.sides.failing, events)
  if scan.sides.passing is :tracked(pass, rows) {
    counts_agree(scan, evidence.passing_side.value, :last(pass), rows, events)
    none_is_left_out(evidence, events)
  } else {
    bitmaps.remainder_scans(
      evidence.passing_side.value, scan.sieve.archive.bitmaps.value, scan.sieve.without, events,
      scan.sides.check,
    )
  }
}

proof fn scores_agree(scan: Scan, evidence: Evidence, conditions: [Int]) {
  require scan.has_evidence(evidence), evidence.is_consistent(), conditions.size > 0
  claim scan.score(evidence.events_of(conditions)) == evidence.true_score(conditions)

  tallies_agree(scan, evidence, conditions)
}

// The row meets the suspect, and so meets its twins too.
proof fn suspect_is_fair_to_blame(
  scan: Scan,
  evidence: Evidence,
  id: Int,
  blamed: EventId,
  example: Playthrough,
  row: Row,
) {
  require scan.has_evidence(evidence), 0 <= id < evidence.suspects.size

  suspect = evidence.suspects[id]

  require blamed == suspect.event or suspect.twins.has(blamed)
  require scan.sides.failing.has(row), example.events == scan.recorded(row)
  require meets(example.events, :first(scan.sides.check), scan.unset_flags(), suspect.event)

  claim scan.is_fair_to_blame(blamed, example)

  index = scan.sides.failing.find(row) else 0
  prove evidence.failing_side.has(blamed, index)
  if scan.sides.passing is :tracked(pass, rows)
      and scan.unset_flags().flag_of(blamed) is some(flag) {
    counts_agree(scan, evidence.passing_side.value, :last(pass), rows, [blamed])
    some_row_set_it(scan, pass, rows, blamed, flag)
  }
}

proof fn some_row_set_it(scan: Scan, pass: EventId, rows: [Row], unset: EventId, flag: EventId) {
  require scan.unset_flags().flag_of(unset) == flag
  require scan.count(rows, :last(pass), [unset]) < rows.size
  claim any row in rows { comes_before(scan.recorded(row), :first(pass), flag) }
}

proof fn sound_finding_is_borne_out(
  scan: Scan,
  evidence: Evidence,
  finding: Finding,
  explanation: Explanation,
) {
  require scan.has_evidence(evidence),
    evidence.is_consistent(),
    rounds.is_sound(finding, evidence),
    evidence.rules_out_enough(finding.conditions),
    stands_for(explanation, finding, evidence)
  require scan.has_best_example(explanation.example, explanation.events())
  claim scan.bears_out(explanation)

  (events, example) = (explanation.events(), explanation.example)
  prove events == evidence.events_of(finding.conditions)
  tallies_agree(scan, evidence, finding.conditions)
  scores_agree(scan, evidence, finding.conditions)
  row = scan.sides.failing.first_where(each => example.events == scan.recorded(each))
    else Row { batch: 0, index: 0 }
  prove every at, condition in explanation.conditions {
    every blamed in [condition.event] + condition.twins { scan.is_fair_to_blame(blamed, example) }
  } by {
    prove events[at] == condition.event
    suspect_is_fair_to_blame(scan, evidence, finding.conditions[at], blamed, example, row)
  }

  prove every at in 0..events.size {
    events.size == 1 or scan.score(events.without(at)) < explanation.score
  } by {
    prove events.without(at) == evidence.events_of(finding.conditions.without(at))
    scores_agree(scan, evidence, finding.conditions.without(at))
  }

  prove every at, event in events {
    others = scan.passing(events.without(at))
    scan.unset_flags().flag_of(event) is none or 10 * (others - scan.passing(events)) >= others
  } by {
    prove evidence.names_unset(finding.conditions[at])
      == (scan.unset_flags().flag_of(event) is not none)
    prove events.without(at) == evidence.events_of(finding.conditions.without(at))
    if events.size > 1 {
      tallies_agree(scan, evidence, finding.conditions.without(at))
    }
  }
}
