part of diagnosis

spec fn stands_for(explanation: Explanation, finding: Finding, evidence: Evidence) -> Bool {
  explanation.tally == finding.tally
    and explanation.score == finding.score
    and explanation.conditions.size == finding.conditions.size
    and every at, condition in explanation.conditions {
      evidence.suspects.get(finding.conditions[at]) is some(suspect)
        and condition.event == suspect.event
        and condition.twins == suspect.twins
    }
}

spec fn Scan.has_evidence(self, evidence: Evidence) -> Bool {
  evidence.check == @check and evidence.total == @total and evidence.is_of(@archive, @rows, @passes)
}

proof fn bits_count_as_rows(scan: Scan, evidence: Evidence, events: [EventId], end: Int) {
  require scan.has_evidence(evidence), events.size > 0, 0 <= end <= scan.rows.size
  decreases end
  claim range_list(0, end).count(index => evidence.lead_ups.meets(events, none, index))
    == scan.count(scan.rows[..end], :first(scan.check), events)

  if end > 0 { bits_count_as_rows(scan, evidence, events, end - 1) }
}

proof fn failing_counts_agree(scan: Scan, evidence: Evidence, events: [EventId]) {
  require scan.has_evidence(evidence), events.size > 0
  claim scan.failing(events) == evidence.lead_ups.scan_all(events, none)

  failing_is_scan(evidence, events)
  bits_count_as_rows(scan, evidence, events, scan.rows.size)
}

proof fn scores_agree(scan: Scan, evidence: Evidence, conditions: [Int]) {
  require scan.has_evidence(evidence), conditions.size > 0
  claim scan.score(evidence.events_of(conditions)) == evidence.true_score(conditions)

  failing_counts_agree(scan, evidence, evidence.events_of(conditions))
}

proof fn suspect_came_first(scan: Scan, evidence: Evidence, id: Int, blamed: EventId) {
  require scan.has_evidence(evidence), 0 <= id < evidence.suspects.size

  suspect = evidence.suspects[id]

  require blamed == suspect.event or suspect.twins.has(blamed)

  claim scan.failing([blamed]) > 0

  failing_counts_agree(scan, evidence, [blamed])
  bitmaps.same_scans(evidence.lead_ups, [blamed], [suspect.event], none)
}

proof fn sound_finding_is_borne_out(
  scan: Scan,
  evidence: Evidence,
  finding: Finding,
  explanation: Explanation,
) {
  require scan.has_evidence(evidence),
    rounds.is_sound(finding, evidence),
    stands_for(explanation, finding, evidence)
  claim scan.bears_out(explanation)

  events = explanation.events()
  prove events == evidence.events_of(finding.conditions)
  failing_counts_agree(scan, evidence, events)
  prove every at, condition in explanation.conditions {
    every blamed in [condition.event] + condition.twins { scan.failing([blamed]) > 0 }
  } by {
    suspect_came_first(scan, evidence, finding.conditions[at], blamed)
  }

  prove every at in 0..events.size {
    events.size == 1 or scan.score(events.without(at)) < explanation.score
  } by {
    prove events.without(at) == evidence.events_of(finding.conditions.without(at))
    scores_agree(scan, evidence, finding.conditions.without(at))
  }
}
