// A beam search: it scores every suspect, adds a second condition to the strongest of them and to
// the strongest uncommon ones, and adds a third to the strongest pairs.
import ./evidence { Evidence }
import ./findings {
  Finding, Width, accounts_for, are_best_first, best_first, cutoff, first_ones_reach,
}
import ./rounds { combinations, improves, is_sound, with_extra }
import ./scoring { Score, raises_risk }
import ./singles { Singles, is_listed, reportable }

// Returns the best `top` of the findings that can be reported, in order.
pub fn search(evidence: Evidence, top: Width, width: Width) -> List<Finding> {
  claim result.size <= top and are_best_first(result)
  claim every finding in result { raises_risk(finding.tally, evidence.total) }

  // Each has the plain counts, no needless condition, and no unset flag that rules out too little.
  claim if evidence.is_consistent() {
    every finding in result {
      is_sound(finding, evidence) and evidence.rules_out_enough(finding.conditions)
    }
  }

  // No suspect is left out for a finding with a lower score, or while there's room for it.
  claim if evidence.is_consistent() {
    every id in 0..evidence.suspects.size {
      if raises_risk(evidence.tally([id]), evidence.total) and evidence.rules_out_enough([id]) {
        accounts_for(result, top, [id], evidence.true_score([id]))
      }
    }
  }

  // Nor is a pair or a triple that the beam kept.
  spec kept = combinations(evidence, Singles.rank(evidence, top, width), width)
  claim every finding in kept.0 + kept.1 {
    if finding.can_be_reported(evidence) {
      accounts_for(result, top, finding.conditions, finding.score)
    }
  }

  // Rule 7: the beam passes over no pair that has a listed suspect, beats both of its parts and
  // keeps rule 9.
  claim if evidence.is_consistent() {
    every a in 0..evidence.suspects.size {
      every b in 0..evidence.suspects.size {
        if is_listed(evidence, a, width) and improves(evidence, [a], b) {
          accounts_for(kept.0, width, with_extra([a], b), evidence.true_score([a] + [b]))
        }
      }
    }
  }

  singles = Singles.rank(evidence, top, width)
  (pairs, triples) = combinations(evidence, singles, width)
  spec first_round = singles
  all = singles.ranked + (pairs + triples)
  best = best_to_report(all, evidence, top)

  // The report fills up before it comes down to the singles that weren't counted.
  prove if evidence.is_consistent() {
    first_round.floor == 0 or reportable(all, evidence, first_round.floor) >= top
  }

  prove if evidence.is_consistent() { cutoff(best, top) >= first_round.floor }
  prove every id, rank in first_round.ranks {
    all.has(all[rank]) and all[rank] == first_round.ranked[rank] and all[rank].conditions == [id]
  }

  best
}

fn best_to_report(findings: [Finding], evidence: Evidence, top: Width) -> List<Finding> {
  claim result.size <= top and are_best_first(result)
  claim every finding in result { findings.has(finding) and finding.can_be_reported(evidence) }
  claim every finding in findings {
    if finding.can_be_reported(evidence) {
      accounts_for(result, top, finding.conditions, finding.score)
    }
  }

  claim every floor: Score {
    if reportable(findings, evidence, floor) >= top { cutoff(result, top) >= floor }
  }

  var best = best_first(findings.filter(finding => finding.is_reportable(evidence)))
  prove every floor: Score {
    if reportable(findings, evidence, floor) >= top {
      best.size >= top and best[top - 1].score >= floor
    }
  } by {
    first_ones_reach(best, top, floor)
  }

  best.truncate(top)
  best
}
