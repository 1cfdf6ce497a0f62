// The search's first round, which ranks each suspect by itself.
import ./evidence { Evidence, SuspectId }
import ./findings { Finding, Width, ranks_before }
import ./scoring { Score, Tally }
import ./trials { Plan, Trial, Trials }

// Returns a finding for each suspect, with the best first. Only those that could be extended or
// reported are counted exactly. The rest keep their tallies at worst, which changes nothing, since
// even their true scores are below those of every seed and every reported finding.
pub fn ranked_singles(evidence: Evidence, top: Width, width: Width) -> List<Finding> {
  var singles =
    List.filled_by(evidence.suspects.size, id => single_of(evidence, id, evidence.at_worst(id)))
  risky = singles.filter(finding => scoring.raises_risk(finding.tally, evidence.total))
  needed = min(nth_best_score(singles, width), nth_best_score(risky, top))

  var plan = Plan { seeds: [[]] }
  for id in 0..evidence.suspects.size {
    best = evidence.at_best(id)
    if best != evidence.at_worst(id) and scoring.score(best, evidence.total) >= needed {
      plan.trials.push(Trial.new(0, id, needed))
    }
  }

  var trials = Trials.start(evidence, plan)
  for outcome in trials.finish() {
    singles[outcome.trial.extra] = single_of(evidence, outcome.trial.extra, outcome.tally)
  }

  singles.sort_with(ranks_before)
  singles
}

fn single_of(evidence: Evidence, id: SuspectId, tally: Tally) -> Finding {
  Finding { conditions: [id], tally, score: scoring.score(tally, evidence.total) }
}

// Returns 0 if there are fewer than n.
fn nth_best_score(findings: [Finding], n: Width) -> Score {
  if findings.size < n { return 0 }
  findings.map(finding => finding.score).sorted()[findings.size - n]
}
