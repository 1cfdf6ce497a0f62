// A beam search: it scores every suspect, adds a second condition to the strongest of them, and
// adds a third to the strongest pairs.
import ./evidence { Evidence }
import ./findings { Finding, Width, best_first }
import ./rounds { combinations }
import ./scoring
import ./singles { Singles }

// Returns the best `top` of the findings that raise the risk of failure, in order.
pub fn search(evidence: Evidence, top: Width, width: Width) -> List<Finding> {
  singles = Singles.rank(evidence, top, width)
  (pairs, triples) = combinations(evidence, singles, width)

  all = singles.ranked + pairs + triples
  var best =
    best_first(all.into_filtered(finding => scoring.raises_risk(finding.tally, evidence.total)))
  best.truncate(top)
  best
}
