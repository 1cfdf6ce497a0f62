// A beam search: it scores every suspect, adds a second condition to the strongest of them, and
// adds a third to the strongest pairs.
import ./evidence { Evidence }
import ./findings { Finding, Width, ranks_before }
import ./rounds { extend }
import ./scoring
import ./singles { ranked_singles }

// Returns the best `top` of the findings that raise the risk of failure, in order.
pub fn search(evidence: Evidence, top: Width, width: Width) -> List<Finding> {
  singles = ranked_singles(evidence, top, width)
  pairs = extend(evidence, singles.first_items(width), singles, width)
  triples = extend(evidence, pairs, singles, width)

  var findings = singles + pairs + triples
  findings.retain(finding => scoring.raises_risk(finding.tally, evidence.total))
  findings.sort_with(ranks_before)
  findings.truncate(top)
  findings
}
