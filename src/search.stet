// A beam search: it scores every suspect, adds a second condition to the strongest of them, and
// adds a third to the strongest pairs.
import ./evidence { Evidence, SuspectId }
import ./scoring { Score, Tally }

// How many findings of each size are kept, and then extended.
pub type Width = Int where it >= 1

// The conditions are in rising order, so that a combination is written in only one way.
pub data Finding { conditions: List<SuspectId>, tally: Tally, score: Score }

// Returns the findings that raise the risk of failure, with the best first.
pub fn search(evidence: Evidence, width: Width) -> List<Finding> {
  var singles = List<Finding>()
  for id, suspect in evidence.suspects {
    score = scoring.score(suspect.tally, evidence.total)
    singles.push(Finding { conditions: [id], tally: suspect.tally, score })
  }

  singles.sort_with(ranks_before)
  pairs = extend(evidence, singles.first_items(width), singles, width)
  triples = extend(evidence, pairs, singles, width)

  var findings = singles + pairs + triples
  findings.retain(finding => scoring.raises_risk(finding.tally, evidence.total))
  findings.sort_with(ranks_before)
  findings
}

// Returns the best combinations of a seed and one more condition, among those that score higher
// than every smaller part of themselves. Trying the strongest first fills the shortlist with high
// scores, and most later counts then stop early.
fn extend(evidence: Evidence, seeds: [Finding], singles: [Finding], width: Width) -> List<Finding> {
  var shortlist = Shortlist { width }
  for seed in seeds {
    if seed.score == scoring.perfect { continue }

    // A pair beats both of its halves, so a triple only has to beat `extra` and its three pairs.
    group = evidence.group(seed.conditions)
    halves = if seed.conditions.size == 2 {
      seed.conditions.map(id => evidence.group([id]))
    } else {
      []
    }

    for single in singles {
      extra = single.conditions[0]
      if seed.conditions.has(extra) { continue }

      needed = max(max(seed.score, single.score) + 1, shortlist.lowest_useful_score())
      tally = evidence.tally_reaching(group, extra, needed) else continue
      score = scoring.score(tally, evidence.total)
      if halves.any(half => evidence.tally_reaching(half, extra, score) is not none) { continue }

      shortlist.offer(Finding { conditions: (seed.conditions + [extra]).sorted(), tally, score })
    }
  }

  shortlist.best
}

fn ranks_before(a: Finding, b: Finding) -> Bool { a.rank_key() < b.rank_key() }

fn Finding.rank_key(self) -> (Int, Int, Int, Int, [SuspectId]) {
  (-@score, @conditions.size, -@tally.failing, @tally.passing, @conditions[..])
}

// The best distinct findings that it has been offered, in order.
type Shortlist { width: Width, best: List<Finding> = [] }

// A finding with just this score can still get in, by a tie-break.
fn Shortlist.lowest_useful_score(self) -> Score {
  if @best.size < @width { 0 } else { @best[@best.size - 1].score }
}

fn Shortlist.offer(edit self, take finding: Finding) {
  place = @best.partition_point(kept => ranks_before(kept, finding))
  if @best.get(place) is some(kept) and kept.conditions == finding.conditions { return }
  @best.insert(place, finding)
  @best.truncate(@width)
}
