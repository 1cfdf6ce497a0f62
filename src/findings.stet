// Combinations of suspects, and the order that they're ranked in.
import ./evidence { SuspectId }
import ./scoring { Score, Tally }

// How many findings of each size are kept, and then extended.
pub type Width = Int where it >= 1

// The conditions are in rising order, so that a combination is written in only one way.
pub data Finding { conditions: List<SuspectId>, tally: Tally, score: Score }

pub fn ranks_before(a: Finding, b: Finding) -> Bool { a.rank_key() < b.rank_key() }

fn Finding.rank_key(self) -> (Int, Int, Int, Int, [SuspectId]) {
  (-@score, @conditions.size, -@tally.failing, @tally.passing, @conditions[..])
}

// The best distinct findings that it has been offered, in order.
pub type Shortlist { pub readonly width: Width, pub readonly best: List<Finding> = [] }

pub fn Shortlist.new(width: Width) -> Shortlist { Shortlist { width } }

// A finding with just this score can still get in, by a tie-break.
pub fn Shortlist.lowest_useful_score(self) -> Score {
  if @best.size < @width { 0 } else { @best[@best.size - 1].score }
}

pub fn Shortlist.offer(edit self, take finding: Finding) {
  place = @best.partition_point(kept => ranks_before(kept, finding))
  if @best.get(place) is some(kept) and kept.conditions == finding.conditions { return }
  @best.insert(place, finding)
  @best.truncate(@width)
}
