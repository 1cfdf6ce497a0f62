// Combinations of suspects, and the order that they're ranked in.
import ./evidence { Evidence, SuspectId }
import ./scoring { Score, Tally, raises_risk, rules_out_a_tenth }

// How many findings of each size are kept, and then extended.
pub type Width = Int where it >= 1

// The conditions are in rising order, so that a combination is written in only one way.
pub data Finding { conditions: List<SuspectId>, tally: Tally, score: Score }

pub spec fn Finding.is_exact(self, evidence: Evidence) -> Bool {
  @tally == evidence.tally(@conditions) and @score == evidence.rating(@tally)
}

pub spec fn Finding.can_be_reported(self, evidence: Evidence) -> Bool {
  raises_risk(@tally, evidence.total)
    and not (@conditions is [only]
      and evidence.names_unset(only)
      and not rules_out_a_tenth(evidence.total.passing, @tally.passing))
}

// A lone unset flag that rules out too little is extended all the same, so it's only dropped here.
pub fn Finding.is_reportable(self, evidence: Evidence) -> Bool {
  claim result == @can_be_reported(evidence)

  if @conditions is [only]
      and evidence.is_unset(only)
      and not rules_out_a_tenth(evidence.total.passing, @tally.passing) {
    return false
  }

  raises_risk(@tally, evidence.total)
}

pub spec fn are_best_first(findings: [Finding]) -> Bool {
  every j, finding in findings {
    every i in 0..j { findings[i].score >= finding.score }
  }
}

// Ties are broken as they should be, too.
pub spec fn are_in_order(findings: [Finding]) -> Bool {
  every j, finding in findings {
    every i in 0..j { not ranks_before(finding, findings[i]) }
  }
}

// The score that a list with room for `width` findings has come down to, or 0 if it isn't full.
pub spec fn cutoff(best: [Finding], width: Width) -> Int {
  if best.size < width { 0 } else { best[best.size - 1].score }
}

// A combination wasn't passed over: it's in the list, or scores no more than the list's cutoff.
pub spec fn accounts_for(best: [Finding], width: Width, conditions: [Int], score: Int) -> Bool {
  score <= cutoff(best, width)
    or any kept in best { kept.conditions == conditions and kept.score == score }
}

pub fn best_first(take findings: List<Finding>) -> List<Finding> {
  claim is_permutation(result, findings) and are_best_first(result) and are_in_order(result)

  var sorted = findings
  sorted.sort_with(ranks_before)
  sorted
}

// If enough of a ranked list's findings reach a score, its first ones do.
pub proof fn first_ones_reach(findings: [Finding], count: Int, score: Int) {
  require are_best_first(findings), findings.count(finding => finding.score >= score) >= count
  claim count <= findings.size and every rank in 0..count { findings[rank].score >= score }
}

fn ranks_before(a: Finding, b: Finding) -> Bool {
  claim if a.score != b.score { result == (a.score > b.score) }

  a.rank_key() < b.rank_key()
}

fn Finding.rank_key(self) -> (Int, Int, Int, Int, [SuspectId]) {
  (-@score, @conditions.size, -@tally.failing, @tally.passing, @conditions[..])
}

// The best distinct findings that it has been offered, in order.
pub type Shortlist { pub readonly width: Width, pub readonly best: List<Finding> = [] }
  claim @best.size <= @width and are_best_first(@best)

pub spec fn Shortlist.accounts_for(self, conditions: [Int], score: Int) -> Bool {
  accounts_for(@best, @width, conditions, score)
}

// It has only dropped findings to make room for others that are as good.
pub spec fn Shortlist.grew_from(self, earlier: Shortlist) -> Bool {
  @width == earlier.width
    and cutoff(@best, @width) >= cutoff(earlier.best, @width)
    and every kept in earlier.best { @accounts_for(kept.conditions, kept.score) }
}

pub fn Shortlist.new(width: Width) -> Shortlist { Shortlist { width } }

// A finding with just this score can still get in, by a tie-break.
pub fn Shortlist.lowest_useful_score(self) -> Score {
  claim result == cutoff(@best, @width)

  if @best.size < @width { 0 } else { @best[@best.size - 1].score }
}

pub fn Shortlist.offer(edit self, take finding: Finding) {
  claim @grew_from(old self) and @accounts_for(finding.conditions, finding.score)
  claim every kept in @best { kept == finding or (old @best).has(kept) }

  place = @best.partition_point(kept => ranks_before(kept, finding))
  if @best.get(place) is some(kept) and kept == finding { return }
  @best.insert(place, finding)
  @best.truncate(@width)
}
