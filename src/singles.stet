// The search's first round, which ranks each suspect by itself.
part proofs/singles

import ./evidence { Evidence, SuspectId, better_tally_rates_higher }
import ./findings { Finding, Width, are_best_first, are_in_order, best_first }
import ./scoring { Score, Tally }
import ./trials { Plan, Trial, Trials }

// `ranked` has a finding for each suspect, and ranks[id] is its place there. It begins with the
// `seed_count` that are to be extended, and each of its two parts has the best first.
//
// Only those that reach `floor` are sure to have been counted. The rest may keep their tallies at
// worst, which changes nothing, since none of them is extended or reported.
pub type Singles {
  pub readonly ranked: List<Finding>,
  pub readonly ranks: List<Size>,
  pub readonly seed_count: Size,
  pub readonly floor: ProofOnly<Score>,
}
  claim are_ranks(@ranks, @ranked) and @ranks.size <= u32.max_value()

spec fn are_ranks(ranks: [Size], ranked: [Finding]) -> Bool {
  ranks.size == ranked.size
    and (every id, rank in ranks { rank < ranked.size and ranked[rank].conditions == [id] })
    and every rank, single in ranked { single.conditions is [id] and ranks.get(id) == rank }
}

// The suspect is on one of the beam's two lists: the strongest of all, or the strongest of those
// that count in at most half of the passing playthroughs.
pub spec fn is_listed(evidence: Evidence, id: Int, width: Width) -> Bool {
  ids = range_list(0, evidence.suspects.size)
  ids.count(other => is_stronger(evidence, other, id)) < width
    or (is_in_half(evidence, id)
      and ids.count(other => is_stronger(evidence, other, id) and is_in_half(evidence, other))
        < width)
}

spec fn is_stronger(evidence: Evidence, a: Int, b: Int) -> Bool {
  (-evidence.true_score([a]), -evidence.tally([a]).failing, evidence.tally([a]).passing, a)
    < (-evidence.true_score([b]), -evidence.tally([b]).failing, evidence.tally([b]).passing, b)
}

spec fn is_in_half(evidence: Evidence, id: Int) -> Bool {
  2 * evidence.tally([id]).passing <= evidence.total.passing
}

pub spec fn Singles.are_good_enough(self, evidence: Evidence) -> Bool {
  every single in @ranked { is_good_enough(single, evidence, @floor) }
}

spec fn is_good_enough(single: Finding, evidence: Evidence, floor: Int) -> Bool {
  true_score = evidence.true_score(single.conditions)
  single.tally.failing == evidence.tally(single.conditions).failing
    and (single.is_exact(evidence) or single.score <= true_score < floor)
}

spec fn reaching(findings: [Finding], floor: Int) -> Int {
  findings.count(finding => finding.score >= floor)
}

// How many of the findings could be reported, and reach the floor.
pub spec fn reportable(findings: [Finding], evidence: Evidence, floor: Int) -> Int {
  findings.count(finding => finding.can_be_reported(evidence) and finding.score >= floor)
}

pub fn Singles.seeds(self) -> [Finding] { @ranked.first_items(@seed_count) }

pub fn Singles.rank(evidence: Evidence, top: Width, width: Width) -> Singles {
  require evidence.suspects.size <= u32.max_value()

  claim result.ranked.size == evidence.suspects.size

  // Enough of them reach the floor to fill both the beam and the report.
  claim if evidence.is_consistent() {
    result.are_good_enough(evidence)
      and (every seed in result.seeds() { seed.score >= result.floor })
      and (result.floor == 0 or reportable(result.ranked, evidence, result.floor) >= top)
  }

  // Each suspect that's on either list is a seed.
  claim if evidence.is_consistent() {
    every id, rank in result.ranks {
      if is_listed(evidence, id, width) { rank < result.seed_count }
    }
  }

  var singles =
    List.filled_by(evidence.suspects.size, id => single_of(evidence, id, evidence.at_worst(id)))
  risky = singles.filter(finding => finding.is_reportable(evidence))
  uncommon = singles.filter(finding => is_uncommon(finding.tally, evidence.total))

  // A floor that fills the list of uncommon suspects also fills the list of all.
  floor = min(nth_best_score(uncommon, width), nth_best_score(risky, top))
  prove reaching(risky, floor) == reportable(singles, evidence, floor)
  prove reaching(uncommon, floor) == uncommon_reaching(singles, evidence.total, floor)
  count_contenders(evidence, floor, edit singles)

  spec by_id = singles
  sorted = best_first(singles)
  proof if evidence.is_consistent() { lists_are_true(evidence, by_id, sorted, floor, width) }
  (seeds, rest) = choose_seeds(sorted, evidence.total, width)
  seed_count = seeds.size
  ranked = seeds + rest
  ranks = ranks_in(ranked, proof_only(by_id))
  Singles { ranked, ranks, seed_count, floor: proof_only(floor) }
}

// The passages of a story's main line can outscore each half of a cause, just by coming before most
// failures. So the suspects that most passing playthroughs lack have a list of their own.
fn is_uncommon(met: Tally, total: Tally) -> Bool { 2 * met.passing <= total.passing }

// Returns the singles that are among the first `width`, or the first `width` uncommon ones, and
// then the rest.
fn choose_seeds(
  take singles: List<Finding>,
  total: Tally,
  width: Width,
) -> (List<Finding>, List<Finding>) {
  claim is_permutation(result.0 + result.1, singles)
  claim are_chosen(result.0, singles, singles.size, total, width)

  var seeds = List<Finding>(), rest = List<Finding>(), uncommon_count = 0
  for rank, single in take singles {
    invariant uncommon_count == uncommon_in((old singles)[..rank], total)

    qualifies = is_uncommon(single.tally, total)
    if rank < width or (qualifies and uncommon_count < width) {
      seeds.push(single)
    } else {
      rest.push(single)
    }

    if qualifies { uncommon_count += 1 }
  }

  (seeds, rest)
}

// The finding is the suspect's, and doesn't flatter it.
spec fn is_cautious(single: Finding, evidence: Evidence, id: Int) -> Bool {
  single.conditions == [id]
    and single.score == evidence.rating(single.tally)
    and single.tally.failing == evidence.tally([id]).failing
    and 0 < single.tally.failing <= evidence.total.failing
    and (not evidence.is_consistent() or single.tally.passing >= evidence.tally([id]).passing)
}

// Gives its exact tally to each suspect that reaches the floor.
fn count_contenders(evidence: Evidence, floor: Score, edit singles: [Finding]) {
  proved require every id, single in singles { is_cautious(single, evidence, id) }
  claim every id, single in singles { single.conditions == [id] }
  claim if evidence.is_consistent() {
    (every single in singles { is_good_enough(single, evidence, floor) })
      and have_not_fallen(singles, old singles, evidence, floor)
  }

  plan = Plan { seeds: [[]], trials: contenders(evidence, floor, singles) }
  var trials = Trials.start(evidence, plan)
  outcomes = trials.finish()
  prove every trial in plan.trials { plan.conditions(trial) == [Int(trial.extra)] }
  for done, outcome in outcomes {
    invariant every id, single in singles {
      is_cautious(single, evidence, id)
        and (single == (old singles)[id] or single.is_exact(evidence))
    }

    invariant every earlier in outcomes[..done] {
      singles.get(earlier.trial.extra) is some(single) and single.is_exact(evidence)
    }

    invariant if evidence.is_consistent() { have_not_fallen(singles, old singles, evidence, floor) }

    id = outcome.trial.extra
    proof if evidence.is_consistent() and id < singles.size {
      better_tally_rates_higher(evidence, singles[id].tally, outcome.tally)
    }

    singles[id] = single_of(evidence, id, outcome.tally)
  }

  prove every id, single in singles {
    if evidence.is_consistent() { is_good_enough(single, evidence, floor) }
  } by {
    better_tally_rates_higher(evidence, single.tally, evidence.tally([id]))
    prove is_settled_or_tried((old singles)[id], evidence, floor, plan.trials)
  }
}

spec fn have_not_fallen(
  singles: [Finding],
  earlier: [Finding],
  evidence: Evidence,
  floor: Int,
) -> Bool {
  uncommon_reaching(singles, evidence.total, floor)
      >= uncommon_reaching(earlier, evidence.total, floor)
    and reportable(singles, evidence, floor) >= reportable(earlier, evidence, floor)
}

// Returns a trial for each suspect whose bounds leave it in doubt.
fn contenders(evidence: Evidence, floor: Score, singles: [Finding]) -> List<Trial> {
  proved require every id, single in singles { is_cautious(single, evidence, id) }
  claim if evidence.is_consistent() {
    every single in singles { is_settled_or_tried(single, evidence, floor, result) }
  }

  var trials = List<Trial>()
  for id, single in singles {
    best = evidence.at_best(id)
    proof if evidence.is_consistent() {
      better_tally_rates_higher(evidence, evidence.tally([id]), best)
    }

    if best != single.tally and evidence.score(best) >= floor {
      trials.push(Trial.new(0, id, floor))
    }
  }

  trials
}

spec fn is_settled_or_tried(
  single: Finding,
  evidence: Evidence,
  floor: Int,
  trials: [Trial],
) -> Bool {
  single.is_exact(evidence)
    or evidence.true_score(single.conditions) < floor
    or any trial in trials {
      single.conditions == [Int(trial.extra)] and trial.seed == 0 and trial.needed == floor
    }
}

fn single_of(evidence: Evidence, id: SuspectId, tally: Tally) -> Finding {
  Finding { conditions: [id], tally, score: evidence.score(tally) }
}

// Returns 0 if there are fewer than n.
fn nth_best_score(findings: [Finding], n: Width) -> Score {
  claim every floor in 1..=result { reaching(findings, floor) >= n }

  if findings.size < n { return 0 }
  scores = findings.map(finding => finding.score).sorted()
  at = findings.size - n
  prove every floor in 1..=scores[at] { reaching(findings, floor) >= n } by {
    prove scores[at..].count(score => score >= floor) == n
  }

  scores[at]
}

fn ranks_in(ranked: [Finding], by_id: ProofOnly<List<Finding>>) -> List<Size> {
  proved require is_permutation(ranked, by_id)
    and every id, single in by_id { single.conditions == [id] }
  claim are_ranks(result, ranked)

  var ranks = List<Size>.filled(ranked.size, 0)
  for rank, single in ranked { ranks[single.conditions[0]] = rank }

  ranks
}
