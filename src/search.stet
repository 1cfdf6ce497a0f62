// A beam search: it scores every suspect, adds a second condition to the strongest of them, and
// adds a third to the strongest pairs.
import ./evidence { Evidence, SuspectId }
import ./scoring { Score, Tally }
import ./trials { Outcome, Plan, Trial, Trials }

// This many seeds are tried with this many suspects at once, which bounds the memory that it takes.
const bundle_size = 64
const extras_at_once = 512

// How many findings of each size are kept, and then extended.
pub type Width = Int where it >= 1

// The conditions are in rising order, so that a combination is written in only one way.
pub data Finding { conditions: List<SuspectId>, tally: Tally, score: Score }

// Returns the best `top` of the findings that raise the risk of failure, in order.
pub fn search(evidence: Evidence, top: Width, width: Width) -> List<Finding> {
  singles = ranked_singles(evidence, top, width)
  pairs = extend(evidence, singles.first_items(width), singles, width)
  triples = extend(evidence, pairs, singles, width)

  var findings = singles + pairs + triples
  findings.retain(finding => scoring.raises_risk(finding.tally, evidence.total))
  findings.sort_with(ranks_before)
  findings.truncate(top)
  findings
}

// Returns a finding for each suspect, with the best first. Only those that could be extended or
// reported are counted exactly. The rest keep their tallies at worst, which changes nothing, since
// even their true scores are below those of every seed and every reported finding.
fn ranked_singles(evidence: Evidence, top: Width, width: Width) -> List<Finding> {
  var singles =
    List.filled_by(evidence.suspects.size, id => single_of(evidence, id, evidence.at_worst(id)))
  risky = singles.filter(finding => scoring.raises_risk(finding.tally, evidence.total))
  needed = min(nth_best_score(singles, width), nth_best_score(risky, top))

  var plan = Plan { seeds: [[]] }
  for id in 0..evidence.suspects.size {
    best = evidence.at_best(id)
    if best != evidence.at_worst(id) and scoring.score(best, evidence.total) >= needed {
      plan.trials.push(Trial.new(0, id, needed))
    }
  }

  var trials = Trials.start(evidence, plan)
  for outcome in trials.finish() {
    singles[outcome.trial.extra] = single_of(evidence, outcome.trial.extra, outcome.tally)
  }

  singles.sort_with(ranks_before)
  singles
}

fn single_of(evidence: Evidence, id: SuspectId, tally: Tally) -> Finding {
  Finding { conditions: [id], tally, score: scoring.score(tally, evidence.total) }
}

// Returns 0 if there are fewer than n.
fn nth_best_score(findings: [Finding], n: Width) -> Score {
  if findings.size < n { return 0 }
  findings.map(finding => finding.score).sorted()[findings.size - n]
}

// Returns the best combinations of a seed and one more condition, among those that score higher
// than every smaller part of themselves. The order of the trials doesn't change the result. But
// finishing the strongest first fills the shortlist with high scores, so later counts stop early.
fn extend(evidence: Evidence, seeds: [Finding], singles: [Finding], width: Width) -> List<Finding> {
  round = Round.new(evidence, seeds, singles, width)
  var shortlist = Shortlist { width }
  for bundle in seeds.chunks(bundle_size) {
    for extras in singles.chunks(extras_at_once) {
      plan = round.plan(bundle, extras, shortlist.lowest_useful_score())
      var trials = Trials.start(evidence, plan)

      var wanted = 2 * min(width, bundle_size * extras_at_once)
      while trials.finish_leaders(wanted) is some(outcomes) {
        round.offer(bundle, outcomes, edit shortlist)
        trials.demand(shortlist.lowest_useful_score())
        wanted *= 4
      }

      round.offer(bundle, trials.finish(), edit shortlist)
    }
  }

  shortlist.best
}

// What's known as singles or pairs are extended. ranks[id] is a suspect's place among the singles,
// and pairs[id] has its partner and its score in each seed that's a pair.
type Round {
  evidence: read Evidence,
  width: Width,
  ranks: List<Size>,
  pairs: Map<SuspectId, Map<SuspectId, Score>>,
}

fn Round.new(evidence: Evidence, seeds: [Finding], singles: [Finding], width: Width) -> Round {
  var ranks = List<Size>.filled(singles.size, 0), pairs = Map<SuspectId, Map<SuspectId, Score>>()
  for rank, single in singles { ranks[single.conditions[0]] = rank }
  for seed in seeds {
    [a, b] = seed.conditions else continue
    pairs.get_or_insert(a, Map()).put(b, seed.score)
    pairs.get_or_insert(b, Map()).put(a, seed.score)
  }

  Round { evidence, width, ranks, pairs }
}

// Each trial needs to score at least `lowest`, and to beat its parts whose scores are known.
fn Round.plan(self, seeds: [Finding], extras: [Finding], lowest: Score) -> Plan {
  var plan = Plan { seeds: seeds.map(seed => seed.conditions) }
  for single in extras {
    extra = single.conditions[0]
    partners = @pairs.get(extra)
    ceiling = scoring.score(Tally { ..single.tally, passing: 0 }, @evidence.total)
    for number, seed in seeds {
      var needed = max(max(seed.score, single.score) + 1, lowest)
      if partners is some(scores) {
        for half in seed.conditions { needed = max(needed, (scores.get(half) else 0) + 1) }
      }

      if needed <= ceiling and @is_new(seed, extra) {
        plan.trials.push(Trial.new(number, extra, needed))
      }
    }
  }

  plan
}

// Two seeds make the same pair either way round, so only the stronger one is extended.
inline fn Round.is_new(self, seed: Finding, extra: SuspectId) -> Bool {
  if seed.conditions is [only] {
    @ranks[only] < @ranks[extra]
  } else {
    not seed.conditions.has(extra)
  }
}

// Offers the outcomes that beat the rest of their parts too. The best go first, since those that
// then can't get in needn't be looked at.
fn Round.offer(self, seeds: [Finding], outcomes: [Outcome], edit shortlist: Shortlist) {
  var scored = outcomes.map(outcome => (scoring.score(outcome.tally, @evidence.total), outcome))
  scored.sort_by_int(((score, _)) => -score)
  for best in scored.chunks(4 * bundle_size) {
    useful = best.filter(((score, _)) => score >= shortlist.lowest_useful_score())
    is_matched = @matched_by_a_pair(seeds, useful)
    for index, (score, outcome) in useful {
      if is_matched[index] { continue }
      conditions = (seeds[outcome.trial.seed].conditions + [outcome.trial.extra]).sorted()
      shortlist.offer(Finding { conditions, tally: outcome.tally, score })
    }
  }
}

// Finds the triples whose extra condition does as well with just half of their seed.
//
// A pair that has one of the strongest singles needs no count, since it was tried in the last
// round. If it became a seed, the triple had to beat it. If not, it's no better than one of its
// own halves, or else than any seed.
fn Round.matched_by_a_pair(self, seeds: [Finding], scored: [(Score, Outcome)]) -> List<Bool> {
  var plan = Plan {}, owners = List<Size>()
  for index, (score, outcome) in scored {
    for half in seeds[outcome.trial.seed].conditions {
      if @ranks[half] < @width or @ranks[outcome.trial.extra] < @width { continue }
      plan.seeds.push([half])
      plan.trials.push(Trial.new(owners.size, outcome.trial.extra, score))
      owners.push(index)
    }
  }

  var trials = Trials.start(@evidence, plan)
  var is_matched = List.filled(scored.size, false)
  for pair in trials.finish() { is_matched[owners[pair.trial.seed]] = true }
  is_matched
}

fn ranks_before(a: Finding, b: Finding) -> Bool { a.rank_key() < b.rank_key() }

fn Finding.rank_key(self) -> (Int, Int, Int, Int, [SuspectId]) {
  (-@score, @conditions.size, -@tally.failing, @tally.passing, @conditions[..])
}

// The best distinct findings that it has been offered, in order.
type Shortlist { width: Width, best: List<Finding> = [] }

// A finding with just this score can still get in, by a tie-break.
fn Shortlist.lowest_useful_score(self) -> Score {
  if @best.size < @width { 0 } else { @best[@best.size - 1].score }
}

fn Shortlist.offer(edit self, take finding: Finding) {
  place = @best.partition_point(kept => ranks_before(kept, finding))
  if @best.get(place) is some(kept) and kept.conditions == finding.conditions { return }
  @best.insert(place, finding)
  @best.truncate(@width)
}
