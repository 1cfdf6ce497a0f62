// The search's later rounds, which each add a condition to the strongest findings of the last.
import ./evidence { Evidence, SuspectId }
import ./findings { Finding, Shortlist, Width }
import ./scoring { Score, Tally }
import ./singles { Singles }
import ./trials { Outcome, Plan, Trial, Trials }

// This many seeds are tried with this many suspects at once, which bounds the memory that it takes.
pub const bundle_size = 64
const extras_at_once = 512

// Returns the best combinations of a seed and one more condition, among those that score higher
// than every smaller part of themselves. The order of the trials doesn't change the result. But
// finishing the strongest first fills the shortlist with high scores, so later counts stop early.
pub fn extend(
  evidence: Evidence,
  seeds: [Finding],
  singles: Singles,
  width: Width,
) -> List<Finding> {
  round = Round.new(evidence, seeds, singles, width)
  var shortlist = Shortlist.new(width)
  for bundle in seeds.chunks(bundle_size) {
    for extras in singles.ranked.chunks(extras_at_once) {
      plan = round.plan(bundle, extras, shortlist.lowest_useful_score())
      var trials = Trials.start(evidence, plan)

      var wanted = 2 * min(width, bundle_size * extras_at_once)
      while trials.finish_leaders(wanted) is some(outcomes) {
        round.offer(bundle, outcomes, edit shortlist)
        trials.demand(shortlist.lowest_useful_score())
        wanted *= 4
      }

      round.offer(bundle, trials.finish(), edit shortlist)
    }
  }

  shortlist.best
}

// What's known as singles or pairs are extended. pairs[id] has a suspect's partner and its score in
// each seed that's a pair.
type Round {
  evidence: read Evidence,
  width: Width,
  singles: read Singles,
  pairs: Map<SuspectId, Map<SuspectId, Score>>,
}

fn Round.new(evidence: Evidence, seeds: [Finding], singles: Singles, width: Width) -> Round {
  var pairs = Map<SuspectId, Map<SuspectId, Score>>()
  for seed in seeds {
    [a, b] = seed.conditions else continue
    pairs.get_or_insert(a, Map()).put(b, seed.score)
    pairs.get_or_insert(b, Map()).put(a, seed.score)
  }

  Round { evidence, width, singles, pairs }
}

// Each trial needs to score at least `lowest`, and to beat its parts whose scores are known.
fn Round.plan(self, seeds: [Finding], extras: [Finding], lowest: Score) -> Plan {
  var plan = Plan { seeds: seeds.map(seed => seed.conditions) }
  for single in extras {
    extra = single.conditions[0]
    partners = @pairs.get(extra)
    ceiling = scoring.score(Tally { ..single.tally, passing: 0 }, @evidence.total)
    for number, seed in seeds {
      var needed = max(max(seed.score, single.score) + 1, lowest)
      if partners is some(scores) {
        for half in seed.conditions { needed = max(needed, (scores.get(half) else 0) + 1) }
      }

      if needed <= ceiling and @is_new(seed, extra) {
        plan.trials.push(Trial.new(number, extra, needed))
      }
    }
  }

  plan
}

// Two seeds make the same pair either way round, so only the stronger one is extended.
inline fn Round.is_new(self, seed: Finding, extra: SuspectId) -> Bool {
  if seed.conditions is [only] {
    @singles.ranks[only] < @singles.ranks[extra]
  } else {
    not seed.conditions.has(extra)
  }
}

// Offers the outcomes that beat the rest of their parts too. The best go first, since those that
// then can't get in needn't be looked at.
fn Round.offer(self, seeds: [Finding], outcomes: [Outcome], edit shortlist: Shortlist) {
  var scored = outcomes.map(outcome => (scoring.score(outcome.tally, @evidence.total), outcome))
  scored.sort_by_int(((score, _)) => -score)
  for best in scored.chunks(4 * bundle_size) {
    useful = best.filter(((score, _)) => score >= shortlist.lowest_useful_score())
    is_matched = @matched_by_a_pair(seeds, useful)
    for index, (score, outcome) in useful {
      if is_matched[index] { continue }
      conditions = (seeds[outcome.trial.seed].conditions + [outcome.trial.extra]).sorted()
      shortlist.offer(Finding { conditions, tally: outcome.tally, score })
    }
  }
}

// Finds the triples whose extra condition does as well with just half of their seed.
//
// A pair that has one of the strongest singles needs no count, since it was tried in the last
// round. If it became a seed, the triple had to beat it. If not, it's no better than one of its
// own halves, or else than any seed.
fn Round.matched_by_a_pair(self, seeds: [Finding], scored: [(Score, Outcome)]) -> List<Bool> {
  var plan = Plan {}, owners = List<Size>()
  for index, (score, outcome) in scored {
    for half in seeds[outcome.trial.seed].conditions {
      if @singles.ranks[half] < @width or @singles.ranks[outcome.trial.extra] < @width { continue }
      plan.seeds.push([half])
      plan.trials.push(Trial.new(owners.size, outcome.trial.extra, score))
      owners.push(index)
    }
  }

  var trials = Trials.start(@evidence, plan)
  var is_matched = List.filled(scored.size, false)
  for pair in trials.finish() { is_matched[owners[pair.trial.seed]] = true }
  is_matched
}
