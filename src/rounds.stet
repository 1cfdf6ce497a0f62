// The search's later rounds, which each add a condition to the strongest findings of the last.
part proofs/rounds

import ./evidence { Evidence, SuspectId, better_tally_rates_higher, same_tallies, tally_is_within }
import ./findings { Finding, Shortlist, Width, accounts_for, are_best_first, cutoff }
import ./scoring { Score, Tally, rules_out_a_tenth }
import ./singles { Singles }
import ./trials { Outcome, Plan, Trial, Trials, are_exact, deserves_outcome }

// This many seeds are tried with this many suspects at once, which bounds the memory that it takes.
pub const bundle_size = 64
const extras_at_once = 512

// What's known as singles or pairs are extended. pairs[id] has a suspect's partner and its score in
// each seed that's a pair.
type Round { evidence: read Evidence, width: Width, singles: read Singles, pairs: Pairs }

type Pairs = Map<SuspectId, Map<SuspectId, Score>>

// The finding has the plain counts, and no needless condition. Unless it's alone, an unset flag in
// it rules out enough.
pub spec fn is_sound(finding: Finding, evidence: Evidence) -> Bool {
  finding.is_exact(evidence)
    and evidence.needs_all(finding.conditions)
    and 1 <= finding.conditions.size <= 3
    and (finding.conditions.size == 1 or evidence.rules_out_enough(finding.conditions))
}

// The seed and the extra condition make a combination that may be kept.
pub spec fn improves(evidence: Evidence, seed: [Int], extra: Int) -> Bool {
  beats_its_parts(evidence, seed, extra) and evidence.rules_out_enough(seed + [extra])
}

// With the extra condition, the seed scores higher than every smaller part of the two.
spec fn beats_its_parts(evidence: Evidence, seed: [Int], extra: Int) -> Bool {
  score = evidence.true_score(seed + [extra])
  score > max(evidence.true_score(seed), evidence.true_score([extra]))
    and (seed.size == 1 or every half in seed { score > evidence.true_score([half] + [extra]) })
}

// No way to improve the seed by one of the singles was passed over for a weaker one.
pub spec fn has_best_extensions(
  best: [Finding],
  width: Width,
  evidence: Evidence,
  singles: Singles,
  seed: Finding,
) -> Bool {
  every extra in 0..singles.ranks.size {
    if is_new(singles, seed.conditions, extra) and improves(evidence, seed.conditions, extra) {
      accounts_for(
        best,
        width,
        with_extra(seed.conditions, extra),
        evidence.true_score(seed.conditions + [extra]),
      )
    }
  }
}

// No pair that has a seed, and may be kept, was passed over for a weaker one.
spec fn has_best_pairs(
  best: [Finding],
  width: Width,
  evidence: Evidence,
  singles: Singles,
) -> Bool {
  every a, rank in singles.ranks {
    every b in 0..singles.ranks.size {
      if rank < singles.seed_count and improves(evidence, [a], b) {
        accounts_for(best, width, with_extra([a], b), evidence.true_score([a] + [b]))
      }
    }
  }
}

// Two singles make the same pair either way round, so only the earlier one is extended.
pub spec fn is_new(singles: Singles, seed: [Int], extra: Int) -> Bool {
  if seed is [only] {
    (singles.ranks.get(only) else 0) < (singles.ranks.get(extra) else 0)
  } else {
    not seed.has(extra)
  }
}

pub spec fn with_extra(seed: [Int], extra: Int) -> [Int] {
  place = seed.count(id => id < extra)
  seed[..place] + [extra] + seed[place..]
}

// Returns the best pairs that have one of the singles' seeds, and the best triples that have one of
// those pairs.
pub fn combinations(
  evidence: Evidence,
  singles: Singles,
  width: Width,
) -> (List<Finding>, List<Finding>) {
  spec is_ready = evidence.is_consistent()
    and singles.are_good_enough(evidence)
    and every seed in singles.seeds() { seed.score >= singles.floor }
  claim if is_ready {
    every finding in result.0 + result.1 { is_sound(finding, evidence) }
  }

  claim if is_ready {
    has_best_pairs(result.0, width, evidence, singles) and every seed in result.0 {
      has_best_extensions(result.1, width, evidence, singles, seed)
    }
  }

  second = Round { evidence, width, singles, pairs: Map() }
  pairs = second.extend(singles.seeds())

  third = Round { evidence, width, singles, pairs: by_member(pairs) }
  proof if is_ready { no_pair_is_passed_over(third, pairs) }
  prove every pair in pairs {
    if is_ready { third.can_extend(pair) }
  } by {
    pair_can_be_extended(third, pairs, pair)
  }

  (pairs, third.extend(pairs))
}

fn by_member(pairs: [Finding]) -> Pairs {
  claim lists_pairs(result, pairs)

  var all: Pairs = Map()
  for done, pair in pairs {
    invariant lists_pairs(all, pairs[..done])

    [a, b] = pair.conditions else panic("a pair has two conditions")
    add_partner(edit all, a, b, pair.score)
    add_partner(edit all, b, a, pair.score)
  }

  all
}

fn add_partner(edit all: Pairs, member: SuspectId, partner: SuspectId, score: Score) {
  claim every a: SuspectId {
    every b: SuspectId {
      listed_score(all, a, b)
        == if a == member and b == partner { score } else { listed_score(old all, a, b) }
    }
  }

  all.get_or_insert(member, Map()).put(partner, score)
}

// Returns the best combinations of a seed and one more condition, among those that score higher
// than every smaller part of themselves, and whose unset flags rule out enough.
fn Round.extend(self, seeds: [Finding]) -> List<Finding> {
  claim are_best_first(result)
  claim if @can_extend_all(seeds) {
    (every finding in result { @is_fit(finding) }) and every seed in seeds {
      has_best_extensions(result, @width, @evidence, @singles, seed)
    }
  }

  var shortlist = Shortlist.new(@width), start: Size = 0
  while start < seeds.size {
    invariant start <= seeds.size and shortlist.width == @width
    invariant if @can_extend_all(seeds) {
      @are_fit(shortlist) and @has_weighed(shortlist, seeds[..start], 0, @singles.ranks.size)
    }

    bundle = seeds[start..].first_items(bundle_size)
    prove if @can_extend_all(seeds) { @can_extend_all(bundle) }
    spec before = shortlist
    @extend_bundle(bundle, edit shortlist)
    proof stays_weighed(self, before, shortlist, seeds[..start], @singles.ranks.size)
    prove seeds[..start + bundle.size] == seeds[..start] + bundle
    start += bundle.size
  }

  shortlist.best
}

fn Round.extend_bundle(self, seeds: [Finding], edit shortlist: Shortlist) {
  proved require seeds.size <= bundle_size
  claim shortlist.grew_from(old shortlist)
  claim if @can_extend_all(seeds) and @are_fit(old shortlist) {
    @are_fit(shortlist) and @has_weighed(shortlist, seeds, 0, @singles.ranks.size)
  }

  var start: Size = 0
  while start < @singles.ranked.size {
    invariant if @can_extend_all(seeds) and @are_fit(old shortlist) {
      @are_fit(shortlist) and @has_weighed(shortlist, seeds, 0, start)
    }

    end = min(start + extras_at_once, @singles.ranked.size)
    @try_extras(seeds, start, end, edit shortlist)
    start = end
  }
}

// Tries the seeds with the singles whose ranks are from `start` up to `end`. Finishing the
// strongest trials first fills the shortlist with high scores, so later counts stop early.
fn Round.try_extras(self, seeds: [Finding], start: Size, end: Size, edit shortlist: Shortlist) {
  spec is_ready = @can_extend_all(seeds) and @are_fit(old shortlist)
  proved require seeds.size <= bundle_size
  claim shortlist.grew_from(old shortlist)
  claim if is_ready {
    @are_fit(shortlist) and @has_weighed(shortlist, seeds, start, end)
  }

  lowest = shortlist.lowest_useful_score()
  plan = @plan(seeds, start, end, lowest)
  var trials = Trials.start(@evidence, plan), wanted = 2 * min(@width, bundle_size * extras_at_once)
  loop {
    invariant shortlist.grew_from(old shortlist)
    invariant if is_ready {
      @are_fit(shortlist) and every trial: Trial {
        if deserves_outcome(@evidence, plan, trial) {
          trials.will_finish(trial) or @has_weighed_trial(shortlist, seeds, trial)
        }
      }
    }

    outcomes = trials.finish_leaders(wanted) else break
    @offer(seeds, outcomes, edit shortlist)
    trials.demand(shortlist.lowest_useful_score())
    wanted *= 4
  }

  rest = trials.finish()
  spec before = shortlist
  @offer(seeds, rest, edit shortlist)
  proof trials_stay_weighed(self, before, shortlist, seeds)
  proof if is_ready {
    plan_leaves_none_out(self, shortlist, seeds, plan, start, end, lowest)
  }
}

// Each trial needs to score at least `lowest`, and to beat its parts whose scores are known.
fn Round.plan(self, seeds: [Finding], start: Size, end: Size, lowest: Score) -> Plan {
  claim @is_plan_for(result, seeds) and @has_due_trials(result.trials, seeds, start, end, lowest)

  var trials = List<Trial>()
  for rank in start..end {
    single = @singles.ranked[rank]
    extra = single.conditions[0]
    partners = @pairs.get(extra)
    ceiling = @evidence.score(Tally { ..single.tally, passing: 0 })
    for number, seed in seeds {
      invariant every trial in trials { @asks_enough(seeds, trial) }
      invariant @has_due_trials(trials, seeds, start, rank, lowest)
      invariant every trial: Trial {
        if trial.extra == extra and trial.seed < number and @is_due(seeds, trial, lowest) {
          trials.has(trial)
        }
      }

      var to_beat = max(seed.score, single.score)
      if partners is some(scores) and seed.conditions is [a, b] {
        to_beat = max(to_beat, max(scores.get(a) else 0, scores.get(b) else 0))
      }

      needed = max(to_beat + 1, lowest)
      if needed <= ceiling and @is_new(seed, extra) {
        trials.push(Trial.new(number, extra, needed))
      }
    }
  }

  Plan { seeds: seeds.map(seed => seed.conditions), trials }
}

inline fn Round.is_new(self, seed: Finding, extra: SuspectId) -> Bool {
  claim result == is_new(@singles, seed.conditions, extra)

  if seed.conditions is [only] {
    @singles.ranks[only] < @singles.ranks[extra]
  } else {
    not seed.conditions.has(extra)
  }
}

type Scored { trial: Trial, tally: Tally, score: Score }

// Offers the outcomes whose unset flags rule out enough, and that beat the rest of their parts too.
// The best go first, since those that then can't get in needn't be looked at.
fn Round.offer(self, seeds: [Finding], outcomes: [Outcome], edit shortlist: Shortlist) {
  spec is_ready = @can_extend_all(seeds) and @are_fit(old shortlist)
  proved require every outcome in outcomes { @is_fair(seeds, outcome.trial, outcome.tally) }
  claim shortlist.grew_from(old shortlist)
  claim if is_ready {
    @are_fit(shortlist)
      and every outcome in outcomes { @has_weighed_trial(shortlist, seeds, outcome.trial) }
  }

  var scored = outcomes.map(outcome => Scored {
    trial: outcome.trial,
    tally: outcome.tally,
    score: @evidence.score(outcome.tally),
  })

  prove @are_fair(seeds, scored)
  scored.sort_by_int(each => -each.score)

  var start: Size = 0
  while start < scored.size {
    invariant if is_ready {
      @are_fit(shortlist)
        and every done in 0..start { @has_weighed_trial(shortlist, seeds, scored[done].trial) }
    }

    best = scored[start..].first_items(4 * bundle_size)
    lowest = shortlist.lowest_useful_score()
    useful = best.filter(each => each.score >= lowest and @rules_out_enough(seeds, each))
    @offer_unmatched(seeds, useful, edit shortlist)

    start += best.size
  }
}

// The extra condition is judged first, since that takes no count.
fn Round.rules_out_enough(self, seeds: [Finding], scored: Scored) -> Bool {
  claim if @can_extend_all(seeds) and @is_fair(seeds, scored.trial, scored.tally) {
    result == @has_enough(seeds, scored.trial)
  }

  (seed, extra, left) = (seeds[scored.trial.seed], scored.trial.extra, scored.tally.passing)
  if @evidence.is_unset(extra) and not rules_out_a_tenth(seed.tally.passing, left) { return false }
  for at, id in seed.conditions {
    if not @evidence.is_unset(id) { continue }
    others = seed.conditions[..at].list() + seed.conditions[at + 1..]
    if not rules_out_a_tenth(@evidence.count_passing(others, extra), left) { return false }
  }

  true
}

fn Round.offer_unmatched(self, seeds: [Finding], scored: [Scored], edit shortlist: Shortlist) {
  spec is_ready = @can_extend_all(seeds) and @are_fit(old shortlist)
  proved require @are_fair(seeds, scored)
  proved require if @can_extend_all(seeds) {
    every each in scored { @has_enough(seeds, each.trial) }
  }

  claim shortlist.grew_from(old shortlist)
  claim if is_ready {
    @are_fit(shortlist)
      and every each in scored { @has_weighed_trial(shortlist, seeds, each.trial) }
  }

  is_matched = @matched_by_a_pair(seeds, scored)
  for index, Scored { trial, tally, score } in scored {
    invariant if is_ready {
      @are_fit(shortlist)
        and every done in 0..index { @has_weighed_trial(shortlist, seeds, scored[done].trial) }
    }

    seed = seeds[trial.seed]
    prove if is_ready {
      is_matched[index] != improves(@evidence, seed.conditions, trial.extra)
    } by {
      improves_unless_matched(self, seed, trial.extra)
    }

    if is_matched[index] { continue }
    finding = Finding { conditions: joined(seed.conditions, trial.extra), tally, score }
    proof if is_ready { improvement_is_fit(self, seed, trial.extra, finding) }
    spec before = shortlist
    shortlist.offer(finding)
    proof trials_stay_weighed(self, before, shortlist, seeds)
  }
}

fn joined(seed: [SuspectId], extra: SuspectId) -> List<SuspectId> {
  claim result == with_extra(seed, extra)

  var conditions = copy seed
  conditions.insert(seed.count(id => id < extra), extra)
  conditions
}

// Finds the triples whose extra condition does as well with just half of their seed.
fn Round.matched_by_a_pair(self, seeds: [Finding], scored: [Scored]) -> List<Bool> {
  proved require @are_fair(seeds, scored)
  claim result.size == scored.size
  claim if @evidence.is_consistent() {
    every index, each in scored {
      result[index] == @is_matched(seeds[each.trial.seed], each.trial.extra)
    }
  }

  rivals = @rivals(seeds, scored)
  plan = Plan {
    seeds: rivals.map(rival => [rival.half]),
    trials: List.filled_by(rivals.size, number => {
      triple = scored[rivals[number].triple]
      Trial.new(number, triple.trial.extra, triple.score)
    }),
  }

  prove every number, rival in rivals {
    deserves_outcome(@evidence, plan, plan.trials[number])
      == @does_as_well(rival.half, scored[rival.triple])
  }

  var trials = Trials.start(@evidence, plan), is_matched = List.filled(scored.size, false)
  pairs = trials.finish()
  for done, pair in pairs {
    invariant every index, is_set in is_matched {
      is_set == any at in 0..done { rivals[pairs[at].trial.seed].triple == index }
    }

    is_matched[rivals[pair.trial.seed].triple] = true
  }

  prove if @evidence.is_consistent() {
    every number, rival in rivals {
      if deserves_outcome(@evidence, plan, plan.trials[number]) { is_matched[rival.triple] }
    }
  }

  prove every index, each in scored {
    if is_matched[index] {
      any rival in rivals { rival.triple == index and @does_as_well(rival.half, each) }
    }
  }

  is_matched
}

// A triple's index, and the half of its seed that makes a pair with its extra condition.
type Rival { triple: Size, half: SuspectId }

// A pair that has one of the singles' seeds needs no count, since it was tried in the last round.
// If it became a seed, the triple had to beat it. If not, it's no better than one of its own
// halves, or else than any seed. But one with an unset flag may have been dropped for ruling out
// too little, and a triple still has to beat it.
fn Round.rivals(self, seeds: [Finding], scored: [Scored]) -> List<Rival> {
  proved require @are_fair(seeds, scored)
  claim every rival in result { @is_rival(seeds, scored, rival) }
  claim @has_rivals(result, seeds, scored, scored.size)

  var rivals = List<Rival>()
  for triple, Scored { trial, .. } in scored {
    halves = seeds[trial.seed].conditions
    if halves.size == 1 { continue }
    for done, half in halves {
      invariant every rival in rivals { @is_rival(seeds, scored, rival) }
      invariant every at in 0..done {
        @was_tried(halves[at], trial.extra) or rivals.has(Rival { triple, half: halves[at] })
      }

      if min(@singles.ranks[half], @singles.ranks[trial.extra]) >= @singles.seed_count
          or @evidence.is_unset(half)
          or @evidence.is_unset(trial.extra) {
        rivals.push(Rival { triple, half })
      }
    }
  }

  rivals
}
