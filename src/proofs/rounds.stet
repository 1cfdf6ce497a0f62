part of rounds

spec fn listed_score(all: Pairs, member: Int, partner: Int) -> Score? {
  partners = all.get(member) else return none
  partners.get(partner)
}

spec fn lists_pairs(all: Pairs, pairs: [Finding]) -> Bool {
  (every pair in pairs {
    pair.conditions is [a, b]
      and listed_score(all, a, b) is not none
      and listed_score(all, b, a) is not none
  })
    and every a: SuspectId {
      every b: SuspectId {
        if listed_score(all, a, b) is some(score) {
          any pair in pairs {
            pair.score == score and (pair.conditions == [a, b] or pair.conditions == [b, a])
          }
        }
      }
    }
}

// Whether one of the two was extended as a single, and their pair was judged by its score alone.
spec fn Round.was_tried(self, half: Int, extra: Int) -> Bool {
  min(@singles.ranks.get(half) else 0, @singles.ranks.get(extra) else 0) < @singles.seed_count
    and not @evidence.names_unset(half)
    and not @evidence.names_unset(extra)
}

spec fn Round.is_fit(self, finding: Finding) -> Bool {
  is_sound(finding, @evidence)
    and finding.score >= @singles.floor
    and every id in finding.conditions { id < @singles.ranks.size }
}

spec fn Round.are_fit(self, shortlist: Shortlist) -> Bool {
  every finding in shortlist.best { @is_fit(finding) }
}

// All that a round relies on. For a pair, that includes what lets `rivals` leave some pairs out.
spec fn Round.can_extend(self, seed: Finding) -> Bool {
  @evidence.is_consistent()
    and @singles.are_good_enough(@evidence)
    and @is_fit(seed)
    and if seed.conditions is [only] {
      @singles.ranks[only] < @singles.seed_count
    } else {
      seed.conditions.size == 2 and every half in seed.conditions {
        every extra in 0..@singles.ranks.size { @knows_enough_of(half, extra, seed.score) }
      }
    }
}

spec fn Round.knows_enough_of(self, half: Int, extra: Int, seed_score: Int) -> Bool {
  (listed, score) =
    (Int(listed_score(@pairs, extra, half) else 0), @evidence.true_score([half] + [extra]))
  listed <= score
    and (not @was_tried(half, extra)
      or score <= max(listed, max(seed_score, @evidence.true_score([extra]))))
}

spec fn Round.can_extend_all(self, seeds: [Finding]) -> Bool {
  @evidence.is_consistent() and every seed in seeds { @can_extend(seed) }
}

spec fn Round.best_known_part(self, seed: Finding, extra: Int) -> Int {
  require 0 <= extra < @singles.ranks.size

  best = max(seed.score, @singles.ranked[@singles.ranks[extra]].score)
  [a, b] = seed.conditions else return best
  max(best, max(listed_score(@pairs, extra, a) else 0, listed_score(@pairs, extra, b) else 0))
}

spec fn Round.is_in_range(self, seeds: [Finding], trial: Trial) -> Bool {
  trial.seed < seeds.size and trial.extra < @singles.ranks.size
}

spec fn Round.asks_enough(self, seeds: [Finding], trial: Trial) -> Bool {
  @is_in_range(seeds, trial) and trial.needed > @best_known_part(seeds[trial.seed], trial.extra)
}

spec fn Round.is_plan_for(self, plan: Plan, seeds: [Finding]) -> Bool {
  plan.seeds.size == seeds.size
    and (every number, seed in seeds { plan.seeds[number] == seed.conditions })
    and every trial in plan.trials { @asks_enough(seeds, trial) }
}

// The trial asks for no more than it has to, and its extra condition has enough failures for that.
spec fn Round.is_due(self, seeds: [Finding], trial: Trial, lowest: Int) -> Bool {
  @is_in_range(seeds, trial)
    and is_new(@singles, seeds[trial.seed].conditions, trial.extra)
    and trial.needed == max(@best_known_part(seeds[trial.seed], trial.extra) + 1, lowest)
    and trial.needed <= @evidence.rating(Tally {
      ..@singles.ranked[@singles.ranks[trial.extra]].tally,
      passing: 0,
    })
}

spec fn Round.has_due_trials(
  self,
  trials: [Trial],
  seeds: [Finding],
  start: Int,
  end: Int,
  lowest: Int,
) -> Bool {
  every trial: Trial {
    if @is_due(seeds, trial, lowest) and start <= @singles.ranks[trial.extra] < end {
      trials.has(trial)
    }
  }
}

// The tally is exact, and beats each part whose score was known.
spec fn Round.is_fair(self, seeds: [Finding], trial: Trial, tally: Tally) -> Bool {
  @is_in_range(seeds, trial)
    and tally == @evidence.tally(seeds[trial.seed].conditions + [Int(trial.extra)])
    and @evidence.rating(tally) > @best_known_part(seeds[trial.seed], trial.extra)
}

spec fn Round.has_enough(self, seeds: [Finding], trial: Trial) -> Bool {
  seeds.get(trial.seed) is some(seed)
    and @evidence.rules_out_enough(seed.conditions + [Int(trial.extra)])
}

spec fn Round.are_fair(self, seeds: [Finding], scored: [Scored]) -> Bool {
  every each in scored {
    @is_fair(seeds, each.trial, each.tally) and each.score == @evidence.rating(each.tally)
  }
}

spec fn Round.is_matched(self, seed: Finding, extra: Int) -> Bool {
  seed.conditions.size != 1 and any half in seed.conditions {
    not @was_tried(half, extra)
      and @evidence.true_score([Int(half)] + [extra])
        >= @evidence.true_score(seed.conditions + [extra])
  }
}

spec fn Round.does_as_well(self, half: Int, triple: Scored) -> Bool {
  @evidence.true_score([half] + [Int(triple.trial.extra)]) >= triple.score
}

spec fn Round.is_rival(self, seeds: [Finding], scored: [Scored], rival: Rival) -> Bool {
  scored.get(rival.triple) is some(triple)
    and seeds.get(triple.trial.seed) is some(seed)
    and seed.conditions.size != 1
    and seed.conditions.has(rival.half)
    and not @was_tried(rival.half, triple.trial.extra)
}

spec fn Round.has_rivals(
  self,
  rivals: [Rival],
  seeds: [Finding],
  scored: [Scored],
  end: Int,
) -> Bool {
  every triple, each in scored {
    if triple < end and seeds.get(each.trial.seed) is some(seed) and seed.conditions.size != 1 {
      every half in seed.conditions {
        @was_tried(half, each.trial.extra)
          or any rival in rivals { rival.triple == triple and rival.half == half }
      }
    }
  }
}

spec fn Round.has_weighed_one(self, shortlist: Shortlist, seed: [Int], extra: Int) -> Bool {
  not improves(@evidence, seed, extra)
    or shortlist.accounts_for(with_extra(seed, extra), @evidence.true_score(seed + [extra]))
}

spec fn Round.has_weighed_trial(
  self,
  shortlist: Shortlist,
  seeds: [Finding],
  trial: Trial,
) -> Bool {
  trial.seed < seeds.size and @has_weighed_one(shortlist, seeds[trial.seed].conditions, trial.extra)
}

// It has weighed each seed with each of the singles whose ranks are from `start` up to `end`.
spec fn Round.has_weighed(
  self,
  shortlist: Shortlist,
  seeds: [Finding],
  start: Int,
  end: Int,
) -> Bool {
  every seed in seeds {
    every extra, rank in @singles.ranks {
      if start <= rank < end and is_new(@singles, seed.conditions, extra) {
        @has_weighed_one(shortlist, seed.conditions, extra)
      }
    }
  }
}

proof fn stays_weighed(
  round: Round,
  before: Shortlist,
  after: Shortlist,
  seeds: [Finding],
  end: Int,
) {
  require after.grew_from(before)
  claim if round.has_weighed(before, seeds, 0, end) { round.has_weighed(after, seeds, 0, end) }
}

proof fn trials_stay_weighed(round: Round, before: Shortlist, after: Shortlist, seeds: [Finding]) {
  require after.grew_from(before)
  claim every trial: Trial {
    if round.has_weighed_trial(before, seeds, trial) {
      round.has_weighed_trial(after, seeds, trial)
    }
  }
}

proof fn improves_unless_matched(round: Round, seed: Finding, extra: Int) {
  require round.can_extend(seed), 0 <= extra < round.singles.ranks.size
  claim beats_its_parts(round.evidence, seed.conditions, extra)
    == (round.evidence.true_score(seed.conditions + [extra]) > round.best_known_part(seed, extra)
      and not round.is_matched(seed, extra))
}

proof fn plan_leaves_none_out(
  round: Round,
  shortlist: Shortlist,
  seeds: [Finding],
  plan: Plan,
  start: Int,
  end: Int,
  lowest: Score,
) {
  require round.can_extend_all(seeds), round.is_plan_for(plan, seeds), seeds.size <= bundle_size
  require round.has_due_trials(plan.trials, seeds, start, end, lowest),
    lowest <= cutoff(shortlist.best, shortlist.width)
  require every trial: Trial {
    if deserves_outcome(round.evidence, plan, trial) {
      round.has_weighed_trial(shortlist, seeds, trial)
    }
  }

  claim round.has_weighed(shortlist, seeds, start, end)

  prove every number, seed in seeds {
    every extra, rank in round.singles.ranks {
      if start <= rank < end and is_new(round.singles, seed.conditions, extra) {
        round.has_weighed_one(shortlist, seed.conditions, extra)
      }
    }
  } by {
    (evidence, conditions) = (round.evidence, seed.conditions + [extra])
    improves_unless_matched(round, seed, extra)
    tally_is_within(evidence, conditions, extra)
    better_tally_rates_higher(evidence, evidence.tally(conditions), Tally {
      ..round.singles.ranked[rank].tally,
      passing: 0,
    })

    needed = max(round.best_known_part(seed, extra) + 1, lowest)
    trial = Trial { seed: u32(number), extra: u32(extra), needed: u32(needed) }
    prove round.is_due(seeds, trial, lowest)
    prove deserves_outcome(evidence, plan, trial)
  }
}

proof fn improvement_is_fit(round: Round, seed: Finding, extra: Int, finding: Finding) {
  evidence = round.evidence

  require round.can_extend(seed),
    0 <= extra < round.singles.ranks.size,
    improves(evidence, seed.conditions, extra)
  require finding.conditions == with_extra(seed.conditions, extra)
  require finding.tally == evidence.tally(seed.conditions + [extra]),
    finding.score == evidence.rating(finding.tally)

  claim round.is_fit(finding)

  place = seed.conditions.count(id => id < extra)
  improvement_needs_all(evidence, seed.conditions, extra, place, finding.conditions)
  rules_out_enough_anywhere(evidence, seed.conditions, extra, place, finding.conditions)
}

// It doesn't matter where the extra condition goes.
proof fn rules_out_enough_anywhere(
  evidence: Evidence,
  seed: [Int],
  extra: Int,
  place: Int,
  all: [Int],
) {
  require 1 <= seed.size <= 2, 0 <= place <= seed.size, evidence.rules_out_enough(seed + [extra])
  require all == seed[..place] + [extra] + seed[place..]
  claim evidence.rules_out_enough(all)

  given = seed + [extra]
  same_tallies(evidence, all, given)
  prove every at, id in all {
    others = evidence.tally(all.without(at)).passing
    not evidence.names_unset(id) or 10 * (others - evidence.tally(all).passing) >= others
  } by {
    was_at = if at == place { seed.size } else if at < place { at } else { at - 1 }
    same_tallies(evidence, all.without(at), given.without(was_at))
  }
}

proof fn improvement_needs_all(
  evidence: Evidence,
  seed: [Int],
  extra: Int,
  place: Int,
  all: [Int],
) {
  require 1 <= seed.size <= 2, 0 <= place <= seed.size, improves(evidence, seed, extra)
  require all == seed[..place] + [extra] + seed[place..]
  claim evidence.tally(all) == evidence.tally(seed + [extra]) and evidence.needs_all(all)
    or not evidence.needs_all(seed)

  same_tallies(evidence, all, seed + [extra])
  prove every at in 0..all.size {
    evidence.true_score(all.without(at)) < evidence.true_score(all)
  } by {
    // A triple without one half of its seed is the other half and the extra condition.
    if at != place and seed.size == 2 {
      same_tallies(evidence, all.without(at), [all[3 - at - place]] + [extra])
    }
  }
}

proof fn pair_can_be_extended(round: Round, pairs: [Finding], pair: Finding) {
  require has_second_round(round, pairs), pairs.has(pair)
  claim round.can_extend(pair)

  prove every half in pair.conditions {
    every extra in 0..round.singles.ranks.size { round.knows_enough_of(half, extra, pair.score) }
  } by {
    listed_score_is_true(round, pairs, half, extra)
    prove round.evidence.true_score([Int(half)]) <= pair.score
      and cutoff(pairs, round.width) <= pair.score
    if round.was_tried(half, extra) {
      if half == extra {
        same_tallies(round.evidence, [Int(half)] + [extra], [extra])
      } else {
        same_tallies(round.evidence, [Int(half)] + [extra], [extra] + [Int(half)])
        if round.singles.ranks[half] < round.singles.ranks[extra] {
          tried_pair(round, pairs, half, extra)
        } else {
          tried_pair(round, pairs, extra, half)
        }
      }
    }
  }
}

// What the round that made these pairs has left to the next one.
spec fn has_second_round(round: Round, pairs: [Finding]) -> Bool {
  (evidence, singles) = (round.evidence, round.singles)
  evidence.is_consistent()
    and singles.are_good_enough(evidence)
    and lists_pairs(round.pairs, pairs)
    and are_best_first(pairs)
    and (every pair in pairs { round.is_fit(pair) })
    and every seed in singles.seeds() {
      has_best_extensions(pairs, round.width, evidence, singles, seed)
    }
}

// Each pair is tried from just one of its halves, which does for the other too.
proof fn no_pair_is_passed_over(round: Round, pairs: [Finding]) {
  (evidence, singles) = (round.evidence, round.singles)

  require has_second_round(round, pairs)

  claim has_best_pairs(pairs, round.width, evidence, singles)

  prove every a, rank in singles.ranks {
    every b in 0..singles.ranks.size {
      if rank < singles.seed_count and improves(evidence, [a], b) {
        accounts_for(pairs, round.width, with_extra([a], b), evidence.true_score([a] + [b]))
      }
    }
  } by {
    if a == b {
      same_tallies(evidence, [a] + [b], [a])
    } else if rank < singles.ranks[b] {
      prove singles.seeds()[rank].conditions == [a]
    } else {
      same_tallies(evidence, [a] + [b], [b] + [a])
      rules_out_enough_anywhere(evidence, [a], b, 0, [b] + [a])
      prove singles.seeds()[singles.ranks[b]].conditions == [b] and is_new(singles, [b], a)
      prove with_extra([a], b) == with_extra([b], a)
    }
  }
}

proof fn listed_score_is_true(round: Round, pairs: [Finding], half: SuspectId, extra: SuspectId) {
  require has_second_round(round, pairs)
  claim if listed_score(round.pairs, extra, half) is some(score) {
    score == round.evidence.true_score([Int(half)] + [Int(extra)])
  }

  same_tallies(round.evidence, [Int(half)] + [Int(extra)], [half, extra])
  same_tallies(round.evidence, [Int(half)] + [Int(extra)], [extra, half])
}

// A pair that was tried became a seed, or is no better than one of its halves, or than any seed.
proof fn tried_pair(round: Round, pairs: [Finding], strong: Int, weak: Int) {
  (evidence, ranks) = (round.evidence, round.singles.ranks)

  require has_second_round(round, pairs), 0 <= strong < ranks.size, 0 <= weak < ranks.size
  require ranks[strong] < ranks[weak], round.was_tried(strong, weak)

  claim (listed_score(round.pairs, strong, weak) is not none
      and listed_score(round.pairs, weak, strong) is not none)
    or evidence.true_score([strong] + [weak]) <= max(
      cutoff(pairs, round.width),
      max(evidence.true_score([strong]), evidence.true_score([weak])),
    )

  seed = round.singles.seeds()[ranks[strong]]
  prove seed.conditions == [strong] and is_new(round.singles, seed.conditions, weak)
  prove with_extra(seed.conditions, weak) == [strong, weak]
    or with_extra(seed.conditions, weak) == [weak, strong]
}
