part of trials

// The count is of the events that its trial's conditions stand for.
spec fn is_for_trial(count: Count, evidence: Evidence, plan: Plan, groups: [Group]) -> Bool {
  plan.trials.get(count.label) is some(trial)
    and count.group == trial.seed
    and trial.seed < groups.size
    and groups.size == plan.seeds.size
    and groups[count.group] + [count.event] == evidence.events_of(plan.conditions(trial))
}

spec fn tally_for(count: Count, evidence: Evidence, plan: Plan) -> Tally {
  require count.label < plan.trials.size

  evidence.tally(plan.conditions(plan.trials[count.label]))
}

spec fn Trials.is_under_way(self, count: Count) -> Bool {
  is_for_trial(count, @evidence, @plan, @groups)
    and @failing.get(count.label) == tally_for(count, @evidence, @plan).failing
    and @evidence.passing_side.is_on_track(@groups, @evidence.check, count, @next_block)
}

spec fn Trials.stays_within(self, count: Count) -> Bool {
  count.label < @plan.trials.size and tally_for(count, @evidence, @plan).passing <= count.limit
}

spec fn Trials.has_fair_limit(self, count: Count) -> Bool {
  not @stays_within(count) or deserves_outcome(@evidence, @plan, @plan.trials[count.label])
}

spec fn Trials.would_finish(self, counts: [Count], trial: Trial) -> Bool {
  any count in counts { @stays_within(count) and @plan.trials[count.label] == trial }
}

// It would be wrong to drop this count.
spec fn Trials.is_wanted(self, count: Count, lowest: Int) -> Bool {
  @evidence.is_consistent()
    and @plan.trials.get(count.label) is some(trial)
    and deserves_outcome(@evidence, @plan, trial)
    and @evidence.true_score(@plan.conditions(trial)) >= lowest
}
