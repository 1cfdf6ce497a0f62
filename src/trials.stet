// Counts many combinations of a bug's suspects at once, and gives up on each as soon as it can't
// reach the score that it needs. That's usually long before the last passing playthrough.
part proofs/trials

import ./bitmaps { Group, scan_grows }
import ./evidence { Evidence, SuspectId, tally_is_within }
import ./scoring { Score, Tally }
import ./worklist { Count }

// The conditions of a seed, with one more, and the score that they need.
pub data Trial { seed: u32, extra: u32, needed: u32 }

pub inline fn Trial.new(seed: Size, extra: SuspectId, needed: Score) -> Trial {
  Trial { seed: u32(seed), extra: u32(extra), needed: u32(needed) }
}

// It's quickest if all of the trials of one `extra` are together.
pub data Plan { seeds: List<List<SuspectId>> = [], trials: List<Trial> = [] }

pub spec fn Plan.conditions(self, trial: Trial) -> [Int] {
  (@seeds.get(trial.seed) else []) + [Int(trial.extra)]
}

pub data Outcome { trial: Trial, tally: Tally }

// Whether a full count would find a failure that meets the trial's conditions, and the score that
// it needs.
pub spec fn deserves_outcome(evidence: Evidence, plan: Plan, trial: Trial) -> Bool {
  conditions = plan.conditions(trial)
  plan.trials.has(trial)
    and trial.seed < plan.seeds.size
    and evidence.tally(conditions).failing > 0
    and evidence.true_score(conditions) >= trial.needed
}

// Each is deserved, and has the plain counts.
pub spec fn are_exact(outcomes: [Outcome], evidence: Evidence, plan: Plan) -> Bool {
  every outcome in outcomes {
    deserves_outcome(evidence, plan, outcome.trial)
      and outcome.tally == evidence.tally(plan.conditions(outcome.trial))
  }
}

pub spec fn has_outcome(outcomes: [Outcome], trial: Trial) -> Bool {
  any outcome in outcomes { outcome.trial == trial }
}

// A count's label is the index of its trial, in the plan and in `failing`. The passing side has
// been counted up to `next_block`.
pub type Trials {
  pub readonly evidence: read Evidence,
  pub readonly plan: read Plan,
  groups: List<Group>,
  failing: List<scoring.Count>,
  counts: List<Count> = [],
  next_block: Size = 0,
}
  claim @next_block <= @evidence.passing_side.block_count()
  claim every count in @counts { @is_under_way(count) and @has_fair_limit(count) }

// Whether the trial is yet to give its outcome, and will stay within its present limit.
pub spec fn Trials.will_finish(self, trial: Trial) -> Bool { @would_finish(@counts, trial) }

// The first 32nd of the blocks shows which trials are promising.
const sample_ratio = 32

// Counts all of the failing playthroughs, and a sample of the passing ones.
pub fn Trials.start(evidence: Evidence, plan: Plan) -> Trials {
  claim identical(result.evidence, evidence) and identical(result.plan, plan)

  // No bound throws out a trial that a full count would keep.
  claim if evidence.is_consistent() {
    every trial: Trial {
      if deserves_outcome(evidence, plan, trial) { result.will_finish(trial) }
    }
  }

  groups = plan.seeds.map(seed => evidence.group_of(seed))
  var counts = List<Count>()
  counts.reserve_exact(plan.trials.size)
  for label, trial in plan.trials {
    invariant counts.size == label and every at, count in counts {
      is_for_trial(count, evidence, plan, groups)
        and count.label == at
        and count.found == 0
        and count.limit == evidence.total.failing
    }

    if trial.seed >= groups.size { panic("a trial has one of the plan's seeds") }
    event = evidence.suspects[trial.extra].event
    counts.push(Count {
      label: u32(label),
      group: trial.seed,
      event,
      limit: evidence.total.failing,
    })
  }

  spec fresh = counts
  failing = count_failing(evidence, plan, groups, edit counts)
  prove every label in 0..plan.trials.size {
    any count in counts { count.label == fresh[label].label }
  }

  var trials = Trials { evidence, plan, groups, failing }
  trials.admit(counts, 0)
  trials.count_sample()
  trials
}

// Returns each trial's number of failing playthroughs, and leaves its count at 0 again.
fn count_failing(
  evidence: Evidence,
  plan: Plan,
  groups: [Group],
  edit counts: List<Count>,
) -> List<scoring.Count> {
  proved require every count in counts {
    is_for_trial(count, evidence, plan, groups)
      and count.found == 0
      and count.limit == evidence.total.failing
  }

  claim every count in counts {
    is_for_trial(count, evidence, plan, groups)
      and count.found == 0
      and result.get(count.label) == tally_for(count, evidence, plan).failing
  }

  claim every given in old counts {
    any count in counts { count.label == given.label }
  }

  prove every count in counts { tally_for(count, evidence, plan).failing <= count.limit } by {
    trial = plan.trials[count.label]
    tally_is_within(evidence, plan.conditions(trial), trial.extra)
  }

  evidence.failing_side.count(groups, none, 0, evidence.failing_side.block_count(), edit counts)
  spec counted = counts
  var failing = List<scoring.Count>.filled(plan.trials.size, 0)
  for index in 0..counts.size {
    invariant counts.size == counted.size
    invariant every at, count in counts {
      count.continues(counted[at]) and count.found == if at < index { 0 } else { counted[at].found }
    }

    invariant every at in 0..index { failing.get(counted[at].label) == counted[at].found }

    failing[counts[index].label] = replace(edit counts[index].found, 0)
  }

  failing
}

fn Trials.count_sample(edit self) {
  claim every trial: Trial {
    if (old self).will_finish(trial) { @will_finish(trial) }
  }

  end = @evidence.passing_side.block_count().ceil_div(sample_ratio)
  begun = @counts.take()
  @counts = @carry_on(begun, end)
  @next_block = end
}

fn Trials.carry_on(self, take begun: List<Count>, end_block: Size) -> List<Count> {
  proved require every count in begun { @is_under_way(count) }
  claim every count in result {
    @evidence.passing_side.is_on_track(@groups, @evidence.check, count, end_block)
      and any given in begun { count.continues(given) }
  }

  claim every trial: Trial {
    if @would_finish(begun, trial) { @would_finish(result, trial) }
  }

  prove every count in begun {
    @evidence.passing_side.due(@groups, @evidence.check, count, end_block)
        <= tally_for(count, @evidence, @plan).passing
      or end_block > @evidence.passing_side.block_count()
  } by {
    scan_grows(
      @evidence.passing_side.value,
      @groups[count.group] + [count.event],
      @evidence.check,
      end_block,
      @evidence.passing_side.block_count(),
    )
  }

  var counts = begun
  @evidence.passing_side.count(@groups, @evidence.check, @next_block, end_block, edit counts)
  counts
}

// Has every trial need at least this score.
pub fn Trials.demand(edit self, lowest: Score) {
  claim if @evidence.is_consistent() {
    every trial: Trial {
      if (old self).will_finish(trial) and @evidence.true_score(@plan.conditions(trial)) >= lowest {
        @will_finish(trial)
      }
    }
  }

  counts = @counts.take()
  @admit(counts, lowest)
}

// Goes on with those of the counts that may still reach both their own scores and this one.
fn Trials.admit(edit self, take given: List<Count>, lowest: Score) {
  proved require every count in given { @is_under_way(count) }
  claim every count in given {
    if @is_wanted(count, lowest) { @will_finish(@plan.trials[count.label]) }
  }

  spec all = given
  var counts = given, kept: Size = 0
  for index in 0..counts.size {
    invariant kept <= index and counts.size == all.size
    invariant every at in index..all.size { counts[at] == all[at] }
    invariant every at in 0..kept { @is_under_way(counts[at]) and @has_fair_limit(counts[at]) }

    count = counts[index]
    limit = @limit_for(count, lowest) else continue
    counts[kept] = Count { ..count, limit }
    kept += 1
  }

  counts.truncate(kept)
  @counts = counts
}

// Returns none if the count is known to be over any limit that would do.
inline fn Trials.limit_for(self, count: Count, lowest: Score) -> Size? {
  proved require @is_under_way(count)
  claim if result is some(limit) {
    count.found <= limit and @has_fair_limit(Count { ..count, limit })
  }

  claim if @is_wanted(count, lowest) {
    result is some(limit) and @stays_within(Count { ..count, limit })
  }

  (trial, failing) = (@plan.trials[count.label], @failing[count.label])
  proof tally_is_within(@evidence, @plan.conditions(trial), trial.extra)
  proof scan_grows(
    @evidence.passing_side.value,
    @groups[count.group] + [count.event],
    @evidence.check,
    @next_block,
    @evidence.passing_side.block_count(),
  )
  if failing == 0 { return none }
  limit = try @evidence.passing_limit(failing, max(Int(trial.needed), lowest))
  if count.found > limit { return none }
  if @plan.seeds[trial.seed] is [only]
      and @evidence.fewest_passing(only, trial.extra, failing) > limit {
    return none
  }

  limit
}

// Finishes the `wanted` trials that look best so far, in the hope that their scores rule out the
// rest. Returns none if too few others look like reaching their scores for that to pay.
pub fn Trials.finish_leaders(edit self, wanted: Size) -> List<Outcome>? {
  claim if result is some(outcomes) { are_exact(outcomes, @evidence, @plan) }
  claim every trial: Trial {
    if (old self).will_finish(trial) {
      @will_finish(trial) or (result is some(outcomes) and has_outcome(outcomes, trial))
    }
  }

  block_count = @evidence.passing_side.block_count()
  if @next_block == block_count { return none }

  var promising = List<(Score, Size)>()
  for index, count in @counts {
    if count.found * block_count > count.limit * @next_block { continue }
    likely = Tally {
      failing: @failing[count.label],
      passing: count.found * block_count / @next_block,
    }

    promising.push((scoring.score(likely, @evidence.total), index))
  }

  if promising.size / 3 < wanted { return none }
  promising.sort_by_int(((score, _)) => -score)
  var is_leader = List.filled(@plan.trials.size, false)
  for (_, index) in promising[..wanted] { is_leader[@counts[index].label] = true }

  leaders = @counts.filter(count => is_leader[count.label])
  @counts.retain(count => not is_leader[count.label])
  @outcomes(leaders)
}

// Returns the remaining trials that reach their scores.
pub fn Trials.finish(edit self) -> List<Outcome> {
  claim are_exact(result, @evidence, @plan)
  claim every trial: Trial {
    if (old self).will_finish(trial) { has_outcome(result, trial) }
  }

  rest = @counts.take()
  @outcomes(rest)
}

fn Trials.outcomes(self, take begun: List<Count>) -> List<Outcome> {
  proved require every count in begun { @is_under_way(count) and @has_fair_limit(count) }
  claim are_exact(result, @evidence, @plan)
  claim every trial: Trial {
    if @would_finish(begun, trial) { has_outcome(result, trial) }
  }

  counts = @carry_on(begun, @evidence.passing_side.block_count())
  counts.map(count => Outcome {
    trial: @plan.trials[count.label],
    tally: Tally { failing: @failing[count.label], passing: count.found },
  })
}
