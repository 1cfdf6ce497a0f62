// Counts many combinations of a bug's suspects at once, and gives up on each as soon as it can't
// reach the score that it needs. That's usually long before the last passing playthrough.
import ./bitmaps { Group }
import ./evidence { Evidence, SuspectId }
import ./scoring { Score, Tally }
import ./worklist { Count }

// The conditions of a seed, with one more, and the score that they need.
pub data Trial { seed: u32, extra: u32, needed: u32 }

pub inline fn Trial.new(seed: Size, extra: SuspectId, needed: Score) -> Trial {
  Trial { seed: u32(seed), extra: u32(extra), needed: u32(needed) }
}

// It's quickest if all of the trials of one `extra` are together.
pub data Plan { seeds: List<List<SuspectId>> = [], trials: List<Trial> = [] }

pub spec fn Plan.conditions(self, trial: Trial) -> [Int] {
  (@seeds.get(trial.seed) else []) + [Int(trial.extra)]
}

pub data Outcome { trial: Trial, tally: Tally }

// Each is for one of the plan's trials, and has the plain counts.
pub spec fn are_exact(outcomes: [Outcome], evidence: Evidence, plan: Plan) -> Bool {
  every outcome in outcomes {
    plan.trials.has(outcome.trial)
      and outcome.tally == evidence.tally(plan.conditions(outcome.trial))
  }
}

// A count's label is the index of its trial, in the plan and in `failing`. The passing side has
// been counted up to `next_block`.
pub type Trials {
  pub readonly evidence: read Evidence,
  pub readonly plan: read Plan,
  groups: List<Group>,
  failing: List<scoring.Count>,
  counts: List<Count>,
  next_block: Size,
}
  claim @next_block <= @evidence.whole.block_count()
  claim every count in @counts { @is_under_way(count) }

spec fn Trials.is_under_way(self, count: Count) -> Bool {
  is_for_trial(count, @evidence, @plan, @groups)
    and @failing.get(count.label)
      == @evidence.tally(@plan.conditions(@plan.trials[count.label])).failing
    and @evidence.whole.is_on_track(@groups, @evidence.check, count, @next_block)
}

// The count is of the events that its trial's conditions stand for.
spec fn is_for_trial(count: Count, evidence: Evidence, plan: Plan, groups: [Group]) -> Bool {
  count.label < plan.trials.size
    and count.group < groups.size
    and groups[count.group] + [count.event]
      == evidence.events_of(plan.conditions(plan.trials[count.label]))
}

// The first 32nd of the blocks shows which trials are promising.
const sample_ratio = 32

// Counts all of the failing playthroughs, and a sample of the passing ones.
pub fn Trials.start(evidence: Evidence, plan: Plan) -> Trials {
  claim identical(result.evidence, evidence) and identical(result.plan, plan)

  groups = plan.seeds.map(seed => evidence.group_of(seed))
  var counts = List<Count>()
  counts.reserve_exact(plan.trials.size)
  for label, trial in plan.trials {
    invariant every count in counts {
      is_for_trial(count, evidence, plan, groups) and count.found == 0
    }

    if trial.seed >= groups.size { panic("a trial has one of the plan's seeds") }
    event = evidence.suspects[trial.extra].event
    counts.push(Count {
      label: u32(label),
      group: trial.seed,
      event,
      limit: evidence.total.failing,
    })
  }

  evidence.lead_ups.count(groups, none, 0, evidence.lead_ups.block_count(), edit counts)
  spec counted = counts
  var failing = List<scoring.Count>.filled(plan.trials.size, 0)
  for index in 0..counts.size {
    invariant counts.size == counted.size
    invariant every at, count in counts {
      count.continues(counted[at]) and count.found == if at < index { 0 } else { counted[at].found }
    }

    invariant every at in 0..index { failing.get(counted[at].label) == counted[at].found }

    failing[counts[index].label] = replace(edit counts[index].found, 0)
  }

  var trials = Trials { evidence, plan, groups, failing, counts, next_block: 0 }
  trials.demand(0)
  trials.count_sample()
  trials
}

fn Trials.count_sample(edit self) {
  end = @evidence.whole.block_count().ceil_div(sample_ratio)
  @evidence.whole.count(@groups, @evidence.check, @next_block, end, edit @counts)
  @next_block = end
}

// Has every trial need at least this score.
pub fn Trials.demand(edit self, lowest: Score) {
  var kept: Size = 0
  for index in 0..@counts.size {
    invariant kept <= index and @counts.size == (old @counts).size
    invariant every each in @counts {
      each.found <= each.limit
        and any was in old @counts { Count { ..each, limit: was.limit } == was }
    }

    count = @counts[index]
    (trial, failing) = (@plan.trials[count.label], @failing[count.label])
    if failing == 0 { continue }
    needed = max(Int(trial.needed), lowest)
    limit = if needed == 0 {
      @evidence.total.passing
    } else {
      scoring.passing_limit(failing, @evidence.total, needed) else continue
    }

    if count.found > limit { continue }
    if @plan.seeds[trial.seed] is [only]
        and @evidence.fewest_passing(only, trial.extra, failing) > limit {
      continue
    }

    @counts[kept] = Count { ..count, limit }
    kept += 1
  }

  @counts.truncate(kept)
}

// Finishes the `wanted` trials that look best so far, in the hope that their scores rule out the
// rest. Returns none if too few others look like reaching their scores for that to pay.
pub fn Trials.finish_leaders(edit self, wanted: Size) -> List<Outcome>? {
  claim if result is some(outcomes) { are_exact(outcomes, @evidence, @plan) }

  block_count = @evidence.whole.block_count()
  if @next_block == block_count { return none }

  var promising = List<(Score, Size)>()
  for index, count in @counts {
    if count.found * block_count > count.limit * @next_block { continue }
    likely = Tally {
      failing: @failing[count.label],
      passing: count.found * block_count / @next_block,
    }

    promising.push((scoring.score(likely, @evidence.total), index))
  }

  if promising.size / 3 < wanted { return none }
  promising.sort_by_int(((score, _)) => -score)
  var is_leader = List.filled(@plan.trials.size, false)
  for (_, index) in promising[..wanted] { is_leader[@counts[index].label] = true }

  leaders = @counts.filter(count => is_leader[count.label])
  @counts.retain(count => not is_leader[count.label])
  @outcomes(leaders)
}

// Returns the remaining trials that reach their scores.
pub fn Trials.finish(edit self) -> List<Outcome> {
  claim are_exact(result, @evidence, @plan)

  rest = @counts.take()
  @outcomes(rest)
}

fn Trials.outcomes(self, take begun: List<Count>) -> List<Outcome> {
  proved require every count in begun { @is_under_way(count) }
  claim are_exact(result, @evidence, @plan)

  var counts = begun
  whole = @evidence.whole
  whole.count(@groups, @evidence.check, @next_block, whole.block_count(), edit counts)
  counts.map(count => Outcome {
    trial: @plan.trials[count.label],
    tally: Tally { failing: @failing[count.label], passing: count.found },
  })
}
