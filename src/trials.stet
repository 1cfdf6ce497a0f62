// Counts many combinations of a bug's suspects at once, and gives up on each as soon as it can't
// reach the score that it needs. That's usually long before the last passing playthrough.
import ./bitmaps { Group }
import ./evidence { Evidence, SuspectId }
import ./scoring { Score, Tally }
import ./worklist { Count }

// The conditions of a seed, with one more.
type Trial { extra: u32, needed: u32, failing: scoring.Count = 0 }

pub data Outcome { seed: Size, extra: SuspectId, tally: Tally }

// A count's label is the index of its trial. The passing side has been counted up to `next_block`.
pub type Trials {
  evidence: read Evidence,
  seeds: List<List<SuspectId>> = [],
  groups: List<Group> = [],
  all: List<Trial> = [],
  counts: List<Count> = [],
  next_block: Size = 0,
}

// The first 32nd of the blocks shows which trials are promising.
const sample_ratio = 32

pub fn Trials.new(evidence: Evidence) -> Trials { Trials { evidence } }

// Seeds are numbered from 0.
pub fn Trials.add_seed(edit self, conditions: [SuspectId]) {
  @seeds.push(conditions)
  @groups.push(conditions.map(id => @evidence.suspects[id].event))
}

// It's quickest to add all of the trials of one `extra` together.
pub inline fn Trials.add(edit self, seed: Size, extra: SuspectId, needed: Score) {
  event = @evidence.suspects[extra].event
  @counts.push(Count {
    label: u32(@all.size),
    group: u32(seed),
    event,
    limit: @evidence.total.failing,
  })

  @all.push(Trial { extra: u32(extra), needed: u32(needed) })
}

// Counts all of the failing playthroughs, and a sample of the passing ones.
pub fn Trials.start(edit self) {
  @evidence.lead_ups.count(@groups, none, 0, @evidence.lead_ups.block_count(), edit @counts)
  for edit count in @counts { @all[count.label].failing = replace(edit count.found, 0) }
  @demand(0)

  @next_block = @evidence.whole.block_count().ceil_div(sample_ratio)
  @evidence.whole.count(@groups, @evidence.check, 0, @next_block, edit @counts)
}

// Has every trial need at least this score.
pub fn Trials.demand(edit self, lowest: Score) {
  var kept: Size = 0
  for index in 0..@counts.size {
    count = @counts[index]
    trial = @all[count.label]
    if trial.failing == 0 { continue }
    needed = max(Int(trial.needed), lowest)
    limit = if needed == 0 {
      @evidence.total.passing
    } else {
      scoring.passing_limit(trial.failing, @evidence.total, needed) else continue
    }

    if count.found > limit { continue }
    if @seeds[count.group] is [only]
        and @evidence.fewest_passing(trial.extra, only, trial.failing) > limit {
      continue
    }

    @counts[kept] = Count { ..count, limit }
    kept += 1
  }

  @counts.truncate(kept)
}

// Finishes the `wanted` trials that look best so far, in the hope that their scores rule out the
// rest. Returns none if too few others look like reaching their scores for that to pay.
pub fn Trials.finish_leaders(edit self, wanted: Size) -> List<Outcome>? {
  block_count = @evidence.whole.block_count()
  if @next_block == block_count { return none }

  var promising = List<(Score, Size)>()
  for index, count in @counts {
    if count.found * block_count > count.limit * @next_block { continue }
    likely = Tally {
      failing: @all[count.label].failing,
      passing: count.found * block_count / @next_block,
    }

    promising.push((scoring.score(likely, @evidence.total), index))
  }

  if promising.size / 3 < wanted { return none }
  promising.sort_by_int(((score, _)) => -score)
  var is_leader = List.filled(@all.size, false)
  for (_, index) in promising[..wanted] { is_leader[@counts[index].label] = true }

  leaders = @counts.filter(count => is_leader[count.label])
  @counts.retain(count => not is_leader[count.label])
  @outcomes(leaders)
}

// Returns the remaining trials that reach their scores.
pub fn Trials.finish(edit self) -> List<Outcome> {
  rest = @counts.take()
  @outcomes(rest)
}

fn Trials.outcomes(self, take begun: List<Count>) -> List<Outcome> {
  var counts = begun
  whole = @evidence.whole
  whole.count(@groups, @evidence.check, @next_block, whole.block_count(), edit counts)
  counts.map(count => {
    trial = @all[count.label]
    Outcome {
      seed: count.group,
      extra: trial.extra,
      tally: Tally { failing: trial.failing, passing: count.found },
    }
  })
}
