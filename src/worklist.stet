// The counts that are under way, each of which is dropped as soon as it's over its limit.
part proofs/worklist

import ./events { EventId }

// A count of a group's positions that have one more event. The label is for the caller.
pub data Count { label: u32, group: u32, event: EventId, limit: Size, found: Size = 0 }

// It's the same count, whatever each has found so far.
pub spec fn Count.continues(self, other: Count) -> Bool {
  @label == other.label
    and @group == other.group
    and @event == other.event
    and @limit == other.limit
}

// Some counts for one event, which are together in the list.
pub data Run { event: EventId, start: Size, end: Size }

pub type Worklist { counts: List<Count>, pub readonly runs: List<Run>, users: List<Size> }
  claim are_runs(@runs, @counts)

  // A group's users are the counts in the runs that are for it.
  claim every group, users in @users { users == users_in(@runs, @counts, group) }

spec fn are_runs(runs: [Run], counts: [Count]) -> Bool {
  (every run in runs {
    run.start <= run.end <= counts.size
      and every at in run.start..run.end { counts[at].event == run.event }
  })
    and every j, run in runs {
      every i in 0..j { runs[i].end <= run.start }
    }
}

spec fn users_in(runs: [Run], counts: [Count], group: Int) -> Int {
  runs.sum(run => counts_in(run, counts).count(count => count.group == group))
}

spec fn counts_in(run: Run, counts: [Count]) -> [Count] {
  if run.start <= run.end <= counts.size { counts[run.start..run.end] } else { [] }
}

pub spec fn Worklist.run_has(self, number: Int, count: Count) -> Bool {
  claim if result {
    0 <= number < @runs.size and count.event == @runs[number].event
  }

  @runs.get(number) is some(run) and counts_in(run, @counts).has(count)
}

pub spec fn Worklist.has(self, count: Count) -> Bool {
  any number in 0..@runs.size { @run_has(number, count) }
}

pub fn Worklist.of(take counts: List<Count>, group_count: Size) -> Worklist {
  claim every count: Count { result.has(count) == counts.has(count) }

  var runs = List<Run>(), users = List<Size>.filled(group_count, 0), start: Size = 0
  for index, count in counts {
    invariant start <= index and (start == index or index < counts.size) and are_runs(runs, counts)
    invariant every run in runs { run.end <= start }
    invariant every at in start..index { counts[at].event == counts[index].event }
    invariant joined(runs, counts) == counts[..start]
    invariant every group, total in users {
      total == counts[..index].count(each => each.group == group)
    }

    users[count.group] += 1
    if counts.get(index + 1)?.event != count.event {
      runs.push(Run { event: count.event, start, end: index + 1 })
      start = index + 1
    }
  }

  proof joined_has_all(runs, counts)
  Worklist { counts, runs, users }
}

pub inline fn Worklist.size(self) -> Size { @users.sum() }

pub inline fn Worklist.needs(self, group: Size) -> Bool {
  claim every count: Count {
    if @has(count) and count.group == group { result }
  }

  @users[group] > 0
}

// Adds to each count of a run what `found_in` gives for its group, and keeps just those that are
// still within their limits. `gains` lists the same amounts, for the claims.
pub inline fn Worklist.add(
  edit self,
  number: Size,
  found_in: fn(u32) -> Size,
  gains: ProofOnly<List<Int>>,
) {
  proved require every group: u32 {
    if found_in(group) returns found { group >= gains.size or found == gains[group] }
  }

  proved require every count: Count {
    if @run_has(number, count) { count.group < gains.size }
  }

  claim @runs.size == old @runs.size
  claim every other: Int {
    every count: Count {
      other == number or @run_has(other, count) == (old self).run_has(other, count)
    }
  }

  claim every count: Count {
    @run_has(number, count)
      == (before_gain(count, gains) is some(was) and (old self).run_has(number, was))
  }

  run = @runs[number]
  left = add_to_counts(edit @counts[run.start..run.end], edit @users, found_in, gains)
  @runs[number].end = run.start + left
  proof one_run_changes(old @runs, old @counts, @runs, @counts, number)
}

// What a count was before its group's gain was added, if it's one that could be left afterward.
pub spec fn before_gain(count: Count, gains: [Int]) -> Count? {
  gain = gains.get(count.group) else return none
  if 0 <= gain <= count.found <= count.limit {
    Count { ..count, found: count.found - gain }
  } else {
    none
  }
}

// Moves the counts that are still within their limits to the front, and returns how many they are.
inline fn add_to_counts(
  edit counts: [Count],
  edit users: [Size],
  found_in: fn(u32) -> Size,
  gains: ProofOnly<List<Int>>,
) -> Size {
  proved require every group: u32 {
    if found_in(group) returns found { group >= gains.size or found == gains[group] }
  }

  proved require every count in counts { count.group < gains.size }
  claim result <= counts.size and are_survivors(counts[..result], old counts, gains)
  claim users_match(users, counts[..result], old users, old counts)

  var left = counts.size
  for index in reverse 0..counts.size {
    invariant are_survivors(counts[index..left], (old counts)[index..], gains)
    invariant users_match(users, counts[index..left], old users, (old counts)[index..])

    spec kept = counts[index + 1..left]
    counts[index].found += found_in(counts[index].group)
    prove counts[index..left] == [counts[index]] + kept
    if counts[index].found > counts[index].limit {
      users[counts[index].group] -= 1
      left -= 1
      counts[index] = counts[left]
      prove is_permutation(counts[index..left], kept)
    }
  }

  left
}

pub inline fn Worklist.drop_empty_runs(edit self) {
  claim every count: Count { @has(count) == (old self).has(count) }

  @runs.retain(run => run.start < run.end)
}

pub fn Worklist.into_list(take self) -> List<Count> {
  claim every count: Count { result.has(count) == @has(count) }

  spec (given, runs) = (@counts, @runs)
  var counts = take @counts, kept: Size = 0
  for done, run in @runs {
    invariant every later in done..runs.size { kept <= runs[later].start }
    invariant every at in kept..counts.size { counts[at] == given[at] }
    invariant counts[..kept] == joined(runs[..done], given)

    counts.copy_items(run.start, kept, run.end - run.start)
    kept += run.end - run.start
  }

  counts.truncate(kept)
  counts
}
