part of worklist

spec fn joined(runs: [Run], counts: [Count]) -> [Count] {
  runs.flat_map(run => counts_in(run, counts))
}

proof fn joined_has_all(runs: [Run], counts: [Count]) {
  decreases runs.size
  claim every count: Count {
    joined(runs, counts).has(count) == any run in runs { counts_in(run, counts).has(count) }
  }

  claim every group: Int {
    users_in(runs, counts, group) == joined(runs, counts).count(count => count.group == group)
  }

  if runs.size > 0 { joined_has_all(runs[..runs.size - 1], counts) }
}

proof fn one_run_changes(
  runs: [Run],
  counts: [Count],
  new_runs: [Run],
  new_counts: [Count],
  number: Int,
) {
  require are_runs(runs, counts),
    0 <= number < runs.size,
    new_runs.size == runs.size,
    new_counts.size == counts.size
  require every other, run in runs { other == number or new_runs[other] == run }
  require every at, count in counts {
    runs[number].start <= at < runs[number].end or new_counts[at] == count
  }

  claim every other, run in runs {
    other == number or counts_in(run, new_counts) == counts_in(run, counts)
  }

  claim every group: Int {
    users_in(new_runs, new_counts, group)
        - counts_in(new_runs[number], new_counts).count(count => count.group == group)
      == users_in(runs, counts, group)
        - counts_in(runs[number], counts).count(count => count.group == group)
  }
}

spec fn are_survivors(kept: [Count], given: [Count], gains: [Int]) -> Bool {
  every count: Count {
    kept.has(count) == (before_gain(count, gains) is some(was) and given.has(was))
  }
}

// Each group has lost as many users as counts.
spec fn users_match(users: [Size], kept: [Count], old_users: [Size], given: [Count]) -> Bool {
  users.size == old_users.size and every group, total in users {
    total - kept.count(count => count.group == group)
      == old_users[group] - given.count(count => count.group == group)
  }
}
