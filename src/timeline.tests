import ./samples { archive_of }

// The log's first event is the condition.
fn example_in(log: Str) -> Text? {
  archive = archive_of(log)
  bug = archive.bugs[0]
  failing = archive.failing(bug)
  Candidates.new(archive.playthroughs, failing)
    .shortest_example(bug, UnsetFlags {}, [0])
    .map(row => archive.playthroughs.get(row).id)
}

test "a shorter playthrough is passed over if it passes, or meets the condition too late" {
  expect example_in("long +x @a @b !bug\npasses +x\nlate !bug +x !bug\nwithout !bug") == "long"
  expect example_in("late +x\nr !bug +x") is none
}

test "length is passages, then all events, and then the earlier line wins" {
  expect example_in("two +x @a @a !bug\none +x +y +z @a !bug") == "one"
  expect example_in("goes_on +x !bug @a @b\nends +x @a !bug") == "ends"
  expect example_in("more +x +y @a !bug\nfirst +x @a !bug\nsecond +x @b !bug") == "first"
}

test "the example needn't be one of the short playthroughs, or in their sample" {
  others = "without !bug\n".repeat(sample_size)
  expect example_in("long +x @a @b !bug\n{others}shorter +x @a !bug") == "shorter"
  expect example_in("{"long +x @a !bug\n".repeat(sample_size)}last +x !bug") == "last"
}
