import ./parser { padding }
import ./samples { one_shard_archive }
import ./tiles { tile_bits }

test "only a playthrough with a check has its id kept, with its phrases up to the last failure" {
  all = one_shard_archive("r1 @a\nr2 @a !x @b !y @c +d\nr3 @b").playthroughs
  expect all.batches[0].ids == "r2".bytes and all.batches[0].phrases.count() == 4
  run = all.get(Row { batch: 0, index: 0 })
  expect (run.line, run.passage_count, run.event_count, run.events.size) == (2, 3, 6, 4)
}

test "a playthrough that passes a check is kept up to its last check, and isn't broken" {
  all = one_shard_archive("r1 @a =x @b\nr2 @a\nr3 !x @b =y +c").playthroughs
  expect all.batches[0].ids == "r1r3".bytes and all.broken_count() == 1
  expect [0, 1].map(index => all.events(Row { batch: 0, index: u32(index) }).size) == [2, 3]
}

test "failing playthroughs are found after a shard that's empty, or ends at the end of a block" {
  size = each(0, tile_bits - 1, tile_bits, tile_bits + 1)
  var first = Shard.new(0), second = Shard.new(1)
  passing = first.add("{"r @a\n".repeat(size)}# only a comment\n{" ".repeat(padding)}")
  mixed = second.add("r1 @a !bug\nr2 @a\nr3 !other\nr4 @b !bug\n{" ".repeat(padding)}")
  archive = Archive.new([first, second], [passing, mixed])
  expect archive.failing(archive.bugs[0]).map(row => archive.playthroughs.get(row).id)
    == ["r1", "r4"]
}

// Twins wouldn't be merged if a block had an empty tile for one of them.
test "a block has no entry for a phrase that was only used in earlier ones" {
  var shard = Shard.new(0), vocabulary = Vocabulary.new()
  lines = List.filled_by(tile_bits + 1, line => "r @{line % 8}\n")
  _ = shard.add("{lines.join("")}{" ".repeat(padding)}")
  expect shard.finish(edit vocabulary).1.map(block => block.entries.size) == [8, 1]
}
