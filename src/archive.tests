import ./model
import ./parser { padding }
import ./samples { one_shard_archive, random_log }
import ./tiles { page_bits }

fn expect_positions(archive: Archive, bitmaps: Bitmaps, runs: [List<Str>]) {
  for event in 0..u32(archive.event_count()) {
    var found = List<Int>()
    bitmaps.each_position(event, none, position => found.push(position))
    word = archive.word(event)
    expect found == List.filled_by(runs.size, at => at).filter(at => runs[at].has(word))
  }
}

fn expect_plain_bitmaps(log: Str) {
  archive = one_shard_archive(log)
  runs = model.runs_of(log).map(run => run.words)
  expect_positions(archive, archive.bitmaps.value, runs)
  for check in archive.bugs {
    word = archive.word(check)
    cut = runs.filter_map(words => words.find(word).map(failure => words[..failure].list()))
    expect_positions(archive, archive.lead_ups(:first(check), archive.failing(check)), cut)

    longer = runs.filter_map(words => {
      words.find_last_where(each => each == word).map(last => words[..last].list())
    })

    expect_positions(archive, archive.lead_ups(:last(check), archive.failing(check)), longer)
  }
}

test "each event has a bit for every playthrough that has it" (seed: u32, line_count: u8) {
  expect_plain_bitmaps(random_log(seed, line_count))
}

test "no bit is lost at the end of a page, a block or a job" {
  set_time_limit(120s)
  size = each(page_bits, tile_bits, job_size) + each(0, 1)
  lines = ["r @a +b !bug @c", "r @c !bug +b @c", "r !bug", "r +b @a !bug", "r @a +b !bug"]
  expect_plain_bitmaps(List.filled_by(size, line => lines[line % 5]).join("\n"))
}

test "a phrase may go out of use for some blocks, and then come back" {
  early = random_log(1, 100)
  expect_plain_bitmaps(early + "r @z !noise\n".repeat(2 * tile_bits + page_bits) + early)
}

test "phrases with wide numbers are marked like any others" {
  archive = one_shard_archive("r @a +b !bug @c")
  batch = archive.playthroughs.batches[0]
  ids = List<Size>.filled_by(batch.phrases.count(), at => batch.phrases.at(at))
  all = Playthroughs.new(archive.playthroughs.books, [Batch { ..batch, phrases: :wide(ids) }])
  expect Bitmaps.of(
    lead_up_blocks(all, each(Cut.first(2), Cut.last(2)), archive.failing(2)),
    4,
  ).sizes == [1, 1, 0, 0]
}

test "only a playthrough with a check has its id kept, with its phrases up to the last failure" {
  all = one_shard_archive("r1 @a\nr2 @a !x @b !y @c +d\nr3 @b").playthroughs
  expect all.batches[0].ids == "r2".bytes and all.batches[0].phrases.count() == 4
  run = all.get(Row { batch: 0, index: 0 })
  expect (run.line, run.passage_count, run.event_count, run.events.size) == (2, 3, 6, 4)
}

test "a playthrough that passes a check is kept up to its last check, and isn't broken" {
  all = one_shard_archive("r1 @a =x @b\nr2 @a\nr3 !x @b =y +c").playthroughs
  expect all.batches[0].ids == "r1r3".bytes and all.broken_count() == 1
  expect [0, 1].map(index => all.events(Row { batch: 0, index: u32(index) }).size) == [2, 3]
}

test "a lead-up ends at the first failure, though the tiler has met all that follows it" {
  archive = one_shard_archive("r @a +b !other !bug\nr !bug @a +b !other !bug")
  check = archive.bugs[0]
  expect archive.word(check) == "!bug"
  lead_ups = archive.lead_ups(:first(check), archive.failing(check))
  expect_positions(archive, lead_ups, [["@a", "+b", "!other"], []])
}

test "failing playthroughs are found after a shard that's empty, or ends at the end of a block" {
  size = each(0, tile_bits - 1, tile_bits, tile_bits + 1)
  var first = Shard.new(0), second = Shard.new(1)
  passing = first.add("{"r @a\n".repeat(size)}# only a comment\n{" ".repeat(padding)}")
  mixed = second.add("r1 @a !bug\nr2 @a\nr3 !other\nr4 @b !bug\n{" ".repeat(padding)}")
  archive = Archive.new([first, second], [passing, mixed])
  expect archive.failing(archive.bugs[0]).map(row => archive.playthroughs.get(row).id)
    == ["r1", "r4"]
}

// Twins wouldn't be merged if a block had an empty tile for one of them.
test "a block has no entry for a phrase that was only used in earlier ones" {
  var shard = Shard.new(0), vocabulary = Vocabulary.new()
  lines = List.filled_by(tile_bits + 1, line => "r @{line % 8}\n")
  _ = shard.add("{lines.join("")}{" ".repeat(padding)}")
  expect shard.finish(edit vocabulary).1.map(block => block.entries.size) == [8, 1]
}

test "the rows that are left are found in every block" {
  size = each(1, tile_bits, 2 * tile_bits + 1)
  lines = ["r +x !bug", "r !bug +x", "r @y !bug", "r @a !bug", "r +x @y !bug"]
  var archive = one_shard_archive(List.filled_by(size, line => lines[line % 5]).join("\n"))
  archive.set_aside(["+x", "@y"].filter_map(word => archive.find(word)))
  check = archive.bugs[0]
  expect archive.rows_left(archive.failing(check), :first(check)).map(row => Int(row.index))
    == List.filled_by(size, line => line).filter(line => line % 5 is 1 | 3)
}
