import ./model
import ./playthroughs { Batch }
import ./samples { one_shard_archive, random_log }
import ./tiles { page_bits }

fn expect_positions(archive: Archive, bitmaps: Bitmaps, runs: [List<Str>]) {
  for event in 0..u32(archive.event_count()) {
    var found = List<Int>()
    bitmaps.each_position(event, none, position => found.push(position))
    word = archive.word(event)
    expect found == List.filled_by(runs.size, at => at).filter(at => runs[at].has(word))
  }
}

fn expect_plain_bitmaps(log: Str) {
  archive = one_shard_archive(log)
  runs = model.runs_of(log).map(run => run.words)
  expect_positions(archive, archive.bitmaps.value, runs)
  for check in archive.bugs {
    word = archive.word(check)
    cut = runs.filter_map(words => words.find(word).map(failure => words[..failure].list()))
    expect_positions(archive, before_cut(archive, :first(check), archive.failing(check)), cut)

    longer = runs.filter_map(words => {
      words.find_last_where(each => each == word).map(last => words[..last].list())
    })

    expect_positions(archive, before_cut(archive, :last(check), archive.failing(check)), longer)
  }
}

test "each event has a bit for every playthrough that has it" (seed: u32, line_count: u8) {
  expect_plain_bitmaps(random_log(seed, line_count))
}

test "no bit is lost at the end of a page, a block or a job" {
  set_time_limit(120s)
  size = each(page_bits, tile_bits, job_size) + each(0, 1)
  lines = ["r @a +b !bug @c", "r @c !bug +b @c", "r !bug", "r +b @a !bug", "r @a +b !bug"]
  expect_plain_bitmaps(List.filled_by(size, line => lines[line % 5]).join("\n"))
}

test "a phrase may go out of use for some blocks, and then come back" {
  early = random_log(1, 100)
  expect_plain_bitmaps(early + "r @z !noise\n".repeat(2 * tile_bits + page_bits) + early)
}

test "phrases with wide numbers are marked like any others" {
  archive = one_shard_archive("r @a +b !bug @c")
  batch = archive.playthroughs.batches[0]
  ids = List<Size>.filled_by(batch.phrases.count(), at => batch.phrases.at(at))
  all = Playthroughs.new(archive.playthroughs.books, [Batch { ..batch, phrases: :wide(ids) }])
  expect Bitmaps.of(
    lead_up_blocks(all, each(Cut.first(2), Cut.last(2)), archive.failing(2)),
    4,
  ).sizes == [1, 1, 0, 0]
}

test "a lead-up ends at the first failure, though the tiler has met all that follows it" {
  archive = one_shard_archive("r @a +b !other !bug\nr !bug @a +b !other !bug")
  check = archive.bugs[0]
  expect archive.word(check) == "!bug"
  lead_ups = before_cut(archive, :first(check), archive.failing(check))
  expect_positions(archive, lead_ups, [["@a", "+b", "!other"], []])
}
