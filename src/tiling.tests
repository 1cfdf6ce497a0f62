import ./samples { archive_of, random_log }

fn positions(bitmaps: Bitmaps, event: Int) -> List<Int> {
  var found = List<Int>()
  bitmaps.each_position(u32(event), position => found.push(position))
  found
}

fn plain_positions(runs: [List<EventId>], event: Int) -> List<Int> {
  List.filled_by(runs.size, at => at).filter(at => runs[at].has(u32(event)))
}

fn expect_plain_bitmaps(log: Str) {
  archive = archive_of(log)
  all = archive.playthroughs
  runs = all.rows(0, all.size()).map(row => all.events(row))
  for event in 0..archive.event_count() {
    expect positions(archive.bitmaps, event) == plain_positions(runs, event)
  }

  for check in archive.bugs {
    failing = runs.filter(events => events.has(check))
    cut = failing.map(events => copy events[..events.find(check) else panic("it fails")])
    found = lead_ups(all, archive.failing(check), check, archive.event_count())
    for event in 0..archive.event_count() {
      expect positions(found, event) == plain_positions(cut, event)
    }
  }
}

test "each event has a bit for every playthrough that has it" (seed: u32, line_count: u8) {
  expect_plain_bitmaps(random_log(seed, line_count))
}

test "no bit is lost at the end of a page, a block or a job" {
  set_time_limit(120s)
  size = each(page_bits, tile_bits, job_size) + each(0, 1)
  lines = ["r @a +b !bug @c", "r @c !bug +b @c", "r !bug", "r +b @a !bug", "r @a +b !bug"]
  expect_plain_bitmaps(List.filled_by(size, line => lines[line % 5]).join("\n"))
}

test "phrases with wide numbers are marked like any others" {
  archive = archive_of("r @a +b !bug @c")
  batch = archive.playthroughs.batches[0]
  ids = List<Size>.filled_by(batch.phrases.count(), at => batch.phrases.at(at))
  all = Playthroughs.new(archive.playthroughs.books, [Batch { ..batch, phrases: :wide(ids) }])
  found = lead_ups(all, all.rows(0, 1), 2, 4)
  expect found.sizes == [1, 1, 0, 0]
}
