// Makes bitmaps of what led up to a failure or a pass, from the playthroughs' records.
part proofs/lead_ups

import parallel
import ./archive { Archive }
import ./bitmaps { Bitmaps }
import ./blocks { Block }
import ./events { EventId, UnsetFlags }
import ./playthroughs { Playthroughs, Row }
import ./tiles { tile_bits }
import ./tiling { Tiler, stop_for }
import ./timeline { Cut, comes_before, meets }

// A core takes this many playthroughs at a time.
const job_size = 16 * tile_bits

// Returns bitmaps of the conditions that the rows meet, in which bit i is for rows[i]. Every
// failing count comes from these, so they decide what can be blamed.
pub fn conditions_met(archive: Archive, cut: Cut, unset_flags: UnsetFlags, rows: [Row]) -> Bitmaps {
  claim are_conditions_met(archive, result, cut, unset_flags, rows)

  before = before_cut(archive, cut, rows)
  if unset_flags.flags.is_empty() { return before }

  // Unless some row has the check before the cut, its first check is where it was cut.
  if before.sizes[cut.check()] == 0 {
    return before.with_unset_flags(unset_flags, before, rows.size)
  }

  before.with_unset_flags(unset_flags, before_cut(archive, :first(cut.check()), rows), rows.size)
}

pub spec fn are_conditions_met(
  archive: Archive,
  made: Bitmaps,
  cut: Cut,
  unset_flags: UnsetFlags,
  rows: [Row],
) -> Bool {
  every condition: EventId {
    every index: Int {
      made.has(condition, index)
        == (rows.get(index) is some(row)
          and meets(archive.playthroughs.recorded(row), cut, unset_flags, condition))
    }
  }
}

// Returns bitmaps of what came before the cut, in which bit i is for rows[i].
pub fn before_cut(archive: Archive, cut: Cut, rows: [Row]) -> Bitmaps {
  claim every event: EventId {
    every index: Int {
      result.has(event, index) == leads_up(archive.playthroughs, cut, rows, event, index)
    }
  }

  // An event that has a bit happened when the check had yet to come, or was to come again.
  claim every index, row in rows {
    events = archive.playthroughs.recorded(row)
    every event: EventId {
      if result.has(event, index) {
        any at, happened in events {
          happened == event and match cut {
            :first(check) => every n in 0..=at { events[n] != check }
            :last(check) => any n in at + 1..events.size { events[n] == check }
          }
        }
      }
    }
  }

  chunks = rows.chunks(job_size).list()
  jobs = parallel.map(chunks, chunk => lead_up_blocks(archive.playthroughs, cut, chunk))
  prove every n, chunk in chunks {
    chunk == rows[n * job_size..min((n + 1) * job_size, rows.size)]
  }

  var all = List<Block>()
  for done, job in take jobs {
    invariant are_lead_up_blocks(
      all,
      archive.playthroughs,
      cut,
      rows[..min(done * job_size, rows.size)],
    )

    proof jobs_join(
      all,
      job,
      archive.playthroughs,
      cut,
      rows,
      done * job_size,
      min((done + 1) * job_size, rows.size),
    )
    all.append(job)
  }

  Bitmaps.of(all, archive.event_count())
}

// Whether rows[index] has the event before the cut.
pub spec fn leads_up(all: Playthroughs, cut: Cut, rows: [Row], event: EventId, index: Int) -> Bool {
  rows.get(index) is some(row) and comes_before(all.recorded(row), cut, event)
}

simd fn lead_up_blocks(all: Playthroughs, cut: Cut, rows: [Row]) -> List<Block> {
  claim are_lead_up_blocks(result, all, cut, rows)

  var tiler = Tiler.new(), book: Size = 0
  for index, row in rows {
    invariant tiler.size == index
    invariant if all.books.get(book) is some(current) { tiler.follows(current, stop_for(cut)) }
    invariant every event: EventId {
      every done in 0..index {
        tiler.has(event, done) == leads_up(all, cut, rows, event, done)
      }
    }

    all.prefetch_phrases(rows[index..])
    batch = all.batches[row.batch]
    if replace(edit book, batch.book) != batch.book { tiler.change_book() }
    (start, end) = (batch.phrase_bounds.at(row.index), batch.phrase_bounds.at(row.index + 1))
    match batch.phrases {
      :narrow(ids) => {
        tiler.add_before(all.books[book], ids[start..end], id => Int(id), cut)
        prove ids[start..end].map(id => Int(id)) == batch.phrases_of(row.index)
      }
      :wide(ids) => {
        tiler.add_before(all.books[book], ids[start..end], id => id, cut)
        prove ids[start..end].map(id => id) == batch.phrases_of(row.index)
      }
    }
  }

  tiler.finish()
}
