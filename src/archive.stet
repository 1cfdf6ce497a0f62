// Everything that's kept of a log: its playthroughs, and a bitmap for each event.
part proofs/archive

import parallel
import ./bitmaps { Bitmaps }
import ./blocks { Block }
import ./events { EventId, Kind, Vocabulary }
import ./overlaps { Overlaps }
import ./playthroughs { Batch, Book, Playthroughs, Row }
import ./shard { Shard }
import ./tiles { tile_bits }
import ./tiling { Tiler }
import ./timeline { shows }

// A core takes this many failing playthroughs at a time.
const job_size = 16 * tile_bits

// An event's bitmap has the playthroughs in which it happened, at any point. `bugs` has the checks
// that failed, with the commonest first, and ties in order of name.
pub type Archive {
  vocabulary: Vocabulary,
  pub readonly playthroughs: Playthroughs,
  pub readonly bitmaps: Bitmaps,
  pub readonly overlaps: Overlaps,
  pub readonly bugs: List<EventId>,
}
  claim @overlaps.agree_with(@bitmaps)

// The shards are in order of their numbers.
pub fn Archive.new(take shards: List<Shard>, take batches: List<Batch>) -> Archive {
  var vocabulary = Vocabulary.new(), books = List<Book>(), blocks = List<Block>()
  for each in take shards {
    var shard = each
    (book, more) = shard.finish(edit vocabulary)
    books.push(book)
    blocks.append(more)
  }

  (playthroughs, bitmaps) = parallel.both_complete(
    () => Playthroughs.new(books.take(), batches.take()),
    () => Bitmaps.of(blocks.take(), vocabulary.size()),
  )

  var bugs = List<EventId>(), others = List<EventId>()
  for event in 0..u32(vocabulary.size()) {
    match vocabulary.kind(event) {
      :passage | :flag => others.push(event)
      :failed_check => bugs.push(event)
      :passed_check => {}
    }
  }

  bugs.sort_by(check => (-bitmaps.sizes[check], vocabulary.word(check)))
  others.sort_by_int(event => -bitmaps.sizes[event])
  overlaps = Overlaps.new(bitmaps, others, bugs)
  Archive { vocabulary, playthroughs, bitmaps, overlaps, bugs }
}

pub fn Archive.event_count(self) -> Size { @vocabulary.size() }

// Returns the event as the log writes it, with its sign.
pub fn Archive.word(self, event: EventId) -> Str {
  @word_bytes(event).utf8() else panic("the parser only accepts UTF-8")
}

pub fn Archive.word_bytes(self, event: EventId) -> [u8] { @vocabulary.word(event) }

pub fn Archive.name(self, event: EventId) -> Str { @word(event)[1..] }

pub fn Archive.kind(self, event: EventId) -> Kind { @vocabulary.kind(event) }

pub fn Archive.failing(self, check: EventId) -> List<Row> {
  var rows = List<Row>(), row = Row { batch: 0, index: 0 }
  rows.reserve_exact(@bitmaps.sizes[check])
  @bitmaps.each_position(check, position => {
    row = @playthroughs.row_at(position, row.batch)
    rows.push(row)
  })

  rows
}

// Returns bitmaps of what came before the check's first failure, in which bit i is for failing[i].
// Every failing count comes from these, so they decide what can be blamed.
pub fn Archive.lead_ups(self, check: EventId, failing: [Row]) -> Bitmaps {
  claim every event: EventId {
    every index: Int {
      result.has(event, index) == leads_up(@playthroughs, check, failing, event, index)
    }
  }

  // An event that has a bit happened at some point when the check had yet to fail.
  claim every index, row in failing {
    events = @playthroughs.recorded(row)
    every event: EventId {
      if result.has(event, index) {
        any at, happened in events {
          happened == event and every n in 0..=at { events[n] != check }
        }
      }
    }
  }

  chunks = failing.chunks(job_size).list()
  jobs = parallel.map(chunks, rows => lead_up_blocks(@playthroughs, check, rows))
  prove every n, rows in chunks {
    rows == failing[n * job_size..min((n + 1) * job_size, failing.size)]
  }

  var all = List<Block>()
  for done, job in take jobs {
    invariant are_lead_ups(all, @playthroughs, check, failing[..min(done * job_size, failing.size)])

    proof jobs_join(
      all,
      job,
      @playthroughs,
      check,
      failing,
      done * job_size,
      min((done + 1) * job_size, failing.size),
    )
    all.append(job)
  }

  Bitmaps.of(all, @event_count())
}

// Whether rows[index] has the event before its first failure of the check.
pub spec fn leads_up(
  all: Playthroughs,
  check: EventId,
  rows: [Row],
  event: EventId,
  index: Int,
) -> Bool {
  rows.get(index) is some(row) and shows(all.recorded(row), check, [event])
}

simd fn lead_up_blocks(all: Playthroughs, check: EventId, rows: [Row]) -> List<Block> {
  claim are_lead_ups(result, all, check, rows)

  var tiler = Tiler.new(), book: Size = 0
  for index, row in rows {
    invariant tiler.size == index
    invariant if all.books.get(book) is some(current) { tiler.follows(current, check) }
    invariant every event: EventId {
      every done in 0..index {
        tiler.has(event, done) == leads_up(all, check, rows, event, done)
      }
    }

    all.prefetch_phrases(rows[index..])
    batch = all.batches[row.batch]
    if replace(edit book, batch.book) != batch.book { tiler.change_book() }
    (start, end) = (batch.phrase_bounds.at(row.index), batch.phrase_bounds.at(row.index + 1))
    match batch.phrases {
      :narrow(ids) => {
        tiler.add(all.books[book], ids[start..end], id => Int(id), check)
        prove ids[start..end].map(id => Int(id)) == batch.phrases_of(row.index)
      }
      :wide(ids) => {
        tiler.add(all.books[book], ids[start..end], id => id, check)
        prove ids[start..end].map(id => id) == batch.phrases_of(row.index)
      }
    }
  }

  tiler.finish()
}
