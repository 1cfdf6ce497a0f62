// Everything that's kept of a log: its playthroughs, and a bitmap for each event.
import parallel
import ./bitmaps { Bitmaps }
import ./blocks { Block }
import ./events { EventId, Kind, Vocabulary }
import ./overlaps { Overlaps }
import ./playthroughs { Batch, Book, Playthroughs, Row }
import ./shard { Shard }
import ./tiles { tile_bits }
import ./tiling { Tiler }

// A core takes this many failing playthroughs at a time.
const job_size = 16 * tile_bits

// An event's bitmap has the playthroughs in which it happened, at any point. `bugs` has the checks
// that failed, with the commonest first, and ties in order of name.
pub type Archive {
  vocabulary: Vocabulary,
  pub readonly playthroughs: Playthroughs,
  pub readonly bitmaps: Bitmaps,
  pub readonly overlaps: Overlaps,
  pub readonly bugs: List<EventId>,
}

// The shards are in order of their numbers.
pub fn Archive.new(take shards: List<Shard>, take batches: List<Batch>) -> Archive {
  var vocabulary = Vocabulary.new(), books = List<Book>(), blocks = List<Block>()
  for each in take shards {
    var shard = each
    (book, more) = shard.finish(edit vocabulary)
    books.push(book)
    blocks.append(more)
  }

  (playthroughs, bitmaps) = parallel.both_complete(
    () => Playthroughs.new(books.take(), batches.take()),
    () => Bitmaps.of(blocks.take(), vocabulary.size()),
  )

  var bugs = List<EventId>(), others = List<EventId>()
  for event in 0..u32(vocabulary.size()) {
    if vocabulary.kind(event) is :failed_check { bugs.push(event) } else { others.push(event) }
  }

  bugs.sort_by(check => (-bitmaps.sizes[check], vocabulary.word(check)))
  others.sort_by_int(event => -bitmaps.sizes[event])
  overlaps = Overlaps.new(bitmaps, others, bugs)
  Archive { vocabulary, playthroughs, bitmaps, overlaps, bugs }
}

pub fn Archive.event_count(self) -> Size { @vocabulary.size() }

// Returns the event as the log writes it, with its sign.
pub fn Archive.word(self, event: EventId) -> Str {
  @word_bytes(event).utf8() else panic("the parser only accepts UTF-8")
}

pub fn Archive.word_bytes(self, event: EventId) -> [u8] { @vocabulary.word(event) }

pub fn Archive.name(self, event: EventId) -> Str { @word(event)[1..] }

pub fn Archive.kind(self, event: EventId) -> Kind { @vocabulary.kind(event) }

pub fn Archive.failing(self, check: EventId) -> List<Row> {
  var rows = List<Row>(), row = Row { batch: 0, index: 0 }
  rows.reserve_exact(@bitmaps.sizes[check])
  @bitmaps.each_position(check, position => {
    row = @playthroughs.row_at(position, row.batch)
    rows.push(row)
  })

  rows
}

// Returns bitmaps of what came before the check's first failure, in which bit i is for failing[i].
pub fn Archive.lead_ups(self, check: EventId, failing: [Row]) -> Bitmaps {
  jobs = parallel.map(
    failing.chunks(job_size).list(),
    rows => lead_up_blocks(@playthroughs, check, rows),
  )
  var blocks = List<Block>()
  for job in take jobs { blocks.append(job) }
  Bitmaps.of(blocks, @event_count())
}

simd fn lead_up_blocks(all: Playthroughs, check: EventId, rows: [Row]) -> List<Block> {
  var tiler = Tiler.new(), book: Size = 0
  for index, row in rows {
    all.prefetch_phrases(rows[index..])
    batch = all.batches[row.batch]
    if replace(edit book, batch.book) != batch.book { tiler.change_book() }
    (start, end) = (batch.phrase_bounds.at(row.index), batch.phrase_bounds.at(row.index + 1))
    match batch.phrases {
      :narrow(ids) => tiler.add(all.books[book], ids[start..end], id => Int(id), check)
      :wide(ids) => tiler.add(all.books[book], ids[start..end], id => id, check)
    }
  }

  tiler.finish()
}
