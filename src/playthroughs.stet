// What's kept of the playthroughs that fail or pass a check, besides their bits in the bitmaps:
// their ids and lengths, and their phrases up to the last check, since the order of those matters.
import ./events { EventId }
import ./numbers { Numbers }
import ./tiles { tile_bits }

// One chunk of the log, which has `size` playthroughs. `book` is the number of the shard that read
// it, which had read `first_position` playthroughs before.
//
// The lists from `lines` on are for the kept ones only. Lines count from 0. Each list of bounds
// has a 0, and then where each playthrough ends.
pub data Batch {
  book: Size,
  first_position: Size,
  first_line: Size = 1,
  line_count: Size,
  size: Size,
  broken_count: Size,
  kept: List<KeptBits>,
  lines: Numbers,
  ids: List<u8>,
  id_bounds: Numbers,
  phrases: Numbers,
  phrase_bounds: Numbers,
  passage_counts: Numbers,
  event_counts: Numbers,
}

// Says which of 64 playthroughs are kept, and how many of the batch's earlier ones are.
pub data KeptBits { bits: u64, earlier: u32 }

// The events of each of a shard's phrases.
pub data Book { bounds: List<Size> = [0], events: List<EventId> = [] }

pub fn Book.size(self) -> Size { @bounds.size - 1 }

pub spec fn Book.phrase(self, id: Int) -> [EventId] {
  is_known = 0 <= id < @bounds.size - 1 and @bounds[id] <= @bounds[id + 1] <= @events.size
  if is_known { @events[@bounds[id]..@bounds[id + 1]] } else { [] }
}

pub spec fn Book.spell(self, ids: [Int]) -> [EventId] { ids.flat_map(id => @phrase(id)) }

pub inline fn Book.events_of(self, phrase: Size) -> [EventId] {
  claim result == @phrase(phrase)

  @events[@bounds[phrase]..@bounds[phrase + 1]]
}

// Returns how many of the phrases come before the last one that has the check.
pub inline fn Book.count_before_last<T>(
  self,
  phrases: [T],
  id_of: fn(T) -> Size,
  check: EventId,
) -> Size {
  spec ids = phrases.map(id_of)
  claim result < ids.size and @phrase(ids[result]) == [check]
  claim every n in result + 1..ids.size { not @phrase(ids[n]).has(check) }

  at = phrases.find_last_where(phrase => @events_of(id_of(phrase)).has(check))
    else panic("the playthrough has the check")
  if @events_of(id_of(phrases[at])).size > 1 { panic("a check is a phrase by itself") }
  at
}

// Where a playthrough is kept.
pub data Row { batch: u32, index: u32 }

// The counts are for all of it, but `events` ends with its last check.
pub data Playthrough {
  id: Text,
  line: Int,
  passage_count: Size,
  event_count: Size,
  events: List<EventId>,
}

// A playthrough's position is that of its bits. The shards follow one another there, and each
// begins a new block. The batches are in that order too, and starts[n] is the first position of
// batch n.
pub type Playthroughs {
  pub readonly books: List<Book>,
  pub readonly batches: List<Batch>,
  pub readonly size: Size,
  starts: List<Size>,
}

pub fn Playthroughs.new(take books: List<Book>, take all: List<Batch>) -> Playthroughs {
  var batches = all.into_filtered(batch => batch.size > 0), starts = List<Size>(), end: Size = 0
  batches.sort_by(batch => (batch.book, batch.first_position))
  for batch in batches {
    if batch.first_position == 0 { end = end.round_up(tile_bits) }
    starts.push(end)
    end += batch.size
  }

  starts.push(end)
  size = batches.sum(batch => batch.size)
  Playthroughs { books, batches, size, starts }
}

pub fn Playthroughs.broken_count(self) -> Size { @batches.sum(batch => batch.broken_count) }

// Finds a kept playthrough, by searching forward from a batch that isn't past it.
pub inline fn Playthroughs.row_at(self, position: Size, from_batch: u32) -> Row {
  var batch = from_batch
  while @starts[batch + 1] <= position { batch += 1 }
  offset = u64(position - @starts[batch])
  kept = @batches[batch].kept[Int(offset / 64)]
  below = kept.bits & ((u64(1) << (offset % 64)) - 1)
  Row { batch, index: kept.earlier + u32(below.count_ones()) }
}

// For a loop that's about to read these rows' phrases. Their bounds have to arrive first.
pub inline fn Playthroughs.prefetch_phrases(self, rows: [Row]) {
  if rows.size <= 16 { return }
  @batches[rows[16].batch].phrase_bounds.prefetch(rows[16].index)
  batch = @batches[rows[8].batch]
  start = batch.phrase_bounds.at(rows[8].index)
  for ahead in [0, 31] { batch.phrases.prefetch(start + ahead) }
}

pub spec fn Playthroughs.passages(self, row: Row) -> Int {
  batch = @batches.get(row.batch) else return 0
  batch.passage_counts.list().get(row.index) else 0
}

pub fn Playthroughs.passage_count(self, row: Row) -> Size {
  claim result == @passages(row)

  @batches[row.batch].passage_counts.at(row.index)
}

// What examples are compared by. The counts are for the whole playthrough.
pub data Length { passage_count: Size, event_count: Size, line: Int }

pub fn Playthroughs.length(self, row: Row) -> Length {
  claim result.passage_count == @passages(row)

  batch = @batches[row.batch]
  Length {
    passage_count: @passage_count(row),
    event_count: batch.event_counts.at(row.index),
    line: batch.first_line + batch.lines.at(row.index),
  }
}

// What was kept of a playthrough. Its example and its bits in the lead-ups both come from this.
pub spec fn Playthroughs.recorded(self, row: Row) -> [EventId] {
  batch = @batches.get(row.batch) else return []
  book = @books.get(batch.book) else return []
  book.spell(batch.phrases_of(row.index))
}

pub spec fn Batch.phrases_of(self, index: Int) -> [Int] {
  (ids, bounds) = (@phrases.list(), @phrase_bounds.list())
  is_known = 0 <= index < bounds.size - 1 and 0 <= bounds[index] <= bounds[index + 1] <= ids.size
  if is_known { ids[bounds[index]..bounds[index + 1]] } else { [] }
}

// Ends with its last check.
pub fn Playthroughs.events(self, row: Row) -> List<EventId> {
  claim result == @recorded(row)

  batch = @batches[row.batch]
  var events = List<EventId>()
  events.reserve(batch.event_counts.at(row.index))
  book = @books[batch.book]
  start = batch.phrase_bounds.at(row.index)
  for at in start..batch.phrase_bounds.at(row.index + 1) {
    invariant if at == start {
      events.is_empty()
    } else {
      at <= batch.phrases.list().size and events == book.spell(batch.phrases.list()[start..at])
    }

    spec before = events
    phrase = book.events_of(batch.phrases.at(at))
    for done, event in phrase {
      invariant events == before + phrase[..done]

      events.push(event)
    }
  }

  events
}

pub spec fn Playthrough.is_from(self, all: Playthroughs, row: Row) -> Bool {
  @events == all.recorded(row)
    and @passage_count == all.passages(row)
    and @event_count == all.length(row).event_count
    and @line == all.length(row).line
}

pub fn Playthroughs.get(self, row: Row) -> Playthrough {
  claim result.is_from(self, row)

  batch = @batches[row.batch]
  Length { passage_count, event_count, line } = @length(row)
  Playthrough {
    id: batch.ids[batch.id_bounds.at(row.index)..batch.id_bounds.at(row.index + 1)].utf8_lossy(),
    line,
    passage_count,
    event_count,
    events: @events(row),
  }
}
