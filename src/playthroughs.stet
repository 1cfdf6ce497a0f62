// Every playthrough of a log, kept as the numbers of its phrases.
import ./events { EventId }
import ./numbers { Numbers }

// The playthroughs of one chunk of the log. Its phrases are numbered by the book of the parser that
// read it, and its lines from 0. Each list of bounds has a 0, and then where each playthrough ends.
pub data Batch {
  book: Size,
  first_line: Size = 1,
  line_count: Size,
  lines: Numbers,
  ids: List<u8>,
  id_bounds: Numbers,
  phrases: Numbers,
  phrase_bounds: Numbers,
  passage_counts: Numbers,
  event_counts: Numbers,
}

pub inline fn Batch.size(self) -> Size { @lines.count() }

// The events of each phrase in a parser's book, as the whole log's vocabulary numbers them.
pub data Book { bounds: List<Size> = [0], events: List<EventId> = [] }

pub fn Book.size(self) -> Size { @bounds.size - 1 }

pub inline fn Book.events_of(self, phrase: Size) -> [EventId] {
  @events[@bounds[phrase]..@bounds[phrase + 1]]
}

// Where a playthrough is kept.
pub data Row { batch: u32, index: u32 }

pub data Playthrough { id: Text, line: Int, passage_count: Size, events: List<EventId> }

// The batches of each book are kept together, so they aren't in the log's order. A playthrough's
// position counts those that are kept before it, and bounds[n] is that of the first in batch n.
pub type Playthroughs {
  pub readonly books: List<Book>,
  pub readonly batches: List<Batch>,
  bounds: List<Size>,
}

pub fn Playthroughs.new(take books: List<Book>, take in_order: List<Batch>) -> Playthroughs {
  var batches = in_order, bounds: List<Size> = [0]
  batches.sort_by_int(batch => batch.book)
  for number, batch in batches { bounds.push(bounds[number] + batch.size()) }
  Playthroughs { books, batches, bounds }
}

pub fn Playthroughs.size(self) -> Size { @bounds[@batches.size] }

// Searches forward from a batch that isn't past the position.
pub inline fn Playthroughs.row_at(self, position: Size, from_batch: u32) -> Row {
  var batch = from_batch
  while @bounds[batch + 1] <= position { batch += 1 }
  Row { batch, index: u32(position - @bounds[batch]) }
}

pub fn Playthroughs.rows(self, start: Size, end: Size) -> List<Row> {
  var row = Row { batch: u32(@bounds.partition_point(bound => bound <= start) - 1), index: 0 }
  List.filled_by(end - start, offset => {
    row = @row_at(start + offset, row.batch)
    row
  })
}

// For a loop that's about to read these rows' phrases. Their bounds have to arrive first.
pub inline fn Playthroughs.prefetch_phrases(self, rows: [Row]) {
  if rows.size <= 16 { return }
  @batches[rows[16].batch].phrase_bounds.prefetch(rows[16].index)
  batch = @batches[rows[8].batch]
  start = batch.phrase_bounds.at(rows[8].index)
  for ahead in [0, 32, 56] { batch.phrases.prefetch(start + ahead) }
}

pub inline fn Playthroughs.passage_count(self, row: Row) -> Size {
  @batches[row.batch].passage_counts.at(row.index)
}

pub inline fn Playthroughs.event_count(self, row: Row) -> Size {
  @batches[row.batch].event_counts.at(row.index)
}

pub inline fn Playthroughs.line(self, row: Row) -> Int {
  @batches[row.batch].first_line + @batches[row.batch].lines.at(row.index)
}

pub fn Playthroughs.events(self, row: Row) -> List<EventId> {
  batch = @batches[row.batch]
  var events = List<EventId>()
  events.reserve(@event_count(row))
  for at in batch.phrase_bounds.at(row.index)..batch.phrase_bounds.at(row.index + 1) {
    for event in @books[batch.book].events_of(batch.phrases.at(at)) { events.push(event) }
  }

  events
}

pub fn Playthroughs.get(self, row: Row) -> Playthrough {
  batch = @batches[row.batch]
  Playthrough {
    id: batch.ids[batch.id_bounds.at(row.index)..batch.id_bounds.at(row.index + 1)].utf8_lossy(),
    line: @line(row),
    passage_count: @passage_count(row),
    events: @events(row),
  }
}
