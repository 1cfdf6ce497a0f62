// Everything that's kept of a log: its playthroughs, and a bitmap for each event.
import ./bitmaps { Bitmaps }
import ./events { EventId, Kind, Vocabulary }
import ./overlaps { Overlaps }
import ./phrases { Phrasebook }
import ./playthroughs { Batch, Book, Playthroughs, Row }
import ./tiling

// An event's bitmap has the playthroughs in which it happened, at any point. `bugs` has the checks
// that failed, with the commonest first, and ties in order of name.
pub type Archive {
  vocabulary: Vocabulary,
  pub readonly playthroughs: Playthroughs,
  pub readonly bitmaps: Bitmaps,
  pub readonly overlaps: Overlaps,
  pub readonly bugs: List<EventId>,
}

// A batch's `book` is an index in the phrasebooks.
pub fn Archive.new(take phrasebooks: List<Phrasebook>, take batches: List<Batch>) -> Archive {
  var vocabulary = Vocabulary.new(), books = List<Book>()
  for phrasebook in take phrasebooks { books.push(phrasebook.translate(edit vocabulary)) }
  playthroughs = Playthroughs.new(books, batches)
  bitmaps = tiling.whole_bitmaps(playthroughs, vocabulary.size())

  var bugs = List<EventId>(), others = List<EventId>()
  for event in 0..u32(vocabulary.size()) {
    if vocabulary.kind(event) is :failed_check { bugs.push(event) } else { others.push(event) }
  }

  bugs.sort_by(check => (-bitmaps.sizes[check], vocabulary.word(check)))
  others.sort_by_int(event => -bitmaps.sizes[event])
  overlaps = Overlaps.new(bitmaps, others, bugs)
  Archive { vocabulary, playthroughs, bitmaps, overlaps, bugs }
}

pub fn Archive.event_count(self) -> Size { @vocabulary.size() }

// Returns the event as the log writes it, with its sign.
pub fn Archive.word(self, event: EventId) -> Str {
  @word_bytes(event).utf8() else panic("the parser only accepts UTF-8")
}

pub fn Archive.word_bytes(self, event: EventId) -> [u8] { @vocabulary.word(event) }

pub fn Archive.name(self, event: EventId) -> Str { @word(event)[1..] }

pub fn Archive.kind(self, event: EventId) -> Kind { @vocabulary.kind(event) }

pub fn Archive.failing(self, check: EventId) -> List<Row> {
  var rows = List<Row>(), row = Row { batch: 0, index: 0 }
  rows.reserve_exact(@bitmaps.sizes[check])
  @bitmaps.each_position(check, position => {
    row = @playthroughs.row_at(position, row.batch)
    rows.push(row)
  })

  rows
}
