// Everything that's kept of a log: its playthroughs, and a bitmap for each event.
import parallel
import ./bitmaps { Bitmaps }
import ./blocks { Block }
import ./events { EventId, Kind, UnsetFlags, Vocabulary, add_unset_flags }
import ./overlaps { Overlaps }
import ./playthroughs { Batch, Book, Playthroughs, Row }
import ./shard { Shard }

// An event's bitmap has the playthroughs in which it happened, at any point. `bugs` has the checks
// that failed, with the commonest first, and ties in order of name. `pass_of` has the pass of each
// check that has one, by its name. Only a log that has passes gets unset flags, whose bitmaps here
// are empty.
pub type Archive {
  vocabulary: Vocabulary,
  pub readonly playthroughs: Playthroughs,
  pub readonly bitmaps: Frozen<Bitmaps>,
  pub readonly overlaps: Overlaps,
  pub readonly bugs: List<EventId>,
  pass_of: Map<List<u8>, EventId>,
  pub readonly unset_flags: UnsetFlags,
}
  claim @overlaps.agree_with(@bitmaps.value)

// The shards are in order of their numbers.
pub fn Archive.new(take shards: List<Shard>, take batches: List<Batch>) -> Archive {
  var vocabulary = Vocabulary.new(), books = List<Book>(), blocks = List<Block>()
  for each in take shards {
    var shard = each
    (book, more) = shard.finish(edit vocabulary)
    books.push(book)
    blocks.append(more)
  }

  var bugs = List<EventId>(), others = List<EventId>(), pass_of = Map<List<u8>, EventId>()
  for event in 0..u32(vocabulary.size()) {
    match vocabulary.kind(event) {
      :passage | :flag => others.push(event)
      :failed_check => bugs.push(event)
      :passed_check => pass_of.put(vocabulary.word(event)[1..], event)
      :unset_flag => panic("the parser refuses an unset flag")
    }
  }

  unset_flags = if pass_of.is_empty() { UnsetFlags {} } else { add_unset_flags(edit vocabulary) }
  (playthroughs, bitmaps) = parallel.both_complete(
    () => Playthroughs.new(books.take(), batches.take()),
    () => Bitmaps.of(blocks.take(), vocabulary.size()),
  )

  bugs.sort_by(check => (-bitmaps.sizes[check], vocabulary.word(check)))
  others.sort_by_int(event => -bitmaps.sizes[event])
  overlaps = Overlaps.new(bitmaps, others, bugs)
  Archive {
    vocabulary,
    playthroughs,
    bitmaps: Frozen.of(bitmaps),
    overlaps,
    bugs,
    pass_of,
    unset_flags,
  }
}

// Returns none if the word is nowhere in the log.
pub fn Archive.find(self, word: [u8]) -> EventId? {
  for event in 0..u32(@event_count()) {
    if @word_bytes(event) == word { return event }
  }

  none
}

pub fn Archive.event_count(self) -> Size { @vocabulary.size() }

// Returns the event as the log writes it, with its sign.
pub fn Archive.word(self, event: EventId) -> Str {
  @word_bytes(event).utf8() else panic("the parser only accepts UTF-8")
}

pub fn Archive.word_bytes(self, event: EventId) -> [u8] { @vocabulary.word(event) }

pub fn Archive.name(self, event: EventId) -> Str { @word(event)[1..] }

pub fn Archive.kind(self, event: EventId) -> Kind { @vocabulary.kind(event) }

pub fn Archive.failing(self, check: EventId) -> List<Row> { @rows_with(check, none) }

// A tracked check's pass, and all of the playthroughs that have it and never fail the check.
pub data Passes { event: EventId, rows: List<Row> }

// Returns none if the check isn't tracked.
pub fn Archive.passes(self, check: EventId) -> Passes? {
  event = try @pass_of.get(@word_bytes(check)[1..])
  rows = @rows_with(event, check)
  if rows.is_empty() { none } else { Passes { event, rows } }
}

fn Archive.rows_with(self, check: EventId, excluded: EventId?) -> List<Row> {
  var rows = List<Row>(), row = Row { batch: 0, index: 0 }
  rows.reserve_exact(@bitmaps.sizes[check])
  @bitmaps.each_position(check, excluded, position => {
    row = @playthroughs.row_at(position, row.batch)
    rows.push(row)
  })

  rows
}
