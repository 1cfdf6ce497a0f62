// Everything that's kept of a log: its playthroughs, and a bitmap for each event.
import parallel
import ./bitmaps { Bitmaps }
import ./blocks { Block }
import ./events { EventId, Kind, Opposites, Vocabulary, add_unset_flags }
import ./lead_ups
import ./overlaps { Overlaps }
import ./playthroughs { Batch, Book, Playthroughs, Row }
import ./scoring { Tally }
import ./shard { Shard }
import ./tiles { empty_tile, tile_bits }
import ./timeline { Cut, comes_before }

// An event's bitmap has the playthroughs in which it happened, at any point. `bugs` has the checks
// that failed, with the commonest first, and ties in order of name. `pass_of` has the pass of each
// check that has one, by its name. Only a log that has passes gets unset flags, whose bitmaps here
// are empty.
//
// A playthrough is set aside for a bug if an event in `without` counts in it. `remainder` has the
// bits of those that have no such event at all, and so of all that are left to pass an untracked
// check.
pub type Archive {
  vocabulary: Vocabulary,
  pub readonly playthroughs: Playthroughs,
  pub readonly bitmaps: Frozen<Bitmaps>,
  pub readonly overlaps: Overlaps,
  pub readonly bugs: List<EventId>,
  pass_of: Map<List<u8>, EventId>,
  opposites: Opposites,
  pub readonly without: List<EventId> = [],
  pub readonly remainder: Frozen<Bitmaps>,
}
  claim @overlaps.agree_with(@bitmaps.value)
  claim @remainder.is_remainder(@bitmaps.value, @without)
  claim if @without.is_empty() { identical(@remainder.value, @bitmaps.value) }

// The shards are in order of their numbers.
pub fn Archive.new(take shards: List<Shard>, take batches: List<Batch>) -> Archive {
  var vocabulary = Vocabulary.new(), books = List<Book>(), blocks = List<Block>()
  for each in take shards {
    var shard = each
    (book, more) = shard.finish(edit vocabulary)
    books.push(book)
    blocks.append(more)
  }

  var bugs = List<EventId>(), others = List<EventId>(), pass_of = Map<List<u8>, EventId>()
  for event in 0..u32(vocabulary.size()) {
    match vocabulary.kind(event) {
      :passage | :flag => others.push(event)
      :failed_check => bugs.push(event)
      :passed_check => pass_of.put(vocabulary.word(event)[1..], event)
      :unset_flag => panic("the parser refuses an unset flag")
    }
  }

  opposites = if pass_of.is_empty() { Opposites {} } else { add_unset_flags(edit vocabulary) }
  (playthroughs, bitmaps) = parallel.both_complete(
    () => Playthroughs.new(books.take(), batches.take()),
    () => Bitmaps.of(blocks.take(), vocabulary.size()),
  )

  bugs.sort_by(check => (-bitmaps.sizes[check], vocabulary.word(check)))
  others.sort_by_int(event => -bitmaps.sizes[event])
  overlaps = Overlaps.new(bitmaps, others, bugs)
  whole = Frozen.of(bitmaps)
  Archive {
    vocabulary,
    playthroughs,
    bitmaps: whole,
    overlaps,
    bugs,
    pass_of,
    opposites,
    remainder: whole,
  }
}

pub fn Archive.set_aside(edit self, events: [EventId]) {
  claim @without == events

  @without = events
  @remainder = if events.is_empty() { @bitmaps } else { Frozen.of(@bitmaps.without(events)) }
}

// Returns none if the word is nowhere in the log.
pub fn Archive.find(self, word: [u8]) -> EventId? {
  for event in 0..u32(@event_count()) {
    if @word_bytes(event) == word { return event }
  }

  none
}

pub fn Archive.event_count(self) -> Size { @vocabulary.size() }

// Returns the event as the log writes it, with its sign.
pub fn Archive.word(self, event: EventId) -> Str {
  @word_bytes(event).utf8() else panic("the parser only accepts UTF-8")
}

pub fn Archive.word_bytes(self, event: EventId) -> [u8] { @vocabulary.word(event) }

pub fn Archive.name(self, event: EventId) -> Str { @word(event)[1..] }

pub fn Archive.kind(self, event: EventId) -> Kind { @vocabulary.kind(event) }

pub fn Archive.failing(self, check: EventId) -> List<Row> { @rows_with(check, none) }

// A tracked check's pass, and the playthroughs that have it and never fail the check. Once
// some are set aside, `repeaters` has those of them that pass more than once.
pub data Passes { event: EventId, rows: List<Row>, repeaters: List<Row> = [] }

// Returns none if the check isn't tracked.
pub fn Archive.passes(self, check: EventId) -> Passes? {
  event = try @pass_of.get(@word_bytes(check)[1..])
  rows = @rows_with(event, check)
  if rows.is_empty() { none } else { Passes { event, rows } }
}

// An event that comes after the cut had no part in the outcome, so it sets nothing aside.
pub spec fn Archive.is_set_aside(self, events: [EventId], cut: Cut) -> Bool {
  any event in @without { comes_before(events, cut, event) }
}

pub fn Archive.rows_left(self, take rows: List<Row>, cut: Cut) -> List<Row> {
  claim result == rows.filter(row => not @is_set_aside(@playthroughs.recorded(row), cut))

  @sift(rows, cut).0
}

// Returns the rows that are left, and those of the others that also have the check before the cut.
fn Archive.sift(self, take rows: List<Row>, cut: Cut) -> (List<Row>, List<Row>) {
  claim result.0 == rows.filter(row => not @is_set_aside(@playthroughs.recorded(row), cut))
  claim result.1 == rows.filter(row => @is_repeater(@playthroughs.recorded(row), cut))

  if @without.is_empty() { return (rows, []) }

  // Making the bitmaps is quicker than spelling out each row's events.
  before = lead_ups.before_cut(self, cut, rows)
  var left = List<Row>(), repeaters = List<Row>(), aside = empty_tile, repeats = empty_tile
  for index, row in rows {
    invariant left
      == rows[..index].filter(done => not @is_set_aside(@playthroughs.recorded(done), cut))
    invariant repeaters
      == rows[..index].filter(done => @is_repeater(@playthroughs.recorded(done), cut))
    invariant index % tile_bits == 0 or before.is_union(aside, @without, index / tile_bits)
    invariant index % tile_bits == 0 or before.is_union(repeats, [cut.check()], index / tile_bits)

    if index % tile_bits == 0 {
      aside = before.union_of(@without, index / tile_bits)
      repeats = before.union_of([cut.check()], index / tile_bits)
    }

    if not tiles.is_set(aside, index % tile_bits) {
      left.push(row)
    } else if tiles.is_set(repeats, index % tile_bits) {
      repeaters.push(row)
    }
  }

  (left, repeaters)
}

spec fn Archive.is_repeater(self, events: [EventId], cut: Cut) -> Bool {
  @is_set_aside(events, cut) and comes_before(events, cut, cut.check())
}

// A check stays tracked, even if none of its passing playthroughs is left.
pub fn Archive.passes_left(self, take passes: Passes?) -> Passes? {
  claim result?.event == passes?.event
  claim if passes is some(all) and result is some(left) {
    left.rows
      == all.rows.filter(row => not @is_set_aside(@playthroughs.recorded(row), :last(all.event)))
  }

  // Any that was only set aside for what followed its first pass is among the repeaters.
  claim if passes is some(all) and result is some(left) {
    every row in all.rows {
      events = @playthroughs.recorded(row)
      if @is_set_aside(events, :last(all.event)) and not @is_set_aside(events, :first(all.event)) {
        left.repeaters.has(row)
      }
    }
  }

  Passes { event, rows, .. } = try take passes
  (left, repeaters) = @sift(rows, :last(event))
  Passes { event, rows: left, repeaters }
}

// Returns the number for a bug's warning, which is how many of the failing playthroughs that are
// left have an event in `without` too late. There's only a warning if some passing playthrough was
// set aside for an event that may have been just as late. It's given what's left.
pub fn Archive.late_failures(self, check: EventId, left: Tally, passes: Passes?) -> Size? {
  // A record ends at its last check, so only the bitmaps have all that followed a failure.
  late: Size = left.failing - @remainder.sizes[check]
  if late == 0 { return none }
  has_lost_a_pass = match passes {
    some(Passes { event, repeaters, .. }) => not @rows_left(repeaters, :first(event)).is_empty()
    none => left.passing < @playthroughs.size - @bitmaps.sizes[check]
  }

  if has_lost_a_pass { late } else { none }
}

// How many playthroughs pass an untracked check, given how many failing ones are left.
pub spec fn Archive.untracked_passing(self, check: EventId, failing: Int) -> Int {
  if @without.is_empty() { return @playthroughs.size - failing }
  @playthroughs.size - @bitmaps.scan_any(@without + [check], @bitmaps.block_count())
}

pub fn Archive.passing_left(self, check: EventId, failing: Size) -> Int {
  claim result == @untracked_passing(check, failing)

  @playthroughs.size
    - if @without.is_empty() { failing } else { @bitmaps.count_any(@without + [check]) }
}

// Only a tracked check has unset flags.
pub fn Archive.opposites_for(self, passes: Passes?) -> Opposites {
  if passes is none { Opposites {} } else { @opposites }
}

fn Archive.rows_with(self, check: EventId, excluded: EventId?) -> List<Row> {
  var rows = List<Row>(), row = Row { batch: 0, index: 0 }
  rows.reserve_exact(@bitmaps.sizes[check])
  @bitmaps.each_position(check, excluded, position => {
    row = @playthroughs.row_at(position, row.batch)
    rows.push(row)
  })

  rows
}
