part of bitmaps

spec fn holds_between(pieces: [Piece], start: Int, end: Int, wanted: [Piece]) -> Bool {
  0 <= start <= end <= pieces.size and pieces[start..end] == wanted
}

// A piece for each block that has the event, from the block `first` on.
spec fn pieces_from(all: [Block], event: Int, first: Int) -> [Piece] {
  require 0 <= first, all.size <= most_blocks
  decreases all.size - first

  if first >= all.size { return [] }
  later = pieces_from(all, event, first + 1)
  entry = all[first].entry_of(event) else return later
  [Piece { block: u32(first), place: entry.place }] + later
}

// How many positions have the event, from the block `first` on.
spec fn size_from(all: [Block], event: Int, first: Int) -> Int {
  range_list(first * tile_bits, all.size * tile_bits)
    .count(position => blocks.has(all, event, position))
}

// A loop that goes backward has done some of this block's entries. This is the first block that it
// has done for the event.
spec fn first_done(all: [Block], number: Int, done: Int, event: Int) -> Int {
  require 0 <= number < all.size, 0 <= done <= all[number].entries.size
  claim number <= result <= number + 1

  if any at in 0..done { all[number].entries[at].event == event } { number } else { number + 1 }
}

proof fn next_entry(all: [Block], number: Int, done: Int) {
  require 0 <= number < all.size <= most_blocks, 0 <= done < all[number].entries.size

  entry = all[number].entries[done]
  claim first_done(all, number, done, entry.event) == number + 1
  claim every event: Size {
    first_done(all, number, done + 1, event)
      == if event == entry.event { number } else { first_done(all, number, done, event) }
  }

  claim pieces_from(all, entry.event, number)
    == [Piece { block: u32(number), place: entry.place }]
      + pieces_from(all, entry.event, number + 1)
  claim size_from(all, entry.event, number) == entry.size + size_from(all, entry.event, number + 1)

  one_more_block(all, entry.event, number)
}

proof fn one_more_block(all: [Block], event: Int, number: Int) {
  require 0 <= number < all.size
  claim size_from(all, event, number)
    == tiles.size(all[number].tile_of(event)) + size_from(all, event, number + 1)

  (tile, start) = (all[number].tile_of(event), number * tile_bits)
  counting.extend(
    position => blocks.has(all, event, position),
    start,
    start,
    tile_bits,
    offset => tiles.has(tile, offset),
  )
}

proof fn all_entries_done(all: [Block], number: Int) {
  require 0 <= number < all.size <= most_blocks
  claim every event: Size {
    first = first_done(all, number, all[number].entries.size, event)
    pieces_from(all, event, first) == pieces_from(all, event, number)
      and size_from(all, event, first) == size_from(all, event, number)
  }
}

proof fn fewer_pieces(all: [Block], event: Int, first: Int) {
  require 0 <= first, all.size <= most_blocks
  decreases first
  claim pieces_from(all, event, first).size <= pieces_from(all, event, 0).size

  if first > 0 { fewer_pieces(all, event, first - 1) }
}

proof fn pieces_rise(all: [Block], event: Int, first: Int) {
  require 0 <= first <= all.size <= most_blocks
  decreases all.size - first

  pieces = pieces_from(all, event, first)
  claim every n, piece in pieces { first + n <= piece.block <= all.size - (pieces.size - n) }
  claim pieces.size <= all.size - first
  claim every j, piece in pieces {
    every i in 0..j { pieces[i].block < piece.block }
  }

  if first < all.size { pieces_rise(all, event, first + 1) }
}

proof fn piece_for_block(all: [Block], event: Int, first: Int, number: Int) {
  require 0 <= first <= number < all.size <= most_blocks
  decreases number - first

  pieces = pieces_from(all, event, first)
  claim every piece in pieces {
    piece.block != number or all[number].entry_of(event)?.place == piece.place
  }

  claim if all[number].entry_of(event) is some(entry) {
    pieces.has(Piece { block: u32(number), place: entry.place })
  }

  if first < number { piece_for_block(all, event, first + 1, number) }
}

// Conditions that the same positions meet have the same count.
pub proof fn same_scans(all: Bitmaps, a: [EventId], b: [EventId], excluded: EventId?) {
  require every position: Int {
    all.meets(a, excluded, position) == all.meets(b, excluded, position)
  }

  claim all.scan_all(a, excluded) == all.scan_all(b, excluded)
}

pub proof fn remainder_scans(
  left: Bitmaps,
  whole: Bitmaps,
  unwanted: [EventId],
  events: [EventId],
  excluded: EventId?,
) {
  require left.is_remainder(whole, unwanted), events.size > 0
  claim left.scan_all(events, excluded) == whole.scan_left(events, excluded, unwanted)

  prove every position: Int {
    left.meets(events, excluded, position)
      == (whole.meets(events, excluded, position) and not whole.has_any(unwanted, position))
  }
}

pub proof fn size_is_scan(all: Bitmaps, event: EventId) {
  require event < all.sizes.size
  claim all.sizes[event] == all.scan_all([event], none)

  prove every position: Int {
    all.meets([event], none, position) == all.has(event, position)
  }

  if all.as_unset(event) is some((unset, flag)) {
    counting.split(
      position => position < unset.end,
      position => all.meets([event], none, position),
      position => blocks.has(unset.set_in_time.blocks, flag, position),
      all.position_count(),
    )
    range_list_join(0, unset.end, all.position_count())
    prove range_list(0, all.position_count()).count(position => position < unset.end) == unset.end
  }
}

pub proof fn scan_is_within(all: Bitmaps, events: [EventId], one: EventId, excluded: EventId?) {
  require events.has(one)
  claim all.scan_all(events, excluded) <= all.scan_all([one], excluded)
}

// Bitmaps that are of `end` playthroughs needn't be scanned any further.
pub proof fn scan_stops_at_end(all: Bitmaps, end: Int, events: [EventId]) {
  require 0 <= end, all.ends_by(end), events.size > 0
  claim all.scan_all(events, none)
    == range_list(0, end).count(position => all.meets(events, none, position))

  (low, high) = (min(end, all.position_count()), max(end, all.position_count()))
  prove every position in low..high {
    not all.has(events[0], position) and not all.meets(events, none, position)
  }

  range_list_join(0, low, high)
}
