// A set of playthroughs for each event, with a bit for each playthrough.
part counts, remainder, store, unset, proofs/bitmaps, proofs/counts

import parallel
import ./counting
import ./blocks { Block, Owner, Place, Shelf }
import ./events { EventId, UnsetFlags }
import ./tiles { Spot, Tile, Transposed, empty_tile, tile_bits, tile_words }
import ./worklist { Count, Worklist }

// A piece has 32 bits for its block's number.
const most_blocks = 1 << 32
pub const most_positions = most_blocks * tile_bits

// An event's positions are in `own`, unless it's an unset flag. Only a tracked check's bitmaps have
// those.
pub type Bitmaps { own: Frozen<Store>, unset: Unset? = none, pub readonly sizes: List<Size> }
  claim if @unset is some(unset) {
    unset.set_in_time.blocks.size == @own.blocks.size
      and unset.unset_flags.flags.size <= @sizes.size
  }

  // Every event has a size, which is the number of its positions.
  claim @own.bounds.size == @sizes.size + 1
  claim every event, size in @sizes {
    size
      == if @unset is some(unset) and unset.unset_flags.flag_of(event) is some(flag) {
        unset.end - size_from(unset.set_in_time.blocks, flag, 0)
      } else {
        size_from(@own.blocks, event, 0)
      }
  }

// Whether an event's bit is set for the playthrough at a position.
pub spec fn Bitmaps.has(self, event: Int, position: Int) -> Bool {
  match @as_unset(event) {
    some((unset, flag)) => unset.has(flag, position)
    none => @own.has(event, position)
  }
}

pub spec fn Bitmaps.ends_by(self, end: Int) -> Bool {
  every event: EventId {
    every position: Int { position < end or not @has(event, position) }
  }
}

pub spec fn Bitmaps.position_count(self) -> Int {
  claim result <= most_positions

  @block_count() * tile_bits
}

// Block n has the positions from n * tile_bits on.
pub fn Bitmaps.of(take all: List<Block>, event_count: Size) -> Bitmaps {
  require all.size <= most_blocks

  claim result.sizes.size == event_count
  claim every event: EventId {
    every position: Int {
      result.has(event, position) == blocks.has(all, event, position)
    }
  }

  (piece_counts, sizes) = add_up_entries(all, event_count)
  Bitmaps { own: Frozen.of(Store.of(all, piece_counts)), sizes }
}

// Returns how many pieces each event has, and how many positions.
fn add_up_entries(all: [Block], event_count: Size) -> (List<Size>, List<Size>) {
  proved require all.size <= most_blocks
  claim result.0.size == event_count and result.1.size == event_count
  claim every event in 0..event_count {
    result.0[event] == pieces_from(all, event, 0).size
      and result.1[event] == size_from(all, event, 0)
  }

  claim every block in all {
    every entry in block.entries { entry.event < event_count }
  }

  var piece_counts = List<Size>.filled(event_count, 0), sizes = List<Size>.filled(event_count, 0)
  for number in reverse 0..all.size {
    for done, entry in all[number].entries {
      invariant every earlier in 0..done { all[number].entries[earlier].event < event_count }
      invariant every event in 0..event_count {
        first = first_done(all, number, done, event)
        piece_counts[event] == pieces_from(all, event, first).size
          and sizes[event] == size_from(all, event, first)
      }

      proof next_entry(all, number, done)
      piece_counts[entry.event] += 1
      sizes[entry.event] += entry.size
    }

    proof all_entries_done(all, number)
  }

  (piece_counts, sizes)
}

pub fn Bitmaps.block_count(self) -> Size { @own.shelves.size }

pub fn Bitmaps.are_equal(self, a: EventId, b: EventId) -> Bool {
  claim if result {
    every position: Int { @has(a, position) == @has(b, position) }
  }

  match (@as_unset(a), @as_unset(b)) {
    (none, none) => @own.are_equal(a, b)
    (some((unset, first)), some((_, second))) => unset.set_in_time.are_equal(first, second)
    else => @are_equal_without(a, b, none)
  }
}

// Whether two events have the same positions, apart from those that have `excluded`.
pub simd fn Bitmaps.are_equal_without(self, a: EventId, b: EventId, excluded: EventId?) -> Bool {
  claim if result {
    every position: Int { @agree_at(position, a, b, excluded) }
  }

  are_stored = @as_unset(a) is none and @as_unset(b) is none
  var odd = empty_tile, spare = empty_tile
  for block in 0..@block_count() {
    invariant every position in 0..block * tile_bits { @agree_at(position, a, b, excluded) }

    if are_stored and @own.place_of(a, block) == @own.place_of(b, block) { continue }
    @with_tile(a, block, edit spare, tile => { odd = tile })
    @with_tile(b, block, edit spare, tile => tiles.toggle(edit odd, tile))
    if excluded is some(other) {
      @with_tile(other, block, edit spare, tile => tiles.remove(edit odd, tile))
    }

    if tiles.count(odd) > 0 { return false }
    prove every offset in 0..tile_bits { not tiles.has(odd, offset) }
  }

  true
}

pub spec fn Bitmaps.agree_at(
  self,
  position: Int,
  a: EventId,
  b: EventId,
  excluded: EventId?,
) -> Bool {
  @has(a, position) == @has(b, position) or (excluded is some(other) and @has(other, position))
}

// Events that have the same positions, apart from those that have `excluded`, have the same
// fingerprint, and others seldom do.
pub simd fn Bitmaps.fingerprint(self, event: EventId, excluded: EventId?) -> u64 {
  // One flag may be set just where another isn't, which only their bits can show. One tile wouldn't
  // do, since all of the rare flags are unset in most tiles.
  if @unset is not none { return @hash_every_tile(event, excluded) }
  if excluded is some(other) { @hash_first_tile(event, other) } else { @own.fingerprint(event) }
}

inline fn Bitmaps.hash_every_tile(self, event: EventId, excluded: EventId?) -> u64 {
  var hash: u64 = 0, left = empty_tile, spare = empty_tile
  for block in 0..@block_count() {
    hash = hash.rotate_left(11)
    if excluded is some(other) and not @has_no_tile(other, block) {
      @copy_tile(event, other, block, edit left, edit spare)
      hash +%= tiles.hash(left)
    } else {
      @with_tile(event, block, edit spare, tile => { hash +%= tiles.hash(tile) })
    }
  }

  hash
}

// Hashes the first of a stored event's tiles that has any position left.
inline fn Bitmaps.hash_first_tile(self, event: EventId, excluded: EventId) -> u64 {
  var left = empty_tile, spare = empty_tile
  for piece in @own.pieces_of(event) {
    @copy_tile(event, excluded, piece.block, edit left, edit spare)
    if tiles.count(left) > 0 { return tiles.hash(left) +% u64(piece.block) }
  }

  0
}

spec fn Bitmaps.tile_of(self, event: EventId, block: Int) -> Tile {
  require 0 <= block < @block_count()

  match @as_unset(event) {
    some((unset, flag)) => unset.tile_of(flag, block)
    none => @own.blocks[block].tile_of(event)
  }
}

// Passes an event's tile to `visit`, by way of `spare` if it isn't kept whole.
inline fn Bitmaps.with_tile(self, event: EventId, block: Size, edit spare: Tile, visit: fn(Tile)) {
  match @as_unset(event) {
    some((unset, flag)) => unset.with_tile(flag, block, edit spare, visit)
    none => @own.with_tile(event, block, edit spare, visit)
  }
}

// Copies an event's tile, leaving out the positions that have `excluded`.
inline fn Bitmaps.copy_tile(
  self,
  event: EventId,
  excluded: EventId?,
  block: Size,
  edit into: Tile,
  edit spare: Tile,
) {
  @with_tile(event, block, edit spare, tile => { into = tile })
  if excluded is some(other) {
    @with_tile(other, block, edit spare, tile => tiles.remove(edit into, tile))
  }
}

// If so, the event has none of the block's positions.
inline fn Bitmaps.has_no_tile(self, event: EventId, block: Size) -> Bool {
  @as_unset(event) is none and @own.place_of(event, block) is none
}

inline fn Bitmaps.prefetch(self, event: EventId, block: Size) {
  match @as_unset(event) {
    some((unset, flag)) => unset.set_in_time.prefetch(flag, block)
    none => @own.prefetch(event, block)
  }
}

// Visits an event's positions in rising order, leaving out those that have `excluded`.
pub simd fn Bitmaps.each_position(self, event: EventId, excluded: EventId?, visit: fn(Size)) {
  var left = empty_tile, spare = empty_tile
  for block in 0..@block_count() {
    if @has_no_tile(event, block) { continue }
    @prefetch(event, block + 1)
    @copy_tile(event, excluded, block, edit left, edit spare)
    tiles.each_position(left, position => visit(block * tile_bits + position))
  }
}

// Whether a position has all of the events, and doesn't have `excluded`.
pub spec fn Bitmaps.meets(self, events: [EventId], excluded: EventId?, position: Int) -> Bool {
  (every event in events { @has(event, position) })
    and not (excluded is some(unwanted) and @has(unwanted, position))
}

// The plain count, which looks at one position after another, up to the start of a block.
pub spec fn Bitmaps.scan(self, events: [EventId], excluded: EventId?, end_block: Int) -> Int {
  claim result >= 0

  range_list(0, end_block * tile_bits).count(position => @meets(events, excluded, position))
}

pub spec fn Bitmaps.scan_all(self, events: [EventId], excluded: EventId?) -> Int {
  claim 0 <= result <= most_positions

  @scan(events, excluded, @block_count())
}
