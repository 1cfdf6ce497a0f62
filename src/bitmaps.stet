// A set of playthroughs for each event, with a bit for each playthrough.
part counts, opposites, remainder, proofs/bitmaps, proofs/counts

import parallel
import ./counting
import ./blocks { Block, Owner, Place, Shelf }
import ./events { EventId, Opposites }
import ./tiles { Tile, Transposed, empty_tile, tile_bits, tile_words }
import ./worklist { Count, Worklist }

type Piece { block: u32, place: Place }

// A piece has 32 bits for its block's number.
const most_blocks = 1 << 32
pub const most_positions = most_blocks * tile_bits

// `blocks` is what it was made of, and so says which bits it should have.
pub type Bitmaps {
  shelves: List<Shelf>,
  pieces: List<Piece>,
  bounds: List<Size>,
  pub readonly sizes: List<Size>,
  blocks: ProofOnly<List<Block>>,
}
  // There's a shelf for each block.
  claim @shelves.size == @blocks.size and @blocks.size <= most_blocks
  claim every number, block in @blocks { identical(@shelves[number], block.shelf) }

  // Between an event's bounds there's a piece for each block that has it, in order, and no other.
  claim @bounds.size == @sizes.size + 1
  claim every event in 0..@sizes.size {
    holds_between(@pieces, @bounds[event], @bounds[event + 1], pieces_from(@blocks, event, 0))
  }

  // Every event has a size, which is the number of its positions.
  claim every block in @blocks {
    every entry in block.entries { entry.event < @sizes.size }
  }

  claim every event, size in @sizes { size == size_from(@blocks, event, 0) }

// Whether an event's bit is set for the playthrough at a position.
pub spec fn Bitmaps.has(self, event: Int, position: Int) -> Bool {
  blocks.has(@blocks, event, position)
}

pub spec fn Bitmaps.position_count(self) -> Int {
  claim result <= most_positions

  @shelves.size * tile_bits
}

// Block n has the positions from n * tile_bits on.
pub fn Bitmaps.of(take all: List<Block>, event_count: Size) -> Bitmaps {
  require all.size <= most_blocks

  claim result.sizes.size == event_count
  claim every event: EventId {
    every position: Int {
      result.has(event, position) == blocks.has(all, event, position)
    }
  }

  spec given = all
  (piece_counts, sizes) = add_up_entries(all, event_count)
  var bounds = running_totals(piece_counts)
  spec ends = bounds

  // Each event's pieces are filled in from the back, which moves its bound from end to start.
  var pieces = List.filled(bounds[event_count], Piece { block: 0, place: 0 })
  for number in reverse 0..all.size {
    invariant bounds.size == ends.size and bounds[event_count] == ends[event_count]
    invariant every event in 0..event_count {
      holds_between(pieces, bounds[event], ends[event], pieces_from(given, event, number))
    }

    for done, entry in all[number].entries {
      invariant bounds.size == ends.size and bounds[event_count] == ends[event_count]
      invariant every event in 0..event_count {
        holds_between(
          pieces,
          bounds[event],
          ends[event],
          pieces_from(given, event, first_done(given, number, done, event)),
        )
      }

      proof fewer_pieces(given, entry.event, number)
      bounds[entry.event] -= 1
      pieces[bounds[entry.event]] = Piece { block: u32(number), place: entry.place }
    }
  }

  var shelves = List<Shelf>()
  for done, block in take all {
    invariant shelves.size == done

    shelves.push(block.into_shelf())
  }

  Bitmaps { shelves, pieces, bounds, sizes, blocks: proof_only(given) }
}

// Returns how many pieces each event has, and how many positions.
fn add_up_entries(all: [Block], event_count: Size) -> (List<Size>, List<Size>) {
  proved require all.size <= most_blocks
  claim result.0.size == event_count and result.1.size == event_count
  claim every event in 0..event_count {
    result.0[event] == pieces_from(all, event, 0).size
      and result.1[event] == size_from(all, event, 0)
  }

  claim every block in all {
    every entry in block.entries { entry.event < event_count }
  }

  var piece_counts = List<Size>.filled(event_count, 0), sizes = List<Size>.filled(event_count, 0)
  for number in reverse 0..all.size {
    for done, entry in all[number].entries {
      invariant every earlier in 0..done { all[number].entries[earlier].event < event_count }
      invariant every event in 0..event_count {
        first = first_done(all, number, done, event)
        piece_counts[event] == pieces_from(all, event, first).size
          and sizes[event] == size_from(all, event, first)
      }

      proof next_entry(all, number, done)
      piece_counts[entry.event] += 1
      sizes[entry.event] += entry.size
    }

    proof all_entries_done(all, number)
  }

  (piece_counts, sizes)
}

// Returns the total up to and including each number, and then the whole total again.
fn running_totals(numbers: [Size]) -> List<Size> {
  claim result.size == numbers.size + 1
  claim every n, total in result {
    total == (result.get(n - 1) else 0) + (numbers.get(n) else 0)
  }

  claim every j, total in result {
    every i in 0..j { result[i] <= total }
  }

  var totals = List<Size>(), total: Size = 0
  totals.reserve_exact(numbers.size + 1)
  for number in numbers {
    total += number
    totals.push(total)
  }

  totals.push(total)
  totals
}

pub fn Bitmaps.block_count(self) -> Size { @shelves.size }

inline fn Bitmaps.pieces_of(self, event: EventId) -> [Piece] {
  claim result == pieces_from(@blocks, event, 0)

  @pieces[@bounds[event]..@bounds[Int(event) + 1]]
}

pub fn Bitmaps.are_equal(self, a: EventId, b: EventId) -> Bool {
  claim if result {
    every position: Int { @has(a, position) == @has(b, position) }
  }

  is_equal = @pieces_of(a) == @pieces_of(b)
  prove every number, block in @blocks { not is_equal or block.tile_of(a) == block.tile_of(b) } by {
    piece_for_block(@blocks, a, 0, number)
    piece_for_block(@blocks, b, 0, number)
  }

  is_equal
}

// Equal bitmaps have the same fingerprint, and others seldom do.
pub fn Bitmaps.fingerprint(self, event: EventId) -> u64 {
  var hash: u64 = 0
  for piece in @pieces_of(event) {
    hash = hash.rotate_left(11) +% ((u64(piece.block) << 32) | u64(piece.place))
  }

  hash
}

// Whether two events have the same positions, apart from those that have `excluded`.
pub simd fn Bitmaps.are_equal_without(self, a: EventId, b: EventId, excluded: EventId) -> Bool {
  claim if result {
    every position: Int { @agree_at(position, a, b, excluded) }
  }

  var odd = empty_tile, spare = empty_tile
  for block in 0..@shelves.size {
    invariant every position in 0..block * tile_bits { @agree_at(position, a, b, excluded) }

    if @place_of(a, block) == @place_of(b, block) { continue }
    @with_tile(a, block, edit spare, tile => { odd = tile })
    @with_tile(b, block, edit spare, tile => tiles.toggle(edit odd, tile))
    @with_tile(excluded, block, edit spare, tile => tiles.remove(edit odd, tile))
    if tiles.count(odd) > 0 { return false }
    prove every offset in 0..tile_bits { not tiles.has(odd, offset) }
  }

  true
}

pub spec fn Bitmaps.agree_at(
  self,
  position: Int,
  a: EventId,
  b: EventId,
  excluded: EventId,
) -> Bool {
  @has(a, position) == @has(b, position) or @has(excluded, position)
}

// The fingerprint that goes with are_equal_without. It hashes the first tile that has any left.
pub simd fn Bitmaps.fingerprint_without(self, event: EventId, excluded: EventId) -> u64 {
  var others = empty_tile, spare = empty_tile
  for piece in @pieces_of(event) {
    @with_tile(event, piece.block, edit spare, tile => { others = tile })
    @with_tile(excluded, piece.block, edit spare, tile => tiles.remove(edit others, tile))
    if tiles.count(others) > 0 { return tiles.hash(others) +% u64(piece.block) }
  }

  0
}

inline fn Bitmaps.place_of(self, event: EventId, block: Size) -> Place? {
  claim if @blocks.get(block) is some(made_of) { result == made_of.entry_of(event)?.place }

  pieces = @pieces_of(event)
  proof pieces_rise(@blocks, event, 0)
  proof if block < @blocks.size { piece_for_block(@blocks, event, 0, block) }
  if pieces.size == @shelves.size { return (try pieces.get(block)).place }
  piece = try pieces.get(pieces.partition_point(earlier => earlier.block < block))
  if piece.block == block { piece.place } else { none }
}

// Passes an event's tile to `visit`, by way of `spare` if it isn't kept whole.
inline fn Bitmaps.with_tile(self, event: EventId, block: Size, edit spare: Tile, visit: fn(Tile)) {
  place = @place_of(event, block)
  if place is some(odd) and odd % 2 == 1 { tiles.unpack(@shelves[block].spots_at(odd), edit spare) }

  visit(match place {
    none => empty_tile
    some(even) if even % 2 == 0 => @shelves[block].whole[even / 2]
    else => spare
  })
}

inline fn Bitmaps.prefetch(self, event: EventId, block: Size) {
  @pieces.prefetch(@bounds[event] + block + 2)
  if @place_of(event, block) is some(place) { @shelves[block].prefetch(place) }
}

// Visits an event's positions in rising order, leaving out those that have `excluded`.
pub simd fn Bitmaps.each_position(self, event: EventId, excluded: EventId?, visit: fn(Size)) {
  var left = empty_tile, spare = empty_tile
  for piece in @pieces_of(event) {
    @prefetch(event, piece.block + 1)
    @with_tile(event, piece.block, edit spare, tile => { left = tile })
    if excluded is some(other) {
      @with_tile(other, piece.block, edit spare, tile => tiles.remove(edit left, tile))
    }

    tiles.each_position(left, position => visit(Int(piece.block) * tile_bits + position))
  }
}

// Whether a position has all of the events, and doesn't have `excluded`.
pub spec fn Bitmaps.meets(self, events: [EventId], excluded: EventId?, position: Int) -> Bool {
  (every event in events { @has(event, position) })
    and not (excluded is some(unwanted) and @has(unwanted, position))
}

// The plain count, which looks at one position after another, up to the start of a block.
pub spec fn Bitmaps.scan(self, events: [EventId], excluded: EventId?, end_block: Int) -> Int {
  claim result >= 0

  range_list(0, end_block * tile_bits).count(position => @meets(events, excluded, position))
}

pub spec fn Bitmaps.scan_all(self, events: [EventId], excluded: EventId?) -> Int {
  claim 0 <= result <= most_positions

  @scan(events, excluded, @block_count())
}
