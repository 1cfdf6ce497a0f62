// Keeps the tiles of some bitmaps, and finds an event's tile for a block.
part of bitmaps

type Piece { block: u32, place: Place }

// `blocks` is what it was made of, and so says which bits it should have.
type Store {
  shelves: List<Shelf>,
  pieces: List<Piece>,
  bounds: List<Size>,
  blocks: ProofOnly<List<Block>>,
}
  // There's a shelf for each block.
  claim @shelves.size == @blocks.size and @blocks.size <= most_blocks
  claim every number, block in @blocks { identical(@shelves[number], block.shelf) }

  // Between an event's bounds there's a piece for each block that has it, in order, and no other.
  claim every event in 0..@bounds.size - 1 {
    holds_between(@pieces, @bounds[event], @bounds[event + 1], pieces_from(@blocks, event, 0))
  }

  // Every event has bounds.
  claim every block in @blocks {
    every entry in block.entries { entry.event < @bounds.size - 1 }
  }

spec fn Store.has(self, event: Int, position: Int) -> Bool { blocks.has(@blocks, event, position) }

spec fn Store.ends_by(self, end: Int) -> Bool {
  every event: EventId {
    every position: Int { position < end or not @has(event, position) }
  }
}

fn Store.of(take all: List<Block>, piece_counts: [Size]) -> Store {
  proved require all.size <= most_blocks
  proved require every event, count in piece_counts { count == pieces_from(all, event, 0).size }
  proved require every block in all {
    every entry in block.entries { entry.event < piece_counts.size }
  }

  claim identical(result.blocks, all) and result.bounds.size == piece_counts.size + 1

  spec given = all
  event_count = piece_counts.size
  var bounds = running_totals(piece_counts)
  spec ends = bounds

  // Each event's pieces are filled in from the back, which moves its bound from end to start.
  var pieces = List.filled(bounds[event_count], Piece { block: 0, place: 0 })
  for number in reverse 0..all.size {
    invariant bounds.size == ends.size and bounds[event_count] == ends[event_count]
    invariant every event in 0..event_count {
      holds_between(pieces, bounds[event], ends[event], pieces_from(given, event, number))
    }

    for done, entry in all[number].entries {
      invariant bounds.size == ends.size and bounds[event_count] == ends[event_count]
      invariant every event in 0..event_count {
        holds_between(
          pieces,
          bounds[event],
          ends[event],
          pieces_from(given, event, first_done(given, number, done, event)),
        )
      }

      proof fewer_pieces(given, entry.event, number)
      bounds[entry.event] -= 1
      pieces[bounds[entry.event]] = Piece { block: u32(number), place: entry.place }
    }
  }

  var shelves = List<Shelf>()
  for done, block in take all {
    invariant shelves.size == done

    shelves.push(block.into_shelf())
  }

  Store { shelves, pieces, bounds, blocks: proof_only(given) }
}

// Returns the total up to and including each number, and then the whole total again.
fn running_totals(numbers: [Size]) -> List<Size> {
  claim result.size == numbers.size + 1
  claim every n, total in result {
    total == (result.get(n - 1) else 0) + (numbers.get(n) else 0)
  }

  claim every j, total in result {
    every i in 0..j { result[i] <= total }
  }

  var totals = List<Size>(), total: Size = 0
  totals.reserve_exact(numbers.size + 1)
  for number in numbers {
    total += number
    totals.push(total)
  }

  totals.push(total)
  totals
}

inline fn Store.pieces_of(self, event: EventId) -> [Piece] {
  claim result == pieces_from(@blocks, event, 0)

  @pieces[@bounds[event]..@bounds[Int(event) + 1]]
}

fn Store.are_equal(self, a: EventId, b: EventId) -> Bool {
  claim if result {
    every position: Int { @has(a, position) == @has(b, position) }
  }

  is_equal = @pieces_of(a) == @pieces_of(b)
  prove every number, block in @blocks { not is_equal or block.tile_of(a) == block.tile_of(b) } by {
    piece_for_block(@blocks, a, 0, number)
    piece_for_block(@blocks, b, 0, number)
  }

  is_equal
}

fn Store.fingerprint(self, event: EventId) -> u64 {
  var hash: u64 = 0
  for piece in @pieces_of(event) {
    hash = hash.rotate_left(11) +% ((u64(piece.block) << 32) | u64(piece.place))
  }

  hash
}

inline fn Store.place_of(self, event: EventId, block: Size) -> Place? {
  claim if @blocks.get(block) is some(made_of) { result == made_of.entry_of(event)?.place }

  pieces = @pieces_of(event)
  proof pieces_rise(@blocks, event, 0)
  proof if block < @blocks.size { piece_for_block(@blocks, event, 0, block) }
  if pieces.size == @shelves.size { return (try pieces.get(block)).place }

  // A piece comes before its block's number by at most the number of blocks that have none.
  near = pieces.first_items(block + 1).last_items(@shelves.size - pieces.size + 1)
  piece = try near.get(near.partition_point(earlier => earlier.block < block))
  if piece.block == block { piece.place } else { none }
}

// Passes an event's tile to `visit`, by way of `spare` if it isn't kept whole.
inline fn Store.with_tile(self, event: EventId, block: Size, edit spare: Tile, visit: fn(Tile)) {
  place = @place_of(event, block)
  if place is some(odd) and odd % 2 == 1 { tiles.unpack(@shelves[block].spots_at(odd), edit spare) }

  visit(match place {
    none => empty_tile
    some(even) if even % 2 == 0 => @shelves[block].whole[even / 2]
    else => spare
  })
}

inline fn Store.packed_spots(self, event: EventId, block: Size) -> [Spot]? {
  claim if result is some(spots) and @blocks.get(block) is some(made_of) {
    tiles.is_packed(spots, made_of.tile_of(event))
  }

  place = @place_of(event, block) else return []
  if place % 2 == 1 { @shelves[block].spots_at(place) } else { none }
}

inline fn Store.prefetch(self, event: EventId, block: Size) {
  @pieces.prefetch(@bounds[event] + block + 2)
  if @place_of(event, block) is some(place) { @shelves[block].prefetch(place) }
}
