// A set of playthroughs for each event, with a bit for each playthrough.
import ./events { EventId }
import ./numbers { Numbers }
import ./tiles { Spot, Tile, Transposed, empty_tile, tile_bits, tile_words }

// A tile with fewer positions than this is kept packed, which takes less room. A packed tile's
// counts have to fit in a byte.
const fewest_unpacked = 128

// With fewer counts than this, transposing their groups costs more than it saves.
const fewest_for_transposing = 1000

// Twice a tile's index among its block's whole ones, or one more than that among the packed ones.
type Place = u32

// Every event's tile for the same tile_bits playthroughs. Empty tiles are left out, and equal ones
// are kept once, so two events have the same place just if they have the same playthroughs.
pub type Block { whole: List<Tile>, spots: List<Spot>, spot_bounds: Numbers, entries: List<Entry> }
type Entry { event: EventId, place: Place, size: u16 }

// An event, and the index of its tile, which isn't empty.
pub data Owner { event: EventId, tile: u32 }

pub simd fn Block.of(owners: [Owner], all: [Tile]) -> Block {
  // A slot has one more than the index of a tile that's been kept, or 0.
  slot_bits = u64(all.size).bit_width() + 2
  var slots = List.filled(1 << slot_bits, u32(0))
  var places = List<Place>.filled(all.size, 0), sizes = List.filled(all.size, u16(0))
  var whole = List<Size>(), sparse = List<Size>(), bounds: List<Size> = [0]
  for owner in owners {
    index = Int(owner.tile)
    if sizes[index] > 0 { continue }

    tile = all[index]
    sizes[index] = u16(tiles.count(tile))
    var slot = Int(tiles.hash(tile) >> (64 - slot_bits))
    while slots[slot] != 0 and not tiles.are_equal(all[slots[slot] - 1], tile) {
      slot = (slot + 1) & (slots.size - 1)
    }

    if slots[slot] != 0 {
      places[index] = places[slots[slot] - 1]
      continue
    }

    slots[slot] = u32(index + 1)
    if sizes[index] >= fewest_unpacked {
      places[index] = u32(2 * whole.size)
      whole.push(index)
    } else {
      places[index] = u32(2 * sparse.size + 1)
      bounds.push(bounds[sparse.size] + sizes[index])
      sparse.push(index)
    }
  }

  var spots = List<Spot>.filled(bounds[sparse.size], 0)
  for n, index in sparse { tiles.pack(all[index], edit spots[bounds[n]..bounds[n + 1]]) }
  Block {
    whole: whole.map(index => all[index]),
    spots,
    spot_bounds: Numbers.of(bounds, bound => bound),
    entries: owners.map(owner => Entry {
      event: owner.event,
      place: places[owner.tile],
      size: sizes[owner.tile],
    }),
  }
}

inline fn Block.spots_at(self, place: Place) -> [Spot] {
  @spots[@spot_bounds.at(place / 2)..@spot_bounds.at(place / 2 + 1)]
}

pub fn Block.renumber(edit self, new_ids: [EventId]) {
  for edit entry in @entries { entry.event = new_ids[entry.event] }
}

type Piece { block: u32, place: Place }

// An event's pieces are those from bounds[event] up to bounds[event + 1], in order.
pub type Bitmaps {
  blocks: List<Block>,
  pieces: List<Piece>,
  bounds: List<Size>,
  pub readonly sizes: List<Size>,
}

// Block n has the positions from n * tile_bits on.
pub fn Bitmaps.of(take all: List<Block>, event_count: Size) -> Bitmaps {
  var blocks = all, sizes = List<Size>.filled(event_count, 0)
  var bounds = List<Size>.filled(event_count + 1, 0)
  for block in blocks {
    for entry in block.entries {
      bounds[entry.event] += 1
      sizes[entry.event] += entry.size
    }
  }

  // Each event's pieces are filled in from the back, which moves its bound from end to start.
  for event in 0..event_count { bounds[event + 1] += bounds[event] }
  var pieces = List.filled(bounds[event_count], Piece { block: 0, place: 0 })
  for number in reverse 0..blocks.size {
    for entry in blocks[number].entries.take() {
      bounds[entry.event] -= 1
      pieces[bounds[entry.event]] = Piece { block: u32(number), place: entry.place }
    }
  }

  Bitmaps { blocks, pieces, bounds, sizes }
}

pub fn Bitmaps.block_count(self) -> Size { @blocks.size }

inline fn Bitmaps.pieces_of(self, event: EventId) -> [Piece] {
  @pieces[@bounds[event]..@bounds[Int(event) + 1]]
}

pub fn Bitmaps.are_equal(self, a: EventId, b: EventId) -> Bool { @pieces_of(a) == @pieces_of(b) }

// Equal bitmaps have the same fingerprint, and others seldom do.
pub fn Bitmaps.fingerprint(self, event: EventId) -> u64 {
  var hash: u64 = 0
  for piece in @pieces_of(event) {
    hash = hash.rotate_left(11) +% ((u64(piece.block) << 32) | u64(piece.place))
  }

  hash
}

// Whether two events have the same positions, apart from those that have `excluded`.
pub simd fn Bitmaps.are_equal_without(self, a: EventId, b: EventId, excluded: EventId) -> Bool {
  var odd = empty_tile, spare = empty_tile
  for block in 0..@blocks.size {
    if @place_of(a, block) == @place_of(b, block) { continue }
    @with_tile(a, block, edit spare, tile => { odd = tile })
    @with_tile(b, block, edit spare, tile => {
      for k in 0..tile_words { odd[k] ^= tile[k] }
    })

    @with_tile(excluded, block, edit spare, tile => tiles.remove(edit odd, tile))
    if tiles.count(odd) > 0 { return false }
  }

  true
}

// The fingerprint that goes with are_equal_without. It hashes the first tile that has any left.
pub simd fn Bitmaps.fingerprint_without(self, event: EventId, excluded: EventId) -> u64 {
  var others = empty_tile, spare = empty_tile
  for piece in @pieces_of(event) {
    @with_tile(event, piece.block, edit spare, tile => { others = tile })
    @with_tile(excluded, piece.block, edit spare, tile => tiles.remove(edit others, tile))
    if tiles.count(others) > 0 { return tiles.hash(others) +% u64(piece.block) }
  }

  0
}

inline fn Bitmaps.place_of(self, event: EventId, block: Size) -> Place? {
  pieces = @pieces_of(event)
  if pieces.size == @blocks.size { return (try pieces.get(block)).place }
  piece = try pieces.get(pieces.partition_point(earlier => earlier.block < block))
  if piece.block == block { piece.place } else { none }
}

// Passes an event's tile to `visit`, by way of `spare` if it isn't kept whole.
inline fn Bitmaps.with_tile(self, event: EventId, block: Size, edit spare: Tile, visit: fn(Tile)) {
  place = @place_of(event, block)
  if place is some(odd) and odd % 2 == 1 { tiles.unpack(@blocks[block].spots_at(odd), edit spare) }

  visit(match place {
    none => empty_tile
    some(even) if even % 2 == 0 => @blocks[block].whole[even / 2]
    else => spare
  })
}

inline fn Bitmaps.prefetch(self, event: EventId, block: Size) {
  @pieces.prefetch(@bounds[event] + block + 2)
  place = @place_of(event, block) else return
  if place % 2 == 0 {
    @blocks[block].whole.prefetch(place / 2)
  } else {
    start = @blocks[block].spot_bounds.at(place / 2)
    for ahead in [0, 32, 64] { @blocks[block].spots.prefetch(start + ahead) }
  }
}

// Visits an event's positions in rising order.
pub simd fn Bitmaps.each_position(self, event: EventId, visit: fn(Size)) {
  var spare = empty_tile
  for piece in @pieces_of(event) {
    @prefetch(event, piece.block + 1)
    @with_tile(event, piece.block, edit spare, tile => {
      tiles.each_position(tile, position => visit(Int(piece.block) * tile_bits + position))
    })
  }
}

// Adds the number of positions that events[row] and events[column] share in some blocks to
// cells[row * column_count + column], for each column up to the row.
pub simd fn Bitmaps.count_overlaps(
  self,
  events: [EventId],
  column_count: Size,
  first_block: Size,
  end_block: Size,
  edit cells: [Size],
) {
  var columns = List.filled(column_count, empty_tile), spare = empty_tile
  for block in first_block..end_block {
    for row, event in events {
      @prefetch(events[(row + 1) % events.size], block + (row + 1) / events.size)
      edit sums = cells.chunk(row, column_count).first_items(row + 1)
      @with_tile(event, block, edit spare, tile => {
        if row < column_count { columns[row] = tile }
        for column in 0..sums.size { sums[column] += tiles.count_common(tile, columns[column]) }
      })
    }
  }
}

// The positions that have all of some events.
pub type Group = List<EventId>

// A count of a group's positions that have one more event. The label is for the caller.
pub data Count { label: u32, group: u32, event: EventId, limit: Size, found: Size = 0 }

// The counts for one event that are still within their limits.
type Run { event: EventId, start: Size, end: Size }

// Carries on with the counts over some blocks, leaving out the positions that have `excluded`.
// Drops each count as soon as it's over its limit. It's quickest if an event's counts are together.
pub simd fn Bitmaps.count(
  self,
  groups: [Group],
  excluded: EventId?,
  first_block: Size,
  end_block: Size,
  edit counts: List<Count>,
) {
  var runs = List<Run>(), users = List<Size>.filled(groups.size, 0)
  for index, count in counts {
    users[count.group] += 1
    if runs.last()?.event != count.event {
      runs.push(Run { event: count.event, start: index, end: index })
    }

    runs[runs.size - 1].end = index + 1
  }

  var members = List.filled(groups.size, empty_tile), transposed = Transposed.new()
  var allowed: Tile = [u64.max_value(); tile_words], spare = empty_tile
  for block in first_block..end_block {
    if runs.is_empty() { break }
    if excluded is some(event) {
      @prefetch(event, block + 1)
      @with_tile(event, block, edit spare, tile => {
        for k in 0..tile_words { allowed[k] = ~tile[k] }
      })
    }

    for number, group in groups {
      if users[number] == 0 { continue }
      edit into = members[number]
      for k in 0..tile_words { into[k] = allowed[k] }
      for event in group {
        @prefetch(event, block + 1)
        @with_tile(event, block, edit spare, tile => {
          for k in 0..tile_words { into[k] &= tile[k] }
        })
      }
    }

    is_transposed = groups.size <= tiles.most_transposed and users.sum() >= fewest_for_transposing
    if is_transposed { transposed.fill(members) }
    for edit run in runs {
      @prefetch(run.event, block + 1)
      place = @place_of(run.event, block) else continue
      edit own = counts[run.start..run.end]
      if is_transposed and place % 2 == 1 {
        found = transposed.count(@blocks[block].spots_at(place))
        run.end = run.start + add_to_counts(edit own, edit users, group => Int(found[group]))
        continue
      }

      @with_tile(run.event, block, edit spare, tile => {
        run.end = run.start
          + add_to_counts(edit own, edit users, group => tiles.count_common(tile, members[group]))
      })
    }

    runs.retain(run => run.start < run.end)
  }

  var kept: Size = 0
  for run in runs {
    counts.copy_items(run.start, kept, run.end - run.start)
    kept += run.end - run.start
  }

  counts.truncate(kept)
}

// Adds a block to an event's counts. Moves those that are still within their limits to the front,
// and returns how many they are. users[group] is the number of those that the group has in all.
inline fn add_to_counts(
  edit counts: [Count],
  edit users: [Size],
  found_in: fn(u32) -> Size,
) -> Size {
  var left = counts.size
  for index in reverse 0..counts.size {
    counts[index].found += found_in(counts[index].group)
    if counts[index].found > counts[index].limit {
      users[counts[index].group] -= 1
      left -= 1
      counts[index] = counts[left]
    }
  }

  left
}
