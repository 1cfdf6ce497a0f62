// Every event's tile for the same tile_bits playthroughs.
import ./events { EventId }
import ./numbers { Numbers }
import ./tiles { Spot, Tile }

// A tile with fewer positions than this is kept packed, which takes less room. A packed tile's
// counts have to fit in a byte.
pub const fewest_unpacked = 128

// Twice a tile's index among its shelf's whole ones, or one more than that among the packed ones.
pub type Place = u32

// A block's tiles, without the events that they belong to.
pub type Shelf {
  pub readonly whole: List<Tile>,
  pub readonly spots: List<Spot>,
  spot_bounds: Numbers,
}

// `whole` and `sparse` are indexes in `all`, and `bounds` says where each sparse one's spots go.
inline fn Shelf.of(all: [Tile], whole: [Size], sparse: [Size], bounds: [Size]) -> Shelf {
  var spots = List<Spot>.filled(bounds[sparse.size], 0)
  for n, index in sparse { tiles.pack(all[index], edit spots[bounds[n]..bounds[n + 1]]) }
  Shelf {
    whole: whole.map(index => all[index]),
    spots,
    spot_bounds: Numbers.of(bounds, bound => bound),
  }
}

pub inline fn Shelf.spots_at(self, place: Place) -> [Spot] {
  @spots[@spot_bounds.at(place / 2)..@spot_bounds.at(place / 2 + 1)]
}

pub inline fn Shelf.prefetch(self, place: Place) {
  if place % 2 == 0 {
    @whole.prefetch(place / 2)
  } else {
    start = @spot_bounds.at(place / 2)
    for ahead in [0, 32, 64] { @spots.prefetch(start + ahead) }
  }
}

// Empty tiles are left out, and equal ones are kept once, so two events have the same place just if
// they have the same playthroughs.
pub type Block { pub readonly shelf: Shelf, pub readonly entries: List<Entry> }
pub data Entry { event: EventId, place: Place, size: u16 }

// An event, and the index of its tile, which isn't empty.
pub data Owner { event: EventId, tile: u32 }

pub simd fn Block.of(owners: [Owner], all: [Tile]) -> Block {
  // A slot has one more than the index of a tile that's been kept, or 0.
  slot_bits = u64(all.size).bit_width() + 2
  var slots = List.filled(1 << slot_bits, u32(0))
  var places = List<Place>.filled(all.size, 0), sizes = List.filled(all.size, u16(0))
  var whole = List<Size>(), sparse = List<Size>(), bounds: List<Size> = [0]
  for owner in owners {
    index = Int(owner.tile)
    if sizes[index] > 0 { continue }

    tile = all[index]
    sizes[index] = u16(tiles.count(tile))
    var slot = Int(tiles.hash(tile) >> (64 - slot_bits))
    while slots[slot] != 0 and not tiles.are_equal(all[slots[slot] - 1], tile) {
      slot = (slot + 1) & (slots.size - 1)
    }

    if slots[slot] != 0 {
      places[index] = places[slots[slot] - 1]
      continue
    }

    slots[slot] = u32(index + 1)
    if sizes[index] >= fewest_unpacked {
      places[index] = u32(2 * whole.size)
      whole.push(index)
    } else {
      places[index] = u32(2 * sparse.size + 1)
      bounds.push(bounds[sparse.size] + sizes[index])
      sparse.push(index)
    }
  }

  Block {
    shelf: Shelf.of(all, whole, sparse, bounds),
    entries: owners.map(owner => Entry {
      event: owner.event,
      place: places[owner.tile],
      size: sizes[owner.tile],
    }),
  }
}

pub fn Block.renumber(edit self, new_ids: [EventId]) {
  for edit entry in @entries { entry.event = new_ids[entry.event] }
}

pub fn Block.into_shelf(take self) -> Shelf { take @shelf }
