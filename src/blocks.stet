// Every event's tile for the same tile_bits playthroughs.
import ./events { EventId }
import ./numbers { Numbers }
import ./tiles { Spot, Tile, empty_tile, tile_bits }

// A tile with fewer positions than this is kept packed, which takes less room. A packed tile's
// counts have to fit in a byte.
pub const fewest_unpacked = 128

// Twice a tile's index among its shelf's whole ones, or one more than that among the packed ones.
pub type Place = u32

// A block's tiles, without the events that they belong to.
pub type Shelf {
  pub readonly whole: List<Tile>,
  pub readonly spots: List<Spot>,
  spot_bounds: Numbers,
  packed: ProofOnly<List<Tile>>,
}
  claim @spot_bounds.list().size == @packed.size + 1
  claim every n, tile in @packed { is_packed_at(@spots, @spot_bounds.list(), n, tile) }

// The spots from bounds[n] up to the next bound are few, and are just the tile's.
spec fn is_packed_at(spots: [Spot], bounds: [Int], n: Int, tile: Tile) -> Bool {
  0 <= n < bounds.size - 1
    and 0 <= bounds[n] <= bounds[n + 1] <= spots.size
    and bounds[n + 1] - bounds[n] <= u8.max_value()
    and tiles.is_packed(spots[bounds[n]..bounds[n + 1]], tile)
}

// It's none if there's no such place.
pub spec fn Shelf.tile_at(self, place: Place) -> Tile? {
  if place % 2 == 0 { @whole.get(place / 2) } else { @packed.get(place / 2) }
}

// `whole` and `sparse` are indexes in `all`, and `bounds` says where each sparse one's spots go.
inline fn Shelf.of(all: [Tile], whole: [Size], sparse: [Size], bounds: [Size]) -> Shelf {
  proved require bounds.size == sparse.size + 1
  proved require every n in 0..sparse.size { bounds[n + 1] - bounds[n] < fewest_unpacked }
  claim every place: Place {
    if chosen_tile(all, whole, sparse, place) is some(tile) { result.tile_at(place) == tile }
  }

  var spots = List<Spot>.filled(bounds[sparse.size], 0)
  spec packed = sparse.map(index => all.get(index) else empty_tile)
  for n, index in sparse {
    invariant every done in 0..n {
      bounds[done + 1] <= bounds[n] and is_packed_at(spots, bounds, done, packed[done])
    }

    tiles.pack(all[index], edit spots[bounds[n]..bounds[n + 1]])
  }

  Shelf {
    whole: whole.map(index => all[index]),
    spots,
    spot_bounds: Numbers.of(bounds, bound => bound),
    packed: proof_only(packed),
  }
}

spec fn chosen_tile(all: [Tile], whole: [Size], sparse: [Size], place: Place) -> Tile? {
  index = (if place % 2 == 0 { whole } else { sparse }).get(place / 2) else return none
  all.get(index)
}

pub inline fn Shelf.spots_at(self, place: Place) -> [Spot] {
  claim if place % 2 == 1 and @tile_at(place) is some(tile) { tiles.is_packed(result, tile) }

  @spots[@spot_bounds.at(place / 2)..@spot_bounds.at(place / 2 + 1)]
}

pub inline fn Shelf.prefetch(self, place: Place) {
  if place % 2 == 0 {
    @whole.prefetch(place / 2)
  } else {
    start = @spot_bounds.at(place / 2)
    for ahead in [0, 32, 64] { @spots.prefetch(start + ahead) }
  }
}

// Empty tiles are left out, and equal ones are kept once, so two events have the same place just if
// they have the same playthroughs.
pub type Block { pub readonly shelf: Shelf, pub readonly entries: List<Entry> }
  // An event has at most one entry, which has the place of a tile and the number of its bits.
  claim every j, entry in @entries {
    every i in 0..j { @entries[i].event != entry.event }
  }
  claim every entry in @entries {
    @shelf.tile_at(entry.place) is some(tile) and entry.size == tiles.size(tile)
  }

pub data Entry { event: EventId, place: Place, size: u16 }

pub spec fn Block.entry_of(self, event: Int) -> Entry? {
  claim if result is some(entry) { entry.event == event and @entries.has(entry) }
  claim every entry in @entries {
    if entry.event == event { result == entry }
  }

  @entries.first_where(entry => entry.event == event)
}

pub spec fn Block.tile_of(self, event: Int) -> Tile {
  entry = @entry_of(event) else return empty_tile
  @shelf.tile_at(entry.place) else empty_tile
}

// Whether an event's bit is set for a playthrough. Block n has the positions from n * tile_bits on.
pub spec fn has(all: [Block], event: Int, position: Int) -> Bool {
  0 <= position < all.size * tile_bits
    and tiles.has(all[position / tile_bits].tile_of(event), position % tile_bits)
}

// An event, and the index of its tile, which isn't empty.
pub data Owner { event: EventId, tile: u32 }

pub simd fn Block.of(owners: [Owner], all: [Tile]) -> Block {
  proved require every j, owner in owners {
    every i in 0..j { owners[i].event != owner.event }
  }

  claim every owner in owners { all.get(owner.tile) == result.tile_of(owner.event) }
  claim every event: EventId {
    owners.any(owner => owner.event == event) or result.tile_of(event) == empty_tile
  }

  // A slot has one more than the index of a tile that's been kept, or 0.
  slot_bits = u64(all.size).bit_width() + 2
  var slots = List.filled(1 << slot_bits, u32(0))
  var places = List<Place>.filled(all.size, 0), sizes = List.filled(all.size, u16(0))
  var whole = List<Size>(), sparse = List<Size>(), bounds: List<Size> = [0]
  for done, owner in owners {
    invariant every kept in slots {
      kept == 0
        or (kept <= all.size and chosen_tile(all, whole, sparse, places[kept - 1]) == all[kept - 1])
    }

    invariant every n, each in all {
      if sizes[n] > 0 or owners[..done].any(earlier => earlier.tile == n) {
        chosen_tile(all, whole, sparse, places[n]) == each and sizes[n] == tiles.size(each)
      }
    }

    index = Int(owner.tile)
    if sizes[index] > 0 { continue }

    tile = all[index]
    sizes[index] = u16(tiles.count(tile))
    var slot = Int(tiles.hash(tile) >> (64 - slot_bits))
    while slots[slot] != 0 and not tiles.are_equal(all[slots[slot] - 1], tile) {
      slot = (slot + 1) & (slots.size - 1)
    }

    if slots[slot] != 0 {
      places[index] = places[slots[slot] - 1]
      continue
    }

    slots[slot] = u32(index + 1)
    if sizes[index] >= fewest_unpacked {
      places[index] = u32(2 * whole.size)
      whole.push(index)
    } else {
      places[index] = u32(2 * sparse.size + 1)
      bounds.push(bounds[sparse.size] + sizes[index])
      sparse.push(index)
    }
  }

  Block {
    shelf: Shelf.of(all, whole, sparse, bounds),
    entries: owners.map(owner => Entry {
      event: owner.event,
      place: places[owner.tile],
      size: sizes[owner.tile],
    }),
  }
}

pub fn Block.renumber(edit self, new_ids: [EventId]) {
  proved require every j, id in new_ids {
    every i in 0..j { new_ids[i] != id }
  }

  claim every event, id in new_ids { @tile_of(id) == (old self).tile_of(event) }
  claim every id: EventId { new_ids.has(id) or @tile_of(id) == empty_tile }

  spec before = @entries
  for at in 0..@entries.size {
    invariant every n, entry in @entries {
      (entry.place, entry.size) == (before[n].place, before[n].size)
        and if n < at {
          new_ids.get(before[n].event) == entry.event
        } else {
          before[n].event == entry.event
        }
    }

    @entries[at].event = new_ids[@entries[at].event]
  }
}

pub fn Block.into_shelf(take self) -> Shelf { take @shelf }
