// Lets a flag that wasn't set be counted like one that was.
part of bitmaps

// An unset flag has the positions before `end` that its flag lacks in `set_in_time`. They aren't
// stored, since each rare flag would then take a bit for every playthrough.
//
// A flag is set in time if it comes before the check's first appearance. That's earlier than other
// events have to come if a playthrough passes twice, so `set_in_time` needn't be the bitmaps' own.
type Unset { unset_flags: UnsetFlags, set_in_time: Frozen<Store>, end: Size }
  claim @set_in_time.blocks.size == @end.ceil_div(tile_bits) and @set_in_time.ends_by(@end)

// Returns bitmaps of `size` positions. An unset flag gets the positions that its flag lacks in
// `set_in_time`, and any other event keeps its own.
pub fn Bitmaps.with_unset_flags(
  self,
  unset_flags: UnsetFlags,
  set_in_time: Bitmaps,
  size: Size,
) -> Bitmaps {
  require @block_count() == size.ceil_div(tile_bits), set_in_time.block_count() == @block_count()
  require unset_flags.flags.size <= @sizes.size, @unset is none, set_in_time.unset is none

  proved require set_in_time.ends_by(size)

  claim every event: EventId {
    every position: Int {
      result.has(event, position) == match unset_flags.flag_of(event) {
        some(flag) => 0 <= position < size and not set_in_time.has(flag, position)
        none => @has(event, position)
      }
    }
  }

  sizes = List<Size>.filled_by(@sizes.size, event => match unset_flags.flag_of(event) {
    some(flag) => size - set_in_time.sizes[flag]
    none => @sizes[event]
  })

  Bitmaps {
    own: @own,
    unset: Unset { unset_flags, set_in_time: set_in_time.own, end: size },
    sizes,
  }
}

// If the event is an unset flag, returns where its positions come from, and its flag.
inline fn Bitmaps.as_unset(self, event: Int) -> (read Unset, EventId)? {
  unset = try @unset
  (unset, try unset.unset_flags.flag_of(event))
}

spec fn Unset.has(self, flag: EventId, position: Int) -> Bool {
  0 <= position < @end and not @set_in_time.has(flag, position)
}

spec fn Unset.tile_of(self, flag: EventId, block: Int) -> Tile {
  require 0 <= block < @set_in_time.blocks.size

  tiles.lacking(@set_in_time.blocks[block].tile_of(flag), @end - block * tile_bits)
}

inline fn Unset.with_tile(self, flag: EventId, block: Size, edit spare: Tile, visit: fn(Tile)) {
  @set_in_time.with_tile(flag, block, edit spare, tile => {
    visit(tiles.lacking(tile, @end - block * tile_bits))
  })
}

// Does for the counts of unset flags what add_block does for the others.
inline fn Bitmaps.add_unset_flags(
  self,
  block: Size,
  members: [Tile],
  is_transposed: Bool,
  transposed: Transposed,
  edit work: Worklist,
  edit spare: Tile,
) {
  proved require block < @block_count() and (not is_transposed or transposed.holds(members))
  proved require every count: Count {
    if work.has(count) { count.group < members.size and count.found <= count.limit }
  }

  claim have_gained(self, old work, work, members, block, work.runs.size, true)

  unset = @unset else return
  everyone = tiles.with_first(unset.end - block * tile_bits)
  member_sizes = if is_transposed {
    members.map(member => tiles.count_common(everyone, member))
  } else {
    []
  }

  for number in 0..work.runs.size {
    invariant have_gained(self, old work, work, members, block, number, true)

    event = work.runs[number].event
    gains: ProofOnly<List<Int>> = proof_only(gains_of(self, event, members, block))
    flag = unset.unset_flags.flag_of(event) else continue
    unset.set_in_time.prefetch(flag, block + 1)
    if is_transposed and unset.set_in_time.packed_spots(flag, block) is some(spots) {
      // It has all of a member's playthroughs but those that its flag has.
      found = transposed.count(spots)
      prove every group, gain in gains { gain == member_sizes[group] - found[group] } by {
        set_tile = unset.set_in_time.blocks[block].tile_of(flag)
        spots_are_common(set_tile, members, transposed, group, found[group])
        unset_has_the_rest(unset, flag, block, members[group])
      }

      work.add(number, group => member_sizes[group] - found[group], gains)
    } else {
      unset.with_tile(flag, block, edit spare, tile => {
        prove tile == @tile_of(event, block)
        work.add(number, group => tiles.count_common(tile, members[group]), gains)
      })
    }
  }
}
