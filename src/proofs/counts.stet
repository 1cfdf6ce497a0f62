part of bitmaps

// The tile has the block's positions that meet these conditions.
spec fn is_tile_of(
  all: Bitmaps,
  tile: Tile,
  events: [EventId],
  excluded: EventId?,
  block: Int,
) -> Bool {
  every offset in 0..tile_bits {
    tiles.has(tile, offset) == all.meets(events, excluded, block * tile_bits + offset)
  }
}

// Of the first `end` groups, each one that has a count has its tile.
spec fn are_members(
  all: Bitmaps,
  groups: [Group],
  excluded: EventId?,
  block: Int,
  work: Worklist,
  members: [Tile],
  end: Int,
) -> Bool {
  end <= groups.size and members.size == groups.size and every count: Count {
    if work.has(count) and count.group < end {
      is_tile_of(all, members[count.group], groups[count.group], excluded, block)
    }
  }
}

// How many of the block's positions an event shares with each of the tiles.
spec fn gains_of(all: Bitmaps, event: EventId, members: [Tile], block: Int) -> [Int] {
  require 0 <= block < all.block_count()

  own = all.tile_of(event, block)
  members.map(member => tiles.common(own, member))
}

// The tile that's kept for an event, which is its flag's if it's an unset flag.
spec fn Bitmaps.stored_tile(self, event: EventId, block: Int) -> Tile {
  require 0 <= block < @block_count()

  match @unset_flags.flag_of(event) {
    some(flag) => @early.blocks[block].tile_of(flag)
    none => @own.blocks[block].tile_of(event)
  }
}

// An unset flag gains the rest of a member's positions.
proof fn gain_from_spots(
  all: Bitmaps,
  event: EventId,
  members: [Tile],
  block: Int,
  transposed: Transposed,
  group: Int,
  found: Int,
) {
  require 0 <= block < all.block_count(), 0 <= group < members.size, transposed.holds(members)

  (stored, member) = (all.stored_tile(event, block), members[group])

  require found == range_list(0, tile_bits)
    .count(offset => tiles.has(stored, offset) and transposed.has(group, offset))

  (everyone, own) = (tiles.with_first(all.end - block * tile_bits), all.tile_of(event, block))
  claim tiles.common(own, member)
    == if all.unset_flags.flag_of(event) is none {
      found
    } else {
      tiles.common(everyone, member) - found
    }

  if all.unset_flags.flag_of(event) is some(flag) {
    prove every offset in 0..tile_bits {
      tiles.has(stored, offset) == all.early.has(flag, block * tile_bits + offset)
    }

    tiles.rest_shares_the_rest(everyone, stored, own, member)
  }
}

// What a count was before the block, if it's one that could be left after it.
spec fn before_block(all: Bitmaps, count: Count, members: [Tile], block: Int) -> Count? {
  require 0 <= block < all.block_count()

  worklist.before_gain(count, gains_of(all, count.event, members, block))
}

// The worklist has just those of the given counts that are within their limits at this block.
spec fn has_reached(
  all: Bitmaps,
  groups: [Group],
  excluded: EventId?,
  given: [Count],
  work: Worklist,
  block: Int,
) -> Bool {
  every count: Count {
    work.has(count)
      == (all.is_on_track(groups, excluded, count, block)
        and any first in given { count.continues(first) })
  }
}

proof fn scan_one_more_block(
  all: Bitmaps,
  group: [EventId],
  event: EventId,
  excluded: EventId?,
  own: Tile,
  member: Tile,
  block: Int,
) {
  require 0 <= block < all.block_count(), is_tile_of(all, member, group, excluded, block)

  require own == all.tile_of(event, block)

  events = group + [event]
  claim all.scan(events, excluded, block + 1)
    == all.scan(events, excluded, block) + tiles.common(own, member)

  counting.extend(
    position => all.meets(events, excluded, position),
    0,
    block * tile_bits,
    tile_bits,
    offset => tiles.has(own, offset) and tiles.has(member, offset),
  )
}

pub proof fn scan_grows(
  all: Bitmaps,
  events: [EventId],
  excluded: EventId?,
  block: Int,
  later: Int,
) {
  require 0 <= block <= later
  claim all.scan(events, excluded, block) <= all.scan(events, excluded, later)
}

// A count that's on track was on track at every earlier block.
spec fn earlier(
  all: Bitmaps,
  groups: [Group],
  excluded: EventId?,
  count: Count,
  block: Int,
  later: Int,
) -> Count {
  require 0 <= block <= later, all.is_on_track(groups, excluded, count, later)
  claim result.continues(count) and all.is_on_track(groups, excluded, result, block)

  proof scan_grows(all, groups[count.group] + [count.event], excluded, block, later)

  Count { ..count, found: all.due(groups, excluded, count, block) }
}

proof fn one_block_further(
  all: Bitmaps,
  groups: [Group],
  excluded: EventId?,
  given: [Count],
  before: Worklist,
  after: Worklist,
  members: [Tile],
  block: Int,
) {
  require 0 <= block < all.block_count(), has_reached(all, groups, excluded, given, before, block)
  require are_members(all, groups, excluded, block, before, members, groups.size)
  require every count: Count {
    after.has(count) == (before_block(all, count, members, block) is some(was) and before.has(was))
  }

  claim has_reached(all, groups, excluded, given, after, block + 1)

  prove every count: Count {
    after.has(count)
      == (all.is_on_track(groups, excluded, count, block + 1)
        and any first in given { count.continues(first) })
  } by {
    if not after.has(count) {
      prove before.has(earlier(all, groups, excluded, count, block, block + 1))
    }

    own = all.tile_of(count.event, block)
    scan_one_more_block(
      all,
      groups[count.group],
      count.event,
      excluded,
      own,
      members[count.group],
      block,
    )
  }
}

proof fn nothing_comes_back(
  all: Bitmaps,
  groups: [Group],
  excluded: EventId?,
  given: [Count],
  work: Worklist,
  block: Int,
  later: Int,
) {
  require 0 <= block <= later,
    work.runs.is_empty(),
    has_reached(all, groups, excluded, given, work, block)
  claim has_reached(all, groups, excluded, given, work, later)

  prove every count: Count {
    if all.is_on_track(groups, excluded, count, later) {
      every first in given { not count.continues(first) }
    }
  } by {
    prove not work.has(earlier(all, groups, excluded, count, block, later))
  }
}

proof fn all_within_limits_are_left(
  all: Bitmaps,
  groups: [Group],
  excluded: EventId?,
  given: [Count],
  work: Worklist,
  block: Int,
) {
  require has_reached(all, groups, excluded, given, work, block),
    every first in given { first.group < groups.size }
  claim every first in given {
    found = all.due(groups, excluded, first, block)
    found > first.limit or work.has(Count { ..first, found })
  }
}
