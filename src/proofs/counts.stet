part of bitmaps

// The tile has the block's positions that meet these conditions.
spec fn is_tile_of(
  all: Bitmaps,
  tile: Tile,
  events: [EventId],
  excluded: EventId?,
  block: Int,
) -> Bool {
  every offset in 0..tile_bits {
    tiles.has(tile, offset) == all.meets(events, excluded, block * tile_bits + offset)
  }
}

// Of the first `end` groups, each one that has a count has its tile.
spec fn are_members(
  all: Bitmaps,
  groups: [Group],
  excluded: EventId?,
  block: Int,
  work: Worklist,
  members: [Tile],
  end: Int,
) -> Bool {
  end <= groups.size and members.size == groups.size and every count: Count {
    if work.has(count) and count.group < end {
      is_tile_of(all, members[count.group], groups[count.group], excluded, block)
    }
  }
}

// How many of the block's positions an event shares with each of the tiles.
spec fn gains_of(all: Bitmaps, event: EventId, members: [Tile], block: Int) -> [Int] {
  require 0 <= block < all.block_count()

  own = all.tile_of(event, block)
  members.map(member => tiles.common(own, member))
}

proof fn spots_are_common(
  tile: Tile,
  members: [Tile],
  transposed: Transposed,
  group: Int,
  found: Int,
) {
  require 0 <= group < members.size, transposed.holds(members)
  require found == range_list(0, tile_bits)
    .count(offset => tiles.has(tile, offset) and transposed.has(group, offset))
  claim tiles.common(tile, members[group]) == found
}

// An unset flag shares with a member all of the playthroughs that its flag doesn't.
proof fn unset_has_the_rest(unset: Unset, flag: EventId, block: Int, member: Tile) {
  require 0 <= block < unset.set_in_time.blocks.size

  everyone = tiles.with_first(unset.end - block * tile_bits)
  set_tile = unset.set_in_time.blocks[block].tile_of(flag)
  claim tiles.common(unset.tile_of(flag, block), member)
    == tiles.common(everyone, member) - tiles.common(set_tile, member)

  prove every offset in 0..tile_bits {
    tiles.has(set_tile, offset) == unset.set_in_time.has(flag, block * tile_bits + offset)
  }

  tiles.rest_shares_the_rest(everyone, set_tile, unset.tile_of(flag, block), member)
}

// What a count was before the block, if it's one that could be left after it.
spec fn before_block(all: Bitmaps, count: Count, members: [Tile], block: Int) -> Count? {
  require 0 <= block < all.block_count()

  worklist.before_gain(count, gains_of(all, count.event, members, block))
}

// In the first `end` runs, the block has been added to the counts of unset flags, or else to those
// of all other events. The rest are as they were.
spec fn have_gained(
  all: Bitmaps,
  before: Worklist,
  after: Worklist,
  members: [Tile],
  block: Int,
  end: Int,
  is_for_unset: Bool,
) -> Bool {
  require 0 <= block < all.block_count()

  after.runs.size == before.runs.size and every number in 0..after.runs.size {
    every count: Count {
      after.run_has(number, count)
        == if number < end and (all.as_unset(count.event) is not none) == is_for_unset {
          before_block(all, count, members, block) is some(was) and before.run_has(number, was)
        } else {
          before.run_has(number, count)
        }
    }
  }
}

// The worklist has just those of the given counts that are within their limits at this block.
spec fn has_reached(
  all: Bitmaps,
  groups: [Group],
  excluded: EventId?,
  given: [Count],
  work: Worklist,
  block: Int,
) -> Bool {
  every count: Count {
    work.has(count)
      == (all.is_on_track(groups, excluded, count, block)
        and any first in given { count.continues(first) })
  }
}

proof fn scan_one_more_block(
  all: Bitmaps,
  group: [EventId],
  event: EventId,
  excluded: EventId?,
  own: Tile,
  member: Tile,
  block: Int,
) {
  require 0 <= block < all.block_count(), is_tile_of(all, member, group, excluded, block)

  require own == all.tile_of(event, block)

  events = group + [event]
  claim all.scan(events, excluded, block + 1)
    == all.scan(events, excluded, block) + tiles.common(own, member)

  counting.extend(
    position => all.meets(events, excluded, position),
    0,
    block * tile_bits,
    tile_bits,
    offset => tiles.has(own, offset) and tiles.has(member, offset),
  )
}

pub proof fn scan_grows(
  all: Bitmaps,
  events: [EventId],
  excluded: EventId?,
  block: Int,
  later: Int,
) {
  require 0 <= block <= later
  claim all.scan(events, excluded, block) <= all.scan(events, excluded, later)
}

// A count that's on track was on track at every earlier block.
spec fn earlier(
  all: Bitmaps,
  groups: [Group],
  excluded: EventId?,
  count: Count,
  block: Int,
  later: Int,
) -> Count {
  require 0 <= block <= later, all.is_on_track(groups, excluded, count, later)
  claim result.continues(count) and all.is_on_track(groups, excluded, result, block)

  proof scan_grows(all, groups[count.group] + [count.event], excluded, block, later)

  Count { ..count, found: all.due(groups, excluded, count, block) }
}

proof fn one_block_further(
  all: Bitmaps,
  groups: [Group],
  excluded: EventId?,
  given: [Count],
  before: Worklist,
  after: Worklist,
  members: [Tile],
  block: Int,
) {
  require 0 <= block < all.block_count(), has_reached(all, groups, excluded, given, before, block)
  require are_members(all, groups, excluded, block, before, members, groups.size)
  require every count: Count {
    after.has(count) == (before_block(all, count, members, block) is some(was) and before.has(was))
  }

  claim has_reached(all, groups, excluded, given, after, block + 1)

  prove every count: Count {
    after.has(count)
      == (all.is_on_track(groups, excluded, count, block + 1)
        and any first in given { count.continues(first) })
  } by {
    if not after.has(count) {
      prove before.has(earlier(all, groups, excluded, count, block, block + 1))
    }

    own = all.tile_of(count.event, block)
    scan_one_more_block(
      all,
      groups[count.group],
      count.event,
      excluded,
      own,
      members[count.group],
      block,
    )
  }
}

proof fn nothing_comes_back(
  all: Bitmaps,
  groups: [Group],
  excluded: EventId?,
  given: [Count],
  work: Worklist,
  block: Int,
  later: Int,
) {
  require 0 <= block <= later,
    work.runs.is_empty(),
    has_reached(all, groups, excluded, given, work, block)
  claim has_reached(all, groups, excluded, given, work, later)

  prove every count: Count {
    if all.is_on_track(groups, excluded, count, later) {
      every first in given { not count.continues(first) }
    }
  } by {
    prove not work.has(earlier(all, groups, excluded, count, block, later))
  }
}

proof fn all_within_limits_are_left(
  all: Bitmaps,
  groups: [Group],
  excluded: EventId?,
  given: [Count],
  work: Worklist,
  block: Int,
) {
  require has_reached(all, groups, excluded, given, work, block),
    every first in given { first.group < groups.size }
  claim every first in given {
    found = all.due(groups, excluded, first, block)
    found > first.limit or work.has(Count { ..first, found })
  }
}
