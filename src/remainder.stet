// Takes the playthroughs that have certain events out of the bitmaps.
part of bitmaps

pub spec fn Bitmaps.has_any(self, events: [EventId], position: Int) -> Bool {
  any event in events { @has(event, position) }
}

// The plain count of the positions that have any of the events, up to the start of a block.
pub spec fn Bitmaps.scan_any(self, events: [EventId], end_block: Int) -> Int {
  range_list(0, end_block * tile_bits).count(position => @has_any(events, position))
}

pub simd fn Bitmaps.count_any(self, events: [EventId]) -> Size {
  claim result == @scan_any(events, @block_count())

  var count: Size = 0
  for block in 0..@block_count() {
    // The count so far is the plain one for the earlier blocks.
    invariant count == @scan_any(events, block)

    count += tiles.count(@union_of(events, block))
  }

  count
}

// Returns bitmaps in which a position that had any of the events has nothing. The others stay put.
pub fn Bitmaps.without(self, events: [EventId]) -> Bitmaps {
  claim result.is_remainder(self, events)

  all = parallel.filled_by(@block_count(), block => @block_without(events, block))
  Bitmaps.of(all, @sizes.size)
}

pub spec fn Bitmaps.is_remainder(self, whole: Bitmaps, events: [EventId]) -> Bool {
  @block_count() == whole.block_count() and every event: EventId {
    every position: Int {
      @has(event, position) == whole.keeps(events, event, position)
    }
  }
}

// The plain count of the positions that meet some conditions, and have none of the unwanted events.
pub spec fn Bitmaps.scan_left(
  self,
  events: [EventId],
  excluded: EventId?,
  unwanted: [EventId],
) -> Int {
  claim 0 <= result <= most_positions

  range_list(0, @position_count()).count(position => {
    @meets(events, excluded, position) and not @has_any(unwanted, position)
  })
}

spec fn Bitmaps.keeps(self, events: [EventId], event: EventId, position: Int) -> Bool {
  @has(event, position) and not @has_any(events, position)
}

spec fn Bitmaps.is_tile_left(
  self,
  tile: Tile,
  events: [EventId],
  event: EventId,
  block: Int,
) -> Bool {
  every offset in 0..tile_bits {
    tiles.has(tile, offset) == @keeps(events, event, block * tile_bits + offset)
  }
}

simd fn Bitmaps.block_without(self, events: [EventId], block: Size) -> Block {
  require block < @block_count()

  claim every event: EventId { @is_tile_left(result.tile_of(event), events, event, block) }

  unwanted = @union_of(events, block)
  var owners = List<Owner>(), all = List<Tile>(), made = empty_tile, spare = empty_tile
  for event in 0..u32(@sizes.size) {
    invariant every j, owner in owners {
      owner.event < event and every i in 0..j { owners[i].event != owner.event }
    }

    invariant every owner in owners {
      all.get(owner.tile) is some(tile) and @is_tile_left(tile, events, owner.event, block)
    }

    invariant every done: EventId {
      done >= event
        or owners.any(owner => owner.event == done)
        or @is_tile_left(empty_tile, events, done, block)
    }

    if @has_no_tile(event, block) { continue }
    @with_tile(event, block, edit spare, tile => { made = tile })
    tiles.remove(edit made, unwanted)
    if tiles.are_equal(made, empty_tile) { continue }
    owners.push(Owner { event, tile: u32(all.size) })
    all.push(made)
  }

  Block.of(owners, all)
}

pub spec fn Bitmaps.is_union(self, tile: Tile, events: [EventId], block: Int) -> Bool {
  every offset in 0..tile_bits {
    tiles.has(tile, offset) == @has_any(events, block * tile_bits + offset)
  }
}

// Returns a tile of the block's positions that have any of the events.
pub inline fn Bitmaps.union_of(self, events: [EventId], block: Size) -> Tile {
  require block < @block_count()

  claim @is_union(result, events, block)

  var union = empty_tile, spare = empty_tile
  for done, event in events {
    invariant @is_union(union, events[..done], block)

    @with_tile(event, block, edit spare, tile => tiles.add(edit union, tile))
  }

  union
}
