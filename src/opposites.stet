// Makes bitmaps for what didn't happen, so that it can be counted like what did.
part of bitmaps

// Returns bitmaps of `size` positions. An event that has an opposite gets the positions which that
// lacks in `early`, and any other event keeps its own.
pub fn Bitmaps.with_opposites(self, opposites: Opposites, early: Bitmaps, size: Size) -> Bitmaps {
  require @block_count() == size.ceil_div(tile_bits), early.block_count() == @block_count()
  require opposites.lacked.size <= @sizes.size

  claim every event: EventId {
    every position: Int {
      result.has(event, position) == @would_have(opposites, early, size, event, position)
    }
  }

  all = parallel.filled_by(@block_count(), block => @block_with(opposites, early, size, block))
  Bitmaps.of(all, @sizes.size)
}

spec fn Bitmaps.would_have(
  self,
  opposites: Opposites,
  early: Bitmaps,
  size: Int,
  event: EventId,
  position: Int,
) -> Bool {
  match opposites.of(event) {
    some(lacked) => 0 <= position < size and not early.has(lacked, position)
    none => @has(event, position)
  }
}

spec fn Bitmaps.is_tile_for(
  self,
  tile: Tile,
  opposites: Opposites,
  early: Bitmaps,
  size: Int,
  event: EventId,
  block: Int,
) -> Bool {
  every offset in 0..tile_bits {
    tiles.has(tile, offset)
      == @would_have(opposites, early, size, event, block * tile_bits + offset)
  }
}

simd fn Bitmaps.block_with(
  self,
  opposites: Opposites,
  early: Bitmaps,
  size: Size,
  block: Size,
) -> Block {
  require block < @block_count(), block < early.block_count(), block * tile_bits < size
  require opposites.lacked.size <= @sizes.size

  claim every event: EventId {
    @is_tile_for(result.tile_of(event), opposites, early, size, event, block)
  }

  everyone = tiles.with_first(min(size - block * tile_bits, tile_bits))
  var owners = List<Owner>(), all = List<Tile>(), made = empty_tile, spare = empty_tile
  for event in 0..u32(@sizes.size) {
    invariant every j, owner in owners {
      owner.event < event and every i in 0..j { owners[i].event != owner.event }
    }

    invariant every owner in owners {
      all.get(owner.tile) is some(tile)
        and @is_tile_for(tile, opposites, early, size, owner.event, block)
    }

    invariant every done: EventId {
      done >= event
        or owners.any(owner => owner.event == done)
        or @is_tile_for(empty_tile, opposites, early, size, done, block)
    }

    if opposites.of(event) is some(lacked) {
      made = everyone
      early.with_tile(lacked, block, edit spare, tile => tiles.remove(edit made, tile))
    } else if @own.place_of(event, block) is none {
      continue
    } else {
      @with_tile(event, block, edit spare, tile => { made = tile })
    }

    if tiles.are_equal(made, empty_tile) { continue }
    owners.push(Owner { event, tile: u32(all.size) })
    all.push(made)
  }

  Block.of(owners, all)
}
