// Lets what didn't happen be counted like what did.
part of bitmaps

// Returns bitmaps of `size` positions. An event that has an opposite gets the positions which that
// lacks in `early`, and any other event keeps its own.
pub fn Bitmaps.with_opposites(self, opposites: Opposites, early: Bitmaps, size: Size) -> Bitmaps {
  require @block_count() == size.ceil_div(tile_bits), early.block_count() == @block_count()
  require opposites.lacked.size <= @sizes.size, not @has_opposites(), not early.has_opposites()

  proved require every event: EventId {
    every position: Int { position < size or not early.has(event, position) }
  }

  claim every event: EventId {
    every position: Int {
      result.has(event, position) == @would_have(opposites, early, size, event, position)
    }
  }

  sizes = List<Size>.filled_by(@sizes.size, event => match opposites.of(u32(event)) {
    some(lacked) => size - early.sizes[lacked]
    none => @sizes[event]
  })

  Bitmaps { own: @own, early: early.own, opposites, end: size, sizes }
}

inline fn Bitmaps.has_opposites(self) -> Bool { not @opposites.lacked.is_empty() }

spec fn Bitmaps.would_have(
  self,
  opposites: Opposites,
  early: Bitmaps,
  size: Int,
  event: EventId,
  position: Int,
) -> Bool {
  match opposites.of(event) {
    some(lacked) => 0 <= position < size and not early.has(lacked, position)
    none => @has(event, position)
  }
}
