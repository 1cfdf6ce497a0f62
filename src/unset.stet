// Lets what didn't happen be counted like what did.
part of bitmaps

// Returns bitmaps of `size` positions. An unset flag gets the positions which its flag
// lacks in `early`, and any other event keeps its own.
pub fn Bitmaps.with_unset_flags(
  self,
  unset_flags: UnsetFlags,
  early: Bitmaps,
  size: Size,
) -> Bitmaps {
  require @block_count() == size.ceil_div(tile_bits), early.block_count() == @block_count()
  require unset_flags.flags.size <= @sizes.size, not @has_unset_flags(), not early.has_unset_flags()

  proved require every event: EventId {
    every position: Int { position < size or not early.has(event, position) }
  }

  claim every event: EventId {
    every position: Int {
      result.has(event, position) == @would_have(unset_flags, early, size, event, position)
    }
  }

  sizes = List<Size>.filled_by(@sizes.size, event => match unset_flags.flag_of(u32(event)) {
    some(flag) => size - early.sizes[flag]
    none => @sizes[event]
  })

  Bitmaps { own: @own, early: early.own, unset_flags, end: size, sizes }
}

inline fn Bitmaps.has_unset_flags(self) -> Bool { not @unset_flags.flags.is_empty() }

spec fn Bitmaps.would_have(
  self,
  unset_flags: UnsetFlags,
  early: Bitmaps,
  size: Int,
  event: EventId,
  position: Int,
) -> Bool {
  match unset_flags.flag_of(event) {
    some(flag) => 0 <= position < size and not early.has(flag, position)
    none => @has(event, position)
  }
}
