// The block that's being filled. It sets a bit for each phrase and not for each event, and works
// out the events' tiles from the phrases' at the end.
import ./blocks { Block, Owner }
import ./events { EventId }
import ./tiles { Tile, empty_tile, page_bits, pages_per_tile, tile_words }

const strip_bits = 64
const strip_count = page_bits / strip_bits

pub const no_slot = u32.max_value()
const no_owner = u32.max_value()

// Each 64 playthroughs of the current page have a *strip*, with a word for each phrase, which is
// small enough to stay in the nearest cache. The earlier pages are in `tiles`.
//
// A phrase's *slot* is an index in each strip, in `tiles` and in `any_bits`, which is 0 if the
// slot's tile is empty. Those grow eight slots at a time.
pub type Sheet {
  pub readonly page: Size = 0,
  pub readonly slot_count: u32 = 0,
  links: List<Link> = [],
  strips: List<List<u64>>,
  tiles: List<Tile> = [],
  any_bits: List<u64> = [],

  // While a block is made, this has each event's index in the list of owners.
  owner_of: List<u32> = [],
}

// The phrase in a slot has this event.
type Link { slot: u32, event: EventId }

pub fn Sheet.new() -> Sheet { Sheet { strips: List.filled(strip_count, List<u64>()) } }

// Returns a new slot, for a phrase that has these events.
pub fn Sheet.add_slot(edit self, events: [EventId]) -> u32 {
  if @slot_count == @any_bits.size { @grow() }
  for event in events {
    @links.push(Link { slot: @slot_count, event })
    @owner_of.grow_to(Int(event) + 1, no_owner)
  }

  @slot_count += 1
  @slot_count - 1
}

fn Sheet.grow(edit self) {
  for edit strip in @strips { strip.grow_by(8, 0) }
  @tiles.grow_by(8, empty_tile)
  @any_bits.grow_by(8, 0)
}

pub fn Sheet.remove_slots(edit self) {
  @slot_count = 0
  @links.clear()
  for edit strip in @strips { strip.clear() }
  @tiles.clear()
  @any_bits.clear()
}

// Marks phrases for the playthrough at an offset in the current page. Stops at one that has no
// slot, and returns how many came before it.
pub inline fn Sheet.mark<T>(
  edit self,
  phrases: [T],
  id_of: fn(T) -> Size,
  slot_of: [u32],
  offset: Size,
) -> Size {
  edit strip = @strips[offset % page_bits / strip_bits]
  mark_strip(phrases, id_of, slot_of, edit strip[..@slot_count], offset % strip_bits)
}

inline fn mark_strip<T>(
  phrases: [T],
  id_of: fn(T) -> Size,
  slot_of: [u32],
  edit strip: [u64],
  bit: Size,
) -> Size {
  mask = u64(1) << bit
  for index, phrase in phrases {
    slot = slot_of[id_of(phrase)]
    if slot >= strip.size { return index }
    strip[slot] |= mask
  }

  phrases.size
}

// Moves the strips' words to a page of each slot's tile. Eight slots of the eight strips make a
// square, which is turned on its diagonal.
pub simd fn Sheet.end_page(edit self) {
  require @page < pages_per_tile

  for first in 0..@any_bits.size by 8 {
    square = take_square(edit @strips, first)
    add_bits(square, edit @any_bits[first..first + 8])
    store_pages(transposed(square), @page, edit @tiles[first..first + 8])
  }

  @page += 1
}

type Square = [[u64; 8]; 8]

// Leaves zeros in its place.
inline fn take_square(edit strips: [List<u64>], first: Size) -> Square {
  var square = [[u64(0); 8]; 8]
  for row in 0..8 {
    edit words = strips[row][first..first + 8]
    for k in 0..8 { square[row][k] = words[k] }
    for k in 0..8 { words[k] = 0 }
  }

  square
}

inline fn add_bits(square: Square, edit any_bits: [u64]) {
  require any_bits.size == 8

  for row in 0..8 {
    for k in 0..8 { any_bits[k] |= square[row][k] }
  }
}

inline fn store_pages(square: Square, page: Size, edit eight: [Tile]) {
  require page < pages_per_tile, eight.size == 8

  for row in 0..8 {
    for k in 0..8 { eight[row][8 * page + k] = square[row][k] }
  }
}

inline fn transposed(square: Square) -> Square { interleaved(interleaved(interleaved(square))) }

// Interleaves the words of the square's top half with those of its bottom half, as in a perfect
// shuffle of 64 cards.
inline fn interleaved(square: Square) -> Square {
  var shuffled = [[u64(0); 8]; 8]
  for row in 0..8 {
    for k in 0..8 {
      shuffled[row][k] = square[row / 2 + 4 * (k % 2)][4 * (row % 2) + k / 2]
    }
  }

  shuffled
}

// Whether more than a quarter of the slots are empty in the pages that have ended.
pub fn Sheet.has_many_idle_slots(self) -> Bool {
  4 * @any_bits.count(bits => bits == 0) > @any_bits.size
}

// Makes a block of the marks, and starts again with the same slots.
pub simd fn Sheet.end_block(edit self) -> Block {
  require @page == pages_per_tile

  owners = find_owners(@links, @any_bits, edit @tiles, edit @owner_of)
  block = Block.of(owners, @tiles)
  for owner in owners { @owner_of[owner.event] = no_owner }
  @any_bits.fill(0)
  @tiles.truncate(@any_bits.size)
  @page = 0
  block
}

// Most events are in just one phrase, and borrow its tile. The others get one of their own, which
// is added after the slots'.
inline fn find_owners(
  links: [Link],
  any_bits: [u64],
  edit all: List<Tile>,
  edit owner_of: [u32],
) -> List<Owner> {
  var owners = List<Owner>()
  owners.reserve(links.size)
  for link in links {
    invariant every index, owner in owners { owner_of.get(owner.event) == index }

    if any_bits[link.slot] == 0 { continue }
    edit owner = owners.get(owner_of[link.event]) else {
      owner_of[link.event] = u32(owners.size)
      owners.push(Owner { event: link.event, tile: link.slot })
      continue
    }

    if owner.tile < any_bits.size {
      all.push(all[owner.tile])
      owner.tile = u32(all.size - 1)
    }

    all.edit_two(owner.tile, link.slot, (edit own, edit phrase) => tiles.add(edit own, phrase))
  }

  owners
}
