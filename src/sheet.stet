// The block that's being filled. It sets a bit for each phrase and not for each event, and works
// out the events' tiles from the phrases' at the end.
import ./blocks { Block, Owner }
import ./events { EventId }
import ./tiles { Tile, empty_tile, page_bits, pages_per_tile, tile_words }

const strip_bits = 64
const strip_count = page_bits / strip_bits

pub const no_slot = u32.max_value()
const no_owner = u32.max_value()

// Each 64 playthroughs of the current page have a *strip*, with a word for each phrase, which is
// small enough to stay in the nearest cache. The earlier pages are in `tiles`.
//
// A phrase's *slot* is an index in each strip, in `tiles` and in `any_bits`, which is 0 if the
// slot's tile is empty. Those grow eight slots at a time.
pub type Sheet {
  pub readonly page: Size = 0,
  pub readonly slot_count: u32 = 0,
  links: List<Link> = [],
  strips: List<List<u64>>,
  tiles: List<Tile> = [],
  any_bits: List<u64> = [],

  // While a block is made, this has each event's index in the list of owners.
  owner_of: List<u32> = [],
}
  claim @page <= pages_per_tile and @slot_count <= @any_bits.size and @any_bits.size % 8 == 0
  claim @tiles.size == @any_bits.size and are_strips(@strips, @any_bits.size)
  claim every link in @links { link.slot < @slot_count }
  claim every index in @owner_of { index == no_owner }
  claim every slot, bits in @any_bits {
    every word in 0..8 * @page { bits != 0 or @tiles[slot][word] == 0 }
  }

  // Nothing is marked in a spare slot, or past the last page.
  claim every slot in Int(@slot_count)..@any_bits.size { @any_bits[slot] == 0 }
  claim every strip in @strips {
    every slot, word in strip { word == 0 or (slot < @slot_count and @page < pages_per_tile) }
  }

spec fn are_strips(strips: [List<u64>], size: Int) -> Bool {
  strips.size == strip_count and every strip in strips { strip.size == size }
}

// The phrase in a slot has this event.
type Link { slot: u32, event: EventId }

pub spec fn Sheet.is_linked(self, slot: u32, event: EventId) -> Bool {
  @links.has(Link { slot, event })
}

// Whether the playthrough at an offset has been marked for a phrase that has the event.
pub spec fn Sheet.has(self, event: EventId, offset: Int) -> Bool {
  any link in @links { link.event == event and @is_marked(link.slot, offset) }
}

spec fn Sheet.is_marked(self, slot: Int, offset: Int) -> Bool {
  if not (0 <= slot < @any_bits.size and 0 <= offset < (@page + 1) * page_bits) { return false }
  word = offset / 64
  has_bit(if word < 8 * @page { @tiles[slot][word] } else { @strips[word % 8][slot] }, offset % 64)
}

pub spec fn Sheet.is_empty(self) -> Bool {
  every event: EventId {
    every offset: Int { not @has(event, offset) }
  }
}

pub spec fn Sheet.has_marks_of(self, other: Sheet) -> Bool {
  every event: EventId {
    every offset: Int { @has(event, offset) == other.has(event, offset) }
  }
}

pub spec fn Sheet.has_slots_of(self, other: Sheet) -> Bool {
  @slot_count == other.slot_count and @links == other.links
}

pub fn Sheet.new() -> Sheet {
  claim result.page == 0 and result.is_empty()

  Sheet { strips: List.filled(strip_count, List<u64>()) }
}

// Returns a new slot, for a phrase that has these events.
pub fn Sheet.add_slot(edit self, events: [EventId]) -> u32 {
  claim result == old @slot_count and @slot_count == result + 1
  claim @page == old @page and @has_marks_of(old self)
  claim every slot: u32 {
    every event: EventId {
      @is_linked(slot, event)
        == if slot == result { events.has(event) } else { (old self).is_linked(slot, event) }
    }
  }

  if @slot_count == @any_bits.size { @grow() }
  slot = @slot_count
  @slot_count += 1
  for event in events {
    @links.push(Link { slot, event })
    @owner_of.grow_to(Int(event) + 1, no_owner)
  }

  slot
}

fn Sheet.grow(edit self) {
  claim @any_bits.size > old @any_bits.size and @page == old @page and @has_slots_of(old self)
  claim every slot: u32 {
    every offset: Int {
      @is_marked(slot, offset) == (old self).is_marked(slot, offset)
    }
  }

  for row in 0..strip_count { @strips[row].grow_by(8, 0) }

  @tiles.grow_by(8, empty_tile)
  @any_bits.grow_by(8, 0)
}

pub fn Sheet.remove_slots(edit self) {
  claim @page == old @page and @is_empty()

  @slot_count = 0
  @links.clear()
  for edit strip in @strips { strip.clear() }
  @tiles.clear()
  @any_bits.clear()
}

// Marks phrases for the playthrough at an offset in the current page. Stops at one that has no
// slot, and returns how many came before it.
pub inline fn Sheet.mark<T>(
  edit self,
  phrases: [T],
  id_of: fn(T) -> Size,
  slot_of: [u32],
  offset: Size,
) -> Size {
  proved require offset / page_bits == @page and @page < pages_per_tile
  spec ids = phrases.map(id_of)
  claim @page == old @page and @has_slots_of(old self)
  claim result <= ids.size
    and every n in 0..result { ids[n] < slot_of.size and slot_of[ids[n]] < @slot_count }
  claim every event: EventId {
    every other: Int {
      @has(event, other)
        == ((old self).has(event, other)
          or (other == offset and any n in 0..result { @is_linked(slot_of[ids[n]], event) }))
    }
  }

  row = offset % page_bits / strip_bits
  mark_strip(phrases, id_of, slot_of, edit @strips[row][..@slot_count], offset % strip_bits)
}

inline fn mark_strip<T>(
  phrases: [T],
  id_of: fn(T) -> Size,
  slot_of: [u32],
  edit strip: [u64],
  bit: Size,
) -> Size {
  require bit < strip_bits

  spec ids = phrases.map(id_of)
  claim result <= ids.size
    and every n in 0..result { ids[n] < slot_of.size and slot_of[ids[n]] < strip.size }
  claim every slot, word in strip {
    every k in 0..strip_bits {
      has_bit(word, k)
        == (has_bit((old strip)[slot], k)
          or (k == bit and any n in 0..result { slot_of[ids[n]] == slot }))
    }
  }

  mask = u64(1) << bit
  for index, phrase in phrases {
    invariant every n in 0..index { ids[n] < slot_of.size and slot_of[ids[n]] < strip.size }
    invariant every other, word in strip {
      word
        == (old strip)[other]
          | if any n in 0..index { slot_of[ids[n]] == other } { mask } else { 0 }
    }

    slot = slot_of[id_of(phrase)]
    if slot >= strip.size { return index }
    strip[slot] |= mask
  }

  phrases.size
}

// Moves the strips' words to a page of each slot's tile. Eight slots of the eight strips make a
// square, which is turned on its diagonal.
pub simd fn Sheet.end_page(edit self) {
  require @page < pages_per_tile

  claim @page == old @page + 1 and @has_slots_of(old self) and @has_marks_of(old self)

  spec before = self
  for first in 0..@any_bits.size by 8 {
    invariant @any_bits.size == before.any_bits.size and @tiles.size == @any_bits.size
    invariant are_strips(@strips, @any_bits.size) and first % 8 == 0
    invariant every row, strip in @strips {
      every slot, word in strip {
        word == if slot < first { 0 } else { before.strips[row][slot] }
      }
    }

    invariant every slot, tile in @tiles {
      every at, word in tile {
        word
          == if slot < first and at / 8 == @page {
            before.strips[at % 8][slot]
          } else {
            before.tiles[slot][at]
          }
      }
    }

    invariant every slot, bits in @any_bits {
      (bits == 0)
        == (before.any_bits[slot] == 0
          and (slot >= first or every strip in before.strips { strip[slot] == 0 }))
    }

    square = take_square(edit @strips, first)
    add_bits(square, edit @any_bits[first..first + 8])
    store_pages(transposed(square), @page, edit @tiles[first..first + 8])
  }

  @page += 1
  prove every slot: u32 {
    every offset: Int { @is_marked(slot, offset) == before.is_marked(slot, offset) }
  }
}

type Square = [[u64; 8]; 8]

// Leaves zeros in its place.
inline fn take_square(edit strips: [List<u64>], first: Size) -> Square {
  proved require strips.size == 8 and every strip in strips { first + 8 <= strip.size }
  claim every row in 0..8 { is_taken(result[row], strips[row], (old strips)[row], first) }

  var square = [[u64(0); 8]; 8]
  for row in 0..8 {
    edit words = strips[row][first..first + 8]
    for k in 0..8 { square[row][k] = words[k] }
    for k in 0..8 { words[k] = 0 }
  }

  square
}

spec fn is_taken(words: [u64; 8], strip: [u64], before: [u64], first: Int) -> Bool {
  strip.size == before.size
    and 0 <= first <= strip.size - 8
    and (every k in 0..8 { words[k] == before[first + k] })
    and every slot, word in strip {
      word == if first <= slot < first + 8 { 0 } else { before[slot] }
    }
}

inline fn add_bits(square: Square, edit any_bits: [u64]) {
  require any_bits.size == 8

  claim every k, bits in any_bits {
    (bits == 0) == ((old any_bits)[k] == 0 and every row in 0..8 { square[row][k] == 0 })
  }

  for row in 0..8 {
    for k in 0..8 { any_bits[k] |= square[row][k] }
  }
}

inline fn store_pages(square: Square, page: Size, edit eight: [Tile]) {
  require page < pages_per_tile, eight.size == 8

  claim every row, tile in eight {
    every at, word in tile {
      word == if at / 8 == page { square[row][at % 8] } else { (old eight)[row][at] }
    }
  }

  for row in 0..8 {
    for k in 0..8 { eight[row][8 * page + k] = square[row][k] }
  }
}

inline fn transposed(square: Square) -> Square {
  claim every row in 0..8 {
    every k in 0..8 { result[row][k] == square[k][row] }
  }

  interleaved(interleaved(interleaved(square)))
}

// Interleaves the words of the square's top half with those of its bottom half, as in a perfect
// shuffle of 64 cards.
inline fn interleaved(square: Square) -> Square {
  claim every row in 0..8 {
    every k in 0..8 {
      result[row][k] == square[row / 2 + 4 * (k % 2)][4 * (row % 2) + k / 2]
    }
  }

  var shuffled = [[u64(0); 8]; 8]
  for row in 0..8 {
    for k in 0..8 {
      shuffled[row][k] = square[row / 2 + 4 * (k % 2)][4 * (row % 2) + k / 2]
    }
  }

  shuffled
}

// Whether more than a quarter of the slots are empty in the pages that have ended.
pub fn Sheet.has_many_idle_slots(self) -> Bool {
  4 * @any_bits.count(bits => bits == 0) > @any_bits.size
}

// Makes a block of the marks, and starts again with the same slots.
pub simd fn Sheet.end_block(edit self) -> Block {
  require @page == pages_per_tile

  claim every event: EventId {
    every offset: Int {
      tiles.has(result.tile_of(event), offset) == (old self).has(event, offset)
    }
  }

  claim @page == 0 and @has_slots_of(old self) and @is_empty()

  owners = find_owners(@links, @any_bits, edit @tiles, edit @owner_of)
  block = Block.of(owners, @tiles)
  for done, owner in owners {
    invariant every event, index in @owner_of {
      index == no_owner or (done <= index < owners.size and owners[index].event == event)
    }

    @owner_of[owner.event] = no_owner
  }

  @any_bits.fill(0)
  @tiles.truncate(@any_bits.size)
  @page = 0
  block
}

// Most events are in just one phrase, and borrow its tile. The others get one of their own, which
// is added after the slots'.
inline fn find_owners(
  links: [Link],
  any_bits: [u64],
  edit all: List<Tile>,
  edit owner_of: [u32],
) -> List<Owner> {
  require links.size <= no_owner

  proved require every index in owner_of { index == no_owner }
  proved require all.size == any_bits.size and every link in links { link.slot < all.size }
  proved require every slot, bits in any_bits { bits != 0 or all[slot] == empty_tile }
  claim every event, index in owner_of {
    index == no_owner or (index < result.size and result[index].event == event)
  }

  claim every j, owner in result {
    every i in 0..j { result[i].event != owner.event }
  }

  claim every owner in result {
    owner.tile < all.size and is_union(all[owner.tile], owner.event, links, links.size, old all)
  }

  claim every link in links {
    any_bits[link.slot] == 0 or result.any(owner => owner.event == link.event)
  }

  var owners = List<Owner>()
  owners.reserve(links.size)
  for done, link in links {
    invariant owners.size <= done
    invariant every event, index in owner_of {
      index == no_owner or (index < owners.size and owners[index].event == event)
    }

    invariant all.size >= any_bits.size
      and every slot in 0..any_bits.size { all[slot] == (old all)[slot] }
    invariant every index, owner in owners {
      owner_of.get(owner.event) == index and owner.tile < all.size
    }

    invariant every i, a in owners {
      every j, b in owners { i == j or a.tile < any_bits.size or a.tile != b.tile }
    }

    invariant every n in 0..done {
      any_bits[links[n].slot] == 0
        or (owner_of.get(links[n].event) is some(index)
          and owners.get(index)?.event == links[n].event)
    }

    invariant every owner in owners { is_union(all[owner.tile], owner.event, links, done, old all) }

    if any_bits[link.slot] == 0 { continue }
    edit owner = owners.get(owner_of[link.event]) else {
      owner_of[link.event] = u32(owners.size)
      owners.push(Owner { event: link.event, tile: link.slot })
      continue
    }

    if owner.tile < any_bits.size {
      all.push(all[owner.tile])
      owner.tile = u32(all.size - 1)
    }

    all.edit_two(owner.tile, link.slot, (edit own, edit phrase) => tiles.add(edit own, phrase))
  }

  owners
}

// The tile has the bits of each slot that one of the first `count` links ties to the event.
spec fn is_union(tile: Tile, event: EventId, links: [Link], count: Int, slots: [Tile]) -> Bool {
  require 0 <= count <= links.size

  every offset: Int {
    tiles.has(tile, offset) == any n in 0..count {
      links[n].event == event and slots.get(links[n].slot) is some(own) and tiles.has(own, offset)
    }
  }
}
