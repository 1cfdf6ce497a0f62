// Turns playthroughs into blocks of bitmaps, in which bit i stands for the i-th of them.
import ./blocks { Block, Owner }
import ./events { EventId }
import ./playthroughs { Book }
import ./tiles { Tile, empty_tile, page_bits, pages_per_tile, tile_bits, tile_words }

const strip_bits = 64
const strip_count = page_bits / strip_bits
const not_met = u32.max_value()

// Sets a bit for each phrase and not for each event, and works out the events' tiles from the
// phrases' when a block is full. Each 64 playthroughs have a *strip*, with a word for each phrase,
// which is small enough to stay in the nearest cache.
//
// Only the phrases that it has met take room. slot_of[phrase] is an index in each strip, in `tiles`
// and in `any_bits`, which is 0 if the slot's tile is empty. Those grow eight slots at a time.
pub type Tiler {
  pub readonly size: Size = 0,
  blocks: List<Block> = [],
  slot_of: List<u32> = [],
  slot_count: u32 = 0,
  links: List<Link> = [],
  strips: List<List<u64>>,
  tiles: List<Tile> = [],
  any_bits: List<u64> = [],

  // While a block is made, this has each event's index in the list of owners.
  owner_of: List<u32> = [],
}

// The phrase in a slot has this event.
type Link { slot: u32, event: EventId }

pub fn Tiler.new() -> Tiler { Tiler { strips: List.filled(strip_count, List<u64>()) } }

// The phrases from here on are numbered by another book.
pub fn Tiler.change_book(edit self) { @slot_of.clear() }

// Adds a playthrough, as far as its first failure of the check if there is one.
pub inline fn Tiler.add<T>(
  edit self,
  book: Book,
  phrases: [T],
  id_of: fn(T) -> Size,
  check: EventId?,
) {
  if @slot_of.size < book.size() { @slot_of.grow_to(book.size(), not_met) }
  strip = @size % page_bits / strip_bits
  var at: Size = 0
  loop {
    at += mark(phrases[at..], id_of, @slot_of, edit @strips[strip], u64(1) << (@size % strip_bits))
    if at == phrases.size { break }

    // The check is never given a slot, so the inner loop needn't look for it.
    events = book.events_of(id_of(phrases[at]))
    if events[0] == check { break }
    @meet(id_of(phrases[at]), events)
  }

  @size += 1
  if @size % page_bits == 0 { @end_page((@size - 1) % tile_bits / page_bits) }
  if @size % tile_bits == 0 { @end_block() }
}

// Stops at a phrase that has no slot. Returns how many came before it.
inline fn mark<T>(
  phrases: [T],
  id_of: fn(T) -> Size,
  slot_of: [u32],
  edit strip: [u64],
  bit: u64,
) -> Size {
  for index, phrase in phrases {
    slot = slot_of[id_of(phrase)]
    if slot >= strip.size { return index }
    strip[slot] |= bit
  }

  phrases.size
}

fn Tiler.meet(edit self, phrase: Size, events: [EventId]) {
  if @slot_count == @any_bits.size {
    for edit strip in @strips { strip.grow_by(8, 0) }
    @tiles.grow_by(8, empty_tile)
    @any_bits.grow_by(8, 0)
  }

  @slot_of[phrase] = @slot_count
  for event in events {
    @links.push(Link { slot: @slot_count, event })
    @owner_of.grow_to(Int(event) + 1, not_met)
  }

  @slot_count += 1
}

pub fn Tiler.finish(edit self) -> List<Block> {
  if @size % tile_bits > 0 {
    for page in @size % tile_bits / page_bits..pages_per_tile { @end_page(page) }
    @end_block()
  }

  @blocks.take()
}

simd fn Tiler.end_block(edit self) {
  // Most events are in just one phrase, and borrow its tile. The others get one of their own.
  var owners = List<Owner>()
  owners.reserve(@links.size)
  for link in @links {
    invariant every index, owner in owners { @owner_of.get(owner.event) == index }

    if @any_bits[link.slot] == 0 { continue }
    edit owner = owners.get(@owner_of[link.event]) else {
      @owner_of[link.event] = u32(owners.size)
      owners.push(Owner { event: link.event, tile: link.slot })
      continue
    }

    if owner.tile < @any_bits.size {
      @tiles.push(@tiles[owner.tile])
      owner.tile = u32(@tiles.size - 1)
    }

    @tiles.edit_two(owner.tile, link.slot, (edit own, edit phrase) => {
      for k in 0..tile_words { own[k] |= phrase[k] }
    })
  }

  @blocks.push(Block.of(owners, @tiles))
  for owner in owners { @owner_of[owner.event] = not_met }

  // Phrases that have gone out of use would slow every later block.
  if 4 * @any_bits.count(bits => bits == 0) > @any_bits.size {
    @slot_of.clear()
    @slot_count = 0
    @links.clear()
    @any_bits.clear()
    for edit strip in @strips { strip.clear() }
  }

  @any_bits.fill(0)
  @tiles.truncate(@any_bits.size)
}

// Moves the strips' words to a page of each slot's tile. Eight slots of the eight strips make a
// square, which is turned on its diagonal.
simd fn Tiler.end_page(edit self, page: Size) {
  require page < pages_per_tile

  for first in 0..@any_bits.size by 8 {
    var square = [[u64(0); 8]; 8]
    edit any_bits = @any_bits[first..first + 8]
    for row in 0..8 {
      edit words = @strips[row][first..first + 8]
      for k in 0..8 { square[row][k] = words[k] }
      for k in 0..8 { words[k] = 0 }
      for k in 0..8 { any_bits[k] |= square[row][k] }
    }

    for _ in 0..3 { square = interleaved(square) }
    edit eight = @tiles[first..first + 8]
    for row in 0..8 {
      for k in 0..8 { eight[row][8 * page + k] = square[row][k] }
    }
  }
}

// Interleaves the words of the square's top half with those of its bottom half, as in a perfect
// shuffle of 64 cards. Three of those transpose it.
inline fn interleaved(square: [[u64; 8]; 8]) -> [[u64; 8]; 8] {
  var shuffled = [[u64(0); 8]; 8]
  for row in 0..8 {
    for k in 0..8 {
      shuffled[row][k] = square[row / 2 + 4 * (k % 2)][4 * (row % 2) + k / 2]
    }
  }

  shuffled
}
