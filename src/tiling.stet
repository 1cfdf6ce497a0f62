// Turns playthroughs into blocks of bitmaps, in which bit i stands for the i-th of them.
import ./blocks { Block }
import ./events { EventId }
import ./playthroughs { Book }
import ./sheet { Sheet, no_slot }
import ./tiles { page_bits, pages_per_tile, tile_bits }

// slot_of[phrase] is its slot in the sheet. Only the phrases that it has met take room there.
pub type Tiler {
  pub readonly size: Size = 0,
  blocks: List<Block> = [],
  sheet: Sheet,
  slot_of: List<u32> = [],
}
  claim @blocks.size == @size / tile_bits and @sheet.page == @size % tile_bits / page_bits
  claim every slot in @slot_of { slot == no_slot or slot < @sheet.slot_count }
  claim every event: EventId {
    every offset: Int { offset < @size % tile_bits or not @sheet.has(event, offset) }
  }

pub fn Tiler.new() -> Tiler { Tiler { sheet: Sheet.new() } }

// The phrases from here on are numbered by another book.
pub fn Tiler.change_book(edit self) { @slot_of.clear() }

// Adds a playthrough, as far as its first failure of the check if there is one.
pub inline fn Tiler.add<T>(
  edit self,
  book: Book,
  phrases: [T],
  id_of: fn(T) -> Size,
  check: EventId?,
) {
  if @slot_of.size < book.size() { @slot_of.grow_to(book.size(), no_slot) }
  var at: Size = 0
  loop {
    invariant @sheet.page == old @sheet.page
    invariant every slot in @slot_of { slot == no_slot or slot < @sheet.slot_count }
    invariant every event: EventId {
      every other: Int {
        other == @size % tile_bits or @sheet.has(event, other) == (old @sheet).has(event, other)
      }
    }

    at += @sheet.mark(phrases[at..], id_of, @slot_of, @size % tile_bits)
    if at == phrases.size { break }

    // The check is never given a slot, so the inner loop needn't look for it.
    events = book.events_of(id_of(phrases[at]))
    if events[0] == check { break }
    @slot_of[id_of(phrases[at])] = @sheet.add_slot(events)
  }

  @size += 1
  if @size % page_bits == 0 { @sheet.end_page() }
  if @size % tile_bits == 0 { @blocks.push(end_block(edit @sheet, edit @slot_of)) }
}

fn end_block(edit sheet: Sheet, edit slot_of: List<u32>) -> Block {
  claim every event: EventId {
    every offset: Int {
      tiles.has(result.tile_of(event), offset) == (old sheet).has(event, offset)
    }
  }

  claim sheet.page == 0 and sheet.is_empty()
  claim slot_of.is_empty() or (slot_of == old slot_of and sheet.has_slots_of(old sheet))

  // Phrases that have gone out of use would slow every later block.
  is_cluttered = sheet.has_many_idle_slots()
  block = sheet.end_block()
  if is_cluttered {
    sheet.remove_slots()
    slot_of.clear()
  }

  block
}

pub fn Tiler.finish(edit self) -> List<Block> {
  if @size % tile_bits > 0 {
    while @sheet.page < pages_per_tile { @sheet.end_page() }
    @blocks.push(@sheet.end_block())
  }

  @size = 0
  @blocks.take()
}
