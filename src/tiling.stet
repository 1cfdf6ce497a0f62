// Turns playthroughs into blocks of bitmaps, in which bit i stands for the i-th of them.
part proofs/tiling

import ./blocks { Block }
import ./events { EventId }
import ./playthroughs { Book }
import ./sheet { Sheet, no_slot }
import ./tiles { page_bits, pages_per_tile, tile_bits }
import ./timeline { Cut, comes_before }

// slot_of[phrase] is its slot in the sheet. Only the phrases that it has met take room there.
pub type Tiler {
  pub readonly size: Size = 0,
  blocks: List<Block> = [],
  sheet: Sheet,
  slot_of: List<u32> = [],
}
  claim @blocks.size == @size / tile_bits and @sheet.page == @size % tile_bits / page_bits
  claim are_slots_in(@slot_of, @sheet)
  claim every event: EventId {
    every offset: Int { offset < @size % tile_bits or not @sheet.has(event, offset) }
  }

// Whether an event's bit is set for the playthrough that was added at this position.
pub spec fn Tiler.has(self, event: EventId, position: Int) -> Bool {
  offset = position - @blocks.size * tile_bits
  if offset < 0 { blocks.has(@blocks, event, position) } else { @sheet.has(event, offset) }
}

// Whether the phrases that it has met are this book's, and none of them has the check.
pub spec fn Tiler.follows(self, book: Book, check: EventId?) -> Bool {
  slots_follow(@sheet, @slot_of, book, check)
}

spec fn slots_follow(sheet: Sheet, slot_of: [u32], book: Book, check: EventId?) -> Bool {
  every phrase, slot in slot_of {
    slot == no_slot or every event: EventId {
      sheet.is_linked(slot, event) == book.phrase(phrase).has(event)
        and not (event == check and book.phrase(phrase).has(event))
    }
  }
}

// With a check, an event only counts if it came before the first of those.
spec fn counts(event: EventId, events: [EventId], check: EventId?) -> Bool {
  if check is some(failed) {
    comes_before(events, :first(failed), event)
  } else {
    events.has(event)
  }
}

pub fn Tiler.new() -> Tiler {
  claim result.size == 0
  claim every book: Book {
    every check: EventId? { result.follows(book, check) }
  }

  Tiler { sheet: Sheet.new() }
}

// The phrases from here on are numbered by another book.
pub fn Tiler.change_book(edit self) {
  claim every book: Book {
    every check: EventId? { @follows(book, check) }
  }

  claim @size == old @size
  claim every event: EventId {
    every position: Int { @has(event, position) == (old self).has(event, position) }
  }

  @slot_of.clear()
}

// Adds a playthrough. If there's a check, it has to have that, and is cut at the first one.
pub inline fn Tiler.add<T>(
  edit self,
  book: Book,
  phrases: [T],
  id_of: fn(T) -> Size,
  check: EventId?,
) {
  claim @size == old @size + 1
  claim every event: EventId {
    every position in 0..old @size { @has(event, position) == (old self).has(event, position) }
  }

  claim if (old self).follows(book, check) {
    @follows(book, check) and every event: EventId {
      @has(event, old @size) == counts(event, book.spell(phrases.map(id_of)), check)
    }
  }

  mark_playthrough(edit @sheet, edit @slot_of, @size % tile_bits, book, phrases, id_of, check)
  @size += 1
  if @size % page_bits == 0 { @sheet.end_page() }
  if @size % tile_bits == 0 { @blocks.push(end_block(edit @sheet, edit @slot_of)) }
}

// Adds what a playthrough has before the cut. It has to have the cut's check.
pub inline fn Tiler.add_before<T>(
  edit self,
  book: Book,
  phrases: [T],
  id_of: fn(T) -> Size,
  cut: Cut,
) {
  claim @size == old @size + 1
  claim every event: EventId {
    every position in 0..old @size { @has(event, position) == (old self).has(event, position) }
  }

  claim if (old self).follows(book, stop_for(cut)) {
    @follows(book, stop_for(cut)) and every event: EventId {
      @has(event, old @size) == comes_before(book.spell(phrases.map(id_of)), cut, event)
    }
  }

  end = if cut is :last(check) {
    book.count_before_last(phrases, id_of, check)
  } else {
    phrases.size
  }

  @add(book, phrases[..end], id_of, stop_for(cut))
  proof if cut is :last(check) { cut_at_last_phrase(book, phrases.map(id_of), end, check) }
}

// The check that marking stops at by itself.
pub inline fn stop_for(cut: Cut) -> EventId? {
  if cut is :first(check) { check } else { none }
}

inline fn mark_playthrough<T>(
  edit sheet: Sheet,
  edit slot_of: List<u32>,
  offset: Size,
  book: Book,
  phrases: [T],
  id_of: fn(T) -> Size,
  check: EventId?,
) {
  spec ids = phrases.map(id_of)
  spec was_following = slots_follow(old sheet, old slot_of, book, check)
  proved require offset / page_bits == sheet.page and sheet.page < pages_per_tile
  proved require every event: EventId { not sheet.has(event, offset) }
  proved require are_slots_in(slot_of, sheet)
  claim sheet.page == old sheet.page and are_slots_in(slot_of, sheet)
  claim differ_only_at(sheet, old sheet, offset)
  claim if was_following {
    slots_follow(sheet, slot_of, book, check) and every event: EventId {
      sheet.has(event, offset) == counts(event, book.spell(ids), check)
    }
  }

  if slot_of.size < book.size() { slot_of.grow_to(book.size(), no_slot) }
  var at: Size = 0
  loop {
    invariant at <= phrases.size and sheet.page == old sheet.page and are_slots_in(slot_of, sheet)

    // No phrase that has a slot has the check, so marking never runs past a failure.
    invariant if was_following { slots_follow(sheet, slot_of, book, check) }
    invariant if was_following { has_first_phrases(sheet, offset, book, ids, at, check) }

    spec (before, start) = (sheet, at)
    at += sheet.mark(phrases[at..], id_of, slot_of, offset)
    proof if was_following {
      more_phrases(
        before,
        sheet,
        slot_of,
        offset,
        book,
        ids,
        phrases[start..].map(id_of),
        at - start,
        check,
      )
    }

    if at == phrases.size {
      if check is not none { panic("the playthrough has the check") }
      break
    }

    // The check is never given a slot, so the inner loop needn't look for it.
    events = book.events_of(id_of(phrases[at]))
    if check is some(failed) and events.has(failed) {
      if events[0] != failed { panic("a check is a phrase by itself") }
      break
    }

    slot_of[id_of(phrases[at])] = sheet.add_slot(events)
  }

  prove every event: EventId {
    if was_following {
      sheet.has(event, offset) == counts(event, book.spell(ids), check)
    }
  } by {
    cut_at_phrase(book, ids, at, check, event)
  }
}

fn end_block(edit sheet: Sheet, edit slot_of: List<u32>) -> Block {
  claim every event: EventId {
    every offset: Int {
      tiles.has(result.tile_of(event), offset) == (old sheet).has(event, offset)
    }
  }

  claim sheet.page == 0 and sheet.is_empty()
  claim slot_of.is_empty() or (slot_of == old slot_of and sheet.has_slots_of(old sheet))

  // Phrases that have gone out of use would slow every later block.
  is_cluttered = sheet.has_many_idle_slots()
  block = sheet.end_block()
  if is_cluttered {
    sheet.remove_slots()
    slot_of.clear()
  }

  block
}

pub fn Tiler.finish(edit self) -> List<Block> {
  claim result.size == (old @size).ceil_div(tile_bits)
  claim every event: EventId {
    every position: Int {
      blocks.has(result, event, position)
        == (0 <= position < old @size and (old self).has(event, position))
    }
  }

  if @size % tile_bits > 0 {
    while @sheet.page < pages_per_tile {
      invariant @sheet.has_marks_of(old @sheet)

      @sheet.end_page()
    }

    @blocks.push(@sheet.end_block())
  }

  @size = 0
  @blocks.take()
}
