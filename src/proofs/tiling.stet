part of tiling

spec fn are_slots_in(slot_of: [u32], sheet: Sheet) -> Bool {
  every slot in slot_of { slot == no_slot or slot < sheet.slot_count }
}

spec fn differ_only_at(a: Sheet, b: Sheet, offset: Int) -> Bool {
  every event: EventId {
    every other: Int {
      other == offset or a.has(event, other) == b.has(event, other)
    }
  }
}

spec fn is_in_first(book: Book, ids: [Int], count: Int, event: EventId) -> Bool {
  require 0 <= count <= ids.size

  any n in 0..count { book.phrase(ids[n]).has(event) }
}

// The playthrough has just the events of its first `count` phrases, and the check isn't among them.
spec fn has_first_phrases(
  sheet: Sheet,
  offset: Int,
  book: Book,
  ids: [Int],
  count: Int,
  check: EventId?,
) -> Bool {
  require 0 <= count <= ids.size

  (every event: EventId {
    sheet.has(event, offset) == is_in_first(book, ids, count, event)
  }) and not (check is some(failed) and is_in_first(book, ids, count, failed))
}

// What follows from Sheet.mark's claims, when it has marked `count` of the phrases in `rest`.
proof fn more_phrases(
  before: Sheet,
  after: Sheet,
  slot_of: [u32],
  offset: Int,
  book: Book,
  ids: [Int],
  rest: [Int],
  count: Int,
  check: EventId?,
) {
  start = ids.size - rest.size

  require 0 <= count <= rest.size <= ids.size, rest == ids[start..]
  require slots_follow(before, slot_of, book, check), after.has_slots_of(before)
  require has_first_phrases(before, offset, book, ids, start, check)
  require every n in 0..count {
    0 <= rest[n] < slot_of.size and slot_of[rest[n]] < after.slot_count
  }

  require every event: EventId {
    after.has(event, offset)
      == (before.has(event, offset)
        or any n in 0..count { after.is_linked(slot_of[rest[n]], event) })
  }

  claim slots_follow(after, slot_of, book, check)
  claim has_first_phrases(after, offset, book, ids, start + count, check)
}

// Stopping at the first phrase that has the check is the same as stopping at its first failure.
proof fn cut_at_phrase(book: Book, ids: [Int], at: Int, check: EventId?, event: EventId) {
  require 0 <= at <= ids.size
  require if check is some(failed) {
    at < ids.size
      and book.phrase(ids[at]).first() == failed
      and not is_in_first(book, ids, at, failed)
  } else {
    at == ids.size
  }

  claim counts(event, book.spell(ids), check) == is_in_first(book, ids, at, event)

  spelled_events(book, ids, at, event)
  if check is some(failed) { spelled_events(book, ids, at, failed) }
}

// Stopping at the last phrase that has the check is the same as stopping at its last appearance.
proof fn cut_at_last_phrase(book: Book, ids: [Int], at: Int, check: EventId) {
  require 0 <= at < ids.size, book.phrase(ids[at]) == [check]
  require every n in at + 1..ids.size { not book.phrase(ids[n]).has(check) }
  claim every event: EventId {
    comes_before(book.spell(ids), :last(check), event) == book.spell(ids[..at]).has(event)
  }

  // The events split at the same place as the phrases do.
  prove book.spell(ids) == book.spell(ids[..at]) + [check] + book.spell(ids[at + 1..])
}

proof fn spelled_events(book: Book, ids: [Int], count: Int, event: EventId) {
  require 0 <= count <= ids.size
  decreases count
  claim book.spell(ids[..count]).has(event) == is_in_first(book, ids, count, event)

  if count > 0 { spelled_events(book, ids, count - 1, event) }
}
