// How many playthroughs the commonest events share with each other, and with the commonest checks.
//
// Most bugs have the same common events among their strongest suspects, and those are the counts
// that take longest to pass their limits. So it pays to count them once for all bugs.
import parallel
import ./bitmaps { Bitmaps }
import ./events { EventId }

// The table's cost grows with the square of its events, and its gain with the number of bugs.
const events_per_bug = 12
const most_events = 192
const most_checks = 64
const part_count = 16

// An event has a row and a column, which it shares with those that have the same bitmap. A check
// has only a row. Of two cells for the same pair, the one that's filled has the higher row.
pub type Overlaps { rows: List<u16?>, column_count: Size, cells: List<Size> }

// Both lists have the commonest first.
pub fn Overlaps.new(bitmaps: Bitmaps, events: [EventId], checks: [EventId]) -> Overlaps {
  var rows = List<u16?>.filled(bitmaps.sizes.size, none), chosen = List<EventId>()
  for event in events {
    if not (chosen.last() is some(last) and bitmaps.are_equal(last, event)) {
      if chosen.size == min(events_per_bug * checks.size, most_events) { break }
      chosen.push(event)
    }

    rows[event] = u16(chosen.size - 1)
  }

  column_count = chosen.size
  for check in checks.first_items(most_checks) {
    rows[check] = u16(chosen.size)
    chosen.push(check)
  }

  step = bitmaps.block_count() / part_count + 1
  cells = parallel.fold(
    bitmaps.block_count().ceil_div(step),
    part_count,
    List<Size>.filled(chosen.size * column_count, 0),
    (edit sums, part) => {
      end = min((part + 1) * step, bitmaps.block_count())
      bitmaps.count_overlaps(chosen, column_count, part * step, end, edit sums)
    },
    (edit sums, take more) => {
      for cell in 0..sums.size { sums[cell] += more[cell] }
    },
  )

  Overlaps { rows, column_count, cells }
}

// Returns none if the pair isn't in the table. At most one of them is a check.
pub inline fn Overlaps.get(self, a: EventId, b: EventId) -> Size? {
  (first, second) = (Int(try @rows[a]), Int(try @rows[b]))
  @cells[max(first, second) * @column_count + min(first, second)]
}
