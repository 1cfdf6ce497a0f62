// How many playthroughs the commonest events share with each other, and with the commonest checks.
//
// Most bugs have the same common events among their strongest suspects, and those are the counts
// that take longest to pass their limits. So it pays to count them once for all bugs.
part proofs/overlaps

import parallel
import ./bitmaps { Bitmaps, same_scans }
import ./events { EventId }

// The table's cost grows with the square of its events, and its gain with the number of bugs.
const events_per_bug = 12
const most_events = 192
const most_checks = 64
const part_count = 16

// An event has a row and a column, which it shares with those that have the same bitmap. A check
// has only a row. A pair's cell is in the higher of its rows.
pub type Overlaps { rows: List<u16?>, cells: List<List<Size>> }

// Each pair that's in the table has the plain count of the positions that it shares.
pub spec fn Overlaps.agree_with(self, bitmaps: Bitmaps) -> Bool {
  every a: EventId {
    every b: EventId {
      if a < @rows.size and b < @rows.size and @get(a, b) is some(both) {
        both == bitmaps.scan_all([a, b], none)
      }
    }
  }
}

// Both lists have the commonest first.
pub fn Overlaps.new(bitmaps: Bitmaps, events: [EventId], checks: [EventId]) -> Overlaps {
  claim result.agree_with(bitmaps)

  var rows = List<u16?>.filled(bitmaps.sizes.size, none), chosen = List<EventId>()
  for event in events {
    if not (chosen.last() is some(last) and bitmaps.are_equal(last, event)) {
      if chosen.size == min(events_per_bug * checks.size, most_events) { break }
      chosen.push(event)
    }

    rows[event] = u16(chosen.size - 1)
  }

  column_count = chosen.size
  for check in checks.first_items(most_checks) {
    rows[check] = u16(chosen.size)
    chosen.push(check)
  }

  overlaps = Overlaps { rows, cells: count_on_all_cores(bitmaps, chosen, column_count) }
  proof table_agrees(overlaps, bitmaps, chosen, column_count)
  overlaps
}

fn count_on_all_cores(bitmaps: Bitmaps, events: [EventId], column_count: Size) -> List<List<Size>> {
  claim bitmaps.are_overlaps(result, events, column_count, 0, bitmaps.block_count())

  end = bitmaps.block_count()
  step = end / part_count + 1
  parts = parallel.filled_by(end.ceil_div(step), part => {
    bitmaps.count_overlaps(events, column_count, part * step, min((part + 1) * step, end))
  })

  var cells = bitmaps.count_overlaps(events, column_count, 0, 0)
  for done, part in parts {
    invariant bitmaps.are_overlaps(cells, events, column_count, 0, min(done * step, end))

    add_cells(edit cells, part)
  }

  cells
}

fn add_cells(edit cells: [List<Size>], more: [List<Size>]) {
  require more.size == cells.size

  claim every row, sums in cells { are_sums(sums, (old cells)[row], more[row]) }

  for row in 0..cells.size { add_row(edit cells[row], more[row]) }
}

inline fn add_row(edit sums: [Size], more: [Size]) {
  require more.size == sums.size

  claim are_sums(sums, old sums, more)

  for column in 0..sums.size { sums[column] += more[column] }
}

// Returns none if the pair isn't in the table.
pub inline fn Overlaps.get(self, a: EventId, b: EventId) -> Size? {
  (first, second) = (Int(try @rows[a]), Int(try @rows[b]))
  (try @cells.get(max(first, second))).get(min(first, second))
}
