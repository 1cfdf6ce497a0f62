part of overlaps

spec fn are_sums(sums: [Size], a: [Size], b: [Size]) -> Bool {
  a.size == sums.size and b.size == sums.size and every n, sum in sums { sum == a[n] + b[n] }
}

// An event that has a row has the same bitmap as the one that was chosen for it.
spec fn rows_stand_for(rows: [u16?], chosen: [EventId], bitmaps: Bitmaps) -> Bool {
  every event, own in rows {
    if own is some(row) {
      row < chosen.size and every position: Int {
        bitmaps.has(event, position) == bitmaps.has(chosen[row], position)
      }
    }
  }
}

proof fn table_agrees(overlaps: Overlaps, bitmaps: Bitmaps, chosen: [EventId], column_count: Int) {
  rows = overlaps.rows

  require rows_stand_for(rows, chosen, bitmaps)
  require bitmaps.are_overlaps(overlaps.cells, chosen, column_count, 0, bitmaps.block_count())

  claim overlaps.agree_with(bitmaps)

  prove every a: EventId {
    every b: EventId {
      if a < rows.size and b < rows.size and overlaps.get(a, b) is some(both) {
        both == bitmaps.scan_all([a, b], none)
      }
    }
  } by {
    (first, second) = (Int(rows[a] else 0), Int(rows[b] else 0))
    same_scans(bitmaps, [a, b], [chosen[min(first, second)]] + [chosen[max(first, second)]], none)
  }
}
