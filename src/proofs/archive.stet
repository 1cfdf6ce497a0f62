part of archive

spec fn are_lead_ups(made: [Block], all: Playthroughs, check: EventId, rows: [Row]) -> Bool {
  made.size == rows.size.ceil_div(tile_bits) and every event: EventId {
    every index: Int {
      blocks.has(made, event, index) == leads_up(all, check, rows, event, index)
    }
  }
}

proof fn jobs_join(
  first: [Block],
  next: [Block],
  all: Playthroughs,
  check: EventId,
  rows: [Row],
  middle: Int,
  end: Int,
) {
  require 0 <= middle <= end <= rows.size, middle % tile_bits == 0
  require are_lead_ups(first, all, check, rows[..middle]),
    are_lead_ups(next, all, check, rows[middle..end])
  claim are_lead_ups(first + next, all, check, rows[..end])

  prove every event: EventId {
    every index: Int {
      blocks.has(first + next, event, index) == leads_up(all, check, rows[..end], event, index)
    }
  }
}
