part of lead_ups

spec fn are_lead_up_blocks(made: [Block], all: Playthroughs, cut: Cut, rows: [Row]) -> Bool {
  made.size == rows.size.ceil_div(tile_bits) and every event: EventId {
    every index: Int {
      blocks.has(made, event, index) == leads_up(all, cut, rows, event, index)
    }
  }
}

proof fn jobs_join(
  first: [Block],
  next: [Block],
  all: Playthroughs,
  cut: Cut,
  rows: [Row],
  middle: Int,
  end: Int,
) {
  require 0 <= middle <= end <= rows.size, middle % tile_bits == 0
  require are_lead_up_blocks(first, all, cut, rows[..middle]),
    are_lead_up_blocks(next, all, cut, rows[middle..end])
  claim are_lead_up_blocks(first + next, all, cut, rows[..end])

  prove every event: EventId {
    every index: Int {
      blocks.has(first + next, event, index) == leads_up(all, cut, rows[..end], event, index)
    }
  }
}
