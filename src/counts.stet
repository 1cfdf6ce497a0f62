// Runs many limited counts in one pass over the bitmaps.
part of bitmaps

// With fewer counts than this, transposing their groups costs more than it saves.
const fewest_for_transposing = 1000

// The positions that have all of some events.
pub type Group = List<EventId>

// What a count should have found by the start of a block.
pub spec fn Bitmaps.due(
  self,
  groups: [Group],
  excluded: EventId?,
  count: Count,
  block: Int,
) -> Int {
  @scan((groups.get(count.group) else []) + [count.event], excluded, block)
}

pub spec fn Bitmaps.is_on_track(
  self,
  groups: [Group],
  excluded: EventId?,
  count: Count,
  block: Int,
) -> Bool {
  count.group < groups.size
    and count.found == @due(groups, excluded, count, block)
    and count.found <= count.limit
}

// Carries on with the counts over some blocks, leaving out the positions that have `excluded`.
// Drops each count as soon as it's over its limit. It's quickest if an event's counts are together.
pub simd fn Bitmaps.count(
  self,
  groups: [Group],
  excluded: EventId?,
  first_block: Size,
  end_block: Size,
  edit counts: List<Count>,
) {
  require first_block <= end_block <= @block_count()

  proved require every count in counts { @is_on_track(groups, excluded, count, first_block) }

  // What's left is exact, and is all that stays within its limit.
  claim every count in counts {
    @is_on_track(groups, excluded, count, end_block)
      and any given in old counts { count.continues(given) }
  }

  claim every given in old counts {
    @due(groups, excluded, given, end_block) > given.limit
      or any count in counts { count.continues(given) }
  }

  var work = Worklist.of(counts.take(), groups.size)
  var members = List.filled(groups.size, empty_tile), transposed = Transposed.new()
  var spare = empty_tile
  for block in first_block..end_block {
    invariant members.size == groups.size
      and has_reached(self, groups, excluded, old counts, work, block)

    if work.runs.is_empty() {
      proof nothing_comes_back(self, groups, excluded, old counts, work, block, end_block)
      break
    }

    spec before = work
    @find_members(groups, excluded, block, work, edit members, edit spare)
    @add_block(block, members, edit work, edit transposed, edit spare)
    proof one_block_further(self, groups, excluded, old counts, before, work, members, block)
  }

  proof all_within_limits_are_left(self, groups, excluded, old counts, work, end_block)
  counts = work.into_list()
}

// Works out the tile of each group that's still needed.
inline fn Bitmaps.find_members(
  self,
  groups: [Group],
  excluded: EventId?,
  block: Size,
  work: Worklist,
  edit members: [Tile],
  edit spare: Tile,
) {
  proved require block < @block_count() and members.size == groups.size
  claim are_members(self, groups, excluded, block, work, members, groups.size)

  var allowed: Tile = [u64.max_value(); tile_words]
  if excluded is some(event) {
    @prefetch(event, block + 1)
    @with_tile(event, block, edit spare, tile => tiles.remove(edit allowed, tile))
  }

  for number, group in groups {
    if not work.needs(number) { continue }
    edit into = members[number]
    for k in 0..tile_words { into[k] = allowed[k] }
    prove into == allowed
    for done, event in group {
      invariant is_tile_of(self, into, group[..done], excluded, block)

      @prefetch(event, block + 1)
      @with_tile(event, block, edit spare, tile => tiles.keep(edit into, tile))
    }
  }
}

// Adds to each count the positions that its event shares with its group's members.
inline fn Bitmaps.add_block(
  self,
  block: Size,
  members: [Tile],
  edit work: Worklist,
  edit transposed: Transposed,
  edit spare: Tile,
) {
  proved require block < @block_count()
  proved require every count: Count {
    if work.has(count) { count.group < members.size and count.found <= count.limit }
  }

  claim every count: Count {
    work.has(count)
      == (before_block(self, count, members, block) is some(was) and (old work).has(was))
  }

  is_transposed = members.size <= tiles.most_transposed and work.size() >= fewest_for_transposing
  if is_transposed { transposed.fill(members) }
  for number in 0..work.runs.size {
    invariant have_gained(self, old work, work, members, block, number, false)

    event = work.runs[number].event
    gains: ProofOnly<List<Int>> = proof_only(gains_of(self, event, members, block))
    if @as_unset(event) is not none { continue }
    @own.prefetch(event, block + 1)
    if @own.place_of(event, block) is none { continue }
    if is_transposed and @own.packed_spots(event, block) is some(spots) {
      found = transposed.count(spots)
      prove every group, gain in gains { gain == found[group] } by {
        spots_are_common(@tile_of(event, block), members, transposed, group, found[group])
      }

      work.add(number, group => Int(found[group]), gains)
    } else {
      @own.with_tile(event, block, edit spare, tile => {
        prove tile == @tile_of(event, block)
        work.add(number, group => tiles.count_common(tile, members[group]), gains)
      })
    }
  }

  @add_unset_flags(block, members, is_transposed, transposed, edit work, edit spare)
  work.drop_empty_runs()
}

// A table has a row for each event, with a cell for each column up to the row. The cell has the
// number of positions that the two events share in these blocks.
pub spec fn Bitmaps.are_overlaps(
  self,
  cells: [List<Size>],
  events: [EventId],
  column_count: Int,
  first_block: Int,
  end_block: Int,
) -> Bool {
  cells.size == events.size and every row, sums in cells {
    @are_overlaps_of(sums, events, row, column_count, first_block, end_block)
  }
}

spec fn Bitmaps.are_overlaps_of(
  self,
  sums: [Size],
  events: [EventId],
  row: Int,
  column_count: Int,
  first_block: Int,
  end_block: Int,
) -> Bool {
  require 0 <= row < events.size

  sums.size == min(row + 1, column_count) and every column, sum in sums {
    pair = [events[column]] + [events[row]]
    sum == @scan(pair, none, end_block) - @scan(pair, none, first_block)
  }
}

pub simd fn Bitmaps.count_overlaps(
  self,
  events: [EventId],
  column_count: Size,
  first_block: Size,
  end_block: Size,
) -> List<List<Size>> {
  require first_block <= end_block <= @block_count()

  claim @are_overlaps(result, events, column_count, first_block, end_block)

  var cells = List.filled_by(events.size, row => List<Size>.filled(min(row + 1, column_count), 0))
  var columns = List.filled(column_count, empty_tile), spare = empty_tile
  for block in first_block..end_block {
    // The cells are exact for the earlier blocks.
    invariant @are_overlaps(cells, events, column_count, first_block, block)

    for row, event in events {
      invariant cells.size == events.size and every n, sums in cells {
        @are_overlaps_of(
          sums,
          events,
          n,
          column_count,
          first_block,
          if n < row { block + 1 } else { block },
        )
      }

      invariant every column in 0..min(row, column_count) {
        columns[column] == @tile_of(events[column], block)
      }

      @prefetch(events[(row + 1) % events.size], block + (row + 1) / events.size)
      spec own = @tile_of(event, block)
      @with_tile(event, block, edit spare, tile => {
        prove tile == own
        if row < column_count { columns[row] = tile }
        add_common(tile, columns, edit cells[row])
      })

      prove every column, sum in cells[row] {
        pair = [events[column]] + [event]
        sum == @scan(pair, none, block + 1) - @scan(pair, none, first_block)
      } by {
        scan_one_more_block(self, [events[column]], event, none, own, columns[column], block)
      }
    }
  }

  cells
}

inline fn add_common(tile: Tile, columns: [Tile], edit sums: [Size]) {
  require sums.size <= columns.size

  claim every column, sum in sums {
    sum == (old sums)[column] + tiles.common(tile, columns[column])
  }

  for column in 0..sums.size { sums[column] += tiles.count_common(tile, columns[column]) }
}
