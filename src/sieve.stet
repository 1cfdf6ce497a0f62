// Sorts the playthroughs for each bug: those that fail, pass, never reach it or are set aside by
// --without. It also decides whether setting them aside calls for a warning.
import ./archive { Archive, Passes }
import ./bitmaps { Bitmaps }
import ./events { EventId }
import ./lead_ups
import ./playthroughs { Row }
import ./scoring { Tally }
import ./tiles { empty_tile, tile_bits }
import ./timeline { Cut, comes_before }

// A playthrough is set aside for a bug if an event in `without` counts in it. `remainder` has the
// bits of those that have no such event at all, and so of all that are left to pass an untracked
// check.
pub type Sieve {
  pub readonly archive: read Archive,
  pub readonly without: List<EventId>,
  pub readonly remainder: Frozen<Bitmaps>,
}
  claim @remainder.is_remainder(@archive.bitmaps.value, @without)
  claim if @without.is_empty() { identical(@remainder.value, @archive.bitmaps.value) }

pub fn Sieve.new(archive: Archive, take without: List<EventId>) -> Sieve {
  claim identical(result.archive, archive) and result.without == without

  whole = archive.bitmaps
  remainder = if without.is_empty() { whole } else { Frozen.of(whole.without(without)) }
  Sieve { archive, without, remainder }
}

// The playthroughs that are left to explain a bug from.
pub data Sides { check: EventId, failing: List<Row>, passing: Passing, heading: Heading }

// A check stays tracked, even if none of its passing playthroughs is left. Those of an untracked
// one needn't have records, and are only in the remainder.
pub type Passing = tracked(pass: EventId, rows: List<Row>) | untracked

// Only a tracked check has a number of playthroughs that never reached it, and there's only a
// number set aside if that was asked for. Only a bug that gets a warning has `late_failures`.
pub data Heading { total: Tally, unreached: Size?, set_aside: Size?, late_failures: Size? }

pub fn Sieve.sides(self, check: EventId) -> Sides {
  // Rule 10: each side has just the playthroughs that aren't set aside.
  claim result.check == check and @has_totals(result)
  claim result.failing == @not_set_aside(@archive.failing(check), :first(check))
  claim match @archive.passes(check) {
    some(all) => result.passing is :tracked(pass, rows)
      and pass == all.event
      and rows == @not_set_aside(all.rows, :last(pass))
      and result.heading.unreached
        == @archive.playthroughs.size - @archive.failing(check).size - all.rows.size
    none => result.passing is :untracked and result.heading.unreached is none
  }

  // Rule 11: the heading adds up.
  claim @adds_up(result.heading)

  match take @archive.passes(check) {
    some(passes) => @tracked_sides(check, passes)
    none => @untracked_sides(check)
  }
}

// An event that comes after the cut had no part in the outcome, so it sets nothing aside.
pub spec fn Sieve.is_set_aside(self, events: [EventId], cut: Cut) -> Bool {
  any event in @without { comes_before(events, cut, event) }
}

pub spec fn Sieve.not_set_aside(self, rows: [Row], cut: Cut) -> [Row] {
  rows.filter(row => not @is_set_aside(@archive.playthroughs.recorded(row), cut))
}

pub spec fn Sieve.has_totals(self, sides: Sides) -> Bool {
  total = sides.heading.total
  total.failing == sides.failing.size
    and total.passing == match sides.passing {
      :tracked(_, rows) => rows.size
      :untracked => @untracked_passing(sides.check, sides.failing.size)
    }
}

// How many playthroughs pass an untracked check, given how many failing ones are left.
pub spec fn Sieve.untracked_passing(self, check: EventId, failing: Int) -> Int {
  if @without.is_empty() { return @archive.playthroughs.size - failing }
  @archive.playthroughs.size
    - @archive.bitmaps.scan_any(@without + [check], @archive.bitmaps.block_count())
}

pub spec fn Sieve.adds_up(self, heading: Heading) -> Bool {
  Heading { total, unreached, set_aside, .. } = heading
  (set_aside is none) == @without.is_empty()
    and total.failing + total.passing + (unreached else 0) + (set_aside else 0)
      == @archive.playthroughs.size
}

fn Sieve.tracked_sides(self, check: EventId, take passes: Passes) -> Sides {
  Passes { event: pass, rows: all_passing } = take passes
  all_failing = @archive.failing(check)
  unreached = @archive.playthroughs.size - all_failing.size - all_passing.size
  failing = @rows_left(all_failing, :first(check))
  Sifted { left: passing, repeaters } = @sift(all_passing, :last(pass))
  total = Tally { failing: failing.size, passing: passing.size }

  // Rule 12: the warning needs one that was set aside only for what followed its first pass.
  late = @count_late(check, failing.size)
  needs_warning = late > 0 and not @rows_left(repeaters, :first(pass)).is_empty()
  heading = @heading(total, unreached, if needs_warning { late } else { none })
  Sides { check, failing, passing: :tracked(pass, passing), heading }
}

fn Sieve.untracked_sides(self, check: EventId) -> Sides {
  (size, bitmaps) = (@archive.playthroughs.size, @archive.bitmaps)
  failing = @rows_left(@archive.failing(check), :first(check))
  others = if @without.is_empty() { failing.size } else { bitmaps.count_any(@without + [check]) }
  total = Tally { failing: failing.size, passing: size - others }

  // Rule 12: any passing one that was set aside may have had its event after the check.
  late = @count_late(check, failing.size)
  needs_warning = late > 0 and total.passing < size - bitmaps.sizes[check]
  heading = @heading(total, none, if needs_warning { late } else { none })
  Sides { check, failing, passing: :untracked, heading }
}

fn Sieve.heading(self, total: Tally, unreached: Size?, late_failures: Size?) -> Heading {
  set_aside: Size? = if @without.is_empty() {
    none
  } else {
    @archive.playthroughs.size - total.failing - total.passing - (unreached else 0)
  }

  Heading { total, unreached, set_aside, late_failures }
}

// Returns how many of the failing playthroughs that are left have an event in `without` too late. A
// record ends at its last check, so only the bitmaps have all that followed a failure.
fn Sieve.count_late(self, check: EventId, failing: Size) -> Size {
  failing - @remainder.sizes[check]
}

fn Sieve.rows_left(self, take rows: List<Row>, cut: Cut) -> List<Row> {
  claim result == @not_set_aside(rows, cut)

  @sift(rows, cut).left
}

// A repeater is a row that was set aside, and has the check before the cut too.
data Sifted { left: List<Row>, repeaters: List<Row> }

spec fn Sieve.is_repeater(self, events: [EventId], cut: Cut) -> Bool {
  @is_set_aside(events, cut) and comes_before(events, cut, cut.check())
}

fn Sieve.sift(self, take rows: List<Row>, cut: Cut) -> Sifted {
  spec all = @archive.playthroughs
  claim result.left == @not_set_aside(rows, cut)
  claim result.repeaters == rows.filter(row => @is_repeater(all.recorded(row), cut))

  // Any that was only set aside for what followed its first pass is among the repeaters.
  claim if cut is :last(pass) {
    every row in rows {
      events = all.recorded(row)
      if @is_set_aside(events, cut) and not @is_set_aside(events, :first(pass)) {
        result.repeaters.has(row)
      }
    }
  }

  if @without.is_empty() { return Sifted { left: rows, repeaters: [] } }

  // Making the bitmaps is quicker than spelling out each row's events.
  before = lead_ups.before_cut(@archive, cut, rows)
  var left = List<Row>(), repeaters = List<Row>(), aside = empty_tile, repeats = empty_tile
  for index, row in rows {
    invariant left == @not_set_aside(rows[..index], cut)
    invariant repeaters == rows[..index].filter(done => @is_repeater(all.recorded(done), cut))
    invariant index % tile_bits == 0 or before.is_union(aside, @without, index / tile_bits)
    invariant index % tile_bits == 0 or before.is_union(repeats, [cut.check()], index / tile_bits)

    if index % tile_bits == 0 {
      aside = before.union_of(@without, index / tile_bits)
      repeats = before.union_of([cut.check()], index / tile_bits)
    }

    if not tiles.is_set(aside, index % tile_bits) {
      left.push(row)
    } else if tiles.is_set(repeats, index % tile_bits) {
      repeaters.push(row)
    }
  }

  Sifted { left, repeaters }
}
