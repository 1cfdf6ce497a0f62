// One bug's view of the log: its suspects, and the bitmaps that they're counted from.
//
// The two sides are counted from different bitmaps. A failing playthrough counts only up to its
// failure, so each bug has a failing side of its own, in which bit i stands for its i-th failing
// one. What the passing side is depends on the bug's Baseline.
part proofs/evidence

import ./bitmaps { Bitmaps, Group }
import ./events { EventId, UnsetFlags }
import ./lead_ups { are_conditions_met, conditions_met }
import ./overlaps { Overlaps }
import ./scoring { Score, Tally }
import ./sieve { Sides, Sieve }
import ./worklist { Count }

// A passage, a flag or an unset flag that some failing playthrough meets. Its twins count in just
// the same playthroughs, as the passages of a scene with no choices do, so no score could tell them
// apart. Kept separately, they'd fill the search and the report with copies of one explanation.
//
// Its passing playthroughs haven't been counted yet, but their number is between the two bounds.
pub type Suspect {
  pub readonly event: EventId,
  pub readonly twins: List<EventId> = [],
  pub readonly failing: Size,
  fewest_passing: Size,
  most_passing: Size,
}

// A suspect's position in Evidence.suspects.
pub type SuspectId = Size

// What a bug's failures are compared with.
pub type Baseline =
  // Every other playthrough passes and counts in full, so the archive's bitmaps and overlaps serve.
  // Those have the failing playthroughs too, which each count leaves out.
  | whole_log(read Overlaps)
  // The same, but some playthroughs are set aside, so the overlaps don't apply.
  | remainder
  // The check has a passing side of its own, up to each last pass. Only it has unset flags.
  | tracked(read UnsetFlags)

const no_unset_flags = UnsetFlags {}

pub inline fn Baseline.unset_flags(self) -> read UnsetFlags {
  if self is :tracked(unset_flags) { unset_flags } else { no_unset_flags }
}

// The suspects are in order of their words, so set flags come first, then passages, and then
// unset flags.
pub type Evidence {
  pub readonly check: EventId,
  pub readonly baseline: Baseline,
  pub readonly failing_side: Bitmaps,
  pub readonly passing_side: Frozen<Bitmaps>,
  pub readonly total: Tally,
  pub readonly suspects: List<Suspect> = [],
}
  claim if @baseline is :whole_log(overlaps) { overlaps.agree_with(@passing_side.value) }
  claim @failing_side.ends_by(@total.failing)
  claim every suspect in @suspects { @bears_out(suspect) }

spec fn Evidence.bears_out(self, suspect: Suspect) -> Bool {
  passing = @passing_side.scan_all([suspect.event], @check)
  suspect.failing == @failing_side.scan_all([suspect.event], none)
    and suspect.failing > 0
    and (not @is_consistent() or suspect.fewest_passing <= passing <= suspect.most_passing)
    and @can_blame(suspect.event)
    and every twin in suspect.twins { @are_twins(suspect.event, twin) and @can_blame(twin) }
}

// Some failing playthrough meets it. If it's an unset flag, some passing one doesn't.
pub spec fn Evidence.can_blame(self, event: EventId) -> Bool {
  @failing_side.scan_all([event], none) > 0
    and (@baseline.unset_flags().flag_of(event) is none
      or @passing_side.scan_all([event], none) < @total.passing)
}

// They count in the same failing playthroughs, and in the same passing ones.
spec fn Evidence.are_twins(self, a: EventId, b: EventId) -> Bool {
  (every index: Int { @failing_side.has(a, index) == @failing_side.has(b, index) })
    and every position: Int { @passing_side.agree_at(position, a, b, @check) }
}

spec fn is_among(suspects: [Suspect], event: Int) -> Bool {
  any suspect in suspects {
    suspect.event == event or any twin in suspect.twins { twin == event }
  }
}

// The bounds that spare a count rely on both sets of bitmaps being of the same playthroughs. That
// depends on how the log was loaded, so it's only tested, and claims have it as a condition.
pub spec fn Evidence.is_consistent(self) -> Bool {
  are_consistent(@failing_side, @passing_side.value, @baseline, @check, @total)
}

// In the whole log, each position that has the check is on the failing side too, with no event
// there that the position lacks. No position has a tracked check, and no event is in more passing
// playthroughs than there are.
spec fn are_consistent(
  failing_side: Bitmaps,
  passing_side: Bitmaps,
  baseline: Baseline,
  check: EventId,
  total: Tally,
) -> Bool {
  opaque

  failures = positions_of(passing_side, check, passing_side.position_count())
  (every event: EventId { passing_side.scan_all([event], check) <= total.passing })
    and match baseline {
      :whole_log(_) => failures.size == total.failing and every index, position in failures {
        every event: EventId {
          if failing_side.has(event, index) { passing_side.has(event, position) }
        }
      }
      :remainder => true
      :tracked(_) => failures.size == 0
    }
}

spec fn positions_of(side: Bitmaps, event: EventId, end: Int) -> [Int] {
  range_list(0, end).filter(position => side.has(event, position))
}

pub spec fn Evidence.events_of(self, conditions: [Int]) -> [EventId] {
  conditions.map(id => @suspects.get(id)?.event else 0)
}

pub fn Evidence.group_of(self, conditions: [SuspectId]) -> Group {
  claim result == @events_of(conditions)

  conditions.map(id => @suspects[id].event)
}

// What looking at each playthrough's bits gives: the failing ones that meet the conditions before
// the failure, and the passing ones that meet them at all.
pub spec fn Evidence.tally(self, conditions: [Int]) -> Tally {
  events = @events_of(conditions)
  Tally {
    failing: @failing_side.scan_all(events, none),
    passing: @passing_side.scan_all(events, @check),
  }
}

pub spec fn Evidence.true_score(self, conditions: [Int]) -> Int { @rating(@tally(conditions)) }

// A lone condition has nothing to be extra to. Any more than that have to score higher than they do
// with one of them left out, and than each does by itself.
pub spec fn Evidence.needs_all(self, conditions: [Int]) -> Bool {
  conditions.size == 1 or every at, id in conditions {
    max(@true_score(conditions.without(at)), @true_score([id])) < @true_score(conditions)
  }
}

pub spec fn Evidence.names_unset(self, id: Int) -> Bool {
  @suspects.get(id) is some(suspect) and @baseline.unset_flags().flag_of(suspect.event) is not none
}

pub inline fn Evidence.is_unset(self, id: SuspectId) -> Bool {
  claim result == @names_unset(id)

  @baseline.unset_flags().flag_of(@suspects[id].event) is not none
}

// Each unset flag rules out a tenth of the passing playthroughs that meet the other conditions, or
// of all of them if it's alone.
pub spec fn Evidence.rules_out_enough(self, conditions: [Int]) -> Bool {
  every at, id in conditions {
    others = if conditions.size == 1 {
      @total.passing
    } else {
      @tally(conditions.without(at)).passing
    }

    not @names_unset(id) or 10 * (others - @tally(conditions).passing) >= others
  }
}

// This is scoring.score, behind a name that keeps its arithmetic out of the search's proofs.
pub spec fn Evidence.rating(self, tally: Tally) -> Int {
  opaque

  claim 0 <= result <= scoring.perfect and (tally.failing > 0 or result == 0)

  if tally.failing <= @total.failing { scoring.score(tally, @total) } else { scoring.perfect }
}

pub inline fn Evidence.score(self, tally: Tally) -> Score {
  claim result == @rating(tally) and tally.failing <= @total.failing

  scoring.score(tally, @total)
}

// The most passing playthroughs that conditions with this many failing ones may have, and still
// score `needed`.
pub inline fn Evidence.passing_limit(self, failing: scoring.Count, needed: Int) -> scoring.Count? {
  claim every passing: scoring.Count {
    (result is some(limit) and passing <= limit)
      == (passing <= @total.passing and @rating(Tally { failing, passing }) >= needed)
  }

  if needed == 0 { return @total.passing }
  most = scoring.passing_limit(failing, @total, needed)
  prove every passing: scoring.Count {
    (most is some(limit) and passing <= limit)
      == (passing <= @total.passing and @rating(Tally { failing, passing }) >= needed)
  } by {
    scoring.limit_is_for_score(Tally { failing, passing }, @total, needed)
  }

  most
}

// Each side has just the bits of its playthroughs.
pub spec fn Evidence.is_of(self, sieve: Sieve, sides: Sides) -> Bool {
  archive = sieve.archive
  @check == sides.check
    and @total == sides.heading.total
    and are_conditions_met(
      archive,
      @failing_side,
      :first(@check),
      @baseline.unset_flags(),
      sides.failing,
    )
    and match sides.passing {
      :tracked(pass, rows) => @baseline is :tracked(unset_flags)
        and unset_flags == archive.unset_flags
        and are_conditions_met(archive, @passing_side.value, :last(pass), unset_flags, rows)
      :untracked => @baseline is not :tracked(_)
        and @passing_side.is_remainder(archive.bitmaps.value, sieve.without)
    }
}

pub fn Evidence.gather(sieve: Sieve, sides: Sides) -> Evidence {
  from sieve
  proved require sieve.has_totals(sides)
  claim result.is_of(sieve, sides)

  // Every condition that can be blamed is a suspect, or the twin of one.
  claim every event in 0..result.failing_side.sizes.size {
    if result.can_blame(u32.wrap(event)) and not sieve.archive.kind(u32.wrap(event)).is_check {
      is_among(result.suspects, event)
    }
  }

  (archive, check) = (sieve.archive, sides.check)
  (baseline, passing_side) = match sides.passing {
    :tracked(pass, rows) => (
      Baseline.tracked(archive.unset_flags),
      Frozen.of(conditions_met(archive, :last(pass), archive.unset_flags, rows)),
    )
    :untracked if sieve.without.is_empty() =>
      (Baseline.whole_log(archive.overlaps), archive.bitmaps)
    :untracked => (Baseline.remainder, sieve.remainder)
  }

  failing_side = conditions_met(archive, :first(check), baseline.unset_flags(), sides.failing)
  var evidence = Evidence {
    check,
    baseline,
    failing_side,
    passing_side,
    total: sides.heading.total,
  }

  var events = List<EventId>()
  for event in 0..evidence.failing_side.sizes.size {
    invariant every done in 0..event {
      if evidence.can_blame(u32.wrap(done)) and not archive.kind(u32.wrap(done)).is_check {
        any each in events { each == done }
      }
    }

    if evidence.is_suspect(u32(event)) and not archive.kind(u32(event)).is_check {
      events.push(u32(event))
    }
  }

  events.sort_by(event => archive.word_bytes(event))
  evidence.suspects = evidence.merge_twins(events)
  evidence
}

inline fn Evidence.is_suspect(self, event: EventId) -> Bool {
  claim result == @can_blame(event)

  failing = @failing_side.sizes[event]
  proof bitmaps.size_is_scan(@failing_side, event)
  failing > 0
    and (@baseline.unset_flags().flag_of(event) is none
      or @passing_side.sizes[event] < @total.passing)
}

// Keeps the first of each set of twins. Only events that look alike have their bitmaps compared.
fn Evidence.merge_twins(self, events: [EventId]) -> List<Suspect> {
  proved require every event in events { @can_blame(event) }
  claim every suspect in result { @bears_out(suspect) }
  claim every event in events { is_among(result, event) }

  // Events that are equal on the failing side mostly are on the passing side too, and need no
  // closer look.
  fingerprints = events.map(event => @failing_side.fingerprint(event, none))
  var firsts = Map<u64, EventId>(), mixed = Set<u64>()
  for index, event in events {
    first = firsts.get_or_insert(fingerprints[index], event)
    if first != event and not @passing_side.are_equal(first, event) {
      mixed.add(fingerprints[index])
    }
  }

  var suspects = List<Suspect>(), lookalikes = Map<(u64, u64), List<SuspectId>>()
  for index, event in events {
    invariant every done in 0..index { is_among(suspects, events[done]) }

    is_mixed = mixed.has(fingerprints[index])
    passing = if is_mixed { @passing_side.fingerprint(event, @check) } else { 0 }
    edit ids = lookalikes.get_or_insert((fingerprints[index], passing), [])
    if ids.first_where(each => @count_alike(suspects[each].event, event)) is some(id) {
      suspects[id].twins.push(event)
    } else {
      ids.push(suspects.size)
      suspects.push(@suspect_of(event))
    }
  }

  suspects
}

fn Evidence.count_alike(self, a: EventId, b: EventId) -> Bool {
  claim if result { @are_twins(a, b) }

  @failing_side.are_equal(a, b)
    and (@passing_side.are_equal(a, b) or @passing_side.are_equal_without(a, b, @check))
}

fn Evidence.suspect_of(self, event: EventId) -> Suspect {
  proved require @can_blame(event)
  claim @bears_out(result)

  // Of the `size` playthroughs that have it on the passing side, any that have the check don't
  // pass.
  (size, failing) = (@passing_side.sizes[event], @failing_side.sizes[event])
  proof bitmaps.size_is_scan(@passing_side.value, event)
  proof if @baseline is :whole_log(_) and @is_consistent() { single_bounds(self, event) }
  (fewest_failed, most_failed) = match @baseline {
    :whole_log(overlaps) => match overlaps.get(event, @check) {
      some(known) => (known, known)
      none => (failing, min(size, @total.failing))
    }
    :remainder | :tracked(_) => (0, min(size, @passing_side.sizes[@check]))
  }

  proof if @baseline is not :whole_log(_) { few_are_left_out(@passing_side.value, @check, event) }
  Suspect { event, failing, fewest_passing: size - most_failed, most_passing: size - fewest_failed }
}

// A suspect's true tally is between this one and `at_best`, which take no counting.
pub fn Evidence.at_worst(self, id: SuspectId) -> Tally {
  claim result.failing == @tally([id]).failing and result.failing > 0
  claim if @is_consistent() { result.passing >= @tally([id]).passing }

  suspect = @suspects[id]
  Tally { failing: suspect.failing, passing: suspect.most_passing }
}

pub fn Evidence.at_best(self, id: SuspectId) -> Tally {
  claim result.failing == @tally([id]).failing
  claim if @is_consistent() { result.passing <= @tally([id]).passing }

  suspect = @suspects[id]
  Tally { failing: suspect.failing, passing: suspect.fewest_passing }
}

// At least this many passing playthroughs have both suspects, given how many failing ones do.
pub inline fn Evidence.fewest_passing(self, a: SuspectId, b: SuspectId, failing: Size) -> Int {
  claim if @is_consistent() and failing == @tally([a, b]).failing {
    result <= @tally([a, b]).passing
  }

  :whole_log(overlaps) = @baseline else return 0
  both = overlaps.get(@suspects[a].event, @suspects[b].event) else return 0
  proof if @is_consistent() { pair_bound(self, @suspects[a].event, @suspects[b].event) }
  both - failing - @most_late(@suspects[a]) - @most_late(@suspects[b])
}

// In the whole log, at most this many playthroughs have the suspect only after their failure.
inline fn Evidence.most_late(self, suspect: Suspect) -> Int {
  claim result
    == @passing_side.scan_all([suspect.event], none) - suspect.failing - suspect.fewest_passing

  size = @passing_side.sizes[suspect.event]
  proof bitmaps.size_is_scan(@passing_side.value, suspect.event)
  size - suspect.failing - suspect.fewest_passing
}

// Returns how many passing playthroughs meet both the others and this suspect.
pub fn Evidence.count_passing(self, others: [SuspectId], id: SuspectId) -> scoring.Count {
  claim if @is_consistent() { result == @tally(others + [id]).passing }

  if others.is_empty() and @at_best(id) == @at_worst(id) { return @at_best(id).passing }
  var counts: List<Count> = [
    Count { label: 0, group: 0, event: @suspects[id].event, limit: @total.passing },
  ]
  @passing_side.count([@group_of(others)], @check, 0, @passing_side.block_count(), edit counts)
  counts.first()?.found else panic("no more playthroughs pass than there are")
}
