// One bug's view of the archive: its suspects, and the bitmaps that they're counted from.
//
// The two sides are counted from different bitmaps. A passing playthrough counts in full, so the
// archive's bitmaps serve. A failing one counts only up to its failure, so each bug has bitmaps of
// its own, in which bit i stands for its i-th failing playthrough.
import ./archive { Archive }
import ./bitmaps { Bitmaps, Group }
import ./events { EventId }
import ./overlaps { Overlaps }
import ./playthroughs { Row }
import ./scoring { Tally }

// A passage or a flag that came before the failure at least once. Its twins count in exactly the
// same playthroughs, as the passages of a scene with no choices do, so no score could tell them
// apart. Kept separately, they'd fill the search and the report with copies of one explanation.
//
// Of the `size` playthroughs that have it, `failing` have it before the failure, and from
// `fewest_late` to `most_late` have it only after. The rest pass.
pub type Suspect {
  pub readonly event: EventId,
  pub readonly twins: List<EventId> = [],
  size: Size,
  pub readonly failing: Size,
  fewest_late: Size,
  most_late: Size,
}

pub fn Suspect.at_worst(self) -> Tally {
  Tally { failing: @failing, passing: @size - @failing - @fewest_late }
}

pub fn Suspect.at_best(self) -> Tally {
  Tally { failing: @failing, passing: @size - @failing - @most_late }
}

// A suspect's position in Evidence.suspects.
pub type SuspectId = Size

// The suspects are in order of their words, so flags come before passages.
pub type Evidence {
  pub readonly check: EventId,
  pub readonly whole: read Bitmaps,
  overlaps: read Overlaps,
  pub readonly lead_ups: Bitmaps,
  pub readonly total: Tally,
  pub readonly suspects: List<Suspect> = [],
}

pub spec fn Evidence.events_of(self, conditions: [Int]) -> [EventId] {
  conditions.map(id => @suspects.get(id)?.event else 0)
}

pub fn Evidence.group_of(self, conditions: [SuspectId]) -> Group {
  claim result == @events_of(conditions)

  conditions.map(id => @suspects[id].event)
}

// What looking at each playthrough's bits gives: the failing ones that meet the conditions before
// the failure, and the passing ones that meet them at all.
pub spec fn Evidence.tally(self, conditions: [Int]) -> Tally {
  events = @events_of(conditions)
  Tally { failing: @lead_ups.scan_all(events, none), passing: @whole.scan_all(events, @check) }
}

pub fn Evidence.gather(archive: Archive, check: EventId, failing: [Row]) -> Evidence {
  before = archive.lead_ups(check, failing)
  total = Tally { failing: failing.size, passing: archive.playthroughs.size - failing.size }
  var events = List<EventId>()
  for event, size in before.sizes {
    if size > 0 and archive.kind(u32(event)) is not :failed_check { events.push(u32(event)) }
  }

  events.sort_by(event => archive.word_bytes(event))

  var evidence = Evidence {
    check,
    whole: archive.bitmaps,
    overlaps: archive.overlaps,
    lead_ups: before,
    total,
  }

  evidence.suspects = evidence.merge_twins(events)
  evidence
}

// Keeps the first of each set of twins. Only events that look alike have their bitmaps compared.
fn Evidence.merge_twins(self, events: [EventId]) -> List<Suspect> {
  // Events with the same lead-ups mostly have the very same bitmaps, and need no closer look.
  fingerprints = events.map(event => @lead_ups.fingerprint(event))
  var firsts = Map<u64, EventId>(), mixed = Set<u64>()
  for index, event in events {
    first = firsts.get_or_insert(fingerprints[index], event)
    if first != event and not @whole.are_equal(first, event) { mixed.add(fingerprints[index]) }
  }

  var suspects = List<Suspect>(), lookalikes = Map<(u64, u64), List<SuspectId>>()
  for index, event in events {
    is_mixed = mixed.has(fingerprints[index])
    passing = if is_mixed { @whole.fingerprint_without(event, @check) } else { 0 }
    edit ids = lookalikes.get_or_insert((fingerprints[index], passing), [])
    twin = ids.first_where(id => {
      @lead_ups.are_equal(suspects[id].event, event)
        and (not is_mixed or @whole.are_equal_without(suspects[id].event, event, @check))
    })

    if twin is some(id) {
      suspects[id].twins.push(event)
    } else {
      ids.push(suspects.size)
      suspects.push(@suspect_of(event))
    }
  }

  suspects
}

fn Evidence.suspect_of(self, event: EventId) -> Suspect {
  (size, failing) = (@whole.sizes[event], @lead_ups.sizes[event])
  with_check = @overlaps.get(event, @check)
  Suspect {
    event,
    size,
    failing,
    fewest_late: (with_check else failing) - failing,
    most_late: (with_check else min(size, @total.failing)) - failing,
  }
}

// At least this many passing playthroughs have both suspects, given how many failing ones do.
pub inline fn Evidence.fewest_passing(self, a: SuspectId, b: SuspectId, failing: Size) -> Int {
  both = @overlaps.get(@suspects[a].event, @suspects[b].event) else return 0
  both - failing - @suspects[a].most_late - @suspects[b].most_late
}
