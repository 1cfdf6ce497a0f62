// One bug's view of the archive, which counts the playthroughs that meet a set of conditions.
//
// The two sides are counted from different bitmaps. A passing playthrough counts in full, so the
// archive's bitmaps serve. A failing one counts only up to its failure, so each bug has bitmaps of
// its own, in which bit i stands for its i-th failing playthrough.
import ./archive { Archive, Bug }
import ./bitmap { Bitmap, Mask, page_bits }
import ./events { EventId }
import ./scoring { Tally }
import ./timeline

// A passage or a flag that came before the failure at least once. Its twins count in exactly the
// same playthroughs, as the passages of a scene with no choices do, so no score could tell them
// apart. Kept separately, they'd fill the search and the report with copies of one explanation.
pub type Suspect {
  pub readonly event: EventId,
  pub readonly twins: List<EventId> = [],
  pub readonly tally: Tally,
  failing: Bitmap,
}

// A suspect's position in Evidence.suspects.
pub type SuspectId = Size

// The playthroughs that meet some conditions.
pub type Group { failing: Mask, passing: Mask }

// The suspects are in order of their words, so flags come before passages.
pub type Evidence {
  archive: read Archive,
  everyone: Group,
  pub readonly total: Tally,
  pub readonly suspects: List<Suspect>,
}

pub fn Evidence.gather(archive: Archive, bug: Bug) -> Evidence {
  var passing = Mask.full(archive.page_count * page_bits)
  for position in bug.failing { passing.remove(archive.broken[position].line - 1) }
  everyone = Group { failing: Mask.full(bug.failing.size), passing }

  var suspects = List<Suspect>()
  for (event, failing) in take lead_up_bitmaps(archive, bug) {
    if archive.kind(event) is :failed_check { continue }
    tally = Tally {
      failing: failing.count_in(everyone.failing),
      passing: archive.bitmaps[event].count_in(everyone.passing),
    }

    suspects.push(Suspect { event, tally, failing })
  }

  suspects.sort_by(suspect => archive.word(suspect.event))
  total = Tally { failing: bug.failing.size, passing: archive.playthrough_count - bug.failing.size }
  Evidence { archive, everyone, total, suspects: merge_twins(archive, passing, suspects) }
}

// Keeps the first of each set of twins.
fn merge_twins(archive: Archive, passing: Mask, take suspects: List<Suspect>) -> List<Suspect> {
  // Only suspects that have the same counts, and first fail together, have their bitmaps compared.
  var merged = List<Suspect>(), lookalikes = Map<(Int, Int, Size?), List<SuspectId>>()
  for suspect in take suspects {
    key = (suspect.tally.failing, suspect.tally.passing, suspect.failing.first())
    edit ids = lookalikes.get_or_insert(key, [])
    if ids.first_where(id => are_twins(archive, passing, merged[id], suspect)) is some(id) {
      merged[id].twins.push(suspect.event)
    } else {
      ids.push(merged.size)
      merged.push(suspect)
    }
  }

  merged
}

fn are_twins(archive: Archive, passing: Mask, a: Suspect, b: Suspect) -> Bool {
  a.failing == b.failing
    and archive.bitmaps[a.event].within(passing) == archive.bitmaps[b.event].within(passing)
}

fn lead_up_bitmaps(archive: Archive, bug: Bug) -> List<(EventId, Bitmap)> {
  // slots[event] is one more than the event's position in `found`, or 0 if it isn't there yet.
  var slots = List.filled(archive.bitmaps.size, u32(0)), found = List<(EventId, Bitmap)>()
  for bit, position in bug.failing {
    for event in timeline.lead_up(archive.broken[position].events, bug.check) {
      if slots[event] == 0 {
        found.push((event, Bitmap.new()))
        slots[event] = u32(found.size)
      }

      found[slots[event] - 1].1.add(bit)
    }
  }

  found
}

// Returns the playthroughs that meet all of the conditions.
pub fn Evidence.group(self, conditions: [SuspectId]) -> Group {
  require not conditions.is_empty()

  var group = @narrow(@everyone, conditions[0])
  for condition in conditions[1..] { group = @narrow(group, condition) }
  group
}

fn Evidence.narrow(self, group: Group, condition: SuspectId) -> Group {
  suspect = @suspects[condition]
  Group {
    failing: group.failing.intersection(suspect.failing),
    passing: group.passing.intersection(@archive.bitmaps[suspect.event]),
  }
}

// Counts the group's playthroughs that also meet `extra`, if they score at least `needed`.
// Otherwise it returns none, usually long before it has seen all of the passing ones.
pub fn Evidence.tally_reaching(self, group: Group, extra: SuspectId, needed: Int) -> Tally? {
  suspect = @suspects[extra]
  if scoring.passing_limit(suspect.tally.failing, @total, needed) is none { return none }

  failing = suspect.failing.count_in(group.failing)
  if failing == 0 { return none }

  limit = try scoring.passing_limit(failing, @total, needed)
  passing = try @archive.bitmaps[suspect.event].count_in_up_to(group.passing, limit)
  Tally { failing, passing }
}
