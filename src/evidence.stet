// One bug's view of the archive: its suspects, and the bitmaps that they're counted from.
//
// The two sides are counted from different bitmaps. A passing playthrough counts in full, so the
// archive's bitmaps serve. A failing one counts only up to its failure, so each bug has bitmaps of
// its own, in which bit i stands for its i-th failing playthrough.
import ./archive { Archive }
import ./bitmaps { Bitmaps, Count }
import ./events { EventId }
import ./playthroughs { Row }
import ./scoring { Tally }
import ./tiling { LeadUps }

// A passage or a flag that came before the failure at least once. Its twins count in exactly the
// same playthroughs, as the passages of a scene with no choices do, so no score could tell them
// apart. Kept separately, they'd fill the search and the report with copies of one explanation.
pub type Suspect {
  pub readonly event: EventId,
  pub readonly twins: List<EventId> = [],
  pub readonly tally: Tally,
}

// A suspect's position in Evidence.suspects.
pub type SuspectId = Size

// The suspects are in order of their words, so flags come before passages.
pub type Evidence {
  pub readonly check: EventId,
  pub readonly whole: read Bitmaps,
  pub readonly lead_ups: Bitmaps,
  pub readonly total: Tally,
  pub readonly suspects: List<Suspect> = [],
}

pub fn Evidence.gather(archive: Archive, check: EventId, failing: [Row]) -> Evidence {
  LeadUps { before, only_after } =
    tiling.lead_ups(archive.playthroughs, failing, check, archive.event_count())
  total = Tally { failing: failing.size, passing: archive.playthroughs.size() - failing.size }
  var events = List<EventId>()
  for event, size in before.sizes {
    if size > 0 and archive.kind(u32(event)) is not :failed_check { events.push(u32(event)) }
  }

  events.sort_by(event => archive.word_bytes(event))

  // Only suspects that look alike have their bitmaps compared.
  var evidence = Evidence { check, whole: archive.bitmaps, lead_ups: before, total }
  var lookalikes = Map<(u64, Int), List<SuspectId>>()
  for event in events {
    in_time = evidence.lead_ups.sizes[event]
    tally = Tally {
      failing: in_time,
      passing: archive.bitmaps.sizes[event] - in_time - only_after[event],
    }

    edit ids = lookalikes.get_or_insert((evidence.lead_ups.fingerprint(event), tally.passing), [])
    if ids.first_where(id => evidence.is_twin(evidence.suspects[id], event)) is some(id) {
      evidence.suspects[id].twins.push(event)
    } else {
      ids.push(evidence.suspects.size)
      evidence.suspects.push(Suspect { event, tally })
    }
  }

  evidence
}

// The event is in as many passing playthroughs as the suspect.
fn Evidence.is_twin(self, suspect: Suspect, event: EventId) -> Bool {
  if not @lead_ups.are_equal(suspect.event, event) { return false }
  passing = suspect.tally.passing
  if passing == 0 or @whole.are_equal(suspect.event, event) { return true }

  var both: List<Count> = [Count { label: 0, group: 0, event, limit: passing }]
  @whole.count([[suspect.event]], @check, 0, @whole.block_count(), edit both)
  both[0].found == passing
}
