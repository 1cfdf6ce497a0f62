// Everything that's kept of a log: a bitmap for each event, and the broken playthroughs in full.
import ./batch { Batch, Playthrough }
import ./bitmap { Bitmap }
import ./events { EventId, Kind, Vocabulary }

// bitmaps[id] has the lines on which that event happened, at any point of the playthrough.
pub type Archive {
  vocabulary: Vocabulary,
  pub readonly bitmaps: List<Bitmap> = [],
  pub readonly page_count: Size = 0,
  pub readonly playthrough_count: Size = 0,
  pub readonly broken: List<Playthrough> = [],
}

pub fn Archive.new() -> Archive { Archive { vocabulary: Vocabulary.new() } }

// Adds the log's next page of lines.
pub fn Archive.add(edit self, take batch: Batch) {
  var archive_ids = List<EventId>()
  for batch_id, page in batch.pages {
    id = @vocabulary.add(batch.vocabulary.word(u32(batch_id)))
    if id == @bitmaps.size { @bitmaps.push(Bitmap.new()) }
    @bitmaps[id].add_page(@page_count, page)
    archive_ids.push(id)
  }

  var broken = take batch.broken
  for edit playthrough in broken {
    for edit event in playthrough.events { event = archive_ids[event] }
  }

  @broken.append(broken)
  @playthrough_count += batch.playthrough_count
  @page_count += 1
}

// Returns the event as the log writes it, with its sign.
pub fn Archive.word(self, event: EventId) -> Str {
  @vocabulary.word(event).utf8() else panic("the parser only accepts UTF-8")
}

pub fn Archive.name(self, event: EventId) -> Str { @word(event)[1..] }

pub fn Archive.kind(self, event: EventId) -> Kind {
  Kind.of_sign(@vocabulary.word(event)[0]) else panic("the parser only accepts known signs")
}

// A check that failed. `failing` has the positions in `broken` of the playthroughs that failed it.
pub data Bug { check: EventId, failing: List<Size> }

// Returns the bugs with the commonest first, and ties in order of name.
pub fn Archive.bugs(self) -> List<Bug> {
  is_check = List.filled_by(@bitmaps.size, event => @kind(u32(event)) is :failed_check)
  var failing_by_check = Map<EventId, List<Size>>()
  for position, playthrough in @broken {
    for event in playthrough.events {
      if not is_check[event] { continue }
      edit failing = failing_by_check.get_or_insert(event, [])
      if failing.last() != position { failing.push(position) }
    }
  }

  var bugs = failing_by_check.map((check, failing) => Bug { check, failing })
  bugs.sort_by(bug => (-bug.failing.size, @word(bug.check)))
  bugs
}
