// The part of a log that one core loads. It numbers its events and its phrases in its own way.
import ./blocks { Block }
import ./events { EventId, Vocabulary }
import ./numbers { Numbers }
import ./parser { Draft, Parser }
import ./phrases { PhraseId }
import ./playthroughs { Batch, Book, KeptBits }
import ./tiling { Tiler }

pub type Shard {
  pub readonly number: Size,
  parser: Parser,
  tiler: Tiler,

  // These are reused from chunk to chunk.
  kept: List<Draft> = [],
  phrases: List<PhraseId> = [],
}

pub fn Shard.new(number: Size) -> Shard {
  Shard { number, parser: Parser.new(), tiler: Tiler.new() }
}

// Parses a chunk and adds its playthroughs to the bitmaps. Returns what else is needed of them.
pub simd fn Shard.add(edit self, text: [u8]) -> Batch {
  line_count = @parser.parse(text)
  output = @parser.output[..]
  first_position = @tiler.size

  var kept = List<KeptBits>(), broken_count: Size = 0
  @kept.clear()
  for index, draft in @parser.drafts {
    @tiler.add(@parser.book.contents, output[draft.start..draft.end], id => Int(id), none)
    if index % 64 == 0 { kept.push(KeptBits { bits: 0, earlier: u32(@kept.size) }) }

    if draft.has_checks() {
      kept[index / 64].bits |= u64(1) << (index % 64)
      @kept.push(draft)
      if @parser.is_broken(draft) { broken_count += 1 }
    }
  }

  drafts = @kept[..]
  var ids = List<u8>(), id_bounds = List<Size>.filled(drafts.size + 1, 0)
  var phrase_bounds = List<Size>.filled(drafts.size + 1, 0)
  ids.reserve_exact(drafts.sum(draft => draft.id_end - draft.id_start))
  @phrases.clear()
  for index, draft in drafts {
    ids.extend(text[draft.id_start..draft.id_end])
    id_bounds[index + 1] = ids.size
    @phrases.extend(output[draft.start..draft.checks_end])
    phrase_bounds[index + 1] = @phrases.size
  }

  Batch {
    book: @number,
    first_position,
    line_count,
    size: @parser.drafts.size,
    broken_count,
    kept,
    lines: Numbers.of(drafts, draft => draft.line),
    ids,
    id_bounds: Numbers.of(id_bounds, bound => bound),
    phrases: Numbers.of(@phrases, id => Int(id)),
    phrase_bounds: Numbers.of(phrase_bounds, bound => bound),
    passage_counts: Numbers.of(drafts, draft => draft.passage_count),
    event_counts: Numbers.of(drafts, draft => draft.event_count),
  }
}

// Returns its phrases and its bitmaps, with their events as the whole log's vocabulary numbers
// them.
pub fn Shard.finish(edit self, edit vocabulary: Vocabulary) -> (Book, List<Block>) {
  own = @parser.book
  ids = List.filled_by(
    own.vocabulary.size(),
    event => vocabulary.add(own.vocabulary.word(u32(event))),
  )
  if has_repeats(ids, vocabulary.size()) { panic("a vocabulary has each word once") }
  var blocks = @tiler.finish()
  blocks.parallel_each((_, edit block) => block.renumber(ids))
  (
    Book { bounds: own.contents.bounds, events: own.contents.events.map(event => ids[event]) },
    blocks,
  )
}

fn has_repeats(ids: [EventId], id_count: Size) -> Bool {
  claim result or every j, id in ids {
    every i in 0..j { ids[i] != id }
  }

  var is_seen = List.filled(id_count, false)
  for id in ids {
    if replace(edit is_seen[id], true) { return true }
  }

  false
}
