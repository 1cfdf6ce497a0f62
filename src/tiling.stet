// Turns playthroughs into bitmaps, in which bit i stands for the i-th of them.
import parallel
import ./bitmaps { Bitmaps, Block }
import ./events { EventId }
import ./playthroughs { Batch, Book, Playthroughs, Row }
import ./tiles { Tile, empty_tile, page_bits, page_bytes, tile_bits, tile_bytes }

// A core takes this many playthroughs at a time.
const job_size = 8 * tile_bits

// Returns the bitmaps of every playthrough in full, in the order that they're kept.
pub fn whole_bitmaps(all: Playthroughs, event_count: Size) -> Bitmaps {
  jobs = parallel.filled_by(all.size().ceil_div(job_size), job => {
    whole_blocks(all, all.rows(job * job_size, min((job + 1) * job_size, all.size())), event_count)
  })

  var blocks = List<Block>()
  for job in take jobs { blocks.append(job) }
  Bitmaps.of(blocks, event_count)
}

simd fn whole_blocks(all: Playthroughs, rows: [Row], event_count: Size) -> List<Block> {
  var tiler = Tiler.new(event_count), blocks = List<Block>()
  for bit, row in rows {
    batch = all.batches[row.batch]
    start = batch.phrase_bounds.at(row.index)
    _ = tiler.mark(all.books, batch, start, batch.phrase_bounds.at(row.index + 1), bit, none)
    if is_last_of_block(bit, rows.size) {
      tiler.flush()
      blocks.push(Block.of(tiler.events, tiler.tiles))
      tiler.clear_tiles()
    }
  }

  blocks
}

inline fn is_last_of_block(bit: Size, size: Size) -> Bool {
  (bit + 1) % tile_bits == 0 or bit + 1 == size
}

// `before` has what came before a check's first failure in the playthroughs that fail it.
// only_after[event] counts those of them that have the event, but only later.
pub data LeadUps { before: Bitmaps, only_after: List<Size> }

pub fn lead_ups(all: Playthroughs, failing: [Row], check: EventId, event_count: Size) -> LeadUps {
  jobs = parallel.map(failing.chunks(job_size).list(), rows => {
    lead_up_blocks(all, rows, check, event_count)
  })

  var blocks = List<Block>(), only_after = List<Size>.filled(event_count, 0)
  for job in take jobs {
    for index, event in job.later_events { only_after[event] += job.only_after[index] }
    blocks.append(take job.blocks)
  }

  LeadUps { before: Bitmaps.of(blocks, event_count), only_after }
}

type LeadUpJob { blocks: List<Block>, later_events: List<EventId>, only_after: List<Size> }

simd fn lead_up_blocks(
  all: Playthroughs,
  rows: [Row],
  check: EventId,
  event_count: Size,
) -> LeadUpJob {
  var before = Tiler.new(event_count), after = Tiler.new(event_count)
  var blocks = List<Block>(), only_after = List<Size>()
  for bit, row in rows {
    all.prefetch_phrases(rows[bit..])
    batch = all.batches[row.batch]
    (start, end) = (batch.phrase_bounds.at(row.index), batch.phrase_bounds.at(row.index + 1))
    failure = before.mark(all.books, batch, start, end, bit, check)
    _ = after.mark(all.books, batch, failure, end, bit, none)
    if not is_last_of_block(bit, rows.size) { continue }

    before.flush()
    after.flush()
    blocks.push(Block.of(before.events, before.tiles))
    after.count_missing_from(before, edit only_after)
    before.clear_tiles()
    after.clear_tiles()
  }

  LeadUpJob { blocks, later_events: take after.events, only_after }
}

// Builds a block's tiles. It sets a bit for each phrase and not for each event, on a page of the
// phrase's own. When it moves on from a page, it adds each phrase's bits to its events' tiles.
//
// Only the phrases and events that it has met take room. page_of[phrase] is an index in `pages`,
// and tile_of[event] is one in `events` and `tiles`.
type Tiler {
  book: Size? = none,
  page_number: Size = 0,
  page_of: List<u32> = [],
  pages: List<[u8; page_bytes]> = [],
  links: List<Link> = [],
  tile_of: List<u32>,
  events: List<EventId> = [],
  tiles: List<Tile> = [],
}

type Link { page: u32, tile: u32 }
const not_met = u32.max_value()

fn Tiler.new(event_count: Size) -> Tiler { Tiler { tile_of: List.filled(event_count, not_met) } }

// Sets a playthrough's bit for the batch's phrases from `start`. Stops at `end` or at the check,
// and returns where that was.
inline fn Tiler.mark(
  edit self,
  books: [Book],
  batch: Batch,
  start: Size,
  end: Size,
  bit: Size,
  check: EventId?,
) -> Size {
  if bit % page_bits == 0 or @book != batch.book { @turn_to(books, batch.book, bit) }

  var at = start
  loop {
    at += match batch.phrases {
      :narrow(ids) => mark_known(ids[at..end], id => Int(id), @page_of, edit @pages, bit)
      :wide(ids) => mark_known(ids[at..end], id => id, @page_of, edit @pages, bit)
    }

    if at == end { return end }

    // The check is never given a page, so the inner loop needn't look for it.
    phrase = batch.phrases.at(at)
    events = books[batch.book].events_of(phrase)
    if events[0] == check { return at }
    @meet(phrase, events)
  }
}

// Stops at a phrase that has no page. Returns how many came before it.
inline fn mark_known<T>(
  ids: [T],
  widen: fn(T) -> Size,
  page_of: [u32],
  edit pages: [[u8; page_bytes]],
  bit: Size,
) -> Size {
  (byte, mask) = (bit % page_bits / 8, u8(1) << (bit % 8))
  for index, id in ids {
    page = page_of[widen(id)]
    if page >= pages.size { return index }
    pages[page][byte] |= mask
  }

  ids.size
}

fn Tiler.meet(edit self, phrase: Size, events: [EventId]) {
  page = u32(@pages.size)
  @page_of[phrase] = page
  @pages.push([0; page_bytes])
  for event in events {
    if @tile_of[event] == not_met {
      @tile_of[event] = u32(@tiles.size)
      @events.push(event)
      @tiles.push(empty_tile)
    }

    @links.push(Link { page, tile: @tile_of[event] })
  }
}

fn Tiler.turn_to(edit self, books: [Book], book: Size, bit: Size) {
  if bit % tile_bits > 0 { @flush() }
  @page_number = bit % tile_bits / page_bits
  if @book == book { return }

  @book = book
  @page_of = List.filled(books[book].size(), not_met)
  @pages.clear()
  @links.clear()
}

// Moves the bits from the phrases' pages to their events' tiles.
simd fn Tiler.flush(edit self) {
  offset = @page_number % 8 * page_bytes
  for link in @links {
    var page = copy @pages[link.page]
    edit tile = @tiles[link.tile]
    for k in 0..page_bytes { page[k] |= tile[offset + k] }
    for k in 0..page_bytes { tile[offset + k] = page[k] }
  }

  @pages.fill([0; page_bytes])
}

simd fn Tiler.clear_tiles(edit self) { @tiles.fill(empty_tile) }

// For each of its events, adds the number of positions that the other tiler lacks.
simd fn Tiler.count_missing_from(self, other: Tiler, edit counts: List<Size>) {
  counts.grow_to(@events.size, 0)
  for index, event in @events {
    counts[index] += tiles.count(@tiles[index])
    if other.tiles.get(other.tile_of[event]) is some(theirs) {
      counts[index] -= tiles.count_common(@tiles[index], theirs)
    }
  }
}
