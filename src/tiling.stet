// Turns playthroughs into bitmaps, in which bit i stands for the i-th of them.
import parallel
import ./bitmaps { Bitmaps, Block }
import ./events { EventId }
import ./playthroughs { Batch, Book, Playthroughs, Row }
import ./tiles { Tile, empty_tile, page_bits, page_bytes, tile_bits, tile_bytes }

// A core takes this many playthroughs at a time.
const job_size = 8 * tile_bits

// Returns the bitmaps of every playthrough in full, in the order that they're kept.
pub fn whole_bitmaps(all: Playthroughs, event_count: Size) -> Bitmaps {
  jobs = parallel.filled_by(all.size().ceil_div(job_size), job => {
    blocks_of(
      all,
      all.rows(job * job_size, min((job + 1) * job_size, all.size())),
      none,
      event_count,
    )
  })

  joined(jobs, event_count)
}

// Returns the bitmaps of what came before the check's first failure.
pub fn lead_ups(all: Playthroughs, failing: [Row], check: EventId, event_count: Size) -> Bitmaps {
  jobs =
    parallel.map(failing.chunks(job_size).list(), rows => blocks_of(all, rows, check, event_count))
  joined(jobs, event_count)
}

fn joined(take jobs: List<List<Block>>, event_count: Size) -> Bitmaps {
  var blocks = List<Block>()
  for job in take jobs { blocks.append(job) }
  Bitmaps.of(blocks, event_count)
}

simd fn blocks_of(
  all: Playthroughs,
  rows: [Row],
  check: EventId?,
  event_count: Size,
) -> List<Block> {
  var tiler = Tiler.new(event_count), blocks = List<Block>()
  for bit, row in rows {
    all.prefetch_phrases(rows[bit..])
    batch = all.batches[row.batch]
    start = batch.phrase_bounds.at(row.index)
    tiler.mark(all.books, batch, start, batch.phrase_bounds.at(row.index + 1), bit, check)
    if (bit + 1) % tile_bits == 0 or bit + 1 == rows.size {
      tiler.flush()
      blocks.push(Block.of(tiler.events, tiler.tiles))
      tiler.tiles.fill(empty_tile)
    }
  }

  blocks
}

// Builds a block's tiles. It sets a bit for each phrase and not for each event, on a page of the
// phrase's own. When it moves on from a page, it adds each phrase's bits to its events' tiles.
//
// Only the phrases and events that it has met take room. page_of[phrase] is an index in `pages`,
// and tile_of[event] is one in `events` and `tiles`.
type Tiler {
  book: Size? = none,
  page_number: Size = 0,
  page_of: List<u32> = [],
  pages: List<[u8; page_bytes]> = [],
  links: List<Link> = [],
  tile_of: List<u32>,
  events: List<EventId> = [],
  tiles: List<Tile> = [],
}

type Link { page: u32, tile: u32 }
const not_met = u32.max_value()

fn Tiler.new(event_count: Size) -> Tiler { Tiler { tile_of: List.filled(event_count, not_met) } }

// Sets a playthrough's bit for the batch's phrases from `start`. Stops at `end` or at the check.
inline fn Tiler.mark(
  edit self,
  books: [Book],
  batch: Batch,
  start: Size,
  end: Size,
  bit: Size,
  check: EventId?,
) {
  if bit % page_bits == 0 or @book != batch.book { @turn_to(books, batch.book, bit) }

  var at = start
  loop {
    at += match batch.phrases {
      :narrow(ids) => mark_known(ids[at..end], id => Int(id), @page_of, edit @pages, bit)
      :wide(ids) => mark_known(ids[at..end], id => id, @page_of, edit @pages, bit)
    }

    if at == end { return }

    // The check is never given a page, so the inner loop needn't look for it.
    phrase = batch.phrases.at(at)
    events = books[batch.book].events_of(phrase)
    if events[0] == check { return }
    @meet(phrase, events)
  }
}

// Stops at a phrase that has no page. Returns how many came before it.
inline fn mark_known<T>(
  ids: [T],
  widen: fn(T) -> Size,
  page_of: [u32],
  edit pages: [[u8; page_bytes]],
  bit: Size,
) -> Size {
  (byte, mask) = (bit % page_bits / 8, u8(1) << (bit % 8))
  for index, id in ids {
    page = page_of[widen(id)]
    if page >= pages.size { return index }
    pages[page][byte] |= mask
  }

  ids.size
}

fn Tiler.meet(edit self, phrase: Size, events: [EventId]) {
  page = u32(@pages.size)
  @page_of[phrase] = page
  @pages.push([0; page_bytes])
  for event in events {
    if @tile_of[event] == not_met {
      @tile_of[event] = u32(@tiles.size)
      @events.push(event)
      @tiles.push(empty_tile)
    }

    @links.push(Link { page, tile: @tile_of[event] })
  }
}

fn Tiler.turn_to(edit self, books: [Book], book: Size, bit: Size) {
  if bit % tile_bits > 0 { @flush() }
  @page_number = bit % tile_bits / page_bits
  if @book == book { return }

  @book = book
  @page_of = List.filled(books[book].size(), not_met)
  @pages.clear()
  @links.clear()
}

// Moves the bits from the phrases' pages to their events' tiles.
simd fn Tiler.flush(edit self) {
  offset = @page_number % 8 * page_bytes
  for link in @links {
    var page = copy @pages[link.page]
    edit tile = @tiles[link.tile]
    for k in 0..page_bytes { page[k] |= tile[offset + k] }
    for k in 0..page_bytes { tile[offset + k] = page[k] }
  }

  @pages.fill([0; page_bytes])
}
