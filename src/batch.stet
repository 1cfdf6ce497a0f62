// Parses a log, one page of lines at a time. Batches share nothing, so cores can parse them at
// once.
import ./bitmap { Page, empty_page, page_bits, set_bit }
import ./events { EventId, Kind, Vocabulary }
import ./syntax { InvalidLine, event_problem, id_problem, invalid_line }
import ./words

const byte_order_mark: [u8; 3] = [0xef, 0xbb, 0xbf]

// A line's number counts from 1, and its position in a bitmap is one less.
pub data Playthrough { id: Text, line: Int, passage_count: Size, events: List<EventId> }

// Its event ids are its own. pages[id] has a bit for each line with that event. A passing
// playthrough leaves only those bits, but a broken one is kept whole, since its order matters.
pub data Batch {
  vocabulary: Vocabulary,
  pages: List<Page>,
  playthrough_count: Size,
  broken: List<Playthrough>,
}

// The text has at most page_bits lines, and follows page_number full pages of them.
pub fn parse(text: [u8], page_number: Size) -> Batch {
  var batch = Batch { vocabulary: Vocabulary.new(), pages: [], playthrough_count: 0, broken: [] }
  var scratch = Scratch {}, line_number = page_number * page_bits
  body = if page_number == 0 { text.strip_prefix(byte_order_mark) else text } else { text }
  for line in body.split('\n') {
    line_number += 1
    batch.add_line(line, line_number, edit scratch)
  }

  batch
}

// These are reused from line to line.
type Scratch { edges: List<Size> = [], events: List<EventId> = [] }

fn Batch.add_line(edit self, line: [u8], line_number: Int, edit scratch: Scratch) {
  edge_count = words.find_edges(line, edit scratch.edges)
  if edge_count == 0 { return }

  edges = scratch.edges[..edge_count]
  id = line[edges[0]..edges[1]]
  if id[0] == '#' { return }
  if id_problem(id) is some(problem) { fail invalid_line(line_number, problem, id) }

  var passage_count = 0, is_broken = false
  edit events = scratch.events
  events.clear()
  for at in 2..edges.size by 2 {
    word = line[edges[at]..edges[at + 1]]
    event = @vocabulary.add(word)
    if event == @pages.size {
      if event_problem(word) is some(problem) { fail invalid_line(line_number, problem, word) }
      @pages.push(empty_page)
    }

    set_bit(edit @pages[event], (line_number - 1) % page_bits)
    events.push(event)
    passage_count += Int(word[0] == Kind.passage.sign)
    is_broken |= word[0] == Kind.failed_check.sign
  }

  @playthrough_count += 1
  if is_broken {
    @broken.push(Playthrough { id: id.utf8_lossy(), line: line_number, passage_count, events })
  }
}
