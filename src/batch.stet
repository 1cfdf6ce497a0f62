// Parses a log, one page of lines at a time. Batches share nothing, so cores can parse them at
// once.
import ./bitmap { Page, empty_page, page_bits, set_bit }
import ./events { EventId, Kind, Vocabulary }
import ./words

const byte_order_mark: [u8; 3] = [0xef, 0xbb, 0xbf]

pub table Problem | message: Str {
  missing_id      | "a line has to begin with the playthrough's id"
  unknown_event   | "an event has to begin with @, + or !"
  missing_name    | "an event needs a name after its sign"
  unprintable     | "a name has to be UTF-8, with no control characters"
}

pub data InvalidLine { line: Int, problem: Problem, word: Text }

// A line's number counts from 1, and its position in a bitmap is one less.
pub data Playthrough { id: Text, line: Int, passage_count: Size, events: List<EventId> }

// Its event ids are its own. pages[id] has a bit for each line with that event. A passing
// playthrough leaves only those bits, but a broken one is kept whole, since its order matters.
pub data Batch {
  vocabulary: Vocabulary,
  pages: List<Page>,
  playthrough_count: Size,
  broken: List<Playthrough>,
}

// The text has at most page_bits lines, and follows page_number full pages of them.
pub fn parse(text: [u8], page_number: Size) -> Batch {
  var batch = Batch { vocabulary: Vocabulary.new(), pages: [], playthrough_count: 0, broken: [] }
  var scratch = Scratch {}, line_number = page_number * page_bits
  body = if page_number == 0 { text.strip_prefix(byte_order_mark) else text } else { text }
  for line in body.split('\n') {
    line_number += 1
    batch.add_line(line, line_number, edit scratch)
  }

  batch
}

// These are reused from line to line.
type Scratch { edges: List<Size> = [], events: List<EventId> = [] }

fn Batch.add_line(edit self, line: [u8], line_number: Int, edit scratch: Scratch) {
  edge_count = words.find_edges(line, edit scratch.edges)
  if edge_count == 0 { return }

  edges = scratch.edges[..edge_count]
  id = line[edges[0]..edges[1]]
  if id[0] == '#' { return }
  if id_problem(id) is some(problem) { fail invalid_line(line_number, problem, id) }

  var passage_count = 0, is_broken = false
  edit events = scratch.events
  events.clear()
  for at in 2..edges.size by 2 {
    word = line[edges[at]..edges[at + 1]]
    event = @vocabulary.add(word)
    if event == @pages.size {
      if event_problem(word) is some(problem) { fail invalid_line(line_number, problem, word) }
      @pages.push(empty_page)
    }

    set_bit(edit @pages[event], (line_number - 1) % page_bits)
    events.push(event)
    passage_count += Int(word[0] == Kind.passage.sign)
    is_broken |= word[0] == Kind.failed_check.sign
  }

  @playthrough_count += 1
  if is_broken {
    @broken.push(Playthrough { id: id.utf8_lossy(), line: line_number, passage_count, events })
  }
}

fn id_problem(id: [u8]) -> Problem? {
  if Kind.of_sign(id[0]) is not none { return :missing_id }
  if is_printable(id) { none } else { :unprintable }
}

fn event_problem(word: [u8]) -> Problem? {
  if Kind.of_sign(word[0]) is none { return :unknown_event }
  if word.size == 1 { return :missing_name }
  if is_printable(word) { none } else { :unprintable }
}

// Names go into the report as they are, so they mustn't be able to command a terminal.
fn is_printable(word: [u8]) -> Bool {
  word.utf8() is some(text) and not text.chars.any(char => char.is_unsafe_to_print())
}

fn invalid_line(line: Int, problem: Problem, word: [u8]) -> InvalidLine {
  InvalidLine { line, problem, word: word.utf8_lossy().first_bytes(60) }
}
