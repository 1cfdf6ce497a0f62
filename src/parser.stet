// Parses chunks of a log. Each core has a parser of its own, which learns phrases as it goes.
//
// A chunk is cut into a stretch of lines for each lane. The lanes pass over the phrases that they
// can guess, and this module deals with whatever stops one: usually the end of a line.
import masks
import ./lanes { Guesses, Lane, Lanes, lane_count }
import ./phrases { PhraseId, Phrasebook, pattern_bytes }
import ./syntax { blanks, separators }

// How many bytes, of any value, have to follow a chunk.
pub const padding = pattern_bytes

// A sign, a letter and a separator.
const fewest_phrase_bytes = 3

// A step costs the same however few lanes are live, so the last few go on without it.
const fewest_lanes = 3

// `drafts` has the playthroughs of the latest chunk, and `output` has their phrases, with gaps.
pub type Parser {
  pub readonly book: Phrasebook,
  pub readonly drafts: List<Draft> = [],
  pub readonly output: List<PhraseId> = [],
  guesses: Guesses,
  stretches: List<Stretch>,
}

// A playthrough whose id is still in the text, and whose line counts from 0. Its phrases are in the
// output from `start` to `end`. If it has checks, the last of them ends at `checks_end`.
pub data Draft {
  line: Size,
  id_start: Size,
  id_end: Size,
  start: Size,
  checks_end: Size = 0,
  end: Size = 0,
  passage_count: Size = 0,
  event_count: Size = 0,
}

pub inline fn Draft.has_checks(self) -> Bool { @checks_end > @start }

// One lane's lines, which end at `end`. Its drafts count their lines from its first.
type Stretch { end: Size = 0, line_count: Size = 0, drafts: List<Draft> = [] }

type InvalidText {}

pub fn Parser.new() -> Parser {
  Parser {
    book: Phrasebook.new(),
    guesses: Guesses.new(),
    stretches: List.filled(lane_count, Stretch {}),
  }
}

// The text is whole lines, each with its line break, and then the padding. Returns how many lines
// there are.
pub fn Parser.parse(edit self, text: [u8]) -> Size {
  require text.size == padding or text.get(text.size - padding - 1) == '\n'

  // The lanes don't come to invalid lines in order.
  @read_lines(text) catch _ {
    fail syntax.first_invalid_line(text[..text.size - padding]) else panic("a lane found one")
  }

  @credit_phrases()
  @join_stretches()
}

// Whether a draft that has checks failed one. It's usually the last of them.
pub inline fn Parser.is_broken(self, draft: Draft) -> Bool {
  phrases = @output[draft.start..draft.checks_end]
  phrases.find_last_where(id => @book.phrases[id].is_failure) is not none
}

simd fn Parser.read_lines(edit self, text: [u8]) {
  var all = @share_out(text)
  var stuck = all.live
  while stuck != 0 {
    number = masks.first_set_bit(stuck)
    var lane = all.get(number)
    if lane.at < @stretches[number].end and not separators.has(text[lane.at]) {
      @read_phrase(text[lane.at..], edit lane)
    }

    if not @stretches[number].find_event(text, edit lane) { all.retire(number) }
    all.set(number, lane)
    stuck = masks.clear_first_set_bit(stuck)
    if stuck != 0 { continue }

    // Even a lane that has no guess needs some pattern to compare with.
    stuck = if all.live.count_ones() >= fewest_lanes and not @book.patterns.is_empty() {
      all.follow(@guesses, @book.patterns, text, edit @output)
    } else {
      all.live
    }
  }
}

// Gives each lane its stretch of the text, and its part of the output.
fn Parser.share_out(edit self, text: [u8]) -> Lanes {
  size = text.size - padding
  @output.grow_to(size / fewest_phrase_bytes + lane_count, 0)
  var all = Lanes.new(), start: Size = 0
  for number in 0..lane_count {
    share = size * (number + 1) / lane_count
    edit stretch = @stretches[number]
    stretch.end = if share > start { share + text[share - 1..].find_or_end('\n') } else { start }
    stretch.line_count = 0
    stretch.drafts.clear()

    var lane = Lane { at: start, written: start / fewest_phrase_bytes + number }
    stretch.begin_playthrough(text, edit lane)
    all.set(number, lane)
    start = stretch.end
  }

  all
}

inline fn Parser.read_phrase(edit self, rest: [u8], edit lane: Lane) {
  reading = @book.read(rest, word_size(rest)) else fail InvalidText {}
  @guesses.remember(rest, reading.expected, @book.phrases[reading.expected])
  phrase = @book.phrases[reading.found]
  @output[lane.written] = reading.found
  lane.written += 1
  if phrase.is_check { lane.checks_end = lane.written }
  lane.passage_count += phrase.passage_count
  lane.event_count += phrase.event_count
  lane.at += phrase.size - 1
}

// Moves the lane to its next event, on this line or a later one. If there's none, returns false
// and leaves it at the last line break.
inline fn Stretch.find_event(edit self, text: [u8], edit lane: Lane) -> Bool {
  while lane.at < @end {
    while blanks.has(text[lane.at]) { lane.at += 1 }
    if text[lane.at] != '\n' { return true }
    if lane.event_count == 0 { fail InvalidText {} }

    edit draft = @drafts.last() else panic("a lane that has text left is in a playthrough")
    draft.end = lane.written
    draft.checks_end = lane.checks_end
    draft.passage_count = replace(edit lane.passage_count, 0)
    draft.event_count = replace(edit lane.event_count, 0)
    @line_count += 1
    lane.at += 1
    @begin_playthrough(text, edit lane)
  }

  lane.at = max(text.size - padding - 1, 0)
  false
}

// From the start of a line, moves the lane past any blank lines and comments, and then an id.
inline fn Stretch.begin_playthrough(edit self, text: [u8], edit lane: Lane) {
  while lane.at < @end {
    lane.at += syntax.margin_size(text[lane.at..])
    rest = text[lane.at..]
    if rest[0] is '\n' | '#' {
      lane.at += rest.find_or_end('\n') + 1
      @line_count += 1
      continue
    }

    id_end = lane.at + id_size(rest)
    @drafts.push(Draft { line: @line_count, id_start: lane.at, id_end, start: lane.written })
    lane.at = id_end
    return
  }
}

inline fn id_size(text: [u8]) -> Size {
  window = text[..padding]
  plain_size = masks.bitmask_x32(k => (window[k] <= ' ') | (window[k] > '~')).trailing_zeros()
  if separators.has(window[plain_size]) and (window[0].is_letter() or window[0].is_digit()) {
    return plain_size
  }

  size = word_size(text)
  if syntax.id_problem(text[..size]) is not none { fail InvalidText {} }
  size
}

inline fn word_size(text: [u8]) -> Size {
  window = text[..padding]
  size = masks.bitmask_x32(k => window[k] <= ' ').trailing_zeros()
  if separators.has(window[size]) { size } else { text.find_in_or_end(separators) }
}

// The first lane's phrases stand for them all, which spares the inner loop a count.
fn Parser.credit_phrases(edit self) {
  for draft in @stretches[0].drafts {
    for id in @output[draft.start..draft.end] { @book.credit(id, lane_count) }
  }
}

fn Parser.join_stretches(edit self) -> Size {
  var line_count: Size = 0
  @drafts.clear()
  for stretch in @stretches {
    for draft in stretch.drafts {
      @drafts.push(Draft { ..draft, line: line_count + draft.line })
    }

    line_count += stretch.line_count
  }

  line_count
}
