// What makes a line of the log valid.
import ./events { Kind }

pub const blanks = ascii_set(" \t\r")
pub const separators = ascii_set(" \t\r\n")

const byte_order_mark: [u8; 3] = [0xef, 0xbb, 0xbf]

// Returns where a line's id or comment begins. Any line may have been the first of a file that was
// joined to others, so any may have a byte-order mark. An empty file leaves one more there.
pub inline fn margin_size(line: [u8]) -> Size {
  var at: Size = 0
  loop {
    if line.get(at) is some(byte) and blanks.has(byte) {
      at += 1
    } else if line[at..].starts_with(byte_order_mark) {
      at += byte_order_mark.size
    } else {
      return at
    }
  }
}

pub type Problem =
  | missing_id
  | no_events
  | unknown_event
  | missing_name
  | unprintable
  | odd_space(Char)

pub fn Problem.message(self) -> Text {
  match self {
    :missing_id => "a line has to begin with the playthrough's id"
    :no_events => "the line has no events (spaces have to separate them)"
    :unknown_event => "an event has to begin with @, +, ! or ="
    :missing_name => "an event needs a name after its sign"
    :unprintable => "a name has to be UTF-8, with no control characters"
    :odd_space(space) =>
      "U+{Int(space).hex(4).upper_ascii()}: an id or a name can't have this kind of space"
  }
}

pub data InvalidLine { line: Int, problem: Problem, word: Text }

// An odd space is given as the reason for whatever is wrong with its word, since it can't be seen.
pub fn invalid_line(line: Int, problem: Problem, word: [u8]) -> InvalidLine {
  text = word.utf8_lossy()
  space = text.chars.first_where(is_odd_space)
  reason = if space is some(char) { Problem.odd_space(char) } else { problem }
  InvalidLine { line, problem: reason, word: text.first_bytes(60) }
}

fn is_event_sign(sign: u8) -> Bool { Kind.of_sign(sign) is some(kind) and kind is not :unset_flag }

pub fn id_problem(id: [u8]) -> Problem? {
  if is_event_sign(id[0]) { return :missing_id }
  if is_printable(id) { none } else { :unprintable }
}

pub fn event_problem(word: [u8]) -> Problem? {
  if not is_event_sign(word[0]) { return :unknown_event }
  if word.size == 1 { return :missing_name }
  if is_printable(word) { none } else { :unprintable }
}

// These look like a blank or like nothing, so a word that has one may be two that ran together.
fn is_odd_space(char: Char) -> Bool {
  Int(char) is 0xa0 | 0x1680 | 0x2000..=0x200b | 0x2028 | 0x2029 | 0x202f | 0x205f | 0x3000 | 0xfeff
}

// Names go into the report as they are, so they mustn't be able to command a terminal.
fn is_printable(word: [u8]) -> Bool {
  word.utf8() is some(text)
    and not text.chars.any(char => char.is_unsafe_to_print() or is_odd_space(char))
}

// Counts lines from 1.
pub fn first_invalid_line(text: [u8]) -> InvalidLine? {
  var line_number = 0
  for line in text.split('\n') {
    line_number += 1
    var at = margin_size(line), is_id = true
    if line.get(at) == '#' { continue }
    while at < line.size {
      word = line[at..at + line[at..].find_in_or_end(blanks)]
      found = if is_id { id_problem(word) } else { event_problem(word) }
      if found is some(problem) { return invalid_line(line_number, problem, word) }
      at = line.skip(at + word.size, blanks)
      if is_id and at == line.size { return invalid_line(line_number, :no_events, word) }
      is_id = false
    }
  }

  none
}
