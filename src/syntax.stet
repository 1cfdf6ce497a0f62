// What makes a line of the log valid.
import ./events { Kind }

pub const blanks = ascii_set(" \t\r")
pub const separators = ascii_set(" \t\r\n")

const byte_order_mark: [u8; 3] = [0xef, 0xbb, 0xbf]

// Returns where a line's id or comment begins. Any line may have been the first of a file that was
// joined to others, so any may have a byte-order mark. An empty file leaves one more there.
pub inline fn margin_size(line: [u8]) -> Size {
  var at: Size = 0
  loop {
    if line.get(at) is some(byte) and blanks.has(byte) {
      at += 1
    } else if line[at..].starts_with(byte_order_mark) {
      at += byte_order_mark.size
    } else {
      return at
    }
  }
}

pub type Problem =
  | missing_id
  | no_events
  | unknown_event
  | missing_name
  | unprintable
  | odd_space(Char)

pub fn Problem.message(self) -> Text {
  match self {
    :missing_id => "a line has to begin with the playthrough's id"
    :no_events => "the line has no events (spaces have to separate them)"
    :unknown_event => "an event has to begin with @, +, ! or ="
    :missing_name => "an event needs a name after its sign"
    :unprintable => "a name has to be UTF-8, with no control characters"
    :odd_space(space) =>
      "U+{Int(space).hex(4).upper_ascii()}: an id or a name can't have this kind of space"
  }
}

pub data InvalidLine { line: Int, problem: Problem, word: Text }

fn invalid_line(line: Int, problem: Problem, word: [u8]) -> InvalidLine {
  InvalidLine { line, problem, word: word.utf8_lossy().first_bytes(60) }
}

fn is_event_sign(sign: u8) -> Bool { Kind.of_sign(sign) is some(kind) and kind is not :unset_flag }

pub fn id_problem(id: [u8]) -> Problem? {
  word_problem(id, if is_event_sign(id[0]) { :missing_id } else { none })
}

pub fn event_problem(word: [u8]) -> Problem? {
  if not is_event_sign(word[0]) { return word_problem(word, :unknown_event) }
  word_problem(word, if word.size == 1 { :missing_name } else { none })
}

// An odd space is the first reason to give, since it can't be seen. Next is any problem with the
// word's form. Names go into the report as they are, so they mustn't be able to command a terminal.
//
// Every id of a log may come here, so it takes one pass and doesn't decode ASCII. A second pass
// made such a log a tenth slower to load.
fn word_problem(word: [u8], form_problem: Problem?) -> Problem? {
  var is_printable = true, at: Size = 0
  while at < word.size {
    if word[at] is '!'..='~' {
      at += 1
      continue
    }

    (char, size) = word.decode_char(at) else {
      is_printable = false
      at += 1
      continue
    }

    if is_odd_space(char) { return :odd_space(char) }
    if char.is_unsafe_to_print() { is_printable = false }
    at += size
  }

  form_problem else if is_printable { none } else { :unprintable }
}

// These look like a blank or like nothing, so a word that has one may be two that ran together.
fn is_odd_space(char: Char) -> Bool {
  Int(char) is 0xa0 | 0x1680 | 0x2000..=0x200b | 0x2028 | 0x2029 | 0x202f | 0x205f | 0x3000 | 0xfeff
}

// Counts lines from 1.
pub fn first_invalid_line(text: [u8]) -> InvalidLine? {
  var line_number = 0
  for line in text.split('\n') {
    line_number += 1
    var at = margin_size(line), is_id = true
    if line.get(at) == '#' { continue }
    while at < line.size {
      word = line[at..at + line[at..].find_in_or_end(blanks)]
      found = if is_id { id_problem(word) } else { event_problem(word) }
      if found is some(problem) { return invalid_line(line_number, problem, word) }
      at = line.skip(at + word.size, blanks)
      if is_id and at == line.size { return invalid_line(line_number, :no_events, word) }
      is_id = false
    }
  }

  none
}
