// What makes a line of the log valid.
import ./events { Kind }

pub const blanks = ascii_set(" \t\r")
pub const separators = ascii_set(" \t\r\n")

pub table Problem | message: Str {
  missing_id      | "a line has to begin with the playthrough's id"
  unknown_event   | "an event has to begin with @, + or !"
  missing_name    | "an event needs a name after its sign"
  unprintable     | "a name has to be UTF-8, with no control characters"
}

pub data InvalidLine { line: Int, problem: Problem, word: Text }

pub fn invalid_line(line: Int, problem: Problem, word: [u8]) -> InvalidLine {
  InvalidLine { line, problem, word: word.utf8_lossy().first_bytes(60) }
}

pub fn id_problem(id: [u8]) -> Problem? {
  if Kind.of_sign(id[0]) is not none { return :missing_id }
  if is_printable(id) { none } else { :unprintable }
}

pub fn event_problem(word: [u8]) -> Problem? {
  if Kind.of_sign(word[0]) is none { return :unknown_event }
  if word.size == 1 { return :missing_name }
  if is_printable(word) { none } else { :unprintable }
}

// Names go into the report as they are, so they mustn't be able to command a terminal.
fn is_printable(word: [u8]) -> Bool {
  word.utf8() is some(text) and not text.chars.any(char => char.is_unsafe_to_print())
}
