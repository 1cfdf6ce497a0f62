// Logs that get no report, since they're invalid or empty.
import server/scenarios { CommandResult, run_command, write_file }
import ../main { with_tool }
import ../syntax

pub const refused_as_empty = CommandResult {
  exit_code: 1,
  stderr: "suspects: the log has no playthroughs (lines that begin with # are comments)\n",
}

test "a log with no playthroughs is refused, before --without events are sought" with scenarios {
  log = each("", "\u{feff}", "#nightly\n \t\n", "#1 @start +x !bug\n\n#2 @start\n")
  options = each("", "--without +x")
  with_tool(() => {
    write_file("nightly.log", log)
    expect run_command("nightly.log {options}") == refused_as_empty
    expect run_command(options, input: log) == refused_as_empty
  })
}

test "the first bad line is reported, with no report on the rest" with scenarios {
  with_tool(() => {
    good = "r @a !stuck\n".repeat(600)
    expect run_command("", input: "{good}r oops\n{good}@a\n") == CommandResult {
      exit_code: 1,
      stderr: "suspects: line 601: an event has to begin with @, +, ! or =: oops\n",
    }
  })
}

test "an invalid line is reported before --without events are sought" with scenarios {
  with_tool(() => {
    expect run_command("--without +nowhere", input: "r1 @start !bug\nr2 @start oops\n")
      == CommandResult {
        exit_code: 1,
        stderr: "suspects: line 2: an event has to begin with @, +, ! or =: oops\n",
      }
  })
}

test "a pass needs a name" with scenarios {
  with_tool(() => {
    expect run_command("", input: "r1 @start =door\n# a comment\nr2 @start = !door\n")
      == CommandResult {
        exit_code: 1,
        stderr: "suspects: line 3: an event needs a name after its sign: =\n",
      }
  })
}

const no_events = "the line has no events (spaces have to separate them)"

test "a log with commas for spaces is refused" with scenarios {
  with_tool(() => {
    expect run_command("", input: "r1,@start,+ring,!bug\nr2,@start\n") == CommandResult {
      exit_code: 1,
      stderr: "suspects: line 1: {no_events}: r1,@start,+ring,!bug\n",
    }
  })
}

test "an id with only blanks after it is refused, among valid lines" with scenarios {
  with_tool(() => {
    write_file("log", "# nightly\nr1 @start +ring !bug\n\nr2 \t\r\nr3 @start\n")
    expect run_command("log")
      == CommandResult { exit_code: 1, stderr: "suspects: line 4: {no_events}: r2\n" }
  })
}

test "a space that can't be seen is refused, with its line and its number" with scenarios {
  (log, place) = each(
    ("r1 @start\nr2 @start +x\u{a0}!bug\n", "line 2: U+00A0"),
    ("r1 @start +x !bug\u{feff}r2 @start +x !bug\nr3 @start\n", "line 1: U+FEFF"),
  )
  with_tool(() => {
    outcome = run_command("", input: log)
    expect outcome.exit_code == 1 and outcome.stdout == ""
    expect outcome.stderr.starts_with("suspects: {place}: an id or a name can't have this kind of")
  })
}

const refused_spaces = "00A0 1680 2000 2001 2002 2003 2004 2005 2006 2007 2008 2009 200A 200B"
  + " 2028 2029 202F 205F 3000 FEFF"

fn char_numbered(digits: Str) -> Char? { Char.of(u32(try digits.parse_digits(16))) }

// The other lines let the lanes learn the route first. A long word is read in another way.
test "each such space is refused anywhere in a playthrough" (
  choice: u8,
  place: u8,
  earlier: u8,
  is_long: Bool,
) with scenarios {
  numbers = refused_spaces.words().list()
  number = numbers[choice % numbers.size]
  space = char_numbered(number) else panic("it's a character")
  stem = "x".repeat(if is_long { 70 } else { 1 })
  line = "r{stem} @start +{stem} =door !bug"
  at = place % (line.size + 1)
  valid = "{line}\n".repeat(earlier)
  with_tool(() => {
    outcome = run_command("", input: "{valid}{line[..at]}{space}{line[at..]}\n{valid}")
    if number == "FEFF" and at == 0 {
      expect outcome == run_command("", input: "{valid}{line}\n{valid}")
    } else {
      expect outcome.exit_code == 1 and outcome.stdout == ""
      expect outcome.stderr.starts_with("suspects: line {Int(earlier) + 1}: U+{number}: ")
    }
  })
}

test "just those spaces are refused, of the characters that are safe to print" {
  refused = refused_spaces.words().filter_map(char_numbered)
  for number in 0x21..=0xffff {
    char = Char.of(u32(number)) else continue
    is_allowed = not refused.has(char) and not char.is_unsafe_to_print()
    expect (syntax.id_problem("r{char}") is none) == is_allowed
    expect (syntax.event_problem("@{char}") is none) == is_allowed

    // The harm, without the list: nothing that Unicode calls a space can join two events.
    expect not (is_allowed and char.is_space())
  }
}
