// The ways in which a valid log may be written and saved.
import server/scenarios { run_command }
import ../main { report_of, with_tool }

test "one event of any kind is enough, and blank lines and comments need none" with scenarios {
  with_tool(() => {
    expect run_command("", input: "#nightly\n \t\nr1 !bug\nr2 {each("+ring", "@a")}\n").stdout
        .lines()
      == [
        "2 playthroughs, 1 broken, 1 bug",
        "",
        "bug: 1 failing, 1 passing",
        "",
        "     No suspects: nothing was found that makes this failure likelier.",
        "     shortest example: r1 (line 3, 0 passages)",
        "       !bug",
      ]
  })
}

test "no line is lost at the end of a page" with scenarios {
  count = each(511, 512, 513, 1024)
  ending = each("", "\n")
  with_tool(() => {
    log = "r @a\n".repeat(count - 1) + "last !stuck" + ending
    expect run_command("", input: log).stdout
      .contains("stuck: 1 failing, {(count - 1).with_commas()} passing")
  })
}

test "joined logs may each begin with a byte-order mark" with scenarios {
  with_tool(() => {
    log = "\u{feff}{each("#nightly", "# nightly run", "")}\r\nr @a !bug\r\n"
    expect run_command("", input: log + log).stdout.starts_with("2 playthroughs, 2 broken, 1 bug\n")
  })
}

test "a comment may have any space, and names are compared byte for byte" with scenarios {
  astronaut = "\u{1f469}\u{200d}\u{1f680}"
  log = """
    \u{feff}# nightly\u{a0}run\u{3000}\u{feff}
    r1 @start +{astronaut} @caf\u{e9} !bug
    \u{feff}r2 @start +{astronaut} @cafe\u{301}
    r3 @start @caf\u{e9}
    """
  with_tool(() => {
    expect run_command("--top 1", input: log) == report_of("""
      3 playthroughs, 1 broken, 1 bug

      bug: 1 failing, 2 passing

        1. set {astronaut} and visited caf\u{e9}
           score 1.0000: 1 failing, 0 passing (100% fail, against 0% of the rest)
           shortest example: r1 (line 2, 2 passages)
             @start [+{astronaut}] [@caf\u{e9}] !bug
      """)
  })
}

table SavedLine | text: Str {
  passing       | "r1 @b"
  failing       | "r2 @a !bug"
  indented      | " \tr3 @a +c"
  wide_id       | "\u{ff52}4 +c !bug"
  blank         | ""
  short_comment | "#nightly"
  long_comment  | "# nightly run"
  without_an_id | "@a !bug"
}

data SavedLog { lines: List<SavedLine>, has_mark: Bool, has_crs: Bool }

test "how each of some joined logs was saved has no effect" (logs: List<SavedLog>) with scenarios {
  var plain = "", as_saved = ""
  for log in logs {
    if log.has_mark { as_saved.add("\u{feff}") }
    for line in log.lines {
      plain.add("{line.text}\n")
      as_saved.add("{line.text}{if log.has_crs { "\r\n" } else { "\n" }}")
    }
  }

  with_tool(() => {
    expect run_command("", input: as_saved) == run_command("", input: plain)
  })
}

test "any number of byte-order marks at the start of a line are skipped" with scenarios {
  marks = "\u{feff}".repeat(each(2, 20))
  log = "{marks}r1\t@start  +wet\t!slip\r\n{marks}# second log\r\n~r2 @start\r\n"
  with_tool(() => {
    expect run_command("- -n 1", input: log) == report_of("""
      2 playthroughs, 1 broken, 1 bug

      slip: 1 failing, 1 passing

        1. set wet
           score 1.0000: 1 failing, 0 passing (100% fail, against 0% of the rest)
           shortest example: r1 (line 1, 1 passage)
             @start [+wet] !slip
      """)
  })
}
