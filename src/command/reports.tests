// What the report says about a log that has no passes.
import server/scenarios { CommandResult, run_command, write_file }
import ../main { report_of, wedding_log, with_tool }

const wedding_report: [u8] = embed "../../samples/wedding.report"

test "the sample's whole report" with scenarios {
  with_tool(() => {
    write_file("log", wedding_log)
    expect run_command("log") == CommandResult { stdout: wedding_report.utf8_lossy() }
  })
}

// Returns a report's ranked explanations, each followed by its score.
fn explanations_in(report: Str) -> List<Text> {
  lines = report.lines()
  var found = List<Text>()
  for index, line in lines {
    if line.trim().starts_with("score ") { found.push("{lines[index - 1].trim()}, {line.trim()}") }
  }

  found
}

test "a main line that's longer than the beam doesn't hide a pair of flags" with scenarios {
  passages = List.filled_by(70, n => "@m{n + 1}")
  main_line = passages.join(" ")
  log = "r +ring +vow {main_line} !dead_guest\n".repeat(20)
    + "r {main_line} !dead_guest\n".repeat(20)
    + "r +ring {main_line}\n".repeat(24)
    + "r +vow {main_line}\n".repeat(24)
    + List.filled_by(69, ending => "r {passages[..ending + 1].join(" ")}\n").join("")
  with_tool(() => {
    expect explanations_in(run_command("--top 1", input: log).stdout) == [
      "1. set ring and set vow, score 0.7071: 20 failing, 0 passing"
        + " (100% fail, against 14.6% of the rest)",
    ]
  })
}

test "passages that always go together make one explanation" with scenarios {
  with_tool(() => {
    expect run_command("", input: "r1 @fall @grave +dead !bug\nr2 @inn").stdout.lines()[4..] == [
      "  1. set dead",
      "     score 1.0000: 1 failing, 0 passing (100% fail, against 0% of the rest)",
      "     +dead always comes with these, which are just as suspect:",
      "       @fall @grave",
      "     shortest example: r1 (line 1, 2 passages)",
      "       @fall @grave [+dead] !bug",
    ]
  })
}

test "the second rate is of the playthroughs that don't meet the explanation" with scenarios {
  with_tool(() => {
    log = "{"r @a !bug\n".repeat(3)}r @a\nr !bug @a\n{"r @b\n".repeat(4)}"
    expect run_command("", input: log).stdout.lines()[5]
      == "     score 0.7500: 3 failing, 1 passing (75.0% fail, against 20.0% of the rest)"
  })
}

test "a bug with no suspects still gets an example" with scenarios {
  with_tool(() => {
    expect run_command("", input: "r1 @a @b !bug\nr2 @a !bug").stdout.lines()[4..] == [
      "     No suspects: every playthrough fails, so there are none to compare with.",
      "     shortest example: r2 (line 2, 1 passage)",
      "       @a !bug",
    ]
    expect run_command("", input: "r1 @a !bug +x\nr2 @a").stdout.lines()[4..] == [
      "     No suspects: nothing was found that makes this failure likelier.",
      "     shortest example: r1 (line 1, 1 passage)",
      "       @a !bug (and 1 later event)",
    ]
  })
}

test "bugs are counted once for each playthrough, and the commonest comes first" with scenarios {
  with_tool(() => {
    write_file("log", "r1 @a !rare !often !often\nr2 @a !often\nr3 @a !also_rare\nr4 @a")
    expect run_command("log").stdout
        .lines()
        .filter(line => line.contains(" failing, ") and not line.contains("score"))
      == [
        "often: 2 failing, 2 passing",
        "also_rare: 1 failing, 3 passing",
        "rare: 1 failing, 3 passing",
      ]
  })
}

test "a log with no failures has no bugs" with scenarios {
  with_tool(() => {
    expect run_command("-", input: "r1 @a\n")
      == CommandResult { stdout: "1 playthrough, 0 broken, 0 bugs\n" }
  })
}

test "a flag that passing playthroughs set after the check can't be told apart" with scenarios {
  with_tool(() => {
    expect run_command("", input: "r1 +dead @chapel !bug\nr2 @chapel +dead\n") == report_of("""
      2 playthroughs, 1 broken, 1 bug

      bug: 1 failing, 1 passing

           No suspects: nothing was found that makes this failure likelier.
           shortest example: r1 (line 1, 1 passage)
             +dead @chapel !bug
      """)
  })
}

test "a rate is never rounded to 0% or 100%" with scenarios {
  log = "{"r @a !bug\n".repeat(2500)}r @a\nr @b !bug\n{"r @b\n".repeat(2500)}"
  with_tool(() => {
    expect explanations_in(run_command("--top 1", input: log).stdout) == [
      "1. visited a, score 0.9996: 2,500 failing, 1 passing"
        + " (over 99.9% fail, against under 0.1% of the rest)",
    ]
  })
}

test "equal explanations go by their bytes, and the tenth lines up with the rest" with scenarios {
  log = List.filled_by(11, n => "r{n + 1} @s{n + 1} !bug\n").join("") + "r12 @home\n"
  with_tool(() => {
    expect run_command("--top 10", input: log).stdout.lines().filter(line => line.contains(". "))
      == [
        "  1. visited s1", "  2. visited s10", "  3. visited s11", "  4. visited s2",
        "  5. visited s3", "  6. visited s4", "  7. visited s5", "  8. visited s6",
        "  9. visited s7", " 10. visited s8",
      ]
  })
}
