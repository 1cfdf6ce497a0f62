// These tests run the real main on a simulated machine.
import sim
import tasks
import server/scenarios { CommandResult, run_command, start_command, write_file }
import ./syntax

fn with_tool(scene: fn()) { scenarios.run(main, autostart: false, scene) }

fn report_of(text: Str) -> CommandResult { CommandResult { stdout: "{text}\n" } }

const wedding_log: [u8] = embed "../samples/wedding.log"
const wedding_report: [u8] = embed "../samples/wedding.report"

test "the sample's whole report" with scenarios {
  with_tool(() => {
    write_file("log", wedding_log)
    expect run_command("log") == CommandResult { stdout: wedding_report.utf8_lossy() }
  })
}

test "--top limits the explanations, and --beam the search" with scenarios {
  with_tool(() => {
    write_file("log", wedding_log)
    expect run_command("log --top 1").stdout.count("score") == 1
    expect run_command("log --top 99 --beam 1").stdout.count(" and visited")
      < run_command("log --top 99").stdout.count(" and visited")
    expect run_command("log --top 0").exit_code == 2
    expect run_command("log --beam 0").exit_code == 2
  })
}

// Returns a report's ranked explanations, each followed by its score.
fn explanations_in(report: Str) -> List<Text> {
  lines = report.lines()
  var found = List<Text>()
  for index, line in lines {
    if line.trim().starts_with("score ") { found.push("{lines[index - 1].trim()}, {line.trim()}") }
  }

  found
}

test "a main line that's longer than the beam doesn't hide a pair of flags" with scenarios {
  passages = List.filled_by(70, n => "@m{n + 1}")
  main_line = passages.join(" ")
  log = "r +ring +vow {main_line} !dead_guest\n".repeat(20)
    + "r {main_line} !dead_guest\n".repeat(20)
    + "r +ring {main_line}\n".repeat(24)
    + "r +vow {main_line}\n".repeat(24)
    + List.filled_by(69, ending => "r {passages[..ending + 1].join(" ")}\n").join("")
  with_tool(() => {
    expect explanations_in(run_command("--top 1", input: log).stdout) == [
      "1. set ring and set vow, score 0.7071: 20 failing, 0 passing"
        + " (100% fail, against 14.6% of the rest)",
    ]
  })
}

test "passages that always go together make one explanation" with scenarios {
  with_tool(() => {
    expect run_command("", input: "r1 @fall @grave +dead !bug\nr2 @inn").stdout.lines()[4..] == [
      "  1. set dead",
      "     score 1.0000: 1 failing, 0 passing (100% fail, against 0% of the rest)",
      "     +dead always comes with these, which are just as suspect:",
      "       @fall @grave",
      "     shortest example: r1 (line 1, 2 passages)",
      "       @fall @grave [+dead] !bug",
    ]
  })
}

test "the second rate is of the playthroughs that don't meet the explanation" with scenarios {
  with_tool(() => {
    log = "{"r @a !bug\n".repeat(3)}r @a\nr !bug @a\n{"r @b\n".repeat(4)}"
    expect run_command("", input: log).stdout.lines()[5]
      == "     score 0.7500: 3 failing, 1 passing (75.0% fail, against 20.0% of the rest)"
  })
}

test "a bug with no suspects still gets an example" with scenarios {
  with_tool(() => {
    expect run_command("", input: "r1 @a @b !bug\nr2 @a !bug").stdout.lines()[4..] == [
      "     No suspects: every playthrough fails, so there are none to compare with.",
      "     shortest example: r2 (line 2, 1 passage)",
      "       @a !bug",
    ]
    expect run_command("", input: "r1 @a !bug +x\nr2 @a").stdout.lines()[4..] == [
      "     No suspects: nothing was found that makes this failure likelier.",
      "     shortest example: r1 (line 1, 1 passage)",
      "       @a !bug (and 1 later event)",
    ]
  })
}

test "bugs are counted once for each playthrough, and the commonest comes first" with scenarios {
  with_tool(() => {
    write_file("log", "r1 @a !rare !often !often\nr2 @a !often\nr3 @a !also_rare\nr4 @a")
    expect run_command("log").stdout
        .lines()
        .filter(line => line.contains(" failing, ") and not line.contains("score"))
      == [
        "often: 2 failing, 2 passing",
        "also_rare: 1 failing, 3 passing",
        "rare: 1 failing, 3 passing",
      ]
  })
}

test "a log with no failures has no bugs" with scenarios {
  with_tool(() => {
    expect run_command("-", input: "r1 @a\n")
      == CommandResult { stdout: "1 playthrough, 0 broken, 0 bugs\n" }
  })
}

const refused_as_empty = CommandResult {
  exit_code: 1,
  stderr: "suspects: the log has no playthroughs (lines that begin with # are comments)\n",
}

test "a log with no playthroughs is refused, before --without events are sought" with scenarios {
  log = each("", "\u{feff}", "#nightly\n \t\n", "#1 @start +x !bug\n\n#2 @start\n")
  options = each("", "--without +x")
  with_tool(() => {
    write_file("nightly.log", log)
    expect run_command("nightly.log {options}") == refused_as_empty
    expect run_command(options, input: log) == refused_as_empty
  })
}

test "a check that never fails is no bug" with scenarios {
  with_tool(() => {
    expect run_command("", input: "r1 @a =door\nr2 =door\n")
      == CommandResult { stdout: "2 playthroughs, 0 broken, 0 bugs\n" }
  })
}

test "a pass shows in a route, and tracks nothing if its playthrough fails" with scenarios {
  log = """
    r1 @start =door +wet @hall !door
    r2 @start +key @hall
    r3 @start +key +wet
    r4 @start @cellar
    """
  with_tool(() => {
    expect run_command("--top 2", input: log) == report_of("""
      4 playthroughs, 1 broken, 1 bug

      door: 1 failing, 3 passing

        1. set wet and visited hall
           score 1.0000: 1 failing, 0 passing (100% fail, against 0% of the rest)
           shortest example: r1 (line 1, 2 passages)
             @start =door [+wet] [@hall] !door

        2. set wet
           score 0.7071: 1 failing, 1 passing (50.0% fail, against 0% of the rest)
           shortest example: r1 (line 1, 2 passages)
             @start =door [+wet] @hall !door
      """)
  })
}

test "a tracked check counts up to the last pass, and leaves out the unreached" with scenarios {
  log = """
    r1 @start +mira_dead @chapel !dead_guest =music
    r2 @start @chapel =dead_guest =music @duel +mira_dead !blood
    r3 @start @chapel =dead_guest @duel +mira_dead !blood
    r4 @start @chapel =dead_guest +mira_dead
    r5 @start +mira_dead @ship
    r6 =music
    """
  with_tool(() => {
    expect run_command("--top 1", input: log) == report_of("""
      6 playthroughs, 3 broken, 2 bugs

      blood: 2 failing, 4 passing

        1. visited duel
           score 1.0000: 2 failing, 0 passing (100% fail, against 0% of the rest)
           shortest example: r3 (line 3, 3 passages)
             @start @chapel =dead_guest [@duel] +mira_dead !blood

      dead_guest: 1 failing, 3 passing, 2 never reached it

        1. set mira_dead
           score 1.0000: 1 failing, 0 passing (100% fail, against 0% of the rest)
           shortest example: r1 (line 1, 2 passages)
             @start [+mira_dead] @chapel !dead_guest (and 1 later event)
      """)
  })
}

test "a tracked check's heading gives the unreached, even if there are none" with scenarios {
  (count, written) = each((0, "0"), (1000, "1,000"))
  with_tool(() => {
    expect run_command("", input: "r !door\nr =door\n{"r @a\n".repeat(count)}").stdout.lines()[2]
      == "door: 1 failing, 1 passing, {written} never reached it"
  })
}

test "a skipped step is blamed, though it's taken after the failure" with scenarios {
  log = """
    r1 @start @market +ring @chapel =no_ring @epilogue +happy
    r2 @start @market @chapel !no_ring @jeweller +ring
    r3 @start @attic +ring @chapel =no_ring @epilogue +happy
    r4 @start @attic @garden @chapel !no_ring @tavern
    r5 @start @cliff
    r6 @start @market @ship
    """
  with_tool(() => {
    expect run_command("", input: log) == report_of("""
      6 playthroughs, 2 broken, 1 bug

      no_ring: 2 failing, 2 passing, 2 never reached it

        1. did not set ring
           score 1.0000: 2 failing, 0 passing (100% fail, against 0% of the rest)
           shortest example: r2 (line 2, 4 passages)
             @start @market @chapel [~ring] !no_ring (and 2 later events)

        2. visited garden
           score 0.7071: 1 failing, 0 passing (100% fail, against 33.3% of the rest)
           shortest example: r4 (line 4, 5 passages)
             @start @attic [@garden] @chapel !no_ring (and 1 later event)
      """)
  })
}

test "with several passes, a playthrough may meet both a flag and its lack" with scenarios {
  log = """
    r1 @hub =gate +curse +pass @hub =gate +late
    r2 @hub +pass =gate +curse
    r3 @hub +pass +charm =gate @hub =gate
    r4 @hub =gate +curse @hub !gate +pass @hub =gate
    r5 @hub +curse +late !gate
    """
  with_tool(() => {
    expect run_command("--top 5", input: log) == report_of("""
      5 playthroughs, 2 broken, 1 bug

      gate: 2 failing, 3 passing, 0 never reached it

        1. set curse
           score 0.8164: 2 failing, 1 passing (66.7% fail, against 0% of the rest)
           +curse always comes with these, which are just as suspect:
             ~pass
           shortest example: r5 (line 5, 1 passage)
             @hub [+curse] +late !gate

        2. did not set charm
           score 0.7071: 2 failing, 2 passing (50.0% fail, against 0% of the rest)
           shortest example: r5 (line 5, 1 passage)
             @hub +curse +late [~charm] !gate

        3. set late
           score 0.7071: 1 failing, 0 passing (100% fail, against 25.0% of the rest)
           shortest example: r5 (line 5, 1 passage)
             @hub +curse [+late] !gate
      """)
  })
}

test "unset flags come last, and only name a suspect if nothing else does" with scenarios {
  log = """
    r1 @start +rope @well =fall
    r2 @start +torch +lit @well =fall
    r3 @start @shed @yard @well !fall +rope
    r4 @start @shed +rope @yard @well =fall
    r5 @start @well !fall
    r6 @start +rope +torch +lit @well =fall
    a1 @inn +paid =bill
    a2 @inn @window !bill
    """
  with_tool(() => {
    expect run_command("--top 1", input: log) == report_of("""
      8 playthroughs, 3 broken, 2 bugs

      fall: 2 failing, 4 passing, 2 never reached it

        1. did not set lit and did not set rope
           score 1.0000: 2 failing, 0 passing (100% fail, against 0% of the rest)
           ~lit always comes with these, which are just as suspect:
             ~torch
           shortest example: r5 (line 5, 2 passages)
             @start @well [~lit] [~rope] !fall

      bill: 1 failing, 1 passing, 6 never reached it

        1. visited window
           score 1.0000: 1 failing, 0 passing (100% fail, against 0% of the rest)
           @window always comes with these, which are just as suspect:
             ~paid
           shortest example: a2 (line 8, 2 passages)
             @inn [@window] !bill
      """)
  })
}

// One passing playthrough has the funeral, of those in which the guest has died.
fn funeral_log(dead_count: Int) -> Text {
  List.filled_by(3, n => "f{n} @start +dead @chapel !ghost\n").join("")
    + "p0 @start +dead +funeral @chapel =ghost\n"
    + List.filled_by(dead_count - 1, n => "p{n + 1} @start +dead @chapel =ghost\n").join("")
    + List.filled_by(11, n => "q{n} @start @chapel =ghost\n").join("")
}

test "an unset flag that rules out exactly a tenth is named" with scenarios {
  with_tool(() => {
    expect run_command("", input: funeral_log(10)) == report_of("""
      24 playthroughs, 3 broken, 1 bug

      ghost: 3 failing, 21 passing, 0 never reached it

        1. set dead and did not set funeral
           score 0.5000: 3 failing, 9 passing (25.0% fail, against 0% of the rest)
           shortest example: f0 (line 1, 2 passages)
             @start [+dead] @chapel [~funeral] !ghost

        2. set dead
           score 0.4803: 3 failing, 10 passing (23.1% fail, against 0% of the rest)
           shortest example: f0 (line 1, 2 passages)
             @start [+dead] @chapel !ghost
      """)
  })
}

test "an unset flag that rules out less than a tenth isn't" with scenarios {
  with_tool(() => {
    expect run_command("", input: funeral_log(11)) == report_of("""
      25 playthroughs, 3 broken, 1 bug

      ghost: 3 failing, 22 passing, 0 never reached it

        1. set dead
           score 0.4629: 3 failing, 11 passing (21.4% fail, against 0% of the rest)
           shortest example: f0 (line 1, 2 passages)
             @start [+dead] @chapel !ghost
      """)
  })
}

const three_causes = """
  # nightly
  r1 @start +mira_dead @chapel !dead_guest
  r2 @start +mira_dead @chapel !dead_guest
  r3 @start +mira_dead +exiled @chapel !dead_guest
  r4 @start +mira_dead @cliff
  r5 @start @market @docks +exiled @chapel !dead_guest @epilogue
  r6 @start @market @docks @chapel
  r7 @start @chapel
  r8 @start @market +exiled @docks
  r9 @start @crypt @market @chapel !dead_guest
  """

test "a known cause is set aside, and the next one shows" with scenarios {
  with_tool(() => {
    write_file("wedding.log", three_causes)
    expect run_command("wedding.log --without +mira_dead --top 1") == report_of("""
      9 playthroughs, 5 broken, 1 bug

      dead_guest: 2 failing, 3 passing, 4 set aside

        1. visited market and visited chapel
           score 0.8164: 2 failing, 1 passing (66.7% fail, against 0% of the rest)
           shortest example: r9 (line 10, 4 passages)
             @start @crypt [@market] [@chapel] !dead_guest
      """)
  })
}

test "any of several events sets a playthrough aside, and a repeat changes nothing" with scenarios {
  with_tool(() => {
    options = "--without +mira_dead --without @crypt --without +mira_dead --top 1"
    expect run_command(options, input: three_causes) == report_of("""
      9 playthroughs, 5 broken, 1 bug

      dead_guest: 1 failing, 3 passing, 5 set aside

        1. set exiled and visited chapel
           score 1.0000: 1 failing, 0 passing (100% fail, against 0% of the rest)
           shortest example: r5 (line 6, 5 passages)
             @start @market @docks [+exiled] [@chapel] !dead_guest (and 1 later event)
      """)
  })
}

test "one that never reached a tracked check isn't set aside" with scenarios {
  log = """
    r1 @start +cursed +ring @chapel !no_ring
    r2 @start +cursed @chapel !no_ring
    r3 @start +cursed +ring @chapel !no_ring
    r4 @start +cursed +ring @chapel =no_ring
    r5 @start @market @chapel !no_ring @jeweller +ring
    r6 @start @market @inn @chapel !no_ring
    r7 @start @market +ring @chapel =no_ring
    r8 @start @inn +ring @chapel =no_ring
    r9 @start @market @inn +ring @chapel =no_ring @epilogue
    r10 @start +cursed @cliff
    """
  with_tool(() => {
    expect run_command("--without +cursed", input: log) == report_of("""
      10 playthroughs, 5 broken, 1 bug

      no_ring: 2 failing, 3 passing, 1 never reached it, 4 set aside

        1. did not set ring
           score 1.0000: 2 failing, 0 passing (100% fail, against 0% of the rest)
           shortest example: r6 (line 6, 4 passages)
             @start @market @inn @chapel [~ring] !no_ring

        2. visited market
           score 0.7071: 2 failing, 2 passing (50.0% fail, against 0% of the rest)
           shortest example: r6 (line 6, 4 passages)
             @start [@market] @inn @chapel !no_ring
      """)
  })
}

test "a bug whose failures are all set aside keeps its heading and its place" with scenarios {
  log = """
    r1 @start @cave !stuck
    r2 @start @cave +torch !stuck
    r3 @start @cave +torch !dark !stuck
    r4 @start @tower +torch !dark
    r5 @start @tower
    r6 @start +torch
    """
  with_tool(() => {
    expect run_command("--without @cave --top 1", input: log) == report_of("""
      6 playthroughs, 4 broken, 2 bugs

      stuck: 0 failing, 3 passing, 3 set aside

           No suspects: every failure was set aside.

      dark: 1 failing, 2 passing, 3 set aside

        1. visited tower and set torch
           score 1.0000: 1 failing, 0 passing (100% fail, against 0% of the rest)
           shortest example: r4 (line 4, 2 passages)
             @start [@tower] [+torch] !dark
      """)
  })
}

test "a check stays tracked when its passes are all set aside" with scenarios {
  log = """
    r1 @start +map @gate =lost
    r2 @start +map @gate !lost
    r3 @start @road @gate !lost
    r4 @start @inn
    """
  with_tool(() => {
    expect run_command("--without +map", input: log) == report_of("""
      4 playthroughs, 2 broken, 1 bug

      lost: 1 failing, 0 passing, 1 never reached it, 2 set aside

           No suspects: every playthrough fails, so there are none to compare with.
           shortest example: r3 (line 3, 3 passages)
             @start @road @gate !lost
      """)
  })
}

test "the heading gives the number set aside, even if there are none" with scenarios {
  log = """
    r1 @start +cliff @chapel !bug
    r2 @start @chapel =bug
    r3 @start @cliff
    """
  with_tool(() => {
    expect run_command("--without @cliff", input: log) == report_of("""
      3 playthroughs, 1 broken, 1 bug

      bug: 1 failing, 1 passing, 1 never reached it, 0 set aside

        1. set cliff
           score 1.0000: 1 failing, 0 passing (100% fail, against 0% of the rest)
           shortest example: r1 (line 1, 2 passages)
             @start [+cliff] @chapel !bug
      """)
  })
}

test "an event that comes too late to count sets nothing aside" with scenarios {
  log = """
    r1 @a !first +known !second !gate
    r2 @a =gate +known
    r3 @a =gate +known =gate
    r4 @b !gate +known !gate
    """
  with_tool(() => {
    expect run_command("--without +known", input: log).stdout
        .lines()
        .filter(line => line.ends_with(" set aside"))
      == [
        "gate: 1 failing, 1 passing, 0 never reached it, 2 set aside",
        "first: 1 failing, 0 passing, 3 set aside",
        "second: 0 failing, 0 passing, 4 set aside",
      ]
  })
}

test "a known cause that follows a failure brings a warning" with scenarios {
  log = """
    r1 +promised @chapel !bug +dead
    r2 +promised @chapel +dead
    r3 +promised @chapel +dead
    r4 @chapel !bug
    r5 @chapel
    r6 @chapel
    """
  with_tool(() => {
    expect run_command("--without +dead", input: log) == report_of("""
      6 playthroughs, 2 broken, 1 bug

      bug: 2 failing, 2 passing, 2 set aside
        Warning: a --without event came after 1 of these failures, so the comparison may be unfair.

        1. set promised
           score 0.7071: 1 failing, 0 passing (100% fail, against 33.3% of the rest)
           shortest example: r1 (line 1, 1 passage)
             [+promised] @chapel !bug (and 1 later event)
      """)
  })
}

test "a tracked check is only warned of if the event came between two passes" with scenarios {
  log = """
    r1 @gate !door !lamp +dead @crypt +dead
    r2 @gate =door !door @crypt
    r3 @gate !door
    r4 @gate =door +dead @vault =door =lamp
    r5 @gate =door =lamp +dead
    r6 +dead @gate !door
    """
  with_tool(() => {
    expect run_command("--without +dead --without @crypt --top 1", input: log) == report_of("""
      6 playthroughs, 4 broken, 2 bugs

      door: 3 failing, 1 passing, 0 never reached it, 2 set aside
        Warning: a --without event came after 2 of these failures, so the comparison may be unfair.

           No suspects: nothing was found that makes this failure likelier.
           shortest example: r3 (line 3, 1 passage)
             @gate !door

      lamp: 1 failing, 1 passing, 3 never reached it, 1 set aside

           No suspects: nothing was found that makes this failure likelier.
           shortest example: r1 (line 1, 2 passages)
             @gate !door !lamp (and 3 later events)
      """)
  })
}

test "a late event brings no warning if no passing playthrough was set aside" with scenarios {
  log = """
    r1 @start +wet !slip +dead !ghost
    r2 @start @crypt !ghost
    r3 @start
    """
  with_tool(() => {
    expect run_command("--without +dead --top 1", input: log) == report_of("""
      3 playthroughs, 2 broken, 2 bugs

      ghost: 1 failing, 1 passing, 1 set aside

        1. visited crypt
           score 1.0000: 1 failing, 0 passing (100% fail, against 0% of the rest)
           shortest example: r2 (line 2, 2 passages)
             @start [@crypt] !ghost

      slip: 1 failing, 2 passing, 0 set aside

        1. set wet
           score 1.0000: 1 failing, 0 passing (100% fail, against 0% of the rest)
           shortest example: r1 (line 1, 1 passage)
             @start [+wet] !slip (and 2 later events)
      """)
  })
}

test "the warning's number has commas" with scenarios {
  with_tool(() => {
    log = "r +dead\n{"r !bug +dead\n".repeat(1000)}"
    expect run_command("--without +dead", input: log).stdout
      .lines()[3]
      .contains(" after 1,000 of these failures")
  })
}

test "any name that the log has can be set aside, and a large number has commas" with scenarios {
  word = each("+lantern=off", "@a,b", "@café", "+{"x".repeat(200)}")
  with_tool(() => {
    log = "r !bug\n{"r {word}\n".repeat(1000)}"
    expect run_command("--without {word}", input: log).stdout.lines()[2]
      == "bug: 1 failing, 0 passing, 1,000 set aside"
  })
}

test "an event that's nowhere in the log can't be set aside" with scenarios {
  word = each("@exiled", "+mira", "+dead_guest")
  log = each(copy three_causes, "# {word}\nr +mira_dead")
  with_tool(() => {
    expect run_command("--without +mira_dead --without {word}", input: log) == CommandResult {
      exit_code: 2,
      stderr: "suspects: --without names an event that's nowhere in the log: \"{word}\"\n",
    }
  })
}

test "only a passage or a set flag can be set aside" with scenarios {
  word = each("!dead_guest", "=dead_guest", "~exiled", "exiled", "-exiled", "@", "+", "é", "")
  log = each(copy three_causes, "r +exiled =dead_guest", "an invalid line")
  with_tool(() => {
    expect run_command("--without '{word}'", input: log) == CommandResult {
      exit_code: 2,
      stderr: "suspects: --without needs @ or + and then a name: \"{word}\"\n",
    }
  })
}

test "--help explains --without" with scenarios {
  with_tool(() => {
    expect run_command("--help").stdout.contains(each("--without EVENT", "sets nothing aside"))
  })
}

test "a pass needs a name" with scenarios {
  with_tool(() => {
    expect run_command("", input: "r1 @start =door\n# a comment\nr2 @start = !door\n")
      == CommandResult {
        exit_code: 1,
        stderr: "suspects: line 3: an event needs a name after its sign: =\n",
      }
  })
}

test "no line is lost at the end of a page" with scenarios {
  count = each(511, 512, 513, 1024)
  ending = each("", "\n")
  with_tool(() => {
    log = "r @a\n".repeat(count - 1) + "last !stuck" + ending
    expect run_command("", input: log).stdout
      .contains("stuck: 1 failing, {(count - 1).with_commas()} passing")
  })
}

test "joined logs may each begin with a byte-order mark" with scenarios {
  with_tool(() => {
    log = "\u{feff}{each("#nightly", "# nightly run", "")}\r\nr @a !bug\r\n"
    expect run_command("", input: log + log).stdout.starts_with("2 playthroughs, 2 broken, 1 bug\n")
  })
}

test "a space that can't be seen is refused, with its line and its number" with scenarios {
  (log, place) = each(
    ("r1 @start\nr2 @start +x\u{a0}!bug\n", "line 2: U+00A0"),
    ("r1 @start +x !bug\u{feff}r2 @start +x !bug\nr3 @start\n", "line 1: U+FEFF"),
  )
  with_tool(() => {
    outcome = run_command("", input: log)
    expect outcome.exit_code == 1 and outcome.stdout == ""
    expect outcome.stderr.starts_with("suspects: {place}: an id or a name can't have this kind of")
  })
}

const refused_spaces = "00A0 1680 2000 2001 2002 2003 2004 2005 2006 2007 2008 2009 200A 200B"
  + " 2028 2029 202F 205F 3000 FEFF"

fn char_numbered(digits: Str) -> Char? { Char.of(u32(try digits.parse_digits(16))) }

// The other lines let the lanes learn the route first. A long word is read in another way.
test "each such space is refused anywhere in a playthrough" (
  choice: u8,
  place: u8,
  earlier: u8,
  is_long: Bool,
) with scenarios {
  numbers = refused_spaces.words().list()
  number = numbers[choice % numbers.size]
  space = char_numbered(number) else panic("it's a character")
  stem = "x".repeat(if is_long { 70 } else { 1 })
  line = "r{stem} @start +{stem} =door !bug"
  at = place % (line.size + 1)
  valid = "{line}\n".repeat(earlier)
  with_tool(() => {
    outcome = run_command("", input: "{valid}{line[..at]}{space}{line[at..]}\n{valid}")
    if number == "FEFF" and at == 0 {
      expect outcome == run_command("", input: "{valid}{line}\n{valid}")
    } else {
      expect outcome.exit_code == 1 and outcome.stdout == ""
      expect outcome.stderr.starts_with("suspects: line {Int(earlier) + 1}: U+{number}: ")
    }
  })
}

test "just those spaces are refused, of the characters that are safe to print" {
  refused = refused_spaces.words().filter_map(char_numbered)
  for number in 0x21..=0xffff {
    char = Char.of(u32(number)) else continue
    is_allowed = not refused.has(char) and not char.is_unsafe_to_print()
    expect (syntax.id_problem("r{char}") is none) == is_allowed
    expect (syntax.event_problem("@{char}") is none) == is_allowed

    // The harm, without the list: nothing that Unicode calls a space can join two events.
    expect not (is_allowed and char.is_space())
  }
}

test "a comment may have any space, and names are compared byte for byte" with scenarios {
  astronaut = "\u{1f469}\u{200d}\u{1f680}"
  log = """
    \u{feff}# nightly\u{a0}run\u{3000}\u{feff}
    r1 @start +{astronaut} @caf\u{e9} !bug
    \u{feff}r2 @start +{astronaut} @cafe\u{301}
    r3 @start @caf\u{e9}
    """
  with_tool(() => {
    expect run_command("--top 1", input: log) == report_of("""
      3 playthroughs, 1 broken, 1 bug

      bug: 1 failing, 2 passing

        1. set {astronaut} and visited caf\u{e9}
           score 1.0000: 1 failing, 0 passing (100% fail, against 0% of the rest)
           shortest example: r1 (line 2, 2 passages)
             @start [+{astronaut}] [@caf\u{e9}] !bug
      """)
  })
}

table SampleLine | text: Str {
  passing        | "r1 @b"
  failing        | "r2 @a !bug"
  indented       | " \tr3 @a +c"
  wide_id        | "\u{ff52}4 +c !bug"
  blank          | ""
  short_comment  | "#nightly"
  long_comment   | "# nightly run"
  without_an_id  | "@a !bug"
}

data SavedLog { lines: List<SampleLine>, has_mark: Bool, has_crs: Bool }

test "how each of some joined logs was saved has no effect" (logs: List<SavedLog>) with scenarios {
  var plain = "", as_saved = ""
  for log in logs {
    if log.has_mark { as_saved.add("\u{feff}") }
    for line in log.lines {
      plain.add("{line.text}\n")
      as_saved.add("{line.text}{if log.has_crs { "\r\n" } else { "\n" }}")
    }
  }

  with_tool(() => {
    expect run_command("", input: as_saved) == run_command("", input: plain)
  })
}

test "the first bad line is reported, with no report on the rest" with scenarios {
  with_tool(() => {
    good = "r @a !stuck\n".repeat(600)
    expect run_command("", input: "{good}r oops\n{good}@a\n") == CommandResult {
      exit_code: 1,
      stderr: "suspects: line 601: an event has to begin with @, +, ! or =: oops\n",
    }
  })
}

const no_events = "the line has no events (spaces have to separate them)"

test "a log with commas for spaces is refused" with scenarios {
  with_tool(() => {
    expect run_command("", input: "r1,@start,+ring,!bug\nr2,@start\n") == CommandResult {
      exit_code: 1,
      stderr: "suspects: line 1: {no_events}: r1,@start,+ring,!bug\n",
    }
  })
}

test "an id with only blanks after it is refused, among valid lines" with scenarios {
  with_tool(() => {
    write_file("log", "# nightly\nr1 @start +ring !bug\n\nr2 \t\r\nr3 @start\n")
    expect run_command("log")
      == CommandResult { exit_code: 1, stderr: "suspects: line 4: {no_events}: r2\n" }
  })
}

test "one event of any kind is enough, and blank lines and comments need none" with scenarios {
  with_tool(() => {
    expect run_command("", input: "#nightly\n \t\nr1 !bug\nr2 {each("+ring", "@a")}\n").stdout
        .lines()
      == [
        "2 playthroughs, 1 broken, 1 bug",
        "",
        "bug: 1 failing, 1 passing",
        "",
        "     No suspects: nothing was found that makes this failure likelier.",
        "     shortest example: r1 (line 3, 0 passages)",
        "       !bug",
      ]
  })
}

test "a missing file or a wrong option exits with 2" with scenarios {
  with_tool(() => {
    expect run_command("x")
      == CommandResult { exit_code: 2, stderr: "suspects: \"x\": no such file or folder\n" }
    expect run_command("--nonsense").exit_code == 2
    expect run_command("--help").stdout.contains("usage")
  })
}

test "--help gives the beam's rule" with scenarios {
  with_tool(() => {
    expect run_command("--help").stdout.contains("at most half of the bug's passing playthroughs")
  })
}

test "--help explains passes" with scenarios {
  with_tool(() => {
    expect run_command("--help").stdout.contains(each("=passed_check", "is tracked if", "~flag"))
  })
}

test "a reader that goes away ends the tool with 141" with scenarios {
  with_tool(() => {
    write_file("log", "r1 @a\n")
    process = start_command("log")
    process.close_output()
    expect process.wait_for_exit(1m) == 141
  })
}

test "a failed read gives no report, and a failed write says so" with scenarios {
  with_tool(() => {
    write_file("log", "r @a !stuck\nr @b\n".repeat(600))
    whole = run_command("log").stdout
    outcome = simulate(() => run_command("log"))
    match outcome.exit_code {
      0 => expect outcome.stdout == whole
      3 => expect whole.starts_with(outcome.stdout) and outcome.stderr.contains("is incomplete")
      137 => expect whole.starts_with(outcome.stdout)  // The simulation killed it.
      else => expect outcome.exit_code == 2 and outcome.stdout == ""
    }
  })
}

// Runs the tool on a log, and changes the log just before the tool's nth file operation. Returns
// none if it made fewer than that.
fn run_during_change(log: Str, changed: Str, operation: Int) -> CommandResult? {
  write_file("log", log)
  (outcome, change) = sim.pause_at_file_operation(
    operation,
    1m,
    () => run_command("log"),
    _ => {
      _ = tasks.sleep(1s)
      write_file("log", changed)
    },
  )

  change.map(_ => outcome)
}

const refused_as_changed = CommandResult {
  exit_code: 2,
  stderr: "suspects: \"log\": it has changed since it was read\n",
}

test "a log that's overwritten midway gives an error, and no report on a mix" with scenarios {
  with_tool(() => {
    (first, second) = ("r @a !old\n".repeat(30_000), "r @a !new\n".repeat(30_000))
    expect run_during_change(first, second, operation: 8) == refused_as_changed
  })
}

test "a line that's finished during the read isn't called invalid" with scenarios {
  with_tool(() => {
    log = "r1 @start +x !bug\n".repeat(30_000) + "r2"
    expect run_during_change(log, "{log} @start", operation: 6) == refused_as_changed
  })
}

// The larger log is read by several cores, and the smaller one in order.
test "a report is never on a log that has changed since the tool began to read it" with scenarios {
  set_time_limit(120s)
  comments = "# {"-".repeat(997)}\n".repeat(each(10, 600))
  log = "r @a !old\n{comments}r @b !old"
  changed = each(log.replace("!old", "!new"), "{log}er\nr @c\n", log.first_bytes(5000), "")
  with_tool(() => {
    write_file("log", changed)
    up_to_date = run_command("log")
    expect if changed.is_empty() {
      up_to_date == refused_as_empty
    } else {
      up_to_date.exit_code == 0
    }

    var operation = 1
    while run_during_change(log, changed, operation) is some(outcome) {
      expect outcome == up_to_date or outcome == refused_as_changed
      operation += 1
    }

    expect operation > 4
  })
}

table Draft | text: Str {
  valid     | "r @a !bug\n"
  other     | "r @b !bug\n"
  unended   | "r"
  invalid   | "r oops\n"
  odd_space | "r @a\u{a0}!bug\n"
  comment   | "# nothing yet\n"
  empty     | ""
}

// Any answer but that the log has changed has to be the answer for the log as it ends up.
test "whatever a changing log held, it's only judged as it is now" (
  before: (Draft, Draft),
  after: (Draft, Draft),
  is_large: Bool,
  is_cut_short: Bool,
) with scenarios {
  set_time_limit(120s)
  comments = "# {"-".repeat(997)}\n".repeat(if is_large { 600 } else { 0 })
  log = "{before.0.text}{comments}{before.1.text}"
  changed = "{after.0.text}{if is_cut_short { "" } else { comments[..] }}{after.1.text}"
  with_tool(() => {
    write_file("log", changed)
    up_to_date = run_command("log")
    var operation = 1
    while run_during_change(log, changed, operation) is some(outcome) {
      expect outcome == up_to_date or outcome == refused_as_changed
      operation += 1
    }

    expect operation > 4
  })
}
