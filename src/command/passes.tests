// What the report says about tracked checks and unset flags.
import server/scenarios { CommandResult, run_command }
import ../main { report_of, with_tool }

test "a check that never fails is no bug" with scenarios {
  with_tool(() => {
    expect run_command("", input: "r1 @a =door\nr2 =door\n")
      == CommandResult { stdout: "2 playthroughs, 0 broken, 0 bugs\n" }
  })
}

test "a pass shows in a route, and tracks nothing if its playthrough fails" with scenarios {
  log = """
    r1 @start =door +wet @hall !door
    r2 @start +key @hall
    r3 @start +key +wet
    r4 @start @cellar
    """
  with_tool(() => {
    expect run_command("--top 2", input: log) == report_of("""
      4 playthroughs, 1 broken, 1 bug

      door: 1 failing, 3 passing

        1. set wet and visited hall
           score 1.0000: 1 failing, 0 passing (100% fail, against 0% of the rest)
           shortest example: r1 (line 1, 2 passages)
             @start =door [+wet] [@hall] !door

        2. set wet
           score 0.7071: 1 failing, 1 passing (50.0% fail, against 0% of the rest)
           shortest example: r1 (line 1, 2 passages)
             @start =door [+wet] @hall !door
      """)
  })
}

test "a tracked check counts up to the last pass, and leaves out the unreached" with scenarios {
  log = """
    r1 @start +mira_dead @chapel !dead_guest =music
    r2 @start @chapel =dead_guest =music @duel +mira_dead !blood
    r3 @start @chapel =dead_guest @duel +mira_dead !blood
    r4 @start @chapel =dead_guest +mira_dead
    r5 @start +mira_dead @ship
    r6 =music
    """
  with_tool(() => {
    expect run_command("--top 1", input: log) == report_of("""
      6 playthroughs, 3 broken, 2 bugs

      blood: 2 failing, 4 passing

        1. visited duel
           score 1.0000: 2 failing, 0 passing (100% fail, against 0% of the rest)
           shortest example: r3 (line 3, 3 passages)
             @start @chapel =dead_guest [@duel] +mira_dead !blood

      dead_guest: 1 failing, 3 passing, 2 never reached it

        1. set mira_dead
           score 1.0000: 1 failing, 0 passing (100% fail, against 0% of the rest)
           shortest example: r1 (line 1, 2 passages)
             @start [+mira_dead] @chapel !dead_guest (and 1 later event)
      """)
  })
}

test "a tracked check's heading gives the unreached, even if there are none" with scenarios {
  (count, written) = each((0, "0"), (1000, "1,000"))
  with_tool(() => {
    expect run_command("", input: "r !door\nr =door\n{"r @a\n".repeat(count)}").stdout.lines()[2]
      == "door: 1 failing, 1 passing, {written} never reached it"
  })
}

test "a skipped step is blamed, though it's taken after the failure" with scenarios {
  log = """
    r1 @start @market +ring @chapel =no_ring @epilogue +happy
    r2 @start @market @chapel !no_ring @jeweller +ring
    r3 @start @attic +ring @chapel =no_ring @epilogue +happy
    r4 @start @attic @garden @chapel !no_ring @tavern
    r5 @start @cliff
    r6 @start @market @ship
    """
  with_tool(() => {
    expect run_command("", input: log) == report_of("""
      6 playthroughs, 2 broken, 1 bug

      no_ring: 2 failing, 2 passing, 2 never reached it

        1. did not set ring
           score 1.0000: 2 failing, 0 passing (100% fail, against 0% of the rest)
           shortest example: r2 (line 2, 4 passages)
             @start @market @chapel [~ring] !no_ring (and 2 later events)

        2. visited garden
           score 0.7071: 1 failing, 0 passing (100% fail, against 33.3% of the rest)
           shortest example: r4 (line 4, 5 passages)
             @start @attic [@garden] @chapel !no_ring (and 1 later event)
      """)
  })
}

test "with several passes, a playthrough may meet both a flag and its lack" with scenarios {
  log = """
    r1 @hub =gate +curse +pass @hub =gate +late
    r2 @hub +pass =gate +curse
    r3 @hub +pass +charm =gate @hub =gate
    r4 @hub =gate +curse @hub !gate +pass @hub =gate
    r5 @hub +curse +late !gate
    """
  with_tool(() => {
    expect run_command("--top 5", input: log) == report_of("""
      5 playthroughs, 2 broken, 1 bug

      gate: 2 failing, 3 passing, 0 never reached it

        1. set curse
           score 0.8164: 2 failing, 1 passing (66.7% fail, against 0% of the rest)
           +curse always comes with these, which are just as suspect:
             ~pass
           shortest example: r5 (line 5, 1 passage)
             @hub [+curse] +late !gate

        2. did not set charm
           score 0.7071: 2 failing, 2 passing (50.0% fail, against 0% of the rest)
           shortest example: r5 (line 5, 1 passage)
             @hub +curse +late [~charm] !gate

        3. set late
           score 0.7071: 1 failing, 0 passing (100% fail, against 25.0% of the rest)
           shortest example: r5 (line 5, 1 passage)
             @hub +curse [+late] !gate
      """)
  })
}

test "unset flags come last, and only name a suspect if nothing else does" with scenarios {
  log = """
    r1 @start +rope @well =fall
    r2 @start +torch +lit @well =fall
    r3 @start @shed @yard @well !fall +rope
    r4 @start @shed +rope @yard @well =fall
    r5 @start @well !fall
    r6 @start +rope +torch +lit @well =fall
    a1 @inn +paid =bill
    a2 @inn @window !bill
    """
  with_tool(() => {
    expect run_command("--top 1", input: log) == report_of("""
      8 playthroughs, 3 broken, 2 bugs

      fall: 2 failing, 4 passing, 2 never reached it

        1. did not set lit and did not set rope
           score 1.0000: 2 failing, 0 passing (100% fail, against 0% of the rest)
           ~lit always comes with these, which are just as suspect:
             ~torch
           shortest example: r5 (line 5, 2 passages)
             @start @well [~lit] [~rope] !fall

      bill: 1 failing, 1 passing, 6 never reached it

        1. visited window
           score 1.0000: 1 failing, 0 passing (100% fail, against 0% of the rest)
           @window always comes with these, which are just as suspect:
             ~paid
           shortest example: a2 (line 8, 2 passages)
             @inn [@window] !bill
      """)
  })
}

// One passing playthrough has the funeral, of those in which the guest has died.
fn funeral_log(dead_count: Int) -> Text {
  List.filled_by(3, n => "f{n} @start +dead @chapel !ghost\n").join("")
    + "p0 @start +dead +funeral @chapel =ghost\n"
    + List.filled_by(dead_count - 1, n => "p{n + 1} @start +dead @chapel =ghost\n").join("")
    + List.filled_by(11, n => "q{n} @start @chapel =ghost\n").join("")
}

test "an unset flag that rules out exactly a tenth is named" with scenarios {
  with_tool(() => {
    expect run_command("", input: funeral_log(10)) == report_of("""
      24 playthroughs, 3 broken, 1 bug

      ghost: 3 failing, 21 passing, 0 never reached it

        1. set dead and did not set funeral
           score 0.5000: 3 failing, 9 passing (25.0% fail, against 0% of the rest)
           shortest example: f0 (line 1, 2 passages)
             @start [+dead] @chapel [~funeral] !ghost

        2. set dead
           score 0.4803: 3 failing, 10 passing (23.1% fail, against 0% of the rest)
           shortest example: f0 (line 1, 2 passages)
             @start [+dead] @chapel !ghost
      """)
  })
}

test "an unset flag that rules out less than a tenth isn't" with scenarios {
  with_tool(() => {
    expect run_command("", input: funeral_log(11)) == report_of("""
      25 playthroughs, 3 broken, 1 bug

      ghost: 3 failing, 22 passing, 0 never reached it

        1. set dead
           score 0.4629: 3 failing, 11 passing (21.4% fail, against 0% of the rest)
           shortest example: f0 (line 1, 2 passages)
             @start [+dead] @chapel !ghost
      """)
  })
}

test "an earlier pass hides a flag that wasn't set later" with scenarios {
  log = """
    r1 @gate =door +key @vault =door
    r2 @gate =door +key @vault =door
    r3 @gate =door @vault !door
    """
  with_tool(() => {
    expect run_command("", input: log) == report_of("""
      3 playthroughs, 1 broken, 1 bug

      door: 1 failing, 2 passing, 0 never reached it

           No suspects: nothing was found that makes this failure likelier.
           shortest example: r3 (line 3, 2 passages)
             @gate =door @vault !door
      """)
  })
}
