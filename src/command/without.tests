// What --without sets aside, and which events it takes.
import server/scenarios { CommandResult, run_command, write_file }
import ../main { report_of, with_tool }

const three_causes = """
  # nightly
  r1 @start +mira_dead @chapel !dead_guest
  r2 @start +mira_dead @chapel !dead_guest
  r3 @start +mira_dead +exiled @chapel !dead_guest
  r4 @start +mira_dead @cliff
  r5 @start @market @docks +exiled @chapel !dead_guest @epilogue
  r6 @start @market @docks @chapel
  r7 @start @chapel
  r8 @start @market +exiled @docks
  r9 @start @crypt @market @chapel !dead_guest
  """

test "a known cause is set aside, and the next one shows" with scenarios {
  with_tool(() => {
    write_file("wedding.log", three_causes)
    expect run_command("wedding.log --without +mira_dead --top 1") == report_of("""
      9 playthroughs, 5 broken, 1 bug

      dead_guest: 2 failing, 3 passing, 4 set aside

        1. visited market and visited chapel
           score 0.8164: 2 failing, 1 passing (66.7% fail, against 0% of the rest)
           shortest example: r9 (line 10, 4 passages)
             @start @crypt [@market] [@chapel] !dead_guest
      """)
  })
}

test "any of several events sets a playthrough aside, and a repeat changes nothing" with scenarios {
  with_tool(() => {
    options = "--without +mira_dead --without @crypt --without +mira_dead --top 1"
    expect run_command(options, input: three_causes) == report_of("""
      9 playthroughs, 5 broken, 1 bug

      dead_guest: 1 failing, 3 passing, 5 set aside

        1. set exiled and visited chapel
           score 1.0000: 1 failing, 0 passing (100% fail, against 0% of the rest)
           shortest example: r5 (line 6, 5 passages)
             @start @market @docks [+exiled] [@chapel] !dead_guest (and 1 later event)
      """)
  })
}

test "one that never reached a tracked check isn't set aside" with scenarios {
  log = """
    r1 @start +cursed +ring @chapel !no_ring
    r2 @start +cursed @chapel !no_ring
    r3 @start +cursed +ring @chapel !no_ring
    r4 @start +cursed +ring @chapel =no_ring
    r5 @start @market @chapel !no_ring @jeweller +ring
    r6 @start @market @inn @chapel !no_ring
    r7 @start @market +ring @chapel =no_ring
    r8 @start @inn +ring @chapel =no_ring
    r9 @start @market @inn +ring @chapel =no_ring @epilogue
    r10 @start +cursed @cliff
    """
  with_tool(() => {
    expect run_command("--without +cursed", input: log) == report_of("""
      10 playthroughs, 5 broken, 1 bug

      no_ring: 2 failing, 3 passing, 1 never reached it, 4 set aside

        1. did not set ring
           score 1.0000: 2 failing, 0 passing (100% fail, against 0% of the rest)
           shortest example: r6 (line 6, 4 passages)
             @start @market @inn @chapel [~ring] !no_ring

        2. visited market
           score 0.7071: 2 failing, 2 passing (50.0% fail, against 0% of the rest)
           shortest example: r6 (line 6, 4 passages)
             @start [@market] @inn @chapel !no_ring
      """)
  })
}

test "a bug whose failures are all set aside keeps its heading and its place" with scenarios {
  log = """
    r1 @start @cave !stuck
    r2 @start @cave +torch !stuck
    r3 @start @cave +torch !dark !stuck
    r4 @start @tower +torch !dark
    r5 @start @tower
    r6 @start +torch
    """
  with_tool(() => {
    expect run_command("--without @cave --top 1", input: log) == report_of("""
      6 playthroughs, 4 broken, 2 bugs

      stuck: 0 failing, 3 passing, 3 set aside

           No suspects: every failure was set aside.

      dark: 1 failing, 2 passing, 3 set aside

        1. visited tower and set torch
           score 1.0000: 1 failing, 0 passing (100% fail, against 0% of the rest)
           shortest example: r4 (line 4, 2 passages)
             @start [@tower] [+torch] !dark
      """)
  })
}

test "a check stays tracked when its passes are all set aside" with scenarios {
  log = """
    r1 @start +map @gate =lost
    r2 @start +map @gate !lost
    r3 @start @road @gate !lost
    r4 @start @inn
    """
  with_tool(() => {
    expect run_command("--without +map", input: log) == report_of("""
      4 playthroughs, 2 broken, 1 bug

      lost: 1 failing, 0 passing, 1 never reached it, 2 set aside

           No suspects: every playthrough fails, so there are none to compare with.
           shortest example: r3 (line 3, 3 passages)
             @start @road @gate !lost
      """)
  })
}

test "the heading gives the number set aside, even if there are none" with scenarios {
  log = """
    r1 @start +cliff @chapel !bug
    r2 @start @chapel =bug
    r3 @start @cliff
    """
  with_tool(() => {
    expect run_command("--without @cliff", input: log) == report_of("""
      3 playthroughs, 1 broken, 1 bug

      bug: 1 failing, 1 passing, 1 never reached it, 0 set aside

        1. set cliff
           score 1.0000: 1 failing, 0 passing (100% fail, against 0% of the rest)
           shortest example: r1 (line 1, 2 passages)
             @start [+cliff] @chapel !bug
      """)
  })
}

test "an event that comes too late to count sets nothing aside" with scenarios {
  log = """
    r1 @a !first +known !second !gate
    r2 @a =gate +known
    r3 @a =gate +known =gate
    r4 @b !gate +known !gate
    """
  with_tool(() => {
    expect run_command("--without +known", input: log).stdout
        .lines()
        .filter(line => line.ends_with(" set aside"))
      == [
        "gate: 1 failing, 1 passing, 0 never reached it, 2 set aside",
        "first: 1 failing, 0 passing, 3 set aside",
        "second: 0 failing, 0 passing, 4 set aside",
      ]
  })
}

test "any name that the log has can be set aside, and a large number has commas" with scenarios {
  word = each("+lantern=off", "@a,b", "@café", "+{"x".repeat(200)}")
  with_tool(() => {
    log = "r !bug\n{"r {word}\n".repeat(1000)}"
    expect run_command("--without {word}", input: log).stdout.lines()[2]
      == "bug: 1 failing, 0 passing, 1,000 set aside"
  })
}

test "an event that's nowhere in the log can't be set aside" with scenarios {
  word = each("@exiled", "+mira", "+dead_guest")
  log = each(copy three_causes, "# {word}\nr +mira_dead")
  with_tool(() => {
    expect run_command("--without +mira_dead --without {word}", input: log) == CommandResult {
      exit_code: 2,
      stderr: "suspects: --without names an event that's nowhere in the log: \"{word}\"\n",
    }
  })
}

test "only a passage or a set flag can be set aside" with scenarios {
  word = each("!dead_guest", "=dead_guest", "~exiled", "exiled", "-exiled", "@", "+", "é", "")
  log = each(copy three_causes, "r +exiled =dead_guest", "an invalid line")
  with_tool(() => {
    expect run_command("--without '{word}'", input: log) == CommandResult {
      exit_code: 2,
      stderr: "suspects: --without needs @ or + and then a name: \"{word}\"\n",
    }
  })
}

test "a flag and an unset one come together, if they do in those that are left" with scenarios {
  log = """
    r1 @start +rude @inn !bill
    r2 @start +polite @inn =bill
    r3 @start +rude @inn !bill
    r4 @start +rude +polite @cellar @inn =bill
    r5 @start +polite @market @inn =bill
    """
  with_tool(() => {
    expect run_command("--without @cellar", input: log) == report_of("""
      5 playthroughs, 2 broken, 1 bug

      bill: 2 failing, 2 passing, 0 never reached it, 1 set aside

        1. set rude
           score 1.0000: 2 failing, 0 passing (100% fail, against 0% of the rest)
           +rude always comes with these, which are just as suspect:
             ~polite
           shortest example: r1 (line 1, 2 passages)
             @start [+rude] @inn !bill
      """)
  })
}
