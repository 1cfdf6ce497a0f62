// When --without brings a warning that a comparison may be unfair.
import server/scenarios { run_command }
import ../main { report_of, with_tool }

test "a known cause that follows a failure brings a warning" with scenarios {
  log = """
    r1 +promised @chapel !bug +dead
    r2 +promised @chapel +dead
    r3 +promised @chapel +dead
    r4 @chapel !bug
    r5 @chapel
    r6 @chapel
    """
  with_tool(() => {
    expect run_command("--without +dead", input: log) == report_of("""
      6 playthroughs, 2 broken, 1 bug

      bug: 2 failing, 2 passing, 2 set aside
        Warning: a --without event came after 1 of these failures, so the comparison may be unfair.

        1. set promised
           score 0.7071: 1 failing, 0 passing (100% fail, against 33.3% of the rest)
           shortest example: r1 (line 1, 1 passage)
             [+promised] @chapel !bug (and 1 later event)
      """)
  })
}

test "a tracked check is only warned of if the event came between two passes" with scenarios {
  log = """
    r1 @gate !door !lamp +dead @crypt +dead
    r2 @gate =door !door @crypt
    r3 @gate !door
    r4 @gate =door +dead @vault =door =lamp
    r5 @gate =door =lamp +dead
    r6 +dead @gate !door
    """
  with_tool(() => {
    expect run_command("--without +dead --without @crypt --top 1", input: log) == report_of("""
      6 playthroughs, 4 broken, 2 bugs

      door: 3 failing, 1 passing, 0 never reached it, 2 set aside
        Warning: a --without event came after 2 of these failures, so the comparison may be unfair.

           No suspects: nothing was found that makes this failure likelier.
           shortest example: r3 (line 3, 1 passage)
             @gate !door

      lamp: 1 failing, 1 passing, 3 never reached it, 1 set aside

           No suspects: nothing was found that makes this failure likelier.
           shortest example: r1 (line 1, 2 passages)
             @gate !door !lamp (and 3 later events)
      """)
  })
}

test "a late event brings no warning if no passing playthrough was set aside" with scenarios {
  log = """
    r1 @start +wet !slip +dead !ghost
    r2 @start @crypt !ghost
    r3 @start
    """
  with_tool(() => {
    expect run_command("--without +dead --top 1", input: log) == report_of("""
      3 playthroughs, 2 broken, 2 bugs

      ghost: 1 failing, 1 passing, 1 set aside

        1. visited crypt
           score 1.0000: 1 failing, 0 passing (100% fail, against 0% of the rest)
           shortest example: r2 (line 2, 2 passages)
             @start [@crypt] !ghost

      slip: 1 failing, 2 passing, 0 set aside

        1. set wet
           score 1.0000: 1 failing, 0 passing (100% fail, against 0% of the rest)
           shortest example: r1 (line 1, 1 passage)
             @start [+wet] !slip (and 2 later events)
      """)
  })
}

test "the warning's number has commas" with scenarios {
  with_tool(() => {
    log = "r +dead\n{"r !bug +dead\n".repeat(1000)}"
    expect run_command("--without +dead", input: log).stdout
      .lines()[3]
      .contains(" after 1,000 of these failures")
  })
}

test "a runner that stops at its failure brings no warning" with scenarios {
  log = """
    r1 +promised @chapel !bug
    r2 +promised @chapel +dead
    r3 +promised @chapel +dead
    r4 @chapel !bug
    r5 @chapel
    r6 @chapel
    """
  with_tool(() => {
    expect run_command("--without +dead", input: log) == report_of("""
      6 playthroughs, 2 broken, 1 bug

      bug: 2 failing, 2 passing, 2 set aside

        1. set promised
           score 0.7071: 1 failing, 0 passing (100% fail, against 33.3% of the rest)
           shortest example: r1 (line 1, 1 passage)
             [+promised] @chapel !bug
      """)
  })
}
