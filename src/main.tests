// These tests run the real main on a simulated machine, for its options and its exit codes. Those
// in command/ do the same for other topics.
import server/scenarios { CommandResult, run_command, start_command, write_file }

pub fn with_tool(scene: fn()) { scenarios.run(main, autostart: false, scene) }

pub fn report_of(text: Str) -> CommandResult { CommandResult { stdout: "{text}\n" } }

pub const wedding_log: [u8] = embed "../samples/wedding.log"

test "--top limits the explanations, and --beam the search" with scenarios {
  with_tool(() => {
    write_file("log", wedding_log)
    expect run_command("log --top 1").stdout.count("score") == 1
    expect run_command("log --top 99 --beam 1").stdout.count(" and visited")
      < run_command("log --top 99").stdout.count(" and visited")
    expect run_command("log --top 0").exit_code == 2
    expect run_command("log --beam 0").exit_code == 2
  })
}

test "--help gives the usage, and explains the beam, passes and --without" with scenarios {
  phrase = each(
    "usage",
    "at most half of the bug's passing playthroughs",
    "=passed_check",
    "is tracked if",
    "~flag",
    "--without EVENT",
    "sets nothing aside",
  )
  with_tool(() => { expect run_command("--help").stdout.contains(phrase) })
}

test "a missing file or a wrong option exits with 2" with scenarios {
  with_tool(() => {
    expect run_command("x")
      == CommandResult { exit_code: 2, stderr: "suspects: \"x\": no such file or folder\n" }
    expect run_command("--nonsense").exit_code == 2
  })
}

test "a reader that goes away ends the tool with 141" with scenarios {
  with_tool(() => {
    write_file("log", "r1 @a\n")
    process = start_command("log")
    process.close_output()
    expect process.wait_for_exit(1m) == 141
  })
}

test "a failed read gives no report, and a failed write says so" with scenarios {
  with_tool(() => {
    write_file("log", "r @a !stuck\nr @b\n".repeat(600))
    whole = run_command("log").stdout
    outcome = simulate(() => run_command("log"))
    match outcome.exit_code {
      0 => expect outcome.stdout == whole
      3 => expect whole.starts_with(outcome.stdout) and outcome.stderr.contains("is incomplete")
      137 => expect whole.starts_with(outcome.stdout)  // The simulation killed it.
      else => expect outcome.exit_code == 2 and outcome.stdout == ""
    }
  })
}
