// Log files that change while they're read.
import sim
import tasks
import server/scenarios { CommandResult, run_command, write_file }
import ../main { with_tool }
import ./refusals { refused_as_empty }

// Runs the tool on a log, and changes the log just before the tool's nth file operation. Returns
// none if it made fewer than that.
fn run_during_change(log: Str, changed: Str, operation: Int) -> CommandResult? {
  write_file("log", log)
  (outcome, change) = sim.pause_at_file_operation(
    operation,
    1m,
    () => run_command("log"),
    _ => {
      _ = tasks.sleep(1s)
      write_file("log", changed)
    },
  )

  change.map(_ => outcome)
}

const refused_as_changed = CommandResult {
  exit_code: 2,
  stderr: "suspects: \"log\": it has changed since it was read\n",
}

test "a log that's overwritten midway gives an error, and no report on a mix" with scenarios {
  with_tool(() => {
    (first, second) = ("r @a !old\n".repeat(30_000), "r @a !new\n".repeat(30_000))
    expect run_during_change(first, second, operation: 8) == refused_as_changed
  })
}

test "a line that's finished during the read isn't called invalid" with scenarios {
  with_tool(() => {
    log = "r1 @start +x !bug\n".repeat(30_000) + "r2"
    expect run_during_change(log, "{log} @start", operation: 6) == refused_as_changed
  })
}

// Changes the log before each of the tool's file operations in turn. Any answer but that the log
// has changed has to be the answer for the log as it ends up, which this returns.
fn expect_no_stale_answer(log: Str, changed: Str) -> CommandResult {
  write_file("log", changed)
  up_to_date = run_command("log")
  var operation = 1
  while run_during_change(log, changed, operation) is some(outcome) {
    expect outcome == up_to_date or outcome == refused_as_changed
    operation += 1
  }

  expect operation > 4
  up_to_date
}

// The larger log is read by several cores, and the smaller one in order.
test "a report is never on a log that has changed since the tool began to read it" with scenarios {
  set_time_limit(120s)
  comments = "# {"-".repeat(997)}\n".repeat(each(10, 600))
  log = "r @a !old\n{comments}r @b !old"
  changed = each(log.replace("!old", "!new"), "{log}er\nr @c\n", log.first_bytes(5000), "")
  with_tool(() => {
    answer = expect_no_stale_answer(log, changed)
    expect if changed.is_empty() { answer == refused_as_empty } else { answer.exit_code == 0 }
  })
}

table Fragment | text: Str {
  valid        | "r @a !bug\n"
  other        | "r @b !bug\n"
  unended      | "r"
  invalid      | "r oops\n"
  odd_space    | "r @a\u{a0}!bug\n"
  comment      | "# nothing yet\n"
  empty        | ""
}

test "whatever a changing log held, it's only judged as it is now" (
  before: (Fragment, Fragment),
  after: (Fragment, Fragment),
  is_large: Bool,
  is_cut_short: Bool,
) with scenarios {
  set_time_limit(120s)
  comments = "# {"-".repeat(997)}\n".repeat(if is_large { 600 } else { 0 })
  log = "{before.0.text}{comments}{before.1.text}"
  changed = "{after.0.text}{if is_cut_short { "" } else { comments[..] }}{after.1.text}"
  with_tool(() => { _ = expect_no_stale_answer(log, changed) })
}
