// suspects [LOG] [--top N] [--beam N] [--without EVENT]...
//
// Reads a log of playthroughs, and prints the likeliest explanations of each check that failed.
import cli
import cores
import io
import parallel
import system
import ./syntax { InvalidLine }
import ./diagnosis { diagnose }
import ./events { EventId, Kind }
import ./findings { Width }
import ./loading
import ./report
import ./sieve { Sieve }

// Ranks the passages and flags most closely tied to each failed check in a log of playthroughs.
// Each line of the log is an id, and then events in order: @passage, +flag, !failed_check or
// =passed_check. A check is tracked if some playthrough passes it and never fails it. Its failures
// are then compared only with such playthroughs, up to their last pass, and those that never
// reached it are left out. It can also be blamed on a flag that wasn't set, which is shown as
// ~flag. With --beam N, a second condition is added to the N strongest suspects, and to the N
// strongest of those that count in at most half of the bug's passing playthroughs. The N strongest
// of all those pairs are kept, and a third condition is added to them. To look past a known cause,
// give --without +flag or --without @passage. Each bug is then explained from the playthroughs that
// are left once those with that event are set aside. An event that only comes after the failure, or
// after a tracked check's last pass, sets nothing aside. A bug gets a warning if that may have made
// its comparison unfair.
data Options {
  log: cli.FileOrDash?,        // the log to read, or else standard input
  top: Width = 3,              // show up to N explanations of each bug
  beam: Width = 64,            // keep N on each list of suspects, pairs and triples
  without: List<cli.AnyText>,  // set aside the playthroughs with this @passage or +flag
}

Options is cli.Cli {
  log as "LOG", top as "-n --top N", beam as "--beam N", without as "--without EVENT"
}

// Prints the message on standard error, with any control characters escaped, and returns the code.
fn report_error(exit_code: u8, message: Str) -> u8 {
  io.report(exit_code, "suspects: {system.unquoted_line(message)}")
}

fn is_passage_or_flag(word: Str) -> Bool {
  word.size > 1 and Kind.of_sign(word[0]) is some(:passage | :flag)
}

fn main() -> u8 {
  // Rule 5: there's no report unless the log has loaded, with no failed read and no invalid line.
  claim before io.with_stdout(_) { loading.load returned _ }

  // Nor is there one on a log that has no playthroughs.
  claim before report.summary(reported) { reported.playthroughs.size > 0 }

  options = cli.read<Options>("suspects") catch e { return cli.report(e) }
  without = options.without.map(word => word.text())
  if without.first_where(word => not is_passage_or_flag(word)) is some(word) {
    return report_error(2, "--without needs @ or + and then a name: \"{word}\"")
  }

  cores.use_huge_pages()
  archive = loading.load(options.log?.path()) catch e {
    return match e {
      InvalidLine(bad) => report_error(1, "line {bad.line}: {bad.problem.message()}: {bad.word}")
      io.Error(failure) => report_error(2, "{failure}")
    }
  }

  if archive.playthroughs.size == 0 {
    return report_error(1, "the log has no playthroughs (lines that begin with # are comments)")
  }

  var causes = List<EventId>()
  for word in without {
    cause = archive.find(system.raw_name_bytes(word))
      else return report_error(2, "--without names an event that's nowhere in the log: \"{word}\"")
    causes.push(cause)
  }

  sieve = Sieve.new(archive, causes)
  diagnoses = parallel.map(archive.bugs, bug => diagnose(sieve, bug, options.top, options.beam))
  io.with_stdout(print => {
    print(report.summary(archive))
    for diagnosis in diagnoses { print(report.section(archive, diagnosis)) }
  }) catch e {
    return report_error(3, "the report is incomplete: {e}")
  }

  0
}
