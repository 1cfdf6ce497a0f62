// Logs for the other tests to share.
import random
import ./archive { Archive }
import ./batch
import ./bitmap { page_bits }

pub fn archive_of(log: Str) -> Archive {
  var archive = Archive.new()
  for number, lines in log.lines().chunks(page_bits).list() {
    archive.add(batch.parse(lines.join("\n"), number))
  }

  archive
}

// Returns a log of a few events, in any order and with repeats. One check tends to fail after a
// certain three of them, and another fails at random. Some lines are blank.
pub fn random_log(seed: u32, line_count: Size) -> Text {
  var rng = random.new(seed), log = ""
  words = ["@a", "+b", "@c", "+d", "@e", "+a", "@f", "!noise"]
  for line in 0..line_count {
    if rng.below(20) > 0 {
      var seen = List<Str>()
      for _ in 0..rng.below(12) {
        seen.push(words[rng.below(words.size)])
        if seen.last() == "@c" { seen.push("+with_c") }
        if seen.has("@a") and seen.has("+b") and seen.has("@c") and rng.below(3) > 0 {
          seen.push("!planted")
        }
      }

      log.add("r{line} {seen.join(" ")}")
    }

    log.push('\n')
  }

  log
}
