// Logs for the other tests to share.
import random
import ./archive { Archive }
import ./bitmaps { Bitmaps }
import ./evidence { Evidence }
import ./events { EventId }
import ./parser { padding }
import ./playthroughs { Batch }
import ./shard { Shard }
import ./sieve { Sieve }

// Two shards take turns, as they would on two cores.
pub fn archive_of(log: Str) -> Archive {
  var shards = List.filled_by(2, number => Shard.new(number)), batches = List<Batch>()
  lines = log.lines()
  size = lines.size / 3 + 1
  for number, chunk in lines.chunks(size).list() {
    batch = shards[number % 2].add("{chunk.join("\n")}\n{" ".repeat(padding)}")
    batches.push(Batch { ..batch, first_line: number * size + 1 })
  }

  Archive.new(shards, batches)
}

// With one shard, the positions are in the log's order.
pub fn one_shard_archive(log: Str) -> Archive {
  var shard = Shard.new(0)
  batch = shard.add("{log}\n{" ".repeat(padding)}")
  Archive.new([shard], [batch])
}

// Leaves out any of the words that the log lacks, since those would set nothing aside.
pub fn sieve_of(archive: Archive, without: [Str] = []) -> Sieve {
  from archive

  Sieve.new(archive, without.filter_map(word => archive.find(word)))
}

// Returns one to three events that the random logs have, perhaps with repeats.
pub fn known_causes(seed: u32) -> List<Str> {
  var rng = random.new(seed)
  words = ["@a", "+b", "@c", "+a", "+d", "+key", "+curse", "+rare"]
  List.filled_by(1 + rng.below(3), _ => words[rng.below(words.size)])
}

pub fn evidence_for(sieve: Sieve, check: EventId) -> Evidence {
  Evidence.gather(sieve, sieve.sides(check))
}

fn positions_in(bitmaps: Bitmaps, event: EventId) -> List<Size> {
  var positions = List<Size>()
  bitmaps.each_position(event, none, position => positions.push(position))
  positions
}

// Tests the condition that the proofs leave open, Evidence.is_consistent.
pub fn expect_consistent(evidence: Evidence) {
  failures = positions_in(evidence.passing_side.value, evidence.check)
  failure_set = Set.of(failures)
  match evidence.baseline {
    :whole_log(_) => expect failures.size == evidence.total.failing
    :remainder => {}
    :tracked(_) => expect failures.is_empty()
  }

  for event in 0..u32(evidence.passing_side.sizes.size) {
    positions = Set.of(positions_in(evidence.passing_side.value, event))
    expect evidence.baseline is not :whole_log(_)
      or positions_in(evidence.failing_side, event).all(index => positions.has(failures[index]))
    expect positions.difference(failure_set).size <= evidence.total.passing
  }
}

// Returns a log of a few events, in any order and with repeats. One check tends to fail after a
// certain three of them, and another fails at random. Some lines are blank.
pub fn random_log(seed: u32, line_count: Size) -> Text {
  var rng = random.new(seed), log = ""
  words = ["@a", "+b", "@c", "+d", "@e", "+a", "@f", "!noise"]
  for line in 0..line_count {
    if rng.below(20) > 0 {
      var seen = List<Str>()
      for _ in 0..rng.below(12) {
        seen.push(words[rng.below(words.size)])
        if seen.last() == "@c" { seen.push("+with_c") }
        if seen.has("@a") and seen.has("+b") and seen.has("@c") and rng.below(3) > 0 {
          seen.push("!planted")
        }
      }

      if seen.is_empty() { seen.push("@idle") }
      log.add("r{line} {seen.join(" ")}")
    }

    log.push('\n')
  }

  log
}

// Returns a log in which two checks are reached any number of times. `gate` mostly fails without
// the key, or with the curse, and `noise` fails at random. A rare flag is seldom set.
pub fn log_with_passes(seed: u32, line_count: Size) -> Text {
  var rng = random.new(seed), log = ""
  words = ["@a", "+b", "@c", "+key", "+key", "+curse", "+a", "gate", "gate", "noise"]
  for line in 0..line_count {
    var seen: List<Text> = ["@start"]
    if rng.below(10) == 0 { seen.push("+rare") }
    for _ in 0..rng.below(12) {
      word = words[rng.below(words.size)]
      is_doomed = word == "gate" and (not seen.has("+key") or seen.has("+curse"))
      sign = if rng.below(5) < if is_doomed { 3 } else { 1 } { "!" } else { "=" }
      seen.push(if word[0].is_letter() { "{sign}{word}" } else { copy word })
      if word == "+b" { seen.push("+with_b") }
    }

    log.add("r{line} {seen.join(" ")}\n")
  }

  log
}
