// How closely a set of conditions is tied to a bug.
//
// The score is the Ochiai coefficient: the geometric mean of the share of the bug's failures that
// meet the conditions, and the share of the playthroughs meeting them that fail. It's worked out in
// whole ten-thousandths, so a better score is always one that the reader can see is better.
import ./bitmaps { most_positions }

pub const perfect = 10_000
pub type Score = Int where 0 <= it <= perfect

// Each playthrough has a position in the bitmaps.
pub type Count = Int where 0 <= it <= most_positions

pub data Tally { failing: Count, passing: Count }

// `met` counts the playthroughs that meet the conditions, and `total` counts them all.
pub fn score(met: Tally, total: Tally) -> Score {
  require met.failing <= total.failing

  // Even the largest counts don't overflow.
  claim never panics

  // It's the exact score, rounded down.
  claim if met.failing > 0 {
    reaches(met, total, result) and not reaches(met, total, result + 1)
  }

  // What no failure has gets no blame, and only a flawless explanation looks like one.
  claim if met.failing == 0 { result == 0 }
  claim if result == perfect { met.failing == total.failing and met.passing == 0 }

  if met.failing == 0 { return 0 }
  squared = scaled_square(met.failing) / (i128(total.failing) * (met.failing + met.passing))
  Int(squared).isqrt()
}

// Returns the most passing playthroughs that conditions with this many failing ones may have, and
// still score `needed`. Returns none if they fall short even with no passing ones.
pub fn passing_limit(failing: Count, total: Tally, needed: Int) -> Count? {
  require 0 < failing <= total.failing, 0 < needed <= perfect + 1

  claim never panics
  claim every passing: Count {
    if passing <= total.passing {
      reaches(Tally { failing, passing }, total, needed)
        == (result is some(limit) and passing <= limit)
    }
  }

  most_met = scaled_square(failing) / (i128(total.failing) * needed * needed)
  if most_met < failing { return none }
  Int(min(most_met - failing, i128(total.passing)))
}

// Whether playthroughs that meet the conditions fail more often than the others. A passage that
// everyone visits has a score above 0, but explains nothing.
pub fn raises_risk(met: Tally, total: Tally) -> Bool {
  claim never panics
  claim result
    == (met.failing * (total.failing + total.passing) > total.failing * (met.failing + met.passing))

  i128(met.failing) * total.passing > i128(met.passing) * total.failing
}

fn scaled_square(failing: Count) -> i128 { i128(failing) * failing * perfect * perfect }

// Whether failing / sqrt(all failing * (failing + passing)) is at least level / 10,000.
spec fn reaches(met: Tally, total: Tally, level: Int) -> Bool {
  level * level * total.failing * (met.failing + met.passing)
    <= 100_000_000 * met.failing * met.failing
}

pub fn format(value: Score) -> Text { "{value / perfect}.{(value % perfect).zero_pad(4)}" }
