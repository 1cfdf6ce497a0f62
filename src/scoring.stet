// How closely a set of conditions is tied to a bug.
//
// The score is the Ochiai coefficient: the geometric mean of the share of the bug's failures that
// meet the conditions, and the share of the playthroughs meeting them that fail. It's worked out in
// whole ten-thousandths, so a better score is always one that the reader can see is better.
import ./bitmaps { most_positions }

pub const perfect = 10_000
pub type Score = Int where 0 <= it <= perfect

// Each playthrough has a position in the bitmaps.
pub type Count = Int where 0 <= it <= most_positions

pub data Tally { failing: Count, passing: Count }

// `met` counts the playthroughs that meet the conditions, and `total` counts them all.
pub fn score(met: Tally, total: Tally) -> Score {
  require met.failing <= total.failing

  // Even the largest counts don't overflow.
  claim never panics

  // It's the exact score, rounded down.
  claim if met.failing > 0 {
    reaches(met, total, result) and not reaches(met, total, result + 1)
  }

  // What no failure has gets no blame, and only a flawless explanation looks like one.
  claim if met.failing == 0 { result == 0 }
  claim if result == perfect { met.failing == total.failing and met.passing == 0 }

  if met.failing == 0 { return 0 }
  squared = scaled_square(met.failing) / (i128(total.failing) * (met.failing + met.passing))
  Int(squared).isqrt()
}

// Returns the most passing playthroughs that conditions with this many failing ones may have, and
// still score `needed`. Returns none if they fall short even with no passing ones.
pub fn passing_limit(failing: Count, total: Tally, needed: Int) -> Count? {
  require 0 < failing <= total.failing, 0 < needed <= perfect + 1

  claim never panics
  claim every passing: Count {
    if passing <= total.passing {
      reaches(Tally { failing, passing }, total, needed)
        == (result is some(limit) and passing <= limit)
    }
  }

  most_met = scaled_square(failing) / (i128(total.failing) * needed * needed)
  if most_met < failing { return none }
  Int(min(most_met - failing, i128(total.passing)))
}

// The limit is the last count that `score` rates as high as is needed.
pub proof fn limit_is_for_score(met: Tally, total: Tally, needed: Int) {
  require 0 < met.failing <= total.failing, 0 < needed <= perfect + 1
  claim (passing_limit(met.failing, total, needed) is some(limit) and met.passing <= limit)
    == (met.passing <= total.passing and score(met, total) >= needed)

  lower_levels_are_reached(met, total, needed, score(met, total))
  lower_levels_are_reached(met, total, score(met, total) + 1, needed)
}

// Fewer passing playthroughs never lower a score. With none, nor do more failing ones.
pub proof fn better_tally_scores_higher(met: Tally, better: Tally, total: Tally) {
  require met.failing <= better.failing <= total.failing, better.passing <= met.passing
  require better.failing == met.failing or better.passing == 0
  claim score(met, total) <= score(better, total)

  if met.failing > 0 {
    level = score(met, total)
    prove reaches(better, total, level) by {
      if better.passing == 0 {
        prove level * level * total.failing <= 100_000_000 * met.failing
      }
    }

    lower_levels_are_reached(better, total, score(better, total) + 1, level)
  }
}

proof fn lower_levels_are_reached(met: Tally, total: Tally, low: Int, high: Int) {
  claim if 0 <= low <= high and reaches(met, total, high) { reaches(met, total, low) }
}

// Whether playthroughs that meet the conditions fail more often than the others. A passage that
// everyone visits has a score above 0, but explains nothing.
pub fn raises_risk(met: Tally, total: Tally) -> Bool {
  claim never panics
  claim result
    == (met.failing * (total.failing + total.passing) > total.failing * (met.failing + met.passing))

  i128(met.failing) * total.passing > i128(met.passing) * total.failing
}

// Whether a condition that leaves `left` of some passing playthroughs rules out a tenth of them.
// Lacking a rare flag rules out a few by chance, and that's enough to lift a score.
pub fn rules_out_a_tenth(passing: Count, left: Count) -> Bool { 10 * left <= 9 * passing }

fn scaled_square(failing: Count) -> i128 { i128(failing) * failing * perfect * perfect }

// Whether failing / sqrt(all failing * (failing + passing)) is at least level / 10,000.
spec fn reaches(met: Tally, total: Tally, level: Int) -> Bool {
  level * level * total.failing * (met.failing + met.passing)
    <= 100_000_000 * met.failing * met.failing
}

pub fn format(value: Score) -> Text { "{value / perfect}.{(value % perfect).zero_pad(4)}" }
