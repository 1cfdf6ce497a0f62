fn tally(failing: Count, passing: Count) -> Tally { Tally { failing, passing } }

test score {
  tally(4, 0), tally(4, 96)                  => 10_000
  tally(4, 12), tally(4, 96)                 => 5000
  tally(1, 0), tally(4, 96)                  => 5000
  tally(1, 1), tally(1, 1)                   => 7071
  tally(0, 0), tally(0, 0)                   => 0
  tally(1, 999_999), tally(1, 999_999)       => 10
  tally(999_999, 1), tally(999_999, 1)       => 9999
  tally(1 << 41, 1 << 41), tally(1 << 41, 0) => 7071
  tally(1 << 44, 1 << 44), tally(1 << 44, 0) => 7071
}

test format {
  0      => "0.0000"
  71     => "0.0071"
  10_000 => "1.0000"
}

test "the passing limit is the last count that reaches the score" (
  failing: u8,
  missed: u8,
  level: Score,
) {
  total = tally(Int(failing) + 1 + missed, 300)
  limit = passing_limit(Int(failing) + 1, total, level + 1) else -1
  for passing in 0..=300 {
    expect (score(tally(Int(failing) + 1, passing), total) > level) == (passing <= limit)
  }
}

test "a condition that's as common among the passing doesn't raise the risk" {
  expect not raises_risk(tally(4, 96), tally(4, 96))
  expect not raises_risk(tally(1, 24), tally(4, 96))
  expect raises_risk(tally(1, 23), tally(4, 96))
  expect not raises_risk(tally(2, 0), tally(4, 0))
}

test rules_out_a_tenth {
  10, 9     => true
  11, 10    => false
  1000, 900 => true
  1000, 901 => false
  1, 0      => true
  1, 1      => false
}
