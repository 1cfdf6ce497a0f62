const flaws: List<List<u8>> = [[0x1b], [0xff], [0xe2, 0x80]]

test "an odd space outranks a word's other problems, and its form outranks a control character" {
  flaw = each(flaws)
  expect id_problem(concat(["r", flaw, "\u{3000}\u{a0}"])) == :odd_space('\u{3000}')
  expect id_problem(concat(["@", "\u{2028}", flaw])) == :odd_space('\u{2028}')
  expect event_problem(concat(["a", flaw, "\u{a0}"])) == :odd_space('\u{a0}')
  expect id_problem(concat(["@", flaw])) == :missing_id
  expect event_problem(concat(["a", flaw])) == :unknown_event
  expect event_problem(concat(["@", flaw, "a"])) == :unprintable
}
