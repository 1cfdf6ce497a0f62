fn plain_edges(line: [u8]) -> List<Size> {
  var edges = List<Size>(), is_in_word = false
  for at, byte in line {
    if is_in_word == (byte is ' ' | '\t' | '\r') {
      edges.push(at)
      is_in_word = not is_in_word
    }
  }

  if is_in_word { edges.push(line.size) }
  edges
}

fn expect_plain_edges(line: [u8]) {
  var edges: List<Size> = [7, 7, 7]
  count = find_edges(line, edit edges)
  expect edges[..count] == plain_edges(line)
}

test "the edges are the plain loop's" (runs: List<(u8, u8)>) {
  var line = List<u8>()
  for (kind, size) in runs {
    line.grow_by(size % 70, [u8(' '), '\t', '\r', kind, kind][kind % 5])
  }

  expect_plain_edges(line)
}

test "words of every length are found, wherever a line ends in a block" {
  pattern = each("a", " ", "a ", " a", "abc\t\r", "é\u{0} ")
  for size in 0..200 { expect_plain_edges(pattern.repeat(200).bytes[..size]) }
}
