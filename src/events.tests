// Adds each word twice, and compares the numbers with those that the built-in Map gives.
fn expect_plain_numbers(words: [List<u8>]) {
  var vocabulary = Vocabulary.new(), plain = Map<List<u8>, Int>()
  for word in words + words {
    if not plain.has(word) { plain[word] = plain.size }
    id = vocabulary.add(word)
    expect plain.get(word) == Int(id)
    expect vocabulary.word(id) == word
  }

  expect vocabulary.entries.size == plain.size
}

test "words are numbered as a Map would number them" (words: List<List<u8>>) {
  expect_plain_numbers(words)
}

// There are enough of these to make the table grow twice, and many of them share a digest.
test "words that differ only in size, or in any one byte, are told apart" {
  var words = List<List<u8>>()
  for size in 0..80 {
    words.push(List.filled(size, 0))
    for at in 0..size { words.push(List.filled_by(size, i => u8(Int(i == at)))) }
  }

  expect_plain_numbers(words)
}
