part of tiles

// How many offsets two tiles share in their first words.
spec fn common_bits(a: Tile, b: Tile, word_count: Int) -> Int {
  range_list(0, 64 * word_count).count(offset => has(a, offset) and has(b, offset))
}

proof fn one_more_word(a: Tile, b: Tile, at: Int) {
  require 0 <= at < tile_words
  claim common_bits(a, b, at + 1) == common_bits(a, b, at) + (a[at] & b[at]).count_ones()

  both = a[at] & b[at]
  ones_are_bits(both)
  prove every bit in 0..64 {
    has_bit(both, bit) == (has(a, 64 * at + bit) and has(b, 64 * at + bit))
  }

  counting.extend(
    offset => has(a, offset) and has(b, offset),
    0,
    64 * at,
    64,
    bit => has_bit(both, bit),
  )
}

proof fn ones_are_bits(word: u64) {
  claim word.count_ones() == range_list(0, 64).count(bit => has_bit(word, bit))
}
