part of tiles

// How many offsets two tiles share in their first words.
spec fn common_bits(a: Tile, b: Tile, word_count: Int) -> Int {
  range_list(0, 64 * word_count).count(offset => has(a, offset) and has(b, offset))
}

proof fn one_more_word(a: Tile, b: Tile, at: Int) {
  require 0 <= at < tile_words
  claim common_bits(a, b, at + 1) == common_bits(a, b, at) + (a[at] & b[at]).count_ones()

  both = a[at] & b[at]
  ones_are_bits(both)

  counting.extend(
    offset => has(a, offset) and has(b, offset),
    0,
    64 * at,
    64,
    bit => has_bit(both, bit),
  )
}

proof fn ones_are_bits(word: u64) {
  claim word.count_ones() == range_list(0, 64).count(bit => has_bit(word, bit))
}

// Each of the tile's bits is either listed once, or else still left.
spec fn is_partly_packed(spots: [Spot], left: Tile, tile: Tile) -> Bool {
  every spot: Spot {
    spots.count_of(spot) + Int(has(left, flipped(spot))) == Int(has(tile, flipped(spot)))
  }
}

proof fn one_more_spot(spots: [Spot], left: Tile, tile: Tile, word: Int) {
  require is_partly_packed(spots, left, tile), 0 <= word < tile_words, left[word] != 0
  claim is_partly_packed(
    spots + [Spot(u16(64 * masks.first_set_bit(left[word]) + word))],
    without_first_bit(left, word),
    tile,
  )
}

spec fn without_first_bit(tile: Tile, word: Int) -> Tile {
  require 0 <= word < tile_words

  var rest = tile
  rest[word] = masks.clear_first_set_bit(tile[word])
  rest
}

// The words are the rows, with their squares of this side moved across the diagonal.
spec fn is_turned(words: [u64], rows: [u64], side: Int) -> Bool {
  require side is 1 | 2 | 4 | 8 | 16 | 32 | 64

  words.size == tile_bits and rows.size == tile_bits and every at in 0..tile_bits {
    every bit in 0..64 {
      has_bit(words[at], bit)
        == has_bit(rows[64 * mixed(bit, at / 64, side) + at % 64], mixed(at / 64, bit, side))
    }
  }
}

// The row or column that's in the same square as `outer`, and as far into it as `inner` is in its.
spec fn mixed(outer: Int, inner: Int, side: Int) -> Int {
  require 0 <= outer < 64, 0 <= inner < 64, side is 1 | 2 | 4 | 8 | 16 | 32 | 64
  claim 0 <= result < 64

  outer / side * side + inner % side
}

spec fn swapped_word(words: [u64], at: Int, side: Side) -> u64 {
  require words.size == tile_bits, 0 <= at < tile_bits, side is 1 | 2 | 4 | 8 | 16 | 32

  if at / 64 / side % 2 == 0 {
    words[at] ^ (corner_differences(words[at], words[at + 64 * side], side) <<% side)
  } else {
    words[at] ^ corner_differences(words[at - 64 * side], words[at], side)
  }
}

proof fn corners_change_places(top: u64, bottom: u64, side: Side, bit: Int) {
  require side is 1 | 2 | 4 | 8 | 16 | 32, 0 <= bit < 64

  odd = corner_differences(top, bottom, side)
  claim has_bit(top ^ (odd <<% side), bit)
    == if bit / side % 2 == 0 { has_bit(top, bit) } else { has_bit(bottom, bit - side) }

  claim has_bit(bottom ^ odd, bit)
    == if bit / side % 2 == 0 { has_bit(top, bit + side) } else { has_bit(bottom, bit) }
}

proof fn one_more_turn(words: [u64], before: [u64], rows: [u64], side: Side) {
  require side is 1 | 2 | 4 | 8 | 16 | 32,
    is_turned(before, rows, 2 * side),
    words.size == tile_bits
  require every at in 0..tile_bits { words[at] == swapped_word(before, at, side) }
  claim is_turned(words, rows, side)

  prove every at in 0..tile_bits {
    every bit in 0..64 {
      has_bit(words[at], bit)
        == has_bit(rows[64 * mixed(bit, at / 64, side) + at % 64], mixed(at / 64, bit, side))
    }
  } by {
    bit_turns(before, rows, side, at, bit)
  }
}

proof fn bit_turns(before: [u64], rows: [u64], side: Side, at: Int, bit: Int) {
  require side is 1 | 2 | 4 | 8 | 16 | 32, is_turned(before, rows, 2 * side)
  require 0 <= at < tile_bits, 0 <= bit < 64
  claim has_bit(swapped_word(before, at, side), bit)
    == has_bit(rows[64 * mixed(bit, at / 64, side) + at % 64], mixed(at / 64, bit, side))

  top = if at / 64 / side % 2 == 0 { at } else { at - 64 * side }
  corners_change_places(before[top], before[top + 64 * side], side, bit)
}

proof fn spots_count_as_offsets(all: Transposed, spots: [Spot], tile: Tile, number: Int, end: Int) {
  require is_packed(spots, tile), 0 <= end <= tile_bits
  decreases end
  claim spots.count(spot => flipped(spot) < end and has_bit(all.words[spot], number))
    == range_list(0, end).count(offset => has(tile, offset) and all.has(number, offset))

  if end > 0 {
    spots_count_as_offsets(all, spots, tile, number, end - 1)
    one_more_offset(all, spots, number, Spot(u16(flipped(end - 1))), end - 1)
  }
}

proof fn one_more_offset(all: Transposed, spots: [Spot], number: Int, next: Spot, end: Int) {
  require end == flipped(next)
  claim spots.count(spot => flipped(spot) < end + 1 and has_bit(all.words[spot], number))
    == spots.count(spot => flipped(spot) < end and has_bit(all.words[spot], number))
      + if has_bit(all.words[next], number) { spots.count_of(next) } else { 0 }

  if spots.size > 0 {
    one_more_offset(all, spots[..spots.size - 1], number, next, end)
  }
}

proof fn same_spots_are_equal(a: Tile, b: Tile) {
  require every spot: Spot { has(a, flipped(spot)) == has(b, flipped(spot)) }
  claim a == b

  prove every word in 0..tile_words { a[word] == b[word] } by {
    prove every bit in 0..64 { has_bit(a[word], bit) == has_bit(b[word], bit) } by {
      spot = Spot(u16(64 * bit + word))
      prove has(a, flipped(spot)) == has(b, flipped(spot))
    }

    same_bits_are_equal(a[word], b[word])
  }
}

proof fn same_bits_are_equal(a: u64, b: u64) {
  require every bit in 0..64 { has_bit(a, bit) == has_bit(b, bit) }
  claim a == b
}

// What a tile shares with the whole, it shares with either the part or the rest.
pub proof fn rest_shares_the_rest(whole: Tile, part: Tile, rest: Tile, other: Tile) {
  require every offset in 0..tile_bits {
    Int(has(whole, offset)) == Int(has(part, offset)) + Int(has(rest, offset))
  }

  claim common(rest, other) == common(whole, other) - common(part, other)
}
