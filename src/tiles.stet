// Pieces of a bitmap, and the vector code that counts them.
part proofs/tiles

import masks
import ./counting

// A page is the size of a cache line, and of an AVX-512 vector.
const page_words = 8
pub const page_bits = 64 * page_words

// A tile is long enough that adding up a vector's lanes is a small part of counting it, and short
// enough that 64 of them stay in the nearest cache.
pub const pages_per_tile = 8
pub const tile_words = pages_per_tile * page_words
pub const tile_bits = 64 * tile_words

pub type Tile = [u64; tile_words]
pub const empty_tile: Tile = [0; tile_words]

// An offset is a playthrough's position within a tile.
pub spec fn has(tile: Tile, offset: Int) -> Bool {
  0 <= offset < tile_bits and has_bit(tile[offset / 64], offset % 64)
}

pub inline fn is_set(tile: Tile, offset: Size) -> Bool {
  claim result == has(tile, offset)

  ((tile[offset / 64] >> (offset % 64)) & 1) != 0
}

pub spec fn size(tile: Tile) -> Int { range_list(0, tile_bits).count(offset => has(tile, offset)) }

pub spec fn common(a: Tile, b: Tile) -> Int {
  claim 0 <= result <= tile_bits

  range_list(0, tile_bits).count(offset => has(a, offset) and has(b, offset))
}

// Returns a tile that has just the offsets below `end`.
pub inline fn with_first(end: Size) -> Tile {
  claim every offset in 0..tile_bits { has(result, offset) == (offset < end) }

  var tile = empty_tile
  for k in 0..tile_words {
    bits = (end - 64 * k).clamp(0, 64)
    tile[k] = if bits == 64 { u64.max_value() } else { (u64(1) << bits) - 1 }
  }

  tile
}

// Returns a tile of the offsets below `end` that this one lacks.
pub inline fn lacking(tile: Tile, end: Size) -> Tile {
  claim every offset in 0..tile_bits {
    has(result, offset) == (offset < end and not has(tile, offset))
  }

  var others = with_first(end)
  remove(edit others, tile)
  others
}

pub inline fn count(tile: Tile) -> Size {
  claim result == size(tile)

  count_common(tile, tile)
}

// With AVX-512, a page takes one AND and one bit count. The sums are at most tile_bits.
pub inline fn count_common(a: Tile, b: Tile) -> Size {
  claim result == common(a, b)

  var sums = [u64(0); 8], total: u64 = 0
  for page in 0..pages_per_tile {
    invariant every lane in 0..8 { sums[lane] <= 64 * page }
    invariant sums.sum() == common_bits(a, b, page * page_words)

    for k in 0..8 {
      invariant sums.sum() == common_bits(a, b, page * page_words + k)

      at = page * page_words + k
      proof one_more_word(a, b, at)
      sums[k] +%= u64.wrap((a[at] & b[at]).count_ones())
    }
  }

  for k in 0..8 {
    invariant total == sums[..k].sum() and total <= page_bits * k

    total +%= sums[k]
  }

  Int(u16.wrap(total))
}

pub inline fn are_equal(a: Tile, b: Tile) -> Bool {
  claim result == (a == b)

  var odd: u64 = 0
  for k in 0..tile_words { odd |= a[k] ^ b[k] }

  odd == 0
}

pub inline fn add(edit tile: Tile, more: Tile) {
  claim every offset: Int {
    has(tile, offset) == (has(old tile, offset) or has(more, offset))
  }

  for k in 0..tile_words { tile[k] |= more[k] }
}

pub inline fn keep(edit tile: Tile, wanted: Tile) {
  claim every offset: Int {
    has(tile, offset) == (has(old tile, offset) and has(wanted, offset))
  }

  for k in 0..tile_words { tile[k] &= wanted[k] }
}

pub inline fn remove(edit tile: Tile, unwanted: Tile) {
  claim every offset: Int {
    has(tile, offset) == (has(old tile, offset) and not has(unwanted, offset))
  }

  for k in 0..tile_words { tile[k] &= ~unwanted[k] }
}

pub inline fn toggle(edit tile: Tile, other: Tile) {
  claim every offset: Int {
    has(tile, offset) == (has(old tile, offset) != has(other, offset))
  }

  for k in 0..tile_words { tile[k] ^= other[k] }
}

pub inline fn hash(tile: Tile) -> u64 {
  var sums = [u64(0); 8], total: u64 = 0
  for page in 0..pages_per_tile {
    for k in 0..8 {
      word = tile[page * page_words + k]
      sums[k] +%= (word ^ (word >> 32)) *% multipliers[8 * page + k]
    }
  }

  for k in 0..8 { total +%= sums[k] }
  total
}

const multipliers: [u64; tile_words] = make_multipliers()

fn make_multipliers() -> [u64; tile_words] {
  var all = [u64(0x9e37_79b9_7f4a_7c15); tile_words]
  for k in 1..tile_words { all[k] = all[k - 1] *% 0xd6e8_feb8_6659_fd93 }
  all
}

pub inline fn each_position(tile: Tile, visit: fn(Size)) {
  var words = masks.bitmask_x64(k => tile[k] != 0)
  while words != 0 {
    word = masks.first_set_bit(words)
    var bits = tile[word]
    while bits != 0 {
      visit(64 * word + masks.first_set_bit(bits))
      bits = masks.clear_first_set_bit(bits)
    }

    words = masks.clear_first_set_bit(words)
  }
}

// A packed tile lists its bits, in no order. Each is 64 times its place in a word, plus the word's
// place in the tile, which makes it an index into a Transposed.
pub type Spot = u16 where it < tile_bits

// Turns an offset into its spot, or a spot into its offset.
pub spec fn flipped(number: Int) -> Int { 64 * (number % 64) + number / 64 }

// The spots have each of the tile's bits once, and no others.
pub spec fn is_packed(spots: [Spot], tile: Tile) -> Bool {
  every spot: Spot { spots.count_of(spot) == Int(has(tile, flipped(spot))) }
}

// Takes the lowest bit of every word at a time, which needs few branches.
pub inline fn pack(tile: Tile, edit spots: [Spot]) {
  claim is_packed(spots, tile)

  var left = [u64(0); tile_words], next: Size = 0
  for k in 0..tile_words { left[k] = tile[k] }
  loop {
    // Each of the tile's bits has been listed once, or else is still left.
    invariant next <= spots.size and is_partly_packed(spots[..next], left, tile)

    var words = masks.bitmask_x64(k => left[k] != 0)
    if words == 0 { break }

    spec var unlisted = left
    while words != 0 {
      invariant next <= spots.size and is_partly_packed(spots[..next], unlisted, tile)
      invariant every k in 0..tile_words {
        if has_bit(words, k) {
          left[k] != 0 and unlisted[k] == left[k]
        } else {
          unlisted[k] == masks.clear_first_set_bit(left[k])
        }
      }

      word = masks.first_set_bit(words)
      proof one_more_spot(spots[..next], unlisted, tile, word)
      spec unlisted[word] = masks.clear_first_set_bit(left[word])
      spots[next] = u16(tile_words * masks.first_set_bit(left[word]) + word)
      next += 1
      words = masks.clear_first_set_bit(words)
    }

    for k in 0..tile_words { left[k] = masks.clear_first_set_bit(left[k]) }
    prove left == unlisted
  }

  if next != spots.size { panic("there's a spot for each bit") }
}

pub inline fn unpack(spots: [Spot], edit tile: Tile) {
  claim every packed: Tile {
    if is_packed(spots, packed) { tile == packed }
  }

  for k in 0..tile_words { tile[k] = 0 }
  for index, spot in spots {
    invariant every other: Spot { has(tile, flipped(other)) == spots[..index].has(other) }

    (word, bit) = (Int(spot % tile_words), Int(spot / tile_words))
    tile[word] |= u64(1) << bit
  }

  prove every packed: Tile {
    if is_packed(spots, packed) { tile == packed }
  } by {
    same_spots_are_equal(tile, packed)
  }
}

// Up to 64 tiles, with a word for each spot, in which bit n says whether tile n has it.
pub type Transposed { words: List<u64> } where words.size == tile_bits
pub const most_transposed = 64

pub fn Transposed.new() -> Transposed { Transposed { words: List.filled(tile_bits, 0) } }

pub spec fn Transposed.has(self, number: Int, offset: Int) -> Bool {
  0 <= offset < tile_bits and has_bit(@words[flipped(offset)], number)
}

pub spec fn Transposed.holds(self, all: [Tile]) -> Bool {
  all.size <= most_transposed and every number, tile in all {
    every offset in 0..tile_bits { @has(number, offset) == has(tile, offset) }
  }
}

// Treats the same word of each tile as a square of bits, and swaps ever smaller corners of those.
pub simd fn Transposed.fill(edit self, all: [Tile]) {
  require all.size <= most_transposed

  claim @holds(all)

  for number, tile in all {
    invariant every at in 0..number * tile_words { @words[at] == all[at / 64][at % 64] }

    edit row = @words[number * tile_words..][..tile_words]
    for k in 0..tile_words { row[k] = tile[k] }
  }

  @words[all.size * tile_words..].fill(0)
  spec rows = @words
  swap_corners<32>(edit @words, proof_only(rows))
  swap_corners<16>(edit @words, proof_only(rows))
  swap_corners<8>(edit @words, proof_only(rows))
  swap_corners<4>(edit @words, proof_only(rows))
  swap_corners<2>(edit @words, proof_only(rows))
  swap_corners<1>(edit @words, proof_only(rows))
}

// In each square of twice this side, swaps the two corners that are off its diagonal.
inline fn swap_corners<side>(edit words: [u64], rows: ProofOnly<List<u64>>) {
  proved require is_turned(words, rows, 2 * side)
  claim is_turned(words, rows, side)

  spec before = words
  for start in 0..tile_bits by 2 * side * tile_words {
    invariant every at in 0..tile_bits {
      words[at] == if at < start { swapped_word(before, at, side) } else { before[at] }
    }

    words[start..start + 2 * side * tile_words].edit_split(
      side * tile_words,
      (edit top, edit bottom) => swap_rows<side>(edit top, edit bottom),
    )
  }

  proof one_more_turn(words, before, rows, side)
}

inline fn swap_rows<side>(edit top: [u64], edit bottom: [u64]) {
  require top.size == side * tile_words, bottom.size == top.size

  claim every k in 0..top.size {
    odd = corner_differences(old top[k], old bottom[k], side)
    top[k] == (old top[k]) ^ (odd <<% side) and bottom[k] == (old bottom[k]) ^ odd
  }

  for k in 0..side * tile_words {
    odd = corner_differences(top[k], bottom[k], side)
    top[k] ^= odd <<% side
    bottom[k] ^= odd
  }
}

// The divisor leaves a mask of the low half of every 2 * side bits.
inline fn corner_differences(top: u64, bottom: u64, side: Side) -> u64 {
  ((top >> side) ^ bottom) & (u64.max_value() / ((u64(1) << side) + 1))
}

type Side = Int where 1 <= it <= 32

// Returns how many of the spots each tile has.
pub inline fn Transposed.count(self, spots: [Spot]) -> [u8; most_transposed] {
  require spots.size <= u8.max_value()

  claim every tile: Tile {
    if is_packed(spots, tile) {
      every number, found in result {
        found
          == range_list(0, tile_bits).count(offset => has(tile, offset) and @has(number, offset))
      }
    }
  }

  var counts = [u8(0); most_transposed]
  for index, spot in spots {
    invariant every number, found in counts {
      found <= index and found == spots[..index].count(done => has_bit(@words[done], number))
    }

    holders = @words[spot]
    for k in 0..most_transposed {
      counts[k] +%= if ((holders >> k) & 1) != 0 { 1 } else { 0 }
    }
  }

  prove every tile: Tile {
    every number in 0..most_transposed {
      if is_packed(spots, tile) {
        counts[number]
          == range_list(0, tile_bits).count(offset => has(tile, offset) and @has(number, offset))
      }
    }
  } by {
    spots_count_as_offsets(self, spots, tile, number, tile_bits)
  }

  counts
}
