// Pieces of a bitmap, and the vector code that counts them.
import masks

// A page is the size of a cache line, and of an AVX-512 vector.
pub const page_bytes = 64
pub const page_bits = 8 * page_bytes

// A tile is long enough that adding up a vector's lanes is a small part of counting it, and short
// enough that 64 of them stay in the nearest cache.
pub const pages_per_tile = 8
pub const tile_bytes = pages_per_tile * page_bytes
pub const tile_bits = 8 * tile_bytes
const tile_words = tile_bytes / 8

pub type Tile = [u8; tile_bytes]
pub const empty_tile: Tile = [0; tile_bytes]

pub inline fn count(tile: Tile) -> Size { count_common(tile, tile) }

// With AVX-512, a page takes one AND and one bit count. The sums are at most tile_bits.
pub inline fn count_common(a: Tile, b: Tile) -> Size {
  var sums = [u64(0); 8], total: u64 = 0
  for page in 0..pages_per_tile {
    for k in 0..8 {
      at = page * page_bytes + 8 * k
      sums[k] +%= u64.wrap((a.load_le64(at) & b.load_le64(at)).count_ones())
    }
  }

  for k in 0..8 { total +%= sums[k] }
  Int(u16.wrap(total))
}

pub inline fn are_equal(a: Tile, b: Tile) -> Bool {
  var odd: u64 = 0
  for k in 0..tile_words { odd |= a.load_le64(8 * k) ^ b.load_le64(8 * k) }
  odd == 0
}

pub inline fn remove(edit tile: Tile, unwanted: Tile) {
  for k in 0..tile_bytes { tile[k] &= ~unwanted[k] }
}

pub inline fn hash(tile: Tile) -> u64 {
  var sums = [u64(0); 8], total: u64 = 0
  for page in 0..pages_per_tile {
    for k in 0..8 {
      word = tile.load_le64(page * page_bytes + 8 * k)
      sums[k] +%= (word ^ (word >> 32)) *% multipliers[8 * page + k]
    }
  }

  for k in 0..8 { total +%= sums[k] }
  total
}

const multipliers: [u64; tile_words] = make_multipliers()

fn make_multipliers() -> [u64; tile_words] {
  var all = [u64(0x9e37_79b9_7f4a_7c15); tile_words]
  for k in 1..tile_words { all[k] = all[k - 1] *% 0xd6e8_feb8_6659_fd93 }
  all
}

pub inline fn each_position(tile: Tile, visit: fn(Size)) {
  var words = masks.bitmask_x64(k => tile.load_le64(8 * k) != 0)
  while words != 0 {
    word = masks.first_set_bit(words)
    var bits = tile.load_le64(8 * word)
    while bits != 0 {
      visit(64 * word + masks.first_set_bit(bits))
      bits = masks.clear_first_set_bit(bits)
    }

    words = masks.clear_first_set_bit(words)
  }
}

// A packed tile has a bit for each of its bytes that isn't 0, and then just those bytes.
const header_bytes = tile_bytes / 8

pub inline fn packed_size(tile: Tile) -> Size {
  var size = header_bytes
  for page in 0..pages_per_tile { size += present_in(tile, page).count_ones() }
  size
}

inline fn present_in(tile: Tile, page: Int) -> u64 {
  masks.bitmask_x64(k => tile[page * page_bytes + k] != 0)
}

pub inline fn pack(tile: Tile, edit packed: [u8]) {
  var next = header_bytes
  for page in 0..pages_per_tile {
    var present = present_in(tile, page)
    packed.store_le64(8 * page, present)
    while present != 0 {
      packed[next] = tile[page * page_bytes + masks.first_set_bit(present)]
      next += 1
      present = masks.clear_first_set_bit(present)
    }
  }
}

// Other bytes may follow the packed tile.
pub inline fn unpack(packed: [u8], edit tile: Tile) {
  for k in 0..tile_bytes { tile[k] = 0 }
  var next = header_bytes
  for page in 0..pages_per_tile {
    var present = packed.load_le64(8 * page)
    while present != 0 {
      tile[page * page_bytes + masks.first_set_bit(present)] = packed[next]
      next += 1
      present = masks.clear_first_set_bit(present)
    }
  }
}
