// Finds the words of a line, 64 bytes at a time.
import masks

const block_bytes = 64

// Writes each word's start and then its end to the front of `edges`, which it lengthens if need be.
// Returns how many edges there are.
pub simd fn find_edges(line: [u8], edit edges: List<Size>) -> Size {
  var count: Size = 0, carry: u64 = 0

  // The last block is padded with at least one blank, which ends the last word.
  for start in 0..=line.size by block_bytes {
    var block = [u8(' '); block_bytes]
    if start + block_bytes <= line.size {
      for k in 0..block_bytes { block[k] = line[start + k] }
    } else {
      block[..line.size - start].copy_from(line[start..])
    }

    in_word = ~masks.bitmask_x64(k => (block[k] == ' ') | (block[k] == '\t') | (block[k] == '\r'))
    changes = in_word ^ ((in_word <<% 1) | carry)
    carry = in_word >> 63

    if edges.size < count + block_bytes { edges.grow_to(count + block_bytes, 0) }
    write_positions(changes, start, edit edges[count..count + block_bytes])
    count += changes.count_ones()
  }

  count
}

// Writes 16 positions at a time, since a branch for each would often be mispredicted. Any that are
// past the number of bits mean nothing.
inline fn write_positions(bits: u64, start: Size, edit out: [Size]) {
  require out.size == block_bytes

  var left = bits
  for first in 0..block_bytes by 16 {
    for k in 0..16 {
      out[first + k] = start + masks.first_set_bit(left)
      left = masks.clear_first_set_bit(left)
    }

    if left == 0 { return }
  }
}
