import ./samples { one_shard_archive, sieve_of }

test "the rows that are left are found in every block" {
  size = each(1, tile_bits, 2 * tile_bits + 1)
  lines = ["r +x !bug", "r !bug +x", "r @y !bug", "r @a !bug", "r +x @y !bug"]
  archive = one_shard_archive(List.filled_by(size, line => lines[line % 5]).join("\n"))
  sides = sieve_of(archive, ["+x", "@y"]).sides(archive.bugs[0])
  expect sides.failing.map(row => Int(row.index))
    == List.filled_by(size, line => line).filter(line => line % 5 is 1 | 3)
}
