const size = 1 << 16

fn bitmap_of(positions: [u16]) -> Bitmap {
  var bitmap = Bitmap.new()
  for position in positions.sorted() { bitmap.add(position) }
  bitmap
}

test "counts agree with the built-in Set" (
  shared: List<u16>,
  only_first: List<u16>,
  only_second: List<u16>,
  removed: List<u16>,
) {
  first = shared + only_first
  second = shared + only_second
  var mask = Mask.full(size)
  for position in removed { mask.remove(position) }

  kept = Set.of(first).difference(Set.of(removed))
  expect bitmap_of(first).count_in(mask) == kept.size
  expect bitmap_of(first).first() == first.min().map(position => Int(position))
  expect bitmap_of(first).within(mask) == bitmap_of(kept.keys())
  expect bitmap_of(second).count_in(mask.intersection(bitmap_of(first)))
    == kept.intersection(Set.of(second)).size
}

test "every bit of every page is counted once" {
  everything = bitmap_of(List.filled_by(size, position => u16(position)))
  thirds = bitmap_of(List.filled_by(size.ceil_div(3), i => u16(3 * i)))
  expect everything.count_in(Mask.full(size)) == 65_536
  expect everything.count_in(Mask.full(size).intersection(thirds)) == 21_846
}

test "a limited count is exact up to its limit, and none above it" {
  page_count = each(0, 1, 31, 32, 33, 64, 65, 128)
  bitmap = bitmap_of(List.filled_by(page_count, page => u16(page * page_bits + page)))
  expect bitmap.count_in_up_to(Mask.full(size), page_count) == page_count
  if page_count > 0 {
    expect bitmap.count_in_up_to(Mask.full(size), page_count - 1) is none
  }
}

test "empty pages take no room" { expect bitmap_of([0, 511, 65_535]).pages.size == 2 }
