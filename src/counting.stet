// Lemmas about counting the numbers in a range.

// A count grows by that of the next stretch, whose numbers `in_stretch` is given from 0.
pub proof fn extend(
  is_counted: fn(Int) -> Bool,
  start: Int,
  end: Int,
  size: Int,
  in_stretch: fn(Int) -> Bool,
) {
  require start <= end, 0 <= size
  require every at in 0..size { in_stretch(at) == is_counted(end + at) }
  decreases size
  claim range_list(start, end + size).count(is_counted)
    == range_list(start, end).count(is_counted) + range_list(0, size).count(in_stretch)

  if size > 0 { extend(is_counted, start, end, size - 1, in_stretch) }
}

// A count is the sum of those of its two parts.
pub proof fn split(
  is_counted: fn(Int) -> Bool,
  in_first: fn(Int) -> Bool,
  in_second: fn(Int) -> Bool,
  end: Int,
) {
  require 0 <= end
  require every at in 0..end {
    Int(is_counted(at)) == Int(in_first(at)) + Int(in_second(at))
  }

  decreases end
  claim range_list(0, end).count(is_counted)
    == range_list(0, end).count(in_first) + range_list(0, end).count(in_second)

  if end > 0 { split(is_counted, in_first, in_second, end - 1) }
}
