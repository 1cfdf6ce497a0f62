// A list of numbers that takes two bytes for each, unless one of them needs more.
pub type Numbers = narrow(List<u16>) | wide(List<Size>)

pub spec fn Numbers.list(self) -> [Int] {
  match self {
    :narrow(numbers) => numbers
    :wide(numbers) => numbers
  }
}

pub inline fn Numbers.of<T>(items: [T], number_of: fn(T) -> Size) -> Numbers {
  claim result.list().size == items.size
  claim every index, item in items { result.list()[index] == number_of(item) }

  var all_bits = 0
  narrow = items.map(item => {
    all_bits |= number_of(item)
    u16.wrap(number_of(item))
  })

  if all_bits <= u16.max_value() { :narrow(narrow) } else { :wide(items.map(number_of)) }
}

pub inline fn Numbers.count(self) -> Size {
  match self {
    :narrow(numbers) => numbers.size
    :wide(numbers) => numbers.size
  }
}

pub inline fn Numbers.at(self, index: Int) -> Size {
  match self {
    :narrow(numbers) => Int(numbers[index])
    :wide(numbers) => numbers[index]
  }
}

pub inline fn Numbers.prefetch(self, index: Int) {
  if self is :narrow(numbers) { numbers.prefetch(index) }
}

test "numbers come back as they went in" (small: List<u16>) {
  plain = small.map(number => Int(number)) + [each(0, 65_535, 65_536, 1 << 40)]
  numbers = Numbers.of(plain, number => number)
  expect List.filled_by(numbers.count(), index => numbers.at(index)) == plain
  expect (numbers is :narrow(_)) == plain.all(number => number <= 65_535)
}
