import random
import ./blocks { fewest_unpacked }

const block_count = 4

// Event n has the positions in sets[n].
fn bitmaps_of(sets: [List<Int>]) -> Bitmaps {
  blocks = List.filled_by(block_count, block => {
    var owners = List<Owner>(), all = List.filled(sets.size, empty_tile)
    for event, positions in sets {
      for position in positions.filter(position => position / tile_bits == block) {
        all[event][position % tile_bits / 64] |= u64(1) << (position % 64)
      }

      if all[event] != empty_tile { owners.push(Owner { event: u32(event), tile: u32(event) }) }
    }

    Block.of(owners, all)
  })

  Bitmaps.of(blocks, sets.size)
}

// Each block is empty, packed or whole.
fn random_positions(edit rng: random.Rng) -> List<Int> {
  var positions = Set<Int>()
  for block in 0..block_count {
    for _ in 0..[0, 1, fewest_unpacked - 1, 2 * fewest_unpacked][rng.below(4)] {
      positions.add(block * tile_bits + rng.below(tile_bits))
    }
  }

  positions.keys().sorted()
}

// Counts the group's positions that have event 0.
fn Bitmaps.count_up_to(self, group: Group, excluded: EventId?, limit: Int) -> Int? {
  var counts: List<Count> = [Count { label: 0, group: 0, event: 0, limit }]
  @count([group], excluded, 0, 1, edit counts)
  @count([group], excluded, 1, block_count, edit counts)
  counts.first().map(count => count.found)
}

test "counts agree with the built-in Set" (seed: u32) {
  var rng = random.new(seed), visited = List<Int>()
  lists = List.filled_by(4, _ => random_positions(edit rng))
  [a, b, c, d] = lists.map(positions => Set.of(positions)) else panic("there are four")
  bitmaps = bitmaps_of(lists)

  bitmaps.each_position(0, none, position => visited.push(position))
  expect visited.take() == lists[0]
  bitmaps.each_position(0, 3, position => visited.push(position))
  expect visited == a.difference(d).keys().sorted()
  expect bitmaps.sizes == [a.size, b.size, c.size, d.size]
  expect bitmaps.count_up_to([1], none, a.size) == a.intersection(b).size
  expect bitmaps.count_up_to([0], 3, a.size) == a.difference(d).size
  expect bitmaps.count_up_to([1, 2], 3, a.size)
    == a.intersection(b).intersection(c).difference(d).size
}

test "many counts at once agree with the same counts one at a time" {
  var rng = random.new(1)
  group_count = each(40, 64, 65)
  bitmaps = bitmaps_of(List.filled_by(30, _ => random_positions(edit rng)))
  groups = List<Group>.filled_by(group_count, n => if n % 9 == 0 { [] } else { [u32(n % 30)] })
  var together = List.filled_by(30 * group_count, n => Count {
    label: u32(n),
    group: u32(n % group_count),
    event: u32(n / group_count),
    limit: if n % 8 == 0 { 30 } else { 9999 },
  })

  singly = together.flat_map(count => {
    var alone: List<Count> = [count]
    bitmaps.count(groups, 3, 0, block_count, edit alone)
    alone
  })

  bitmaps.count(groups, 3, 0, block_count, edit together)
  expect together.sorted_by(count => count.label) == singly
  expect fewest_for_transposing < singly.size < 30 * group_count
}

test "every bit of every tile is counted once" {
  size = block_count * tile_bits
  step = each(1, 3, 61)
  some_bits = List.filled_by(size.ceil_div(step), i => step * i)
  bitmaps = bitmaps_of([some_bits, List.filled_by(size, position => position)])
  expect bitmaps.count_up_to([1], none, size) == some_bits.size
}

test "a limited count is exact up to its limit, and none above it" {
  size = each(0, 1, 31, 32, 33, 64, 65, 128)
  bitmaps = bitmaps_of([List.filled_by(size, i => 127 * i)])
  expect bitmaps.count_up_to([0], none, size) == size
  if size > 0 { expect bitmaps.count_up_to([0], none, size - 1) is none }
}

test "bitmaps are equal just if their positions are" (seed: u32, flipped: u16) {
  var rng = random.new(seed)
  positions = random_positions(edit rng)
  odd = flipped % (block_count * tile_bits)
  bitmaps = bitmaps_of([positions, positions + [odd], positions])
  expect bitmaps.are_equal(0, 2) and bitmaps.fingerprint(0, none) == bitmaps.fingerprint(2, none)
  expect bitmaps.are_equal(0, 1) == positions.has(odd)
}

test "empty tiles take no room, and equal ones are kept once" {
  bitmaps = bitmaps_of([[0, 4095, 16_383], [0, 4095]])
  expect bitmaps.own.pieces.size == 3
  expect bitmaps.own.shelves.map(shelf => shelf.spots.size) == [2, 0, 0, 1]
}

test "an unset flag has just the positions that its flag lacks, up to the size" (seed: u32) {
  var rng = random.new(seed)
  size = (block_count - 1) * tile_bits + [1, 63, 64, 65, tile_bits - 1, tile_bits][rng.below(6)]
  everyone = List.filled_by(size, position => position)
  [ever, in_time] = List.filled_by(2, _ => random_positions(edit rng).filter(at => at < size))
    else panic("there are two")

  made = bitmaps_of([ever, [], [], [], [], []]).with_unset_flags(
    UnsetFlags { flags: [none, none, none, 0, 1, 2] },
    bitmaps_of([in_time, everyone, [], [], [], []]),
    size,
  )

  lacking = Set.of(everyone).difference(Set.of(in_time)).keys().sorted()
  for event, expected in [ever, [], [], lacking, [], everyone] {
    var visited = List<Int>()
    made.each_position(u32(event), none, position => visited.push(position))
    expect visited == expected
  }

  // Twins wouldn't be merged if one of them had an empty tile.
  expect made.are_equal(1, 4)
}

fn Store.bytes(self) -> Int {
  8 * @pieces.size + @shelves.sum(shelf => tile_bits / 8 * shelf.whole.size + 2 * shelf.spots.size)
}

fn Bitmaps.stored_bytes(self) -> Int {
  @own.bytes() + (@unset.map(unset => unset.set_in_time.bytes()) else 0)
}

// The events that follow the flags are their unset flags, in the same order.
fn set_and_unset_flags(ever: [List<Int>], in_time: [List<Int>], size: Size) -> Bitmaps {
  unused = List.filled(ever.size, List<Int>())
  flags = List<EventId?>.filled_by(2 * ever.size, n => if n < ever.size {
    none
  } else {
    u32(n - ever.size)
  })

  bitmaps_of(ever + unused)
    .with_unset_flags(UnsetFlags { flags }, bitmaps_of(in_time + unused), size)
}

test "leaving a rare flag unset takes a few bytes, and not a bit for every playthrough" {
  flags = List<List<Int>>.filled_by(100, n => [n, 5000 + n, 10_000 + n, 15_000 + n])
  expect set_and_unset_flags(flags, flags, block_count * tile_bits).stored_bytes() <= 100 * 100
}

// The last block may be full or not, and a flag may be set anywhere from never to always.
fn random_flags(edit rng: random.Rng, count: Size, size: Size) -> List<List<Int>> {
  List.filled_by(count, _ => {
    few = random_positions(edit rng).filter(position => position < size)
    if rng.below(4) == 0 { all_but(few, size) } else { few }
  })
}

fn all_but(positions: [Int], size: Size) -> List<Int> {
  unwanted = Set.of(positions)
  List.filled_by(size, position => position).filter(position => not unwanted.has(position))
}

fn random_size(edit rng: random.Rng) -> Size { block_count * tile_bits - [0, 1, 200][rng.below(3)] }

test "unset flags never take more room than the bitmaps that they're made from" (seed: u32) {
  var rng = random.new(seed)
  size = random_size(edit rng)
  (ever, in_time) = (random_flags(edit rng, 2, size), random_flags(edit rng, 2, size))
  expect set_and_unset_flags(ever, in_time, size).stored_bytes()
    <= bitmaps_of(ever).stored_bytes() + bitmaps_of(in_time).stored_bytes()
}

// Otherwise twins would be missed, or made up.
test "an unset flag equals another bitmap just if their positions do" (seed: u32) {
  var rng = random.new(seed)
  size = random_size(edit rng)
  [a, b] = random_flags(edit rng, 2, size) else panic("there are two")
  (not_a, not_b) = (all_but(a, size), all_but(b, size))
  made = set_and_unset_flags([not_a, b, a], [a, b, a], size)
  lists = [not_a, b, a, not_a, not_b, not_a]
  for i, first in lists {
    for j, second in lists {
      expect made.are_equal(u32(i), u32(j)) == (first == second)
      expect first != second or made.fingerprint(u32(i), none) == made.fingerprint(u32(j), none)
    }
  }
}

test "a fingerprint ignores the excluded positions, with or without unset flags" (
  seed: u32,
  has_unset_flags: Bool,
) {
  var rng = random.new(seed)
  size = random_size(edit rng)
  [a, excluded] = random_flags(edit rng, 2, size) else panic("there are two")
  lists = [a, a + excluded, excluded]
  made = if has_unset_flags {
    set_and_unset_flags(lists, [all_but(a, size), [], []], size)
  } else {
    bitmaps_of(lists)
  }

  expect made.fingerprint(0, 2) == made.fingerprint(1, 2)
  if has_unset_flags { expect made.fingerprint(0, 2) == made.fingerprint(3, 2) }
}

test "unset flags are counted as their positions would be, a few at once or many" {
  set_time_limit(120s)
  var rng = random.new(each(1, 2))
  (size, group_count) = (block_count * tile_bits - each(0, 200), each(3, 64))
  (ever, in_time) = (random_flags(edit rng, 10, size), random_flags(edit rng, 10, size))
  made = set_and_unset_flags(ever, in_time, size)
  plain = bitmaps_of(ever + in_time.map(positions => all_but(positions, size)))
  groups = List<Group>.filled_by(group_count, n => if n % 9 == 0 { [] } else { [u32(7 * n % 20)] })
  var found = List.filled_by(20 * group_count, n => Count {
    label: u32(n),
    group: u32(n % group_count),
    event: u32(n / group_count),
    limit: size,
  })

  var expected = copy found
  made.count(groups, none, 0, block_count, edit found)
  plain.count(groups, none, 0, block_count, edit expected)
  expect found == expected and made.sizes == plain.sizes
}

test "a remainder has just the positions that lack all of some events" (seed: u32) {
  var rng = random.new(seed)
  lists = List.filled_by(4, _ => random_positions(edit rng))
  events = List.filled_by(rng.below(4), _ => u32(rng.below(lists.size)))
  unwanted = Set.of(events.flat_map(event => lists[event]))
  bitmaps = bitmaps_of(lists)
  expect bitmaps.count_any(events) == unwanted.size

  made = bitmaps.without(events)
  for event, positions in lists {
    var visited = List<Int>()
    made.each_position(u32(event), none, position => visited.push(position))
    expect visited == positions.filter(position => not unwanted.has(position))
  }
}

// Otherwise they wouldn't be merged as twins.
test "bitmaps that differed only in what was taken out are equal" {
  expect bitmaps_of([[1, 5000], [1, 2], [2, 5000]]).without([2]).are_equal(0, 1)
}
