// Why the ranges of some sets add up to the rows that are in them all.
part of cube

pub spec fn CategorySet.has(self, category: Int) -> Bool {
  category >= 0 and has_bit(@words.get(category / 64) else 0, category % 64)
}

pub spec fn CategorySet.has_row(self, row: [Int]) -> Bool { @has(category_in(row, @position)) }

// Whether the row is in each of the sets that `order` picks.
spec fn is_in_picked(row: [Int], sets: [CategorySet], order: [Size]) -> Bool {
  every number in order { sets.get(number) is some(set) and set.has_row(row) }
}

spec fn Picked.positions(self) -> [Size] {
  @order.map(number => @sets.get(number)?.position else 0)
}

// Whether the cube can count these sets, and has a range for each from number `count` on.
spec fn Picked.is_sound(self, ranges: [Range], count: Int) -> Bool {
  @cube.can_count(@words, @columns, @rows, @positions())
    and 0 <= count <= ranges.size == @order.size
    and every at in count..ranges.size {
      @cube.is_range(ranges[at]) and ranges[at].position == @positions()[at]
    }
}

// The rows that are in the first `count` sets, and in the later ones' ranges.
spec fn Picked.direct(self, ranges: [Range], count: Size) -> Int {
  @rows.count(row => @is_counted(row, ranges, count))
}

spec fn Picked.is_counted(self, row: [Int], ranges: [Range], count: Size) -> Bool {
  is_in_picked(row, @sets, @order.first_items(count))
    and is_within(row, ranges[min(count, ranges.size)..])
}

// The same, for those whose category at `position` is before `end`.
spec fn Picked.direct_before(self, ranges: [Range], count: Size, position: Int, end: Int) -> Int {
  @rows.count(row => category_in(row, position) < end and @is_counted(row, ranges, count))
}

proof fn none_is_skipped(
  picked: Picked,
  ranges: [Range],
  count: Size,
  set: CategorySet,
  first: Int,
  end: Int,
) {
  require 0 < count <= picked.order.size, picked.sets.get(picked.order[count - 1]) == set
  require first <= end, every category in first..end { not set.has(category) }
  claim picked.direct_before(ranges, count, set.position, end)
    == picked.direct_before(ranges, count, set.position, first)
}

proof fn one_more_range_of_a_set(
  picked: Picked,
  ranges: [Range],
  own: [Range],
  count: Size,
  set: CategorySet,
) {
  require 0 < count <= ranges.size,
    picked.order.size == ranges.size == own.size,
    picked.sets.get(picked.order[count - 1]) == set

  spec range = own[count - 1]

  require own[count..] == ranges[count..], range.position == set.position, range.first <= range.last
  require every category in range.first..range.last + 1 { set.has(category) }

  claim picked.direct_before(ranges, count, set.position, range.last + 1)
    == picked.direct_before(ranges, count, set.position, range.first)
      + picked.direct(own, count - 1)
}

// The lowest run of ones in a word.
proof fn ones_begin_a_run(word: u64) {
  require word != 0

  spec first = word.trailing_zeros()
  spec end = first + (~(word >> first)).trailing_zeros()

  claim first < end <= 64
  claim every j in 0..64 {
    if j < end { has_bit(word, j) == (j >= first) }
  }
}

proof fn lower_bits_are_cleared(word: u64, last: Int) {
  require 0 <= last < 64
  claim every j in 0..64 {
    has_bit(word & (~u64(1) <<% last), j) == (j > last and has_bit(word, j))
  }
}
