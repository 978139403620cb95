// Counts a short question about sets from the cube, without using the heap.
//
// Making sieves takes as long as several single counts. A column of the cube has few enough
// categories to have a bit for each instead.
part of cube

const set_words = max_categories / 64

// Some of the categories of one column. Its bits past the column's last category mean nothing.
pub data CategorySet { position: Size, words: [u64; set_words] }

pub const blank_set = CategorySet { position: 0, words: [0; set_words] }

// A word's bits from `first` to just before `end`. Either may lie outside the word.
pub inline fn bits_between(first: Int, end: Int) -> u64 {
  claim every j in 0..64 { has_bit(result, j) == (first <= j < end) }

  bits_before(end) & ~bits_before(first)
}

inline fn bits_before(end: Int) -> u64 {
  claim every j in 0..64 { has_bit(result, j) == (j < end) }

  if end >= 64 { u64.max_value() } else { (u64(1) << max(end, 0)) - 1 }
}

// Counts the records that are in each of up to four sets, or returns none if it can't answer. Sets
// for one column are joined in place.
pub inline fn Cube.count_sets<n>(
  self,
  words: [u64],
  edit sets: [CategorySet; n],
  columns: [Column],
  rows: ProofOnly<[[Int]]>,
) -> Int? {
  spec given = old sets

  require n <= max_depth
  claim if @stores(words, columns, rows) and fit(rows, columns) and result is some(count) {
    count == rows.count(row => every set in given { set.has_row(row) })
  }

  // A key is a position above a set's number. Moving the sets themselves would take longer.
  var keys = [u64(0); n]
  for at in 0..n {
    invariant every i in 0..at { keys[i] == 4 * sets[i].position + i }

    keys[at] = 4 * u64(sets[at].position) + u64(at)
  }

  sort_keys(edit keys)
  prove every key in keys { key % 4 < n and given[key % 4].position == key / 4 }

  var order = [Size(0); n], size = 0
  for done, key in keys {
    invariant 0 <= size <= done and (size == 0) == (done == 0)
    invariant every i in 0..n { sets[i].position == given[i].position }
    invariant every i in 0..size {
      order[i] < n and sets[order[i]].position <= keys[done - 1] / 4
    }

    invariant every j in 0..size {
      every i in 0..j { sets[order[i]].position < sets[order[j]].position }
    }

    invariant every row in rows {
      (every i in 0..n {
        if sets[i].has_row(row) { given[i].has_row(row) }
      })
        and (if every set in given { set.has_row(row) } {
          every i in 0..n { sets[i].has_row(row) }
        })
        and if is_in_picked(row, sets, order[..size]) {
          every i in 0..done { given[keys[i] % 4].has_row(row) }
        }
    }

    own = Int(key % 4)
    if size > 0 and sets[order[size - 1]].position == sets[own].position {
      sets[order[size - 1]] = sets[order[size - 1]].shared_with(sets[own])
    } else {
      order[size] = own
      size += 1
    }
  }

  if not @can_answer(words, size, at => sets[order[at]].position) { return none }

  picked = Picked { cube: self, words, sets, order: order[..size], columns, rows }
  prove picked.positions() == List.filled_by(size, at => sets[order[at]].position)
  prove every i in 0..n { keys.has(4 * u64(given[i].position) + u64(i)) }
  prove every row in rows {
    is_in_picked(row, sets, order[..size]) == every set in given { set.has_row(row) }
  }

  picked.count()
}

inline fn CategorySet.shared_with(self, other: CategorySet) -> CategorySet {
  claim result.position == @position and every category in 0..max_categories {
    result.has(category) == (@has(category) and other.has(category))
  }

  var words = @words
  for at in 0..set_words { words[at] &= other.words[at] }
  CategorySet { position: @position, words }
}

// The sets that `order` picks, whose positions rise.
type Picked {
  cube: read Cube,
  words: [u64],
  sets: [CategorySet],
  order: [Size],
  columns: [Column],
  rows: ProofOnly<[[Int]]>,
}

// Adds up the counts for each combination of the sets' ranges. There's a loop for each set, since a
// recursion would be slower.
inline fn Picked.count(self) -> Int {
  claim if @cube.can_count(@words, @columns, @rows, @positions()) {
    result == @rows.count(row => is_in_picked(row, @sets, @order))
  }

  match @order.size {
    1 => @over_one([blank_range; 1])
    2 => @over_two([blank_range; 2])
    3 => @over_three([blank_range; 3])
    4 => @sum_over<4, 4>([blank_range; 4], (picked, own) => picked.over_three(own))
    else => panic("a cube is asked about one to four columns")
  }
}

inline fn Picked.over_three<n>(self, ranges: [Range; n]) -> Int {
  claim if @is_sound(ranges, 3) { result == @direct(ranges, 3) }

  @sum_over<n, 3>(ranges, (picked, own) => picked.over_two(own))
}

inline fn Picked.over_two<n>(self, ranges: [Range; n]) -> Int {
  claim if @is_sound(ranges, 2) { result == @direct(ranges, 2) }

  @sum_over<n, 2>(ranges, (picked, own) => picked.over_one(own))
}

inline fn Picked.over_one<n>(self, ranges: [Range; n]) -> Int {
  claim if @is_sound(ranges, 1) { result == @direct(ranges, 1) }

  @sum_over<n, 1>(ranges, (picked, own) => picked.within(own))
}

inline fn Picked.within<n>(self, ranges: [Range; n]) -> Int {
  claim if @is_sound(ranges, 0) { result == @direct(ranges, 0) }

  proof if @is_sound(ranges, 0) {
    prove ranges.map(range => range.position) == @positions()
    counts_ranges_directly(@cube, @words, @columns, @rows, ranges)
    prove List.filled_by(n, at => ranges[at]) == ranges[..]
  }

  @cube.count_in(@words, n, at => ranges[at])
}

// Counts the records that are in the first `count` sets, and in the later ones' ranges, given how
// to do that for one set fewer.
inline fn Picked.sum_over<n, count>(
  self,
  ranges: [Range; n],
  finish: fn(Picked, [Range; n]) -> Int,
) -> Int {
  spec is_sound = @is_sound(ranges, count)

  claim if is_sound { result == @direct(ranges, count) }

  set = @sets[@order[count - 1]]
  column = @cube.columns[set.position]
  proof if is_sound {
    covered_columns_are_in_the_cube(@cube, @words, @columns, @rows, @positions())
    prove @positions()[count - 1] == set.position
    prove every row in @rows { 0 <= category_in(row, set.position) <= column.rank_count }
  }

  var total = 0
  for word in 0..(Int(column.rank_count) >> 6) + 1 {
    invariant if is_sound {
      total == @direct_before(ranges, count, set.position, 64 * word)
    }

    var left = set.words[word] & bits_before(Int(column.rank_count) + 1 - 64 * word)
    spec var done = 64 * word
    while left != 0 {
      invariant 64 * word <= done <= min(64 * word + 64, column.rank_count + 1)
        and every j in 0..64 {
          has_bit(left, j)
            == (done <= 64 * word + j <= column.rank_count and has_bit(set.words[word], j))
        }

      invariant if is_sound { total == @direct_before(ranges, count, set.position, done) }
      decreases 64 * word + 64 - done

      skipped = left.trailing_zeros()
      first = 64 * word + skipped
      proof ones_begin_a_run(left)
      last = column.last_in_range(first, first + (~(left >> skipped)).trailing_zeros())
      var own = ranges
      own[count - 1] = Range { position: set.position, first, last }
      prove has_bit(left, last - 64 * word) and last <= column.rank_count
      proof if is_sound {
        none_is_skipped(self, ranges, count, set, done, first)
        one_more_range_of_a_set(self, ranges, own, count, set)
      }

      total += finish(self, own)
      proof lower_bits_are_cleared(left, last - 64 * word)
      left &= ~u64(1) <<% (last - 64 * word)
      spec done = last + 1
    }

    proof if is_sound {
      spec end = min(64 * word + 64, column.rank_count + 1)
      none_is_skipped(self, ranges, count, set, done, end)
    }
  }

  total
}
