// Counts a short question about sets from the cube, without using the heap.
//
// Making sieves takes as long as several single counts. A column of the cube has few enough
// categories to have a bit for each instead.
part of cube

const set_words = max_categories / 64

// Some of the categories of one column. Its bits past the column's last category mean nothing.
pub data CategorySet { position: Size, words: [u64; set_words] }

pub const blank_set = CategorySet { position: 0, words: [0; set_words] }

// A word's bits from `first` to just before `end`. Either may lie outside the word.
pub inline fn bits_between(first: Int, end: Int) -> u64 { bits_before(end) & ~bits_before(first) }

inline fn bits_before(end: Int) -> u64 {
  if end >= 64 { u64.max_value() } else { (u64(1) << max(end, 0)) - 1 }
}

// Counts the records that are in each of up to four sets, or returns none if it can't answer. Sets
// for one column are joined in place.
pub inline fn Cube.count_sets<n>(self, words: [u64], edit sets: [CategorySet; n]) -> Int? {
  // A key is a position above a set's number. Moving the sets themselves would take longer.
  var keys = [u64(0); n]
  for at in 0..n { keys[at] = (u64(sets[at].position) << 2) | u64(at) }
  sort_keys(edit keys)

  var order = [Size(0); n], size = 0
  for key in keys {
    own = Int(key & 3)
    if size > 0 and sets[order[size - 1]].position == sets[own].position {
      for word in 0..set_words { sets[order[size - 1]].words[word] &= sets[own].words[word] }
    } else {
      order[size] = own
      size += 1
    }
  }

  if not @can_answer(words, size, at => sets[order[at]].position) { return none }
  @count_ordered(words, sets, order[..size])
}

// The same, for the sets that `order` picks, whose positions rise. A recursion would be slower than
// these nested loops.
inline fn Cube.count_ordered(self, words: [u64], sets: [CategorySet], order: [Size]) -> Int {
  match order {
    [a] => @sum_over(sets[a], w => @count_one(words, w, no_columns))
    [a, b] => @sum_over(sets[a], w => @sum_over(sets[b], x => @count_pair(words, w, x, no_columns)))
    [a, b, c] => @sum_over(sets[a], w => {
      @sum_over(sets[b], x => @sum_over(sets[c], y => @count_three(words, w, x, y, no_columns)))
    })
    [a, b, c, d] => @sum_over(sets[a], w => {
      @sum_over(sets[b], x => {
        @sum_over(sets[c], y => @sum_over(sets[d], z => @count_four(words, w, x, y, z)))
      })
    })
    else => panic("a cube is asked about one to four columns")
  }
}

// Divides a set into ranges, and adds up their counts.
inline fn Cube.sum_over(self, set: CategorySet, count: fn(Range) -> Int) -> Int {
  column = @columns[set.position]
  var total = 0
  for word in 0..(Int(column.rank_count) >> 6) + 1 {
    var left = set.words[word] & bits_before(Int(column.rank_count) + 1 - 64 * word)
    while left != 0 {
      decreases left

      skipped = left.trailing_zeros()
      first = 64 * word + skipped
      last = column.last_in_range(first, first + (~(left >> skipped)).trailing_zeros())
      total += count(Range { position: set.position, first, last })
      left &= ~u64(1) <<% (last & 63)
    }
  }

  total
}
