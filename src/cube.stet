// The counts for every combination of up to four columns, which most questions can be answered from
// without a walk. They're the top of the tree, flattened so that a count's place can be computed.
//
// Each column's commonest category is left out here too. The others are ranked, and an entry counts
// the records that have a rank or a lower one in each of its columns. So a category's count is the
// difference of two entries. For the commonest, the larger of those is the entry without the
// column.
//
// Level k has the entries for k columns, ordered by the last of those. A column's part of it has,
// for each entry of level k - 1 that only has earlier columns, one entry for each of its ranks.
part cube_sets
part cube_sift
part cube_tally
part proofs/cube
part proofs/cube_sets
part proofs/cube_sift
part proofs/cube_tally

import ./categories { Category }
import ./conditions { are_in_order, sort_keys }
import ./direct { category_in, direct_count, fit, passes }
import ./layout { Column }
import ./proofs/division { divides_as, divides_twice }
import ./scan { Filter }
import ./sheet { Sheet, Target }
import ./sieve { Run, Sieve, are_for, end_of, lands, last_sieve_moves, runs_give_their_offsets }

pub const max_depth = 4

// A level with more would take longer to count than a few million questions take without it.
pub const max_entries = 1 << 24

// A column with more would mostly have empty entries.
pub const max_categories = 512

pub type Depth = Int where 0 <= it <= max_depth
pub type EntryCount = u32 where it <= max_entries
pub type Width = u8 where it <= 32
pub type Rank = u16 where it < max_categories

// The commonest category's rank is `rank_count`. `firsts[k]` is where its part of level k + 1
// starts.
pub data CubeColumn { commonest: Rank, rank_count: Rank, firsts: [EntryCount; max_depth] }

pub const bytes_per_column = 20

// The ranks begin after the commonest category, and go round.
pub spec fn CubeColumn.rank(self, category: Int) -> Int {
  category - @commonest - 1 + if category > @commonest { 0 } else { @rank_count + 1 }
}

pub inline fn CubeColumn.rank_of(self, category: Category) -> Int {
  claim result == @rank(category)

  rank = category - Int(@commonest) - 1
  rank + ((rank >> 63) & (Int(@rank_count) + 1))
}

pub inline fn CubeColumn.category_of(self, rank: Int) -> Int {
  claim if 0 <= rank <= @rank_count and @commonest <= @rank_count {
    0 <= result <= @rank_count and @rank(result) == rank
  }

  category = rank + Int(@commonest) + 1
  if category > @rank_count { category - Int(@rank_count) - 1 } else { category }
}

// A level has the combinations of the first `column_count` columns. Its entries take `width` bits.
pub data Level { column_count: Size, first_bit: Size, width: Width }

// Its entries are the first `word_count` words of a tree's array, and at least two more follow.
pub data Cube { columns: List<CubeColumn>, levels: [Level; max_depth + 1], word_count: Size }

pub fn Cube.bytes(self) -> Int { 8 * @word_count + bytes_per_column * @columns.size }

// Whether it has a combination of `depth` columns, given the position of the last.
pub inline fn Cube.has(self, depth: Size, last_position: Size) -> Bool {
  depth <= max_depth and last_position < @levels[depth].column_count
}

// Whether every entry is the count that it should be, for these rows.
pub spec fn Cube.stores(self, words: [u64], columns: [Column], rows: [[Int]]) -> Bool {
  @suits(columns) and (@columns.is_empty() or @has_entries(words, 0, 0, rows, 0))
}

pub spec fn Cube.suits(self, columns: [Column]) -> Bool {
  @levels[0].column_count == 0
    and @levels[1].column_count == @columns.size <= columns.size
    and (every depth in 1..max_depth {
      @levels[depth + 1].column_count <= @levels[depth].column_count
    })
    and every position, column in @columns {
      column.commonest <= column.rank_count
        and column.rank_count + 1 == columns[position].category_count
    }
}

// Whether an entry counts these rows, and so do those that add columns from `first` on to it.
spec fn Cube.has_entries(
  self,
  words: [u64],
  depth: Int,
  index: Int,
  rows: [[Int]],
  first: Int,
) -> Bool {
  decreases max_depth - depth

  if @entry_at(words, depth, index) != rows.size { return false }
  if depth < 0 or depth >= max_depth { return true }

  every position, column in @columns {
    if first <= position < @levels[depth + 1].column_count {
      every rank in 0..Int(column.rank_count) {
        @has_entries(
          words,
          depth + 1,
          column.index_after(depth, index, rank),
          column.up_to(rows, position, rank),
          position + 1,
        )
      }
    }
  }
}

// The rows that have this rank or a lower one.
spec fn CubeColumn.up_to(self, rows: [[Int]], position: Int, rank: Int) -> [[Int]] {
  rows.filter(row => @rank(category_in(row, position)) <= rank)
}

spec fn CubeColumn.index_after(self, depth: Int, index: Int, rank: Int) -> Int {
  (@firsts.get(depth) else 0) + index * @rank_count + rank
}

spec fn Cube.entry_at(self, words: [u64], depth: Int, index: Int) -> Int {
  level = @levels.get(depth) else return 0
  number_at(words, level.first_bit + index * level.width, level.width)
}

// The number in `width` bits of the words, from this one on.
spec fn number_at(words: [u64], bit: Int, width: Width) -> Int {
  claim result >= 0 and if width == 0 { result == 0 }

  (low, high) = (words.get(bit >> 6) else 0, words.get((bit >> 6) + 1) else 0)
  ((low >> (bit & 63)) | ((high <<% 1) <<% (63 - (bit & 63)))) & ((u64(1) <<% width) -% 1)
}

data Place { depth: Int, index: Int }

const no_columns = Place { depth: 0, index: 0 }

inline fn Cube.bit_of(self, place: Place) -> Int {
  level = @levels[place.depth]
  level.first_bit + place.index * Int(level.width)
}

inline fn bits_at(words: [u64], bit: Int, width: Width) -> Int {
  claim result == number_at(words, bit, width)

  pair = words[bit >> 6..][..2]
  bits = (pair[0] >> (bit & 63)) | ((pair[1] <<% 1) <<% (63 - (bit & 63)))
  Int(bits & ((u64(1) << width) - 1))
}

inline fn Cube.entry(self, words: [u64], place: Place) -> Int {
  claim result == @entry_at(words, place.depth, place.index)

  bits_at(words, @bit_of(place), @levels[place.depth].width)
}

// The entry that adds this column, with one of its stored ranks, to another entry's columns.
inline fn CubeColumn.place_after(self, place: Place, rank: Int) -> Place {
  Place {
    depth: place.depth + 1,
    index: Int(@firsts[place.depth]) + place.index * Int(@rank_count) + rank,
  }
}

// The categories from `first` to `last` of one column. Only the last may be its commonest, so their
// ranks are neighbors too.
pub data Range { position: Size, first: Category, last: Category }

pub const blank_range = Range { position: 0, first: 0, last: 0 }

// The last category of the longest range that begins at `first` and stops before `end`.
inline fn CubeColumn.last_in_range(self, first: Int, end: Int) -> Int {
  if first <= @commonest < end { @commonest } else { end - 1 }
}

pub inline fn range_for(filter: Filter) -> Range {
  Range { position: filter.position, first: filter.category, last: filter.category }
}

// Counts the records in a range, given how to finish a count from a place that includes it.
// The kind of rank is hard for a processor to guess, so it's applied by masks instead of branches.
inline fn Cube.difference(self, range: Range, place: Place, finish: fn(Place) -> Int) -> Int {
  column = @columns[range.position]
  (low, high) = (column.rank_of(range.first), column.rank_of(range.last))
  (is_stored, has_lower) = (-Int(high < column.rank_count), -Int(low > 0))
  index = column.place_after(place, high).index
  upper = Place {
    depth: place.depth - is_stored,
    index: place.index + ((index - place.index) & is_stored),
  }

  lower = Place {
    depth: (place.depth + 1) & has_lower,
    index: (index - (high - low) - 1) & has_lower,
  }

  finish(upper) - (finish(lower) & has_lower)
}

// Counts the records that pass the filters, whose positions rise. It has to be able to answer.
pub inline fn Cube.count(self, words: [u64], filters: [Filter]) -> Int {
  claim result == @recovered(words, 0, 0, filters)

  proof filters_are_ranges(self, words, 0, 0, filters)
  @count_in(words, filters.size, at => range_for(filters[at]))
}

// The same, for the records that are in each of `count` ranges.
inline fn Cube.count_in(self, words: [u64], count: Size, range: fn(Int) -> Range) -> Int {
  claim result == @recovered_in(words, 0, 0, List.filled_by(count, range))

  match count {
    1 => @count_one(words, range(0), no_columns)
    2 => @count_pair(words, range(0), range(1), no_columns)
    3 => @count_three(words, range(0), range(1), range(2), no_columns)
    4 => @count_four(words, range(0), range(1), range(2), range(3))
    else => panic("a cube is asked about one to four columns")
  }
}

inline fn Cube.count_four(self, words: [u64], a: Range, b: Range, c: Range, d: Range) -> Int {
  claim result == @recovered_in(words, 0, 0, [a, b, c, d])

  @difference(a, no_columns, one => @count_three(words, b, c, d, one))
}

inline fn Cube.count_three(self, words: [u64], a: Range, b: Range, c: Range, place: Place) -> Int {
  claim result == @recovered_in(words, place.depth, place.index, [a, b, c])

  @difference(a, place, one => @count_pair(words, b, c, one))
}

inline fn Cube.count_pair(self, words: [u64], a: Range, b: Range, place: Place) -> Int {
  claim result == @recovered_in(words, place.depth, place.index, [a, b])

  @difference(a, place, one => @count_one(words, b, one))
}

inline fn Cube.count_one(self, words: [u64], a: Range, place: Place) -> Int {
  claim result == @recovered_in(words, place.depth, place.index, [a])

  @difference(a, place, one => @entry(words, one))
}

// Whether it can answer a question about `count` columns, whose positions rise.
//
// It may have one level too few. The entries that it lacks read as 0, which is right if no record
// is uncommon in all but one of the columns. That's usual when few values are uncommon.
pub inline fn Cube.can_answer(
  self,
  words: [u64],
  count: Size,
  position_of: fn(Int) -> Size,
) -> Bool {
  claim if result { @covers(words, List.filled_by(count, position_of)) }

  if count == 0 or count > max_depth { return false }

  last_position = position_of(count - 1)
  if @has(count, last_position) { return true }
  if @levels[count].width > 0 or not @has(count - 1, last_position) { return false }

  var least = Int.max_value()
  for left_out in 0..count {
    var place = no_columns
    for at in 0..count {
      invariant place.depth == at - Int(at > left_out)
      invariant {
        others = List.filled_by(count, position_of).without(left_out)[..place.depth]
        place.index == @last_index(others) and @have_ranks(others)
      }

      column = @columns[position_of(at)]
      if column.rank_count == 0 { return false }
      if at == left_out { continue }
      place = column.place_after(place, Int(column.rank_count) - 1)
    }

    least = min(least, @entry(words, place))
  }

  least == 0
}
