// Why the differences of a cube's entries are direct counts.
part of cube

// The count that `Cube.count` works out, starting from an entry of earlier columns.
pub spec fn Cube.recovered(self, words: [u64], depth: Int, index: Int, filters: [Filter]) -> Int {
  filter = filters.first() else return @entry_at(words, depth, index)
  column = @columns.get(filter.position) else return 0
  rank = column.rank(filter.category)
  upper = if rank < column.rank_count {
    @recovered(words, depth + 1, column.index_after(depth, index, rank), filters[1..])
  } else {
    @recovered(words, depth, index, filters[1..])
  }

  lower = if rank > 0 {
    @recovered(words, depth + 1, column.index_after(depth, index, rank - 1), filters[1..])
  } else {
    0
  }

  upper - lower
}

// The same, for ranges.
pub spec fn Cube.recovered_in(self, words: [u64], depth: Int, index: Int, ranges: [Range]) -> Int {
  range = ranges.first() else return @entry_at(words, depth, index)
  column = @columns.get(range.position) else return 0
  (low, high) = (column.rank(range.first), column.rank(range.last))
  upper = if high < column.rank_count {
    @recovered_in(words, depth + 1, column.index_after(depth, index, high), ranges[1..])
  } else {
    @recovered_in(words, depth, index, ranges[1..])
  }

  lower = if low > 0 {
    @recovered_in(words, depth + 1, column.index_after(depth, index, low - 1), ranges[1..])
  } else {
    0
  }

  upper - lower
}

proof fn filters_are_ranges(cube: Cube, words: [u64], depth: Int, index: Int, filters: [Filter]) {
  claim cube.recovered(words, depth, index, filters)
    == cube.recovered_in(words, depth, index, filters.map(filter => range_for(filter)))
  decreases filters.size

  if filters.first() is some(filter) and cube.columns.get(filter.position) is some(column) {
    rank = column.rank(filter.category)
    filters_are_ranges(cube, words, depth, index, filters[1..])
    filters_are_ranges(cube, words, depth + 1, column.index_after(depth, index, rank), filters[1..])
    filters_are_ranges(
      cube,
      words,
      depth + 1,
      column.index_after(depth, index, rank - 1),
      filters[1..],
    )
  }
}

pub spec fn is_within(row: [Int], ranges: [Range]) -> Bool {
  every range in ranges {
    range.first <= category_in(row, range.position) <= range.last
  }
}

pub spec fn count_within(rows: [[Int]], ranges: [Range]) -> Int {
  rows.count(row => is_within(row, ranges))
}

pub spec fn Cube.is_range(self, range: Range) -> Bool {
  @columns.get(range.position) is some(column)
    and range.first <= range.last <= column.rank_count
    and not (range.first <= column.commonest < range.last)
}

pub spec fn are_rising(positions: [Size]) -> Bool {
  every j in 0..positions.size {
    every i in 0..j { positions[i] < positions[j] }
  }
}

// Whether it holds what it should for the rows, and can answer about these columns.
pub spec fn Cube.can_count(
  self,
  words: [u64],
  columns: [Column],
  rows: [[Int]],
  positions: [Size],
) -> Bool {
  @stores(words, columns, rows)
    and fit(rows, columns)
    and are_rising(positions)
    and @covers(words, positions)
}

// What `Cube.can_answer` makes sure of.
pub spec fn Cube.covers(self, words: [u64], positions: [Size]) -> Bool {
  last = positions.last() else return false
  count = positions.size
  count <= max_depth
    and (last < @levels[count].column_count
      or @levels[count].width == 0
        and last < @levels[count - 1].column_count
        and any left_out in 0..count { @has_none_uncommon(words, positions.without(left_out)) })
}

pub proof fn counts_directly(
  cube: Cube,
  words: [u64],
  columns: [Column],
  rows: [[Int]],
  filters: [Filter],
) {
  spec positions = filters.map(filter => filter.position)

  require cube.stores(words, columns, rows), fit(rows, columns)
  require are_in_order(filters, columns), cube.covers(words, positions)

  claim cube.recovered(words, 0, 0, filters) == direct_count(rows, filters)

  ranges = filters.map(filter => range_for(filter))
  filters_are_ranges(cube, words, 0, 0, filters)
  counts_ranges_directly(cube, words, columns, rows, ranges)
}

proof fn counts_ranges_directly(
  cube: Cube,
  words: [u64],
  columns: [Column],
  rows: [[Int]],
  ranges: [Range],
) {
  spec positions = ranges.map(range => range.position)

  require cube.can_count(words, columns, rows, positions),
    every range in ranges { cube.is_range(range) }

  claim cube.recovered_in(words, 0, 0, ranges) == count_within(rows, ranges)

  prove cube.suffices(0, rows, ranges) by {
    if positions[ranges.size - 1] >= cube.levels[ranges.size].column_count {
      prove every left_out in 0..ranges.size {
        if cube.has_none_uncommon(words, positions.without(left_out)) {
          every row in rows { not cube.is_uncommon(row, ranges) }
        }
      } by {
        others = positions.without(left_out)
        last_entry_counts_the_uncommon(cube, words, columns, rows, others)
        prove every row in rows {
          if cube.is_uncommon(row, ranges) { cube.is_uncommon_at(row, others) }
        }
      }
    }
  }

  recovers_a_direct_count(cube, words, columns, 0, 0, rows, 0, ranges)
}

spec fn Cube.has_none_uncommon(self, words: [u64], positions: [Size]) -> Bool {
  @have_ranks(positions) and @entry_at(words, positions.size, @last_index(positions)) == 0
}

spec fn Cube.have_ranks(self, positions: [Size]) -> Bool {
  every position in positions {
    @columns.get(position) is some(column) and column.rank_count > 0
  }
}

// The entry with the last stored rank of each of these columns.
spec fn Cube.last_index(self, positions: [Size]) -> Int {
  position = positions.last() else return 0
  column = @columns.get(position) else return 0
  earlier = positions[..positions.size - 1]
  column.index_after(earlier.size, @last_index(earlier), column.rank_count - 1)
}

// The rows that it counts.
spec fn Cube.uncommon_rows(self, rows: [[Int]], positions: [Size]) -> [[Int]] {
  position = positions.last() else return rows
  column = @columns.get(position) else return rows
  column.up_to(
    @uncommon_rows(rows, positions[..positions.size - 1]),
    position,
    column.rank_count - 1,
  )
}

spec fn Cube.is_uncommon_at(self, row: [Int], positions: [Size]) -> Bool {
  every position in positions {
    @columns.get(position) is some(column) and category_in(row, position) != column.commonest
  }
}

proof fn last_entry_counts_the_uncommon(
  cube: Cube,
  words: [u64],
  columns: [Column],
  rows: [[Int]],
  positions: [Size],
) {
  require cube.suits(columns), fit(rows, columns), cube.has_entries(words, 0, 0, rows, 0)
  require positions.size <= max_depth, cube.have_ranks(positions)
  require every j in 0..positions.size {
    every i in 0..j { positions[i] < positions[j] }
  }

  require every position in positions { position < cube.levels[positions.size].column_count }
  claim cube.has_entries(
    words,
    positions.size,
    cube.last_index(positions),
    cube.uncommon_rows(rows, positions),
    (positions.last() else -1) + 1,
  )
  claim every row in rows {
    if cube.is_uncommon_at(row, positions) { cube.uncommon_rows(rows, positions).has(row) }
  }

  if positions.size > 0 {
    last_entry_counts_the_uncommon(cube, words, columns, rows, positions[..positions.size - 1])
  }
}

// Whether the row has one of the ranks that the cube stores, in each of the ranges' columns.
spec fn Cube.is_uncommon(self, row: [Int], ranges: [Range]) -> Bool {
  every range in ranges {
    @columns.get(range.position) is some(column)
      and category_in(row, range.position) != column.commonest
  }
}

// Whether the cube has the entries that add these columns to `depth` others, or lacks only some
// that would be 0.
spec fn Cube.suffices(self, depth: Int, rows: [[Int]], ranges: [Range]) -> Bool {
  last = ranges.last() else return true
  total = depth + ranges.size
  1 <= total <= max_depth
    and (last.position < @levels[total].column_count
      or @levels[total].width == 0
        and last.position < @levels[total - 1].column_count
        and every row in rows { not @is_uncommon(row, ranges) })
}

// The rows up to a range's last rank are those in it, and those below its first.
proof fn ranks_differ_by_a_range(column: CubeColumn, rows: [[Int]], ranges: [Range]) {
  require ranges.size > 0

  spec range = ranges[0]

  require column.commonest <= column.rank_count, range.first <= range.last <= column.rank_count
  require not (range.first <= column.commonest < range.last)
  require every row in rows { 0 <= category_in(row, range.position) <= column.rank_count }

  claim count_within(rows, ranges)
    == count_within(column.up_to(rows, range.position, column.rank(range.last)), ranges[1..])
      - count_within(column.up_to(rows, range.position, column.rank(range.first) - 1), ranges[1..])
}

proof fn recovers_a_direct_count(
  cube: Cube,
  words: [u64],
  columns: [Column],
  depth: Int,
  index: Int,
  rows: [[Int]],
  first: Int,
  ranges: [Range],
) {
  require cube.suits(columns), fit(rows, columns), 0 <= depth <= max_depth
  require cube.has_entries(words, depth, index, rows, first)
  require are_rising(ranges.map(range => range.position))
  require every range in ranges { cube.is_range(range) and range.position >= first }
  require cube.suffices(depth, rows, ranges)
  claim cube.recovered_in(words, depth, index, ranges) == count_within(rows, ranges)
  decreases ranges.size

  if ranges.first() is some(range) {
    (position, rest) = (range.position, ranges[1..])
    column = cube.columns[position]
    ranks_differ_by_a_range(column, rows, ranges)
    recovers_a_direct_count(cube, words, columns, depth, index, rows, first, rest)
    prove every stored in 0..Int(column.rank_count) {
      cube.recovered_in(words, depth + 1, column.index_after(depth, index, stored), rest)
        == count_within(column.up_to(rows, position, stored), rest)
    } by {
      some_rows = column.up_to(rows, position, stored)
      next = column.index_after(depth, index, stored)
      if position < cube.levels[depth + 1].column_count {
        recovers_a_direct_count(
          cube,
          words,
          columns,
          depth + 1,
          next,
          some_rows,
          position + 1,
          rest,
        )
      } else {
        // This is in the level that the cube lacks.
        prove rest.size == 0 and some_rows.size == 0
      }
    }
  }
}
