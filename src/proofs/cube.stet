// Why the differences of a cube's entries are direct counts.
part of cube

// The count that `Cube.count` works out, starting from an entry of earlier columns.
pub spec fn Cube.recovered(self, words: [u64], depth: Int, index: Int, filters: [Filter]) -> Int {
  filter = filters.first() else return @entry_at(words, depth, index)
  column = @columns.get(filter.position) else return 0
  rank = column.rank(filter.category)
  upper = if rank < column.rank_count {
    @recovered(words, depth + 1, column.index_after(depth, index, rank), filters[1..])
  } else {
    @recovered(words, depth, index, filters[1..])
  }

  lower = if rank > 0 {
    @recovered(words, depth + 1, column.index_after(depth, index, rank - 1), filters[1..])
  } else {
    0
  }

  upper - lower
}

// What `Cube.can_answer` makes sure of.
pub spec fn Cube.covers(self, words: [u64], positions: [Size]) -> Bool {
  last = positions.last() else return false
  count = positions.size
  count <= max_depth
    and (last < @levels[count].column_count
      or @levels[count].width == 0
        and last < @levels[count - 1].column_count
        and any left_out in 0..count { @has_none_uncommon(words, positions.without(left_out)) })
}

pub proof fn counts_directly(
  cube: Cube,
  words: [u64],
  columns: [Column],
  rows: [[Int]],
  filters: [Filter],
) {
  spec positions = filters.map(filter => filter.position)

  require cube.stores(words, columns, rows), fit(rows, columns)
  require are_in_order(filters, columns), cube.covers(words, positions)

  claim cube.recovered(words, 0, 0, filters) == direct_count(rows, filters)

  prove cube.suffices(0, rows, filters) by {
    if positions[filters.size - 1] >= cube.levels[filters.size].column_count {
      prove every left_out in 0..filters.size {
        if cube.has_none_uncommon(words, positions.without(left_out)) {
          every row in rows { not cube.is_uncommon(row, filters) }
        }
      } by {
        others = positions.without(left_out)
        last_entry_counts_the_uncommon(cube, words, columns, rows, others)
        prove cube.uncommon_rows(rows, others).size == 0
        prove every row in rows {
          if cube.is_uncommon(row, filters) { cube.is_uncommon_at(row, others) }
        }
      }
    }
  }

  recovers_a_direct_count(cube, words, columns, 0, 0, rows, 0, filters)
}

spec fn Cube.has_none_uncommon(self, words: [u64], positions: [Size]) -> Bool {
  @have_ranks(positions) and @entry_at(words, positions.size, @last_index(positions)) == 0
}

spec fn Cube.have_ranks(self, positions: [Size]) -> Bool {
  every position in positions {
    @columns.get(position) is some(column) and column.rank_count > 0
  }
}

// The entry with the last stored rank of each of these columns.
spec fn Cube.last_index(self, positions: [Size]) -> Int {
  position = positions.last() else return 0
  column = @columns.get(position) else return 0
  earlier = positions[..positions.size - 1]
  column.index_after(earlier.size, @last_index(earlier), column.rank_count - 1)
}

// The rows that it counts.
spec fn Cube.uncommon_rows(self, rows: [[Int]], positions: [Size]) -> [[Int]] {
  position = positions.last() else return rows
  column = @columns.get(position) else return rows
  column.up_to(
    @uncommon_rows(rows, positions[..positions.size - 1]),
    position,
    column.rank_count - 1,
  )
}

spec fn Cube.is_uncommon_at(self, row: [Int], positions: [Size]) -> Bool {
  every position in positions {
    @columns.get(position) is some(column) and category_in(row, position) != column.commonest
  }
}

proof fn last_entry_counts_the_uncommon(
  cube: Cube,
  words: [u64],
  columns: [Column],
  rows: [[Int]],
  positions: [Size],
) {
  require cube.suits(columns), fit(rows, columns), cube.has_entries(words, 0, 0, rows, 0)
  require positions.size <= max_depth, cube.have_ranks(positions)
  require every j in 0..positions.size {
    every i in 0..j { positions[i] < positions[j] }
  }

  require every position in positions { position < cube.levels[positions.size].column_count }
  claim cube.has_entries(
    words,
    positions.size,
    cube.last_index(positions),
    cube.uncommon_rows(rows, positions),
    (positions.last() else -1) + 1,
  )
  claim every row in rows {
    if cube.is_uncommon_at(row, positions) { cube.uncommon_rows(rows, positions).has(row) }
  }

  if positions.size > 0 {
    last_entry_counts_the_uncommon(cube, words, columns, rows, positions[..positions.size - 1])
  }
}

// Whether the row has one of the ranks that the cube stores, in each of the filters' columns.
spec fn Cube.is_uncommon(self, row: [Int], filters: [Filter]) -> Bool {
  every filter in filters {
    @columns.get(filter.position) is some(column)
      and category_in(row, filter.position) != column.commonest
  }
}

// Whether the cube has the entries that add these columns to `depth` others, or lacks only some
// that would be 0.
spec fn Cube.suffices(self, depth: Int, rows: [[Int]], filters: [Filter]) -> Bool {
  last = filters.last() else return true
  total = depth + filters.size
  1 <= total <= max_depth
    and (last.position < @levels[total].column_count
      or @levels[total].width == 0
        and last.position < @levels[total - 1].column_count
        and every row in rows { not @is_uncommon(row, filters) })
}

// The rows up to a category's rank are those that have it, and those up to the rank before.
proof fn ranks_differ_by_a_category(column: CubeColumn, rows: [[Int]], filters: [Filter]) {
  require filters.size > 0

  spec filter = filters[0]
  spec rank = column.rank(filter.category)

  require column.commonest <= column.rank_count, filter.category <= column.rank_count
  require every row in rows { 0 <= category_in(row, filter.position) <= column.rank_count }

  claim direct_count(rows, filters)
    == direct_count(column.up_to(rows, filter.position, rank), filters[1..])
      - direct_count(column.up_to(rows, filter.position, rank - 1), filters[1..])
}

proof fn recovers_a_direct_count(
  cube: Cube,
  words: [u64],
  columns: [Column],
  depth: Int,
  index: Int,
  rows: [[Int]],
  first: Int,
  filters: [Filter],
) {
  require cube.suits(columns), fit(rows, columns), 0 <= depth <= max_depth
  require cube.has_entries(words, depth, index, rows, first)
  require are_in_order(filters, columns), every filter in filters { filter.position >= first }
  require cube.suffices(depth, rows, filters)
  claim cube.recovered(words, depth, index, filters) == direct_count(rows, filters)
  decreases filters.size

  if filters.first() is some(filter) {
    (position, rest) = (filter.position, filters[1..])
    column = cube.columns[position]
    rank = column.rank(filter.category)
    ranks_differ_by_a_category(column, rows, filters)
    recovers_a_direct_count(cube, words, columns, depth, index, rows, first, rest)
    prove every stored in 0..Int(column.rank_count) {
      cube.recovered(words, depth + 1, column.index_after(depth, index, stored), rest)
        == direct_count(column.up_to(rows, position, stored), rest)
    } by {
      some_rows = column.up_to(rows, position, stored)
      next = column.index_after(depth, index, stored)
      if position < cube.levels[depth + 1].column_count {
        recovers_a_direct_count(
          cube,
          words,
          columns,
          depth + 1,
          next,
          some_rows,
          position + 1,
          rest,
        )
      } else {
        // This is in the level that the cube lacks.
        prove rest.size == 0 and some_rows.size == 0
      }
    }
  }
}
