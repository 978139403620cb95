// Why sifting a table of some records by category does the same as sifting the records.
part of nodes

spec fn are_axes_for(axes: [Axis], sieves: [Sieve], columns: [Column]) -> Bool {
  are_axes(axes, columns)
    and axes.size == sieves.size
    and every at, axis in axes { axis.position == sieves[at].position }
}

spec fn is_table_of(counts: [Int], rows: [[Int]], axes: [Axis], columns: [Column]) -> Bool {
  counts.size == cell_count(axes, columns)
    and every cell, count in counts { count == direct_count(rows, cell_filters(axes, cell)) }
}

spec fn kept_rows(rows: [[Int]], set: Sieve) -> [[Int]] {
  claim if are_small(rows) { are_small(result) }

  rows.filter(row => set.offset_of(row) is not none)
}

// The rows that are left once the set has been applied to the categories before `end`.
spec fn kept_before(rows: [[Int]], set: Sieve, end: Int) -> [[Int]] {
  rows.filter(row => category_in(row, set.position) >= end or set.offset_of(row) is not none)
}

spec fn rows_before(rows: [[Int]], position: Int, end: Int) -> [[Int]] {
  rows.filter(row => category_in(row, position) < end)
}

proof fn a_set_only_keeps_rows(rows: [[Int]], sieves: [Sieve]) {
  require sieves.size > 0, sieves[sieves.size - 1].max_offset == 0

  spec set = sieves[sieves.size - 1]

  claim every cell: Int {
    sifted(rows, sieves, cell) == sifted(kept_rows(rows, set), sieves[..sieves.size - 1], cell)
  } by {
    prove every row in rows {
      lands(row, sieves, cell)
        == (set.offset_of(row) is not none and lands(row, sieves[..sieves.size - 1], cell))
    } by {
      offset_is_at_most_the_greatest(set, row)
    }
  }
}

proof fn one_more_is_kept(rows: [[Int]], set: Sieve, category: Int, axes: [Axis], size: Int) {
  claim every cell in 0..size {
    own = cell_filters(axes, cell)
    direct_count(kept_before(rows, set, category + 1), own)
      == direct_count(kept_before(rows, set, category), own)
        - if offset_at(set.runs, category) is none {
          direct_count(having(rows, set.position, category), own)
        } else {
          0
        }
  }
}

proof fn one_more_is_sifted(rows: [[Int]], sieves: [Sieve], category: Int) {
  require sieves.size > 0

  spec sieve = sieves[sieves.size - 1]
  spec own = having(rows, sieve.position, category)

  claim every cell: Int {
    sifted(rows_before(rows, sieve.position, category + 1), sieves, cell)
      == sifted(rows_before(rows, sieve.position, category), sieves, cell)
        + moved_by(own, sieves[..sieves.size - 1], none, offset_at(sieve.runs, category), cell)
  } by {
    one_offset_moves_them_all(own, sieves, offset_at(sieve.runs, category), cell)
  }
}

proof fn a_chunk_is_a_table(
  counts: [Int],
  rows: [[Int]],
  axes: [Axis],
  columns: [Column],
  category: Int,
) {
  require axes.size > 0, are_axes(axes, columns), is_table_of(counts, rows, axes, columns)

  spec axis = axes[axes.size - 1]
  spec first = category * axis.stride
  spec own = having(rows, axis.position, category)

  require 0 <= category < columns[axis.position].category_count

  claim first + axis.stride <= counts.size
  claim is_table_of(counts[first..][..axis.stride], own, axes[..axes.size - 1], columns)

  prove every at in 0..axis.stride {
    counts[first + at] == direct_count(own, cell_filters(axes[..axes.size - 1], at))
  } by {
    last_filter_selects(rows, cell_filters(axes, first + at))
  }
}

proof fn a_blank_table_has_no_rows(counts: [Int], rows: [[Int]], axes: [Axis], columns: [Column]) {
  require are_axes(axes, columns), fit(rows, columns), is_table_of(counts, rows, axes, columns)
  require every count in counts { count == 0 }
  claim rows.is_empty()
  decreases axes.size

  if axes.last() is some(axis) and rows.first() is some(row) {
    category = category_in(row, axis.position)
    a_chunk_is_a_table(counts, rows, axes, columns, category)
    a_blank_table_has_no_rows(
      counts[category * axis.stride..][..axis.stride],
      having(rows, axis.position, category),
      axes[..axes.size - 1],
      columns,
    )
  }
}
