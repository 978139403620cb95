// Why each count of the tree's own table ends up in the caller's cell for its records.
part of cross_tab

proof fn more_columns_make_more_cells(columns: [Int], value_counts: [ValueCount], at: Int) {
  require 0 <= at <= columns.size
  claim table_size(columns[at..], value_counts) <= table_size(columns, value_counts)

  if at > 0 {
    more_columns_make_more_cells(columns[1..], value_counts, at - 1)
  }
}

// A row's cell, for axes in any order.
spec fn place(row: [Int], axes: [Axis]) -> Int {
  axes.sum(axis => category_in(row, axis.position) * axis.stride)
}

spec fn placed_at(rows: [[Int]], axes: [Axis], cell: Int) -> Int {
  rows.count(row => place(row, axes) == cell)
}

// The same, among the rows whose category on the last axis is before `end`.
spec fn placed_before(rows: [[Int]], axes: [Axis], cell: Int, end: Int) -> Int {
  position = axes.last()?.position else 0
  rows.count(row => 0 <= category_in(row, position) < end and place(row, axes) == cell)
}

// Whether `counts` is the rows' table for `axes`, and `wanted` begins with the same columns.
spec fn can_spread(
  counts: [Int],
  axes: [Axis],
  wanted: [Axis],
  rows: [[Int]],
  columns: [Column],
) -> Bool {
  are_axes(axes, columns)
    and fit(rows, columns)
    and axes.size <= wanted.size
    and (every at, axis in axes { wanted[at].position == axis.position })
    and counts.size == cell_count(axes, columns)
    and every cell, count in counts { count == direct_count(rows, cell_filters(axes, cell)) }
}

proof fn one_more_category(
  counts: [Int],
  axes: [Axis],
  wanted: [Axis],
  rows: [[Int]],
  columns: [Column],
  category: Int,
  size: Int,
) {
  require axes.size > 0, can_spread(counts, axes, wanted, rows, columns)

  spec outer = axes.size - 1
  spec stride = axes[outer].stride
  spec own = having(rows, axes[outer].position, category)
  spec start = category * wanted[outer].stride

  require 0 <= category < columns[axes[outer].position].category_count

  claim category * stride + stride <= counts.size
  claim can_spread(counts[category * stride..][..stride], axes[..outer], wanted, own, columns)
  claim every cell in 0..size {
    placed_before(rows, wanted[..outer + 1], cell, category + 1)
      == placed_before(rows, wanted[..outer + 1], cell, category)
        + if cell >= start { placed_at(own, wanted[..outer], cell - start) } else { 0 }
  } by {
    prove every row in rows { place(row, wanted[..outer]) >= 0 }
    category_moves_the_place(rows, wanted[..outer + 1], category, cell)
  }

  prove every at in 0..stride {
    counts[category * stride + at] == direct_count(own, cell_filters(axes[..outer], at))
  } by {
    divides_as(category * stride + at, category, stride, at)
    last_filter_selects(rows, cell_filters(axes, category * stride + at))
  }
}

proof fn category_moves_the_place(rows: [[Int]], axes: [Axis], category: Int, cell: Int) {
  require axes.size > 0, category >= 0

  spec axis = axes[axes.size - 1]

  claim placed_before(rows, axes, cell, category + 1)
    == placed_before(rows, axes, cell, category) + placed_at(
      having(rows, axis.position, category),
      axes[..axes.size - 1],
      cell - category * axis.stride,
    )

  prove every row in rows {
    place(row, axes)
      == place(row, axes[..axes.size - 1]) + category_in(row, axis.position) * axis.stride
  }
}

spec fn passing(rows: [[Int]], filters: [Filter]) -> [[Int]] {
  claim if are_small(rows) { are_small(result) }

  rows.filter(row => passes(row, filters))
}

proof fn passing_is_more_filters(rows: [[Int]], filters: [Filter], others: [Filter]) {
  claim direct_count(passing(rows, filters), others) == direct_count(rows, filters + others)
}

// Whether the axes are the caller's columns, of which the last changes fastest.
spec fn are_callers_axes(axes: [Axis], columns: [Int], layout: Layout) -> Bool {
  axes.size == columns.size and every at, axis in axes {
    layout.positions.get(columns[at]) == axis.position
      and axis.stride == table_size(columns[at + 1..], layout.values_per_column())
  }
}

proof fn place_is_the_cell_number(
  record: [Int?],
  layout: Layout,
  columns: [Int],
  axes: [Axis],
  count: Int,
) {
  spec known = layout.values_per_column()

  require is_record(record, known),
    are_callers_axes(axes, columns, layout),
    0 <= count <= columns.size

  claim place(layout.row_of(record), axes[..count])
    == record_cell(record, columns[..count], known) * table_size(columns[count..], known)

  if count > 0 {
    place_is_the_cell_number(record, layout, columns, axes, count - 1)
    column = columns[count - 1]
    prove category_in(layout.row_of(record), axes[count - 1].position)
      == (record[column] else known[column])
    prove record_cell(record, columns[..count], known)
      == record_cell(record, columns[..count - 1], known) * (known[column] + 1)
        + (record[column] else known[column])
  }
}

proof fn rows_are_placed_as_records(
  records: [[Int?]],
  layout: Layout,
  columns: [Int],
  axes: [Axis],
  given: [Condition],
  filters: [Filter],
  cell: Int,
) {
  spec known = layout.values_per_column()

  require every record in records { is_record(record, known) }
  require are_callers_axes(axes, columns, layout),
    are_valid(given, known),
    stand_for(filters, given, layout)

  claim placed_at(passing(records.map(record => layout.row_of(record)), filters), axes, cell)
    == cell_count_of(records, columns, given, known, cell)

  prove every record in records {
    place(layout.row_of(record), axes) == record_cell(record, columns, known)
  } by {
    place_is_the_cell_number(record, layout, columns, axes, columns.size)
  }

  prove every record in records {
    passes(layout.row_of(record), filters) == meets(record, given)
  }
}

// The cell that a record is counted in.
spec fn record_cell(record: [Int?], columns: [Int], known: [ValueCount]) -> Int {
  cell_number(values_in(record, columns), counts_for(columns, known))
}

spec fn counts_for(columns: [Int], known: [ValueCount]) -> [ValueCount] {
  columns.map(column => known.get(column) else 0)
}

spec fn cell_count_of(
  records: [[Int?]],
  columns: [Int],
  given: [Condition],
  known: [ValueCount],
  cell: Int,
) -> Int {
  records.count(record => meets(record, given) and record_cell(record, columns, known) == cell)
}

proof fn each_combination_has_its_own_cell(a: [Int?], b: [Int?], value_counts: [ValueCount]) {
  require is_record(a, value_counts), is_record(b, value_counts)
  claim cell_number(a, value_counts) >= 0
  claim (cell_number(a, value_counts) == cell_number(b, value_counts)) == (a == b)

  if value_counts.last() is some(value_count) {
    last = value_counts.size - 1
    each_combination_has_its_own_cell(a[..last], b[..last], value_counts[..last])
    each_combination_has_its_own_cell(b[..last], a[..last], value_counts[..last])
  }
}

proof fn cell_is_in_the_table(values: [Int?], columns: [Int], known: [ValueCount], count: Int) {
  spec value_counts = counts_for(columns, known)

  require is_record(values, value_counts), 0 <= count <= columns.size

  spec number = cell_number(values[..count], value_counts[..count])

  claim 0 <= number
    and (number + 1) * table_size(columns[count..], known) <= table_size(columns, known)

  if count > 0 { cell_is_in_the_table(values, columns, known, count - 1) }
}

proof fn cells_make_the_table(
  table: CrossTab,
  records: [[Int?]],
  columns: [Int],
  given: [Condition],
  known: [ValueCount],
) {
  require (every record in records { is_record(record, known) }), are_columns(columns, known)
  require table.columns == columns,
    table.place_counts == counts_for(columns, known),
    table.cells.size == table_size(columns, known)
  require every cell, count in table.cells {
    count == cell_count_of(records, columns, given, known, cell)
  }

  claim table.is_direct(records, given)

  prove every record in records { is_record(values_in(record, columns), table.place_counts) }
  prove every values: List<Int?> {
    if is_record(values, table.place_counts) {
      table.cell_for(values)
        == records.count(record => meets(record, given) and values_in(record, columns) == values)
    }
  } by {
    cell_is_in_the_table(values, columns, known, columns.size)
    prove every record in records {
      (record_cell(record, columns, known) == cell_number(values, table.place_counts))
        == (values_in(record, columns) == values)
    } by {
      each_combination_has_its_own_cell(values_in(record, columns), values, table.place_counts)
    }
  }

  prove every record in records { 0 <= record_cell(record, columns, known) < table.cells.size } by {
    cell_is_in_the_table(values_in(record, columns), columns, known, columns.size)
  }

  prove every end in 0..table.cells.size + 1 {
    table.cells[..end].sum()
      == records.count(record => meets(record, given) and record_cell(record, columns, known) < end)
  }
}
