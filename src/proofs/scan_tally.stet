// Why a list's tally adds a direct count to each cell.
part of scan

// The matches for one cell, among the records before number `end`.
pub spec fn cell_matches(
  list: RecordList,
  columns: [Column],
  filters: [Filter],
  axes: [Axis],
  cell: Int,
  end: Int,
) -> Int {
  matches_before(list, columns, filters + cell_filters(axes, cell), end)
}

pub spec fn is_tallied(
  cells: [Int],
  before: [Int],
  list: RecordList,
  columns: [Column],
  filters: [Filter],
  axes: [Axis],
  weight: Int,
  end: Int,
) -> Bool {
  cells.size == before.size and every cell, count in cells {
    count == before[cell] + weight * cell_matches(list, columns, filters, axes, cell, end)
  }
}

// Whether the axes make this many cells, and each record belongs in one.
pub spec fn can_tally(list: RecordList, columns: [Column], axes: [Axis], size: Int) -> Bool {
  have_room(columns, axes)
    and size == cell_count(axes, columns)
    and every record in 0..list.size { has_a_cell(list, columns, axes, record) }
}

spec fn have_room(columns: [Column], axes: [Axis]) -> Bool {
  axes.size > 0 and are_axes(axes, columns) and every axis in axes {
    columns.get(axis.position) is some(column) and column.field.can_hold(column.category_count)
  }
}

spec fn has_a_cell(list: RecordList, columns: [Column], axes: [Axis], record: Int) -> Bool {
  every axis in axes {
    columns.get(axis.position) is some(column)
      and list.number(record, column.field.first_plane, column.field.width) < column.category_count
  }
}

pub proof fn each_record_has_a_cell(
  list: RecordList,
  columns: [Column],
  column_count: Int,
  rows: [[Int]],
  axes: [Axis],
) {
  require 0 <= column_count <= columns.size,
    is_list_of(list, columns[..column_count], rows),
    fit(rows, columns)
  require axes.size > 0,
    are_axes(axes, columns),
    every axis in axes { axis.position < column_count }
  claim can_tally(list, columns, axes, cell_count(axes, columns))

  covered = columns[..column_count]
  shortened = rows.map(row => row.first_items(column_count))
  prove fit(shortened, covered)
  prove every record in 0..list.size { has_a_cell(list, columns, axes, record) }
}

spec fn can_split<n>(stripe: Stripe<n>, columns: [Column], axes: [Axis]) -> Bool {
  stripe.is_aligned() and have_room(columns, axes)
}

spec fn are_split<n>(
  masks: [[u64; n]],
  stripe: Stripe<n>,
  columns: [Column],
  filters: [Filter],
  axes: [Axis],
) -> Bool {
  every cell in 0..cell_count(axes, columns) {
    is_split(masks, stripe, columns, filters, axes, cell)
  }
}

spec fn is_split<n>(
  masks: [[u64; n]],
  stripe: Stripe<n>,
  columns: [Column],
  filters: [Filter],
  axes: [Axis],
  cell: Int,
) -> Bool {
  masks.get(cell) is some(mask)
    and are_matches(mask, stripe, columns, filters + cell_filters(axes, cell))
}

proof fn one_more_axis<n>(
  stripe: Stripe<n>,
  columns: [Column],
  filters: [Filter],
  axes: [Axis],
  category: Int,
  at: Int,
  mask: [u64; n],
  bits: [u64; n],
  joined: [u64; n],
) {
  require have_room(columns, axes)

  spec axis = axes[axes.size - 1]
  spec column = columns[axis.position]
  spec earlier = filters + cell_filters(axes[..axes.size - 1], at)

  require 0 <= category < column.category_count, 0 <= at < axis.stride
  require are_matches(mask, stripe, columns, earlier),
    every k in 0..n { joined[k] == mask[k] & bits[k] }
  require stripe.is_narrowed(
    bits,
    [u64.max_value(); n],
    column.field.first_plane,
    column.field.width,
    category,
  )

  claim are_matches(
    joined,
    stripe,
    columns,
    filters + cell_filters(axes, category * axis.stride + at),
  )
}

proof fn one_more_stripe<n>(
  stripe: Stripe<n>,
  first: Size,
  columns: [Column],
  filters: [Filter],
  masks: [u64; n],
) {
  require stripe.is_from(first), are_matches(masks, stripe, columns, filters)
  claim matches_before(stripe.list, columns, filters, 64 * (first + n))
    == matches_before(stripe.list, columns, filters, 64 * first)
      + masks.sum(mask => mask.count_ones())

  stripe_ones_are_matches(stripe.list, columns, filters, stripe.at, first, masks)
}

// Whether the cells have gained the matches among the first `count` of the word's records.
spec fn WordTally.has_tallied(
  self,
  cells: [Int],
  before: [Int],
  filters: [Filter],
  axes: [Axis],
  count: Int,
) -> Bool {
  cells.size == before.size and every cell in 0..cells.size {
    gained = cell_matches(@list, @columns, filters, axes, cell, @first() + count)
      - cell_matches(@list, @columns, filters, axes, cell, @first())
    cells[cell] == before[cell] + @weight * gained
  }
}

spec fn cell_of(list: RecordList, columns: [Column], axes: [Axis], record: Int) -> Int {
  claim result >= 0

  axis = axes.last() else return 0
  field = columns.get(axis.position)?.field else return 0
  cell_of(list, columns, axes[..axes.size - 1], record)
    + axis.stride * list.number(record, field.first_plane, field.width)
}

proof fn lowest_one_is_cleared(word: u64) {
  require word != 0

  spec lowest = word.trailing_zeros()

  claim lowest < 64 and has_bit(word, lowest) and every j in 0..lowest { not has_bit(word, j) }
  claim every j in 0..64 {
    has_bit(word & (word -% 1), j) == (j > lowest and has_bit(word, j))
  }

  claim (word & (word -% 1)).count_ones() == word.count_ones() - 1
}

proof fn joined_filters(
  list: RecordList,
  columns: [Column],
  first: [Filter],
  second: [Filter],
  record: Int,
) {
  claim has_categories(list, columns, first + second, record)
    == (has_categories(list, columns, first, record)
      and has_categories(list, columns, second, record))

  if second.size > 0 {
    joined_filters(list, columns, first, second[..second.size - 1], record)
  }
}

proof fn none_match_between(
  list: RecordList,
  columns: [Column],
  filters: [Filter],
  axes: [Axis],
  first: Int,
  end: Int,
) {
  require 0 <= first <= end,
    every record in first..end { not is_match(list, columns, filters, record) }
  claim every cell in 0..cell_count(axes, columns) {
    cell_matches(list, columns, filters, axes, cell, end)
      == cell_matches(list, columns, filters, axes, cell, first)
  }

  decreases end - first

  if first < end {
    none_match_between(list, columns, filters, axes, first, end - 1)
    prove every cell in 0..cell_count(axes, columns) {
      cell_matches(list, columns, filters, axes, cell, end)
        == cell_matches(list, columns, filters, axes, cell, end - 1)
    } by {
      joined_filters(list, columns, filters, cell_filters(axes, cell), end - 1)
    }
  }
}

proof fn record_is_in_its_cell(
  list: RecordList,
  columns: [Column],
  filters: [Filter],
  axes: [Axis],
  record: Int,
) {
  require have_room(columns, axes),
    has_a_cell(list, columns, axes, record),
    record >= 0,
    is_match(list, columns, filters, record)

  spec own = cell_of(list, columns, axes, record)

  claim own < cell_count(axes, columns)
  claim every cell in 0..cell_count(axes, columns) {
    cell_matches(list, columns, filters, axes, cell, record + 1)
      == cell_matches(list, columns, filters, axes, cell, record) + Int(cell == own)
  } by {
    joined_filters(list, columns, filters, cell_filters(axes, cell), record)
    categories_decide_the_cell(list, columns, axes, record, cell)
  }
}

proof fn categories_decide_the_cell(
  list: RecordList,
  columns: [Column],
  axes: [Axis],
  record: Int,
  cell: Int,
) {
  require axes.size == 0 or have_room(columns, axes),
    has_a_cell(list, columns, axes, record),
    0 <= cell < cell_count(axes, columns)

  spec own = cell_of(list, columns, axes, record)

  claim own < cell_count(axes, columns)
  claim has_categories(list, columns, cell_filters(axes, cell), record) == (cell == own)

  if axes.last() is some(axis) {
    (earlier, field) = (axes[..axes.size - 1], columns[axis.position].field)
    categories_decide_the_cell(list, columns, earlier, record, cell % axis.stride)
    bits_are_a_number(list, record, field.first_plane, field.width, cell / axis.stride)
    divides_as(
      own,
      list.number(record, field.first_plane, field.width),
      axis.stride,
      cell_of(list, columns, earlier, record),
    )
  }
}
