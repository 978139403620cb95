// Cross-tabulations: a count for every combination of some columns' categories.
//
// The tree fills in a table of its own, whose axes are in the tree's order and have only the
// categories that it stores. Those counts are then moved to where the caller expects them.
part cross_tab_groups, proofs/cross_tab, proofs/cross_tab_groups

import ./categories { UnknownValue, ValueCount, category_of }
import ./conditions {
  Condition, are_in_order, are_valid, in_tree_order, meets, none_meets_the_impossible, stand_for,
  to_filters,
}
import ./direct {
  are_axes, are_small, are_table, category_in, cell_count, cell_filters, direct_count, fit, having,
  passes,
}
import ./headings {
  Heading, OverlappingGroups, Places, are_spans_of, column_of, groups_of, has_overlap,
  is_known_heading, is_overlap_in, place_count, place_in, place_is_known, place_number,
  sieve_moves_to_the_place, spans_of,
}
import ./layout { Column, Layout }
import ./nodes { Node, Nodes, last_filter_selects }
import ./proofs/division { divides_as }
import ./records { WrongLength, is_record }
import ./scan { Axis, Filter, blank_filter }
import ./sets {
  SetCondition, are_valid_sets, is_stored_record, meets_sets, sieves_keep_those_that_meet,
  to_sieves,
}
import ./sieve { Sieve, are_for, are_kept, lands, total_offset }

// Cells are numbered in 32 bits while they're tallied.
pub type CellLimit = Int where 1 <= it <= 1 << 32

// A table with up to this many columns, and as many conditions, keeps them on the stack.
const few_columns = 4

const blank_axis = Axis { position: 0, stride: 0 }

pub type CrossTab {
  pub readonly columns: List<Int>,
  // How many places each column has, apart from missing. A plain column's places are its values.
  pub readonly place_counts: List<ValueCount>,
  // The last column changes fastest. Each runs through its places, and then its missing category.
  pub readonly cells: List<Int>,
  pub readonly total: Int,
}
  claim @total == @cells.sum()
  claim @place_counts.size == @columns.size

// How many values each of the table's columns has.
pub spec fn CrossTab.values_per_column(self) -> [ValueCount] { @place_counts }

pub spec fn are_columns(columns: [Int], value_counts: [ValueCount]) -> Bool {
  every column in columns { 0 <= column < value_counts.size }
}

// A table has a cell for each combination of its columns' values, including the missing ones.
pub spec fn table_size(columns: [Int], value_counts: [ValueCount]) -> Int {
  claim result >= 1

  first = columns.first() else return 1
  ((value_counts.get(first) else 0) + 1) * table_size(columns[1..], value_counts)
}

// The last column changes fastest, and a missing value comes after the others.
spec fn cell_number(values: [Int?], value_counts: [ValueCount]) -> Int {
  value_count = value_counts.last() else return 0
  value = values.last() else return 0
  earlier = cell_number(values[..values.size - 1], value_counts[..value_counts.size - 1])
  earlier * (value_count + 1) + (value else value_count)
}

pub spec fn CrossTab.cell_for(self, values: [Int?]) -> Int? {
  @cells.get(cell_number(values, @place_counts))
}

pub spec fn values_in(record: [Int?], columns: [Int]) -> [Int?] {
  columns.map(column => record.get(column) else none)
}

// Whether each cell, and the total, is a direct count of the records that meet the conditions.
pub spec fn CrossTab.is_direct(self, records: [[Int?]], given: [Condition]) -> Bool {
  @total == records.count(record => meets(record, given)) and every values: List<Int?> {
    if is_record(values, @place_counts) {
      @cell_for(values)
        == records.count(record => meets(record, given) and values_in(record, @columns) == values)
    }
  }
}

pub data TooManyCells { max_cells: Int }

pub TooManyCells is Shown {
  fn text(self) -> Text {
    "the table would have more than max_cells, which is {@max_cells}"
  }
}

// The cell for these values or places, one for each of the table's columns.
pub fn CrossTab.count(self, values: [Int?]) -> Int fails WrongLength | UnknownValue {
  claim succeeds == is_record(values, @values_per_column())
  claim if succeeds { result == @cell_for(values) }

  if values.size != @columns.size {
    fail WrongLength { expected: @columns.size, found: values.size }
  }

  var cell = 0
  for at, value in values {
    invariant cell == cell_number(values[..at], @place_counts[..at])

    cell = cell * (@place_counts[at] + 1) + category_of(@columns[at], value, @place_counts[at])
  }

  @cells[cell]
}

pub fn tabulate(
  nodes: Nodes,
  root: Node,
  layout: Layout,
  records: ProofOnly<[[Int?]]>,
  columns: [Int],
  given: [Condition],
  max_cells: CellLimit,
) -> CrossTab {
  asked = Asked { nodes, root, layout, records, columns, given, max_cells }
  if columns.size <= few_columns and given.size <= few_columns {
    var filters = [blank_filter; few_columns], axes = [blank_axis; 2 * few_columns]
    return asked.tabulate(edit filters, edit axes)
  }

  var filters = List.filled(given.size, blank_filter)
  var axes = List.filled(2 * columns.size, blank_axis)
  ordered = in_tree_order(given, layout)
  Asked { ..asked, given: ordered }.tabulate(edit filters, edit axes)
}

type Asked {
  nodes: Nodes,
  root: Node,
  layout: read Layout,
  records: ProofOnly<[[Int?]]>,
  columns: [Int],
  given: [Condition],
  max_cells: CellLimit,
}

spec fn Asked.is_sound(self) -> Bool {
  @nodes.stores(@nodes.rows)
    and @nodes.is_root(@root)
    and @nodes.columns == @layout.columns
    and @nodes.rows == @records.map(record => @layout.row_of(record))
    and every record in @records { is_record(record, @layout.values_per_column()) }
}

// `axes` has room for two for each column.
fn Asked.tabulate(self, edit filters: [Filter], edit axes: [Axis]) -> CrossTab {
  spec known = @layout.values_per_column()
  spec is_valid = are_columns(@columns, known) and are_valid(@given, known)

  claim succeeds == (is_valid and table_size(@columns, known) <= @max_cells)
  claim if fails TooManyCells(_) { is_valid }
  claim if succeeds {
    result.columns == @columns
      and result.place_counts == @columns.map(column => known[column])
      and result.cells.size == table_size(@columns, known)
  }

  claim if succeeds and @is_sound() { result.is_direct(@records, @given) }

  count = @columns.size
  value_counts = List.filled_by(count, at => {
    axes[at].position = @layout.position(@columns[at])
    @layout.columns[axes[at].position].value_count
  })

  filter_count = to_filters(@given, @layout, edit filters)
  var size = 1
  for at in reverse 0..count {
    invariant size == table_size(@columns[at..], known) and size <= @max_cells

    axes[at].stride = size
    if i128(size) * (value_counts[at] + 1) > @max_cells {
      proof more_columns_make_more_cells(@columns, known, at)
      fail TooManyCells { max_cells: @max_cells }
    }

    size *= value_counts[at] + 1
  }

  var cells = List.filled(size, 0)
  spec wanted = axes[..count]
  if filter_count is some(used) {
    @fill(filters[..used], edit axes[..count], edit axes[count..], edit cells)
    proof if @is_sound() {
      prove every cell, found in cells {
        found == cell_count_of(@records, @columns, @given, known, cell)
      } by {
        rows_are_placed_as_records(
          @records,
          @layout,
          @columns,
          wanted,
          @given,
          filters[..used],
          cell,
        )
      }
    }
  } else {
    proof if @is_sound() { none_meets_the_impossible(@records, @layout, @given) }
  }

  found = CrossTab { columns: @columns, place_counts: value_counts, total: cells.sum(), cells }
  proof if @is_sound() {
    cells_make_the_table(found, @records, @columns, @given, known)
  }

  found
}

// `axes` come to describe the tree's own table, and `wanted` how each of those runs in the
// caller's.
fn Asked.fill(self, filters: [Filter], edit wanted: [Axis], edit axes: [Axis], edit cells: [Int]) {
  spec is_sound = @is_sound() and are_in_order(filters, @layout.columns)
  spec rows = passing(@nodes.rows, filters)

  claim if is_sound {
    every cell, count in cells {
      count == (old cells)[cell] + placed_at(rows, old wanted, cell)
    }
  }

  wanted.sort_with((a, b) => a.position < b.position)
  spec sorted = wanted

  var size = 0, tally_size = 1, first_cell = 0
  for at in 0..wanted.size {
    invariant 0 <= size <= at
      and size <= axes.size
      and first_cell >= 0
      and wanted[at..] == sorted[at..]
    invariant every i in 0..size {
      wanted[i].position == axes[i].position and axes[i].position <= sorted[at - 1].position
    }

    invariant are_table(filters, axes[..size], @layout.columns, tally_size)
    invariant if is_sound {
      every row in rows {
        place(row, sorted[..at]) == first_cell + place(row, wanted[..size])
      }
    }

    axis = wanted[at]
    category_count = @layout.columns[axis.position].category_count
    if category_count <= 1 { continue }  // Every record is in its first category.

    if filters.first_where(filter => filter.position == axis.position) is some(fixed) {
      first_cell += fixed.category * axis.stride
    } else if size > 0 and wanted[size - 1].position == axis.position {
      wanted[size - 1].stride += axis.stride  // A column against itself fills the diagonal.
    } else {
      (wanted[size], axes[size]) = (axis, Axis { ..axis, stride: tally_size })
      size += 1
      tally_size *= category_count
    }
  }

  var counts = List.filled(tally_size, 0)
  @nodes.tally(@root, filters, axes[..size], edit counts)
  proof if is_sound {
    prove every cell, count in counts {
      count == direct_count(rows, cell_filters(axes[..size], cell))
    } by {
      passing_is_more_filters(@nodes.rows, filters, cell_filters(axes[..size], cell))
    }

    prove every row in rows {
      place(row, old wanted) == first_cell + place(row, wanted[..size])
        and place(row, wanted[..size]) >= 0
    }

    prove every cell in 0..cells.size {
      placed_at(rows, old wanted, cell)
        == if cell < first_cell { 0 } else { placed_at(rows, wanted[..size], cell - first_cell) }
    }
  }

  if size == 0 {
    cells[first_cell] += counts[0]
  } else {
    spread(
      counts,
      axes[..size],
      wanted,
      edit cells[first_cell..],
      proof_only(rows),
      @layout.columns,
    )
  }
}

// Adds the counts of the tree's own table to the caller's cells.
fn spread(
  counts: [Int],
  axes: [Axis],
  wanted: [Axis],
  edit cells: [Int],
  rows: ProofOnly<[[Int]]>,
  columns: [Column],
) {
  spec is_sound = can_spread(counts, axes, wanted, rows, columns)

  claim if is_sound {
    every cell, count in cells {
      count == (old cells)[cell] + placed_at(rows, wanted[..axes.size], cell)
    }
  }

  claim terminates

  outer = axes.size - 1
  if outer == 0 {
    return spread_row(counts, axes, wanted, edit cells, rows, columns)
  }

  Axis { position, stride } = axes[outer]
  for category in 0..columns[position].category_count {
    invariant if is_sound {
      every cell, count in cells {
        count == (old cells)[cell] + placed_before(rows, wanted[..axes.size], cell, category)
      }
    }

    proof if is_sound {
      one_more_category(counts, axes, wanted, rows, columns, category, cells.size)
    }

    (part, at) = (counts.chunk(category, stride), category * wanted[outer].stride)
    spec own = having(rows, position, category)
    if outer == 1 {
      spread_row(part, axes[..outer], wanted, edit cells[at..], proof_only(own), columns)
    } else {
      // allow(deep-input): each axis at least doubles the cells, so there are at most 32.
      spread(part, axes[..outer], wanted, edit cells[at..], proof_only(own), columns)
    }
  }
}

// The same, for one axis.
inline fn spread_row(
  counts: [Int],
  _axes: [Axis],
  wanted: [Axis],
  edit cells: [Int],
  _rows: ProofOnly<[[Int]]>,
  _columns: [Column],
) {
  spec is_sound = _axes.size == 1 and can_spread(counts, _axes, wanted, _rows, _columns)

  claim if is_sound {
    every cell, count in cells {
      count == (old cells)[cell] + placed_at(_rows, wanted[..1], cell)
    }
  }

  stride = wanted[0].stride
  for category, count in counts {
    invariant if is_sound {
      every cell, found in cells {
        found == (old cells)[cell] + placed_before(_rows, wanted[..1], cell, category)
      }
    }

    proof if is_sound {
      one_more_category(counts, _axes, wanted, _rows, _columns, category, cells.size)
    }

    cells[category * stride] += count
  }
}
