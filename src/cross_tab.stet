// Cross-tabulations: a count for every combination of some columns' categories.
//
// The tree fills in a table of its own, whose axes are in the tree's order and have only the
// categories that it stores. Those counts are then moved to where the caller expects them.
import ./band { is_known }
import ./categories { UnknownValue, ValueCount, category_of }
import ./conditions { Condition, are_valid, to_filters }
import ./layout { Layout }
import ./nodes { Node, Nodes }
import ./records { WrongLength }
import ./scan { Axis, Filter, blank_filter }

// Cells are numbered in 32 bits while they're tallied.
pub type CellLimit = Int where 1 <= it <= 1 << 32

// A table with up to this many columns, and as many conditions, keeps them on the stack.
const few_columns = 4

const blank_axis = Axis { position: 0, stride: 0 }

pub type CrossTab {
  pub readonly columns: List<Int>,
  value_counts: List<ValueCount>,
  // The last column changes fastest. Each runs through its values, and then its missing category.
  pub readonly cells: List<Int>,
  pub readonly total: Int,
}
  claim @total == @cells.sum()
  claim @value_counts.size == @columns.size

// How many values each of the table's columns has.
pub spec fn CrossTab.values_per_column(self) -> [ValueCount] { @value_counts }

pub spec fn are_columns(columns: [Int], value_counts: [ValueCount]) -> Bool {
  every column in columns { 0 <= column < value_counts.size }
}

// A table has a cell for each combination of its columns' values, including the missing ones.
pub spec fn table_size(columns: [Int], value_counts: [ValueCount]) -> Int {
  claim result >= 1

  first = columns.first() else return 1
  ((value_counts.get(first) else 0) + 1) * table_size(columns[1..], value_counts)
}

proof fn more_columns_make_more_cells(columns: [Int], value_counts: [ValueCount], at: Int) {
  require 0 <= at <= columns.size
  claim table_size(columns[at..], value_counts) <= table_size(columns, value_counts)

  if at > 0 {
    more_columns_make_more_cells(columns[1..], value_counts, at - 1)
  }
}

pub data TooManyCells { max_cells: Int }

pub TooManyCells is Shown {
  fn text(self) -> Text {
    "the table would have more than max_cells, which is {@max_cells}"
  }
}

// The cell for these values, one for each of the table's columns.
pub fn CrossTab.count(self, values: [Int?]) -> Int fails WrongLength | UnknownValue {
  claim succeeds
    == (values.size == @columns.size
      and every at, value in values { is_known(value, @values_per_column()[at]) })

  if values.size != @columns.size {
    fail WrongLength { expected: @columns.size, found: values.size }
  }

  var cell = 0
  for at, value in values {
    cell = cell * (@value_counts[at] + 1) + category_of(@columns[at], value, @value_counts[at])
  }

  @cells[cell]
}

pub fn tabulate(
  nodes: Nodes,
  root: Node,
  layout: Layout,
  columns: [Int],
  given: [Condition],
  max_cells: CellLimit,
) -> CrossTab {
  asked = Asked { nodes, root, layout, columns, given, max_cells }
  if columns.size <= few_columns and given.size <= few_columns {
    var filters = [blank_filter; few_columns], axes = [blank_axis; 2 * few_columns]
    return asked.tabulate(edit filters, edit axes)
  }

  var filters = List.filled(given.size, blank_filter)
  var axes = List.filled(2 * columns.size, blank_axis)
  asked.tabulate(edit filters, edit axes)
}

type Asked {
  nodes: Nodes,
  root: Node,
  layout: read Layout,
  columns: [Int],
  given: [Condition],
  max_cells: CellLimit,
}

// `axes` has room for two for each column.
fn Asked.tabulate(self, edit filters: [Filter], edit axes: [Axis]) -> CrossTab {
  spec known = @layout.values_per_column()
  spec is_valid = are_columns(@columns, known) and are_valid(@given, known)

  claim succeeds == (is_valid and table_size(@columns, known) <= @max_cells)
  claim if fails TooManyCells(_) { is_valid }
  claim if succeeds {
    result.columns == @columns
      and result.value_counts == @columns.map(column => known[column])
      and result.cells.size == table_size(@columns, known)
  }

  count = @columns.size
  value_counts = List.filled_by(count, at => {
    axes[at].position = @layout.position(@columns[at])
    @layout.columns[axes[at].position].value_count
  })

  filter_count = to_filters(@given, @layout, edit filters)
  var cell_count = 1
  for at in reverse 0..count {
    invariant cell_count == table_size(@columns[at..], known) and cell_count <= @max_cells

    axes[at].stride = cell_count
    if i128(cell_count) * (value_counts[at] + 1) > @max_cells {
      proof more_columns_make_more_cells(@columns, known, at)
      fail TooManyCells { max_cells: @max_cells }
    }

    cell_count *= value_counts[at] + 1
  }

  var cells = List.filled(cell_count, 0)
  if filter_count is some(size) {
    @fill(filters[..size], edit axes[..count], edit axes[count..], edit cells)
  }

  CrossTab { columns: @columns, value_counts, total: cells.sum(), cells }
}

// `axes` come to describe the tree's own table, and `wanted` how each of those runs in the
// caller's.
fn Asked.fill(self, filters: [Filter], edit wanted: [Axis], edit axes: [Axis], edit cells: [Int]) {
  wanted.sort_with((a, b) => a.position < b.position)

  var size = 0, tally_size = 1, first_cell = 0
  for at in 0..wanted.size {
    axis = wanted[at]
    category_count = @layout.columns[axis.position].category_count
    if filters.first_where(filter => filter.position == axis.position) is some(fixed) {
      first_cell += fixed.category * axis.stride
    } else if size > 0 and wanted[size - 1].position == axis.position {
      wanted[size - 1].stride += axis.stride  // A column against itself fills the diagonal.
    } else if category_count > 1 {
      (wanted[size], axes[size]) = (axis, Axis { ..axis, stride: tally_size })
      size += 1
      tally_size *= category_count
    }
  }

  var counts = List.filled(tally_size, 0)
  @nodes.tally(@root, filters, axes[..size], edit counts)
  if size == 0 {
    cells[first_cell] = counts[0]
  } else {
    spread(counts, axes[..size], wanted, edit cells[first_cell..])
  }
}

fn spread(counts: [Int], axes: [Axis], wanted: [Axis], edit cells: [Int]) {
  claim terminates

  outer = axes.size - 1
  if outer == 0 { return spread_row(counts, wanted[0].stride, edit cells) }

  var at = 0
  for part in counts.chunks(axes[outer].stride) {
    if outer == 1 {
      spread_row(part, wanted[0].stride, edit cells[at..])
    } else {
      // allow(deep-input): each axis at least doubles the cells, so there are at most 32.
      spread(part, axes[..outer], wanted, edit cells[at..])
    }

    at += wanted[outer].stride
  }
}

inline fn spread_row(counts: [Int], stride: Size, edit cells: [Int]) {
  for at, count in counts { cells[at * stride] = count }
}
