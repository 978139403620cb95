// Cross-tabulations: a count for every combination of some columns' categories.
//
// The tree fills in a table of its own, whose axes are in the tree's order and have only the
// categories that it stores. Those counts are then moved to where the caller expects them.
import ./categories { UnknownValue, ValueCount, category_of }
import ./conditions { Condition, to_filters }
import ./layout { Layout }
import ./nodes { Node, Nodes }
import ./records { WrongLength }
import ./scan { Axis, Filter }

// Cells are numbered in 32 bits while they're tallied.
pub type CellLimit = Int where 1 <= it <= 1 << 32

pub type CrossTab {
  pub readonly columns: List<Int>,
  value_counts: List<ValueCount>,
  // The last column changes fastest. Each runs through its values, and then its missing category.
  pub readonly cells: List<Int>,
  pub readonly total: Int,
}
  claim @total == @cells.sum()

pub data TooManyCells { max_cells: Int }

pub TooManyCells is Shown {
  fn text(self) -> Text {
    "the table would have more than max_cells, which is {@max_cells}"
  }
}

// The cell for these values, one for each of the table's columns.
pub fn CrossTab.count(self, values: [Int?]) -> Int fails WrongLength | UnknownValue {
  if values.size != @columns.size {
    fail WrongLength { expected: @columns.size, found: values.size }
  }

  var cell = 0
  for at, value in values {
    cell = cell * (@value_counts[at] + 1) + category_of(@columns[at], value, @value_counts[at])
  }

  @cells[cell]
}

pub fn tabulate(
  nodes: Nodes,
  root: Node,
  layout: Layout,
  columns: [Int],
  given: [Condition],
  max_cells: CellLimit,
) -> CrossTab {
  positions = columns.map(column => layout.position(column))
  value_counts = positions.map(position => layout.columns[position].value_count)
  var filters = List.filled(given.size, Filter { position: 0, category: 0 })
  filter_count = to_filters(given, layout, edit filters)

  var axes = List<Axis>(), cell_count = 1
  for at, position in reverse positions {
    axes.push(Axis { position, stride: cell_count })
    if value_counts[at] + 1 > max_cells / cell_count { fail TooManyCells { max_cells } }
    cell_count *= value_counts[at] + 1
  }

  var cells = List.filled(cell_count, 0)
  if filter_count is some(size) { fill(nodes, root, filters[..size], axes, edit cells) }
  CrossTab { columns, value_counts, total: cells.sum(), cells }
}

fn fill(nodes: Nodes, root: Node, filters: [Filter], take wanted: List<Axis>, edit cells: [Int]) {
  wanted.sort_by(axis => axis.position)

  // `axes` describe the tree's own table, and `strides` say how each of them runs in the caller's.
  var axes = List<Axis>(), strides = List<Int>(), tally_size = 1, first_cell = 0
  for axis in wanted {
    category_count = nodes.columns[axis.position].category_count
    if filters.first_where(filter => filter.position == axis.position) is some(fixed) {
      first_cell += fixed.category * axis.stride
    } else if axes.last()?.position == axis.position {
      strides[strides.size - 1] += axis.stride  // A column against itself fills the diagonal.
    } else if category_count > 1 {
      axes.push(Axis { position: axis.position, stride: tally_size })
      strides.push(axis.stride)
      tally_size *= category_count
    }
  }

  var counts = List.filled(tally_size, 0)
  nodes.tally(root, filters, axes, edit counts)
  spread(counts, axes, strides, edit cells[first_cell..])
}

fn spread(counts: [Int], axes: [Axis], strides: [Int], edit cells: [Int]) {
  claim terminates

  if axes.is_empty() {
    cells[0] = counts[0]
    return
  }

  outer = axes.size - 1
  var at = 0
  for part in counts.chunks(axes[outer].stride) {
    // allow(deep-input): each axis at least doubles the cells, so there are at most 32.
    spread(part, axes[..outer], strides, edit cells[at..])
    at += strides[outer]
  }
}
