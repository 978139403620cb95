// What a direct count is. Nothing here is built: the claims compare the tree's answers with it.
//
// A row is one record's categories, in the tree's order.
import ./categories { Category }
import ./conditions { are_in_order }
import ./layout { Column }
import ./scan { Axis, Filter }

pub spec fn category_in(row: [Int], position: Int) -> Int { row.get(position) else -1 }

pub spec fn passes(row: [Int], filters: [Filter]) -> Bool {
  every filter in filters { category_in(row, filter.position) == filter.category }
}

pub spec fn direct_count(rows: [[Int]], filters: [Filter]) -> Int {
  rows.count(row => passes(row, filters))
}

// Whether the rows could be a `ProofOnly` value, whose numbers have 64 bits.
pub spec fn are_small(rows: [[Int]]) -> Bool {
  every row in rows {
    every category in row { Int.min_value() <= category <= Int.max_value() }
  }
}

// The rows that have this category at this position.
pub spec fn having(rows: [[Int]], position: Int, category: Int) -> [[Int]] {
  claim if are_small(rows) { are_small(result) }

  rows.filter(row => category_in(row, position) == category)
}

// Whether the tree stores every category that the rows have.
pub spec fn fit(rows: [[Int]], columns: [Column]) -> Bool {
  every row in rows {
    every position, column in columns { 0 <= category_in(row, position) < column.category_count }
  }
}

// The cells that these axes make.
pub spec fn cell_count(axes: [Axis], columns: [Column]) -> Int {
  axis = axes.last() else return 1
  axis.stride * (columns.get(axis.position)?.category_count else 0)
}

// Whether the axes' positions rise, and each one's stride is all the cells of those before it.
pub spec fn are_axes(axes: [Axis], columns: [Column]) -> Bool {
  claim if result { cell_count(axes, columns) >= 1 }

  axis = axes.last() else return true
  earlier = axes[..axes.size - 1]
  are_axes(earlier, columns)
    and (every other in earlier { other.position < axis.position })
    and axis.stride == cell_count(earlier, columns)
    and axis.stride >= 1
    and columns.get(axis.position) is some(column)
    and 1 <= column.category_count <= 1 << 32
}

// Whether the axes make this many cells, and no filter is on an axis's column.
pub spec fn are_table(filters: [Filter], axes: [Axis], columns: [Column], size: Int) -> Bool {
  are_axes(axes, columns) and size == cell_count(axes, columns) and every axis in axes {
    every filter in filters { filter.position != axis.position }
  }
}

// The categories that a cell stands for.
pub spec fn cell_filters(axes: [Axis], cell: Int) -> [Filter] {
  claim result.size == axes.size
  claim every at, axis in axes { result[at].position == axis.position }

  axis = axes.last() else return []
  stride = max(axis.stride, 1)
  cell_filters(axes[..axes.size - 1], cell % stride)
    + [Filter { position: axis.position, category: Category.of(cell / stride) else 0 }]
}

pub proof fn cell_filters_are_stored(axes: [Axis], columns: [Column], cell: Int) {
  require are_axes(axes, columns), 0 <= cell < cell_count(axes, columns)
  claim are_in_order(cell_filters(axes, cell), columns)

  if axes.last() is some(axis) {
    cell_filters_are_stored(axes[..axes.size - 1], columns, cell % axis.stride)
  }
}

pub proof fn earlier_axes(axes: [Axis], columns: [Column], count: Int) {
  require are_axes(axes, columns), 0 <= count <= axes.size
  claim are_axes(axes[..count], columns)
  claim count == axes.size or cell_count(axes[..count], columns) <= axes[axes.size - 1].stride

  if count < axes.size { earlier_axes(axes[..axes.size - 1], columns, count) }
}
