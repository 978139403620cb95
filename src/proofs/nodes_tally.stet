// Why a walk adds a direct count to each of a table's cells.
part of nodes

spec fn Nodes.can_tally(self, node: Node, question: Question, trail: [Filter], size: Int) -> Bool {
  @can_ask(node, question.filters, trail)
    and are_table(question.filters, question.axes, @columns, size)
    and every axis in question.axes { axis.position < @covered(node.path) }
}

spec fn Question.count_in(self, rows: [[Int]], cell: Int) -> Int {
  direct_count(rows, @filters + cell_filters(@axes, cell))
}

spec fn Question.has_added(self, rows: [[Int]], cells: [Int], before: [Int]) -> Bool {
  cells.size == before.size
    and every cell, count in cells { count == before[cell] + @weight * @count_in(rows, cell) }
}

// The same, for just the rows that have one of the stored categories before `end`.
spec fn Question.has_added_stored(
  self,
  slots: [u64],
  rows: [[Int]],
  position: Int,
  end: Int,
  cells: [Int],
  before: [Int],
) -> Bool {
  cells.size == before.size and every cell, count in cells {
    count
      == before[cell]
        + @weight * stored_total(slots, rows, position, @filters + cell_filters(@axes, cell), end)
  }
}

// Whether the first `count` filters are those that come before the last axis.
spec fn are_split_at(filters: [Filter], count: Int, axes: [Axis]) -> Bool {
  every at, filter in filters {
    (filter.position < (axes.last()?.position else -1)) == (at < count)
  }
}

proof fn list_tallies_directly(
  nodes: Nodes,
  node: Node,
  question: Question,
  trail: [Filter],
  size: Int,
) {
  require nodes.can_tally(node, question, trail, size),
    node.size <= nodes.list_size,
    question.axes.size > 0

  spec list = RecordList(nodes.words[node.start..], node.size)
  spec rows = nodes.rows_at(node.path)

  claim scan.can_tally(list, nodes.columns, question.axes, size)
  claim every cell in 0..size {
    cell_matches(list, nodes.columns, question.filters, question.axes, cell, node.size)
      == question.count_in(rows, cell)
  } by {
    cell_filters_are_stored(question.axes, nodes.columns, cell)
    matches_are_direct(
      list,
      nodes.columns,
      nodes.covered(node.path),
      rows,
      question.filters + cell_filters(question.axes, cell),
    )
  }

  rows_on_a_path_fit(nodes, node.path)
  scan.each_record_has_a_cell(list, nodes.columns, nodes.covered(node.path), rows, question.axes)
}

proof fn last_filter_selects_each_cell(rows: [[Int]], question: Question, size: Int) {
  require question.filters.size > 0

  spec last = question.filters[question.filters.size - 1]
  spec earlier = question.filters[..question.filters.size - 1]

  claim every cell in 0..size {
    question.count_in(rows, cell) == direct_count(
      having(rows, last.position, last.category),
      earlier + cell_filters(question.axes, cell),
    )
  }
}

// A category of the last axis has a row of cells, which is the table of the rows that have it.
proof fn row_is_a_table(rows: [[Int]], question: Question, columns: [Column], category: Int) {
  require question.axes.size > 0, are_axes(question.axes, columns)

  spec axis = question.axes[question.axes.size - 1]
  spec inner = question.axes[..question.axes.size - 1]

  require 0 <= category < columns[axis.position].category_count

  claim every cell in axis.stride * category..axis.stride * category + axis.stride {
    question.count_in(rows, cell) == direct_count(
      having(rows, axis.position, category),
      question.filters + cell_filters(inner, cell - axis.stride * category),
    )
  }
}

// The filters and the axes together, by rising position.
spec fn merged(filters: [Filter], axes: [Axis]) -> [Term] {
  claim result.size == filters.size + axes.size
  decreases filters.size + axes.size

  if filters.last() is some(filter) and filter.position > (axes.last()?.position else -1) {
    term = Term { position: filter.position, category: filter.category }
    return merged(filters[..filters.size - 1], axes) + [term]
  }

  axis = axes.last() else return []
  merged(filters, axes[..axes.size - 1]) + [Term { position: axis.position, category: none }]
}

proof fn later_filters_follow(filters: [Filter], axes: [Axis], later: [Filter]) {
  require every filter in later { filter.position > (axes.last()?.position else -1) }
  claim merged(filters + later, axes)
    == merged(filters, axes)
      + later.map(filter => Term { position: filter.position, category: filter.category })

  if later.size > 0 { later_filters_follow(filters, axes, later[..later.size - 1]) }
}

proof fn terms_make_the_table(
  cube: Cube,
  columns: [Column],
  filters: [Filter],
  axes: [Axis],
  cell: Int,
  end: Int,
) {
  spec terms = merged(filters, axes)
  spec size = cell_count(axes, columns)

  require cube.suits(columns),
    are_in_order(filters, columns),
    are_table(filters, axes, columns, size),
    cell >= 0
  require end <= cube.columns.size,
    (every filter in filters { filter.position < end }),
    every axis in axes { axis.position < end }

  spec found = cube.filters_for(terms, cell)
  spec own = cell_filters(axes, cell % size)

  claim cube.cells_for(terms) == size
    and every term in terms { cube.knows(term) and term.position < end }
  claim are_in_order(found, columns)
  claim (every filter in found { filters.has(filter) or own.has(filter) })
    and (every filter in filters { found.has(filter) })
    and every filter in own { found.has(filter) }

  decreases filters.size + axes.size

  if filters.last() is some(filter) and filter.position > (axes.last()?.position else -1) {
    terms_make_the_table(cube, columns, filters[..filters.size - 1], axes, cell, filter.position)
    one_more_term(cube, merged(filters[..filters.size - 1], axes), terms[terms.size - 1], cell)
  } else if axes.last() is some(axis) {
    terms_make_the_table(cube, columns, filters, axes[..axes.size - 1], cell, axis.position)
    one_more_term(cube, merged(filters, axes[..axes.size - 1]), terms[terms.size - 1], cell)
    divides_twice(cell, axis.stride, columns[axis.position].category_count)
  }
}

proof fn cube_tallies_directly(
  nodes: Nodes,
  node: Node,
  question: Question,
  trail: [Filter],
  size: Int,
) {
  spec terms = merged(question.filters + node.path, question.axes)
  spec cube = nodes.cube

  require nodes.can_tally(node, question, trail, size),
    cube.covers(nodes.words, terms.map(term => term.position))

  claim cube.cells_for(terms) == size and every term in terms { cube.knows(term) }
  claim every cell in 0..size {
    cube.recovered(nodes.words, 0, 0, cube.filters_for(terms, cell))
      == question.count_in(nodes.rows_at(node.path), cell)
  } by {
    (found, own) =
      (cube.filters_for(terms, cell), question.filters + cell_filters(question.axes, cell))
    terms_make_the_table(
      cube,
      nodes.columns,
      question.filters + node.path,
      question.axes,
      cell,
      cube.columns.size,
    )
    prove found.map(filter => filter.position) == terms.map(term => term.position)
    counts_directly(cube, nodes.words, nodes.columns, nodes.rows, found)
    path_is_more_filters(nodes, own, node.path)
    prove every row in nodes.rows { passes(row, found) == passes(row, own + node.path) }
  }

  all = question.filters + node.path
  prove are_in_order(all, nodes.columns) and are_table(all, question.axes, nodes.columns, size)
  prove (all.last()?.position else 0) <= terms[terms.size - 1].position
    and (question.axes.last()?.position else 0) <= terms[terms.size - 1].position
  prove terms[terms.size - 1].position < cube.columns.size
  prove (every filter in all { filter.position < cube.columns.size })
    and every axis in question.axes { axis.position < cube.columns.size }
  terms_make_the_table(cube, nodes.columns, all, question.axes, 0, cube.columns.size)
}
