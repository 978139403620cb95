// Cross-tabulations whose columns may be grouped, and whose conditions may name sets.
//
// Each column and each condition becomes a sieve, and the walk adds straight to the caller's cells.
part of cross_tab

pub fn tabulate_groups(
  nodes: Nodes,
  root: Node,
  layout: Layout,
  headings: [Heading],
  given: [SetCondition],
  max_cells: CellLimit,
) -> CrossTab {
  // An unknown column or value is refused before any other fault is.
  spans = headings.map(heading => spans_of(heading, layout))
  var sieves = to_sieves(given, layout)
  places = List.filled_by(headings.size, at => Places(headings[at], spans[at], layout))

  var size = 1
  for each in places {
    if i128(size) * (each.count + 1) > max_cells { fail TooManyCells { max_cells } }
    size *= each.count + 1
  }

  var stride = 1
  for each in reverse places {
    sieves.push(each.sieve(layout.columns, stride))
    stride *= each.count + 1
  }

  cells = nodes.sift(root, sieves, size)
  CrossTab {
    columns: headings.map(heading => column_of(heading)),
    place_counts: places.map(each => ValueCount(each.count)),
    total: cells.sum(),
    cells,
  }
}
