// Why a walk gives a direct count, although it never sees a branch's commonest category.
part of nodes

// The rows that pass a node's path.
spec fn Nodes.rows_at(self, path: [Filter]) -> [[Int]] {
  claim are_small(result)

  latest = path.first() else return @rows
  having(@rows_at(path[1..]), latest.position, latest.category)
}

// How many columns the node at the end of a path covers.
spec fn Nodes.covered(self, path: [Filter]) -> Int { path.first()?.position else @columns.size }

// Whether the node is the one that its path leads to, in a tree that has the right counts.
spec fn Nodes.is_sound(self, node: Node) -> Bool {
  rows = @rows_at(node.path)
  fit(@rows, @columns)
    and @cube.stores(@words, @columns, @rows)
    and are_in_order(node.path, @columns)
    and node.depth == node.path.size
    and node.size == rows.size
    and @has_node(node.start, rows, @covered(node.path))
}

spec fn leads_to(trail: [Filter], node: Node) -> Bool {
  every at in 0..min(node.path.size, trail.size) { trail[at] == node.path[node.path.size - 1 - at] }
}

spec fn starts_alike(trail: [Filter], other: [Filter], depth: Int) -> Bool {
  every at in 0..min(depth, min(trail.size, other.size)) { trail[at] == other[at] }
}

spec fn Nodes.can_ask(self, node: Node, filters: [Filter], trail: [Filter]) -> Bool {
  @is_sound(node)
    and leads_to(trail, node)
    and are_in_order(filters, @columns)
    and every filter in filters { filter.position < @covered(node.path) }
}

// The rows that pass the filters, and have one of the categories before `end` that aren't omitted.
spec fn stored_total(
  slots: [u64],
  rows: [[Int]],
  position: Int,
  filters: [Filter],
  end: Int,
) -> Int {
  if end <= 0 { return 0 }
  stored_total(slots, rows, position, filters, end - 1)
    + if slots.get(end - 1) == slot.omitted {
      0
    } else {
      direct_count(having(rows, position, end - 1), filters)
    }
}

proof fn counts_are_the_stored_total(slots: [u64], rows: [[Int]], position: Int, end: Int) {
  require 0 <= end <= slots.size
  require every category, word in slots {
    word == slot.omitted or slot.count_of(word) == having(rows, position, category).size
  }

  claim slots[..end].sum(word => slot.count_of(word))
    == stored_total(slots, rows, position, [], end)

  if end > 0 { counts_are_the_stored_total(slots, rows, position, end - 1) }
}

// The omitted category has the rows that the others don't.
proof fn subtraction_recovers(
  slots: [u64],
  rows: [[Int]],
  position: Int,
  filters: [Filter],
  omitted: Int,
) {
  require 0 <= omitted < slots.size
  require every category, word in slots { (word == slot.omitted) == (category == omitted) }
  require every row in rows { 0 <= category_in(row, position) < slots.size }
  claim direct_count(having(rows, position, omitted), filters)
    == direct_count(rows, filters) - stored_total(slots, rows, position, filters, slots.size)

  prove every end in 0..slots.size + 1 {
    count_below(rows, position, filters, end)
      == stored_total(slots, rows, position, filters, end)
        + if omitted < end { direct_count(having(rows, position, omitted), filters) } else { 0 }
  }
}

spec fn count_below(rows: [[Int]], position: Int, filters: [Filter], end: Int) -> Int {
  rows.count(row => 0 <= category_in(row, position) < end and passes(row, filters))
}

pub proof fn last_filter_selects(rows: [[Int]], filters: [Filter]) {
  require filters.size > 0

  spec last = filters[filters.size - 1]

  claim direct_count(rows, filters)
    == direct_count(having(rows, last.position, last.category), filters[..filters.size - 1])
}

proof fn path_is_more_filters(nodes: Nodes, filters: [Filter], path: [Filter]) {
  claim direct_count(nodes.rows_at(path), filters) == direct_count(nodes.rows, filters + path)
  decreases path.size

  if path.first() is some(latest) { path_is_more_filters(nodes, filters + [latest], path[1..]) }
}

proof fn rows_on_a_path_fit(nodes: Nodes, path: [Filter]) {
  require fit(nodes.rows, nodes.columns)
  claim fit(nodes.rows_at(path), nodes.columns)
}

// What a walk needs to know of one column of a branch.
proof fn branch_has_children(
  nodes: Nodes,
  branch: Node,
  position: Size,
  filters: [Filter],
  category: Int,
) {
  require nodes.is_sound(branch),
    branch.size > nodes.list_size,
    position < nodes.covered(branch.path)

  spec rows = nodes.rows_at(branch.path)
  spec slots = nodes.slots_at(branch.start, position)

  require 0 <= category < slots.size

  claim if slots[category] == slot.omitted {
    direct_count(having(rows, position, category), filters)
      == direct_count(rows, filters) - stored_total(slots, rows, position, filters, slots.size)
  } else {
    slot.count_of(slots[category]) == having(rows, position, category).size
  }

  if slots[category] == slot.omitted {
    rows_on_a_path_fit(nodes, branch.path)
    subtraction_recovers(slots, rows, position, filters, category)
  }
}
