// Answers questions by walking the packed nodes, which slot.stet describes.
//
// A commonest category is worked out from the question without its column, and the cube can often
// answer that. So a walk remembers the filters that led to each node.
part nodes_dense, nodes_sift, nodes_tally
part proofs/nodes, proofs/nodes_dense, proofs/nodes_sift, proofs/nodes_tally

import ./conditions { are_in_order }
import ./cube {
  Cube, Range, Term, blank_range, counts_directly, max_depth, covered_columns_are_in_the_cube,
  is_within, one_more_term, range_for, sifted_within,
}
import ./direct {
  are_axes, are_small, are_table, category_in, cell_count, cell_filters, cell_filters_are_stored,
  direct_count, earlier_axes, fit, having, passes,
}
import ./layout { Column, slot_count }
import ./proofs/division { divides_as, divides_twice }
import ./record_list { RecordList }
import ./records { RecordCount }
import ./scan {
  Axis, Filter, blank_filter, cell_matches, count_matches, is_list_of, matches_are_direct,
}
import ./sheet { Sheet, Target, few_cells, first_cell }
import ./sieve {
  Run, Sieve, are_by_position, are_for, combined, combined_sift_the_same, end_of, lands,
  last_sieve_moves, offset_at, offset_is_at_most_the_greatest, runs_give_their_offsets, sifted,
}
import ./slot

// `words` has the cube's entries, and then the nodes. `rows` are the records that they stand for.
pub data Nodes {
  words: [u64],
  cube: read Cube,
  columns: [Column],
  list_size: Size,
  rows: ProofOnly<[[Int]]>,
}

// Where a node starts, how many records it stands for, and how many filters led to it. `path` has
// those filters, with the latest first.
pub data Node { start: Size, size: RecordCount, depth: Size, path: ProofOnly<[Filter]> }

// Whether the cube and the nodes hold what they should for these rows. The answers are proved right
// if they do. That the builder makes them so is tested, by this same definition.
pub spec fn Nodes.stores(self, rows: [[Int]]) -> Bool {
  fit(rows, @columns)
    and @cube.stores(@words, @columns, rows)
    and @has_node(@cube.word_count, rows, @columns.size)
}

// Whether the node at `start` is right for these rows, and the first `column_count` columns.
spec fn Nodes.has_node(self, start: Int, rows: [[Int]], column_count: Int) -> Bool {
  decreases column_count

  if not (0 <= start <= @words.size and 0 <= column_count <= @columns.size) { return false }
  size = RecordCount.of(rows.size) else return false
  if size <= @list_size {
    return is_list_of(RecordList(@words[start..], size), @columns[..column_count], rows)
  }

  every position in 0..column_count {
    slots = @slots_at(start, position)
    slots.size == @columns[position].category_count and every category, word in slots {
      if word == slot.omitted {
        every other, other_word in slots { other == category or other_word != slot.omitted }
      } else {
        own = having(rows, position, category)
        slot.count_of(word) == own.size
          and @has_node(@cube.word_count + slot.start_of(word), own, position)
      }
    }
  }
}

spec fn Nodes.slots_at(self, start: Int, position: Int) -> [u64] {
  column = @columns.get(position) else return []
  first = start + column.first_slot
  @words.slice(first, first + column.category_count) else []
}

// The first few of those filters, whose positions fall.
type Trail = [Filter; max_depth]

const blank_trail: Trail = [blank_filter; max_depth]

inline fn Nodes.child(self, branch: Node, filter: Filter, word: u64, edit trail: Trail) -> Node {
  claim result.path == [filter] + branch.path and result.size == slot.count_of(word)
  claim starts_alike(trail, old trail, branch.depth)
  claim if @can_ask(branch, [filter], old trail)
      and branch.size > @list_size
      and word != slot.omitted
      and @slots_at(branch.start, filter.position).get(filter.category) == word {
    @is_sound(result) and leads_to(trail, result)
  }

  if branch.depth < max_depth { trail[branch.depth] = filter }
  Node {
    start: @cube.word_count + slot.start_of(word),
    size: slot.count_of(word),
    depth: branch.depth + 1,
    path: proof_only([filter] + branch.path),
  }
}

inline fn Nodes.slots(self, branch: Node, position: Size) -> [u64] {
  claim result == @slots_at(branch.start, position)

  column = @columns[position]
  @words[branch.start + column.first_slot..][..column.category_count]
}

inline fn Nodes.list(self, node: Node) -> RecordList { RecordList(@words[node.start..], node.size) }

// Counts the records that pass the filters, whose positions rise.
pub inline fn Nodes.count(self, root: Node, filters: [Filter]) -> Int {
  claim if @stores(@rows) and @is_root(root) and are_in_order(filters, @columns) {
    result == direct_count(@rows, filters)
  }

  if @cube.can_answer(@words, filters.size, at => filters[at].position) {
    proof if @stores(@rows) and are_in_order(filters, @columns) {
      counts_directly(@cube, @words, @columns, @rows, filters)
    }

    return @cube.count(@words, filters)
  }

  var trail = blank_trail
  @count_under(root, filters, edit trail)
}

pub spec fn Nodes.is_root(self, node: Node) -> Bool {
  node.start == @cube.word_count
    and node.size == @rows.size
    and node.depth == 0
    and node.path.is_empty()
}

fn Nodes.count_under(self, top: Node, filters: [Filter], edit trail: Trail) -> Int {
  spec is_sound = @can_ask(top, filters, old trail)
  spec answer = direct_count(@rows_at(top.path), filters)

  claim if is_sound { result == answer }
  claim starts_alike(trail, old trail, top.depth)
  claim terminates
  decreases (filters.size, 0)

  var node = top, excluded = 0
  for at, filter in reverse filters {
    invariant node.depth >= top.depth and starts_alike(trail, old trail, top.depth)
    invariant if is_sound {
      @can_ask(node, filters[..at], trail)
        and answer == direct_count(@rows_at(node.path), filters[..at]) - excluded
    }

    if at + node.depth < max_depth and @is_in_cube(node, trail) {
      if @count_from_cube(node, filters[..at + 1], trail[..node.depth]) is some(count) {
        return count - excluded
      }
    }

    spec rows = @rows_at(node.path)
    if node.size <= @list_size {
      proof if is_sound {
        matches_are_direct(
          RecordList(@words[node.start..], node.size),
          @columns,
          @covered(node.path),
          rows,
          filters[..at + 1],
        )
      }

      return count_matches(@list(node), @columns, filters[..at + 1]) - excluded
    }

    proof last_filter_selects(rows, filters[..at + 1])
    proof if is_sound {
      branch_has_children(self, node, filter.position, filters[..at], filter.category)
    }

    if at == 0 { return @child_size(node, filter) - excluded }

    word = @slots(node, filter.position)[filter.category]
    if word == slot.omitted {
      excluded += @count_in_children(node, filter.position, filters[..at], edit trail)
    } else {
      node = @child(node, filter, word, edit trail)
    }
  }

  node.size - excluded
}

// Counts the records that pass the filters, among those that don't have a column's commonest
// category.
inline fn Nodes.count_in_children(
  self,
  branch: Node,
  position: Size,
  filters: [Filter],
  edit trail: Trail,
) -> Int {
  spec is_sound = @can_ask(branch, filters, old trail)
    and branch.size > @list_size
    and position < @covered(branch.path)
    and every filter in filters { filter.position < position }
  spec rows = @rows_at(branch.path)
  spec slots = @slots_at(branch.start, position)

  claim if is_sound {
    result == stored_total(slots, rows, position, filters, slots.size)
  }

  claim starts_alike(trail, old trail, branch.depth)
  decreases (filters.size, 1)

  var total = 0
  for category, word in @slots(branch, position) {
    invariant starts_alike(trail, old trail, branch.depth)
    invariant if is_sound {
      total == stored_total(slots, rows, position, filters, category)
    }

    if slot.count_of(word) == 0 { continue }

    child = @child(branch, Filter { position, category }, word, edit trail)

    // allow(deep-input): a child has at most half of its parent's records.
    total += @count_under(child, filters, edit trail)
  }

  total
}

// How many of a branch's records pass the filter.
inline fn Nodes.child_size(self, branch: Node, filter: Filter) -> Int {
  spec is_sound =
    @is_sound(branch) and branch.size > @list_size and filter.position < @covered(branch.path)
  spec rows = @rows_at(branch.path)

  claim if is_sound {
    result == having(rows, filter.position, filter.category).size
  }

  slots = @slots(branch, filter.position)
  proof if is_sound and filter.category < slots.size {
    branch_has_children(self, branch, filter.position, [], filter.category)
    counts_are_the_stored_total(slots, rows, filter.position, slots.size)
    prove direct_count(rows, []) == branch.size
  }

  if slots[filter.category] != slot.omitted { return slot.count_of(slots[filter.category]) }
  branch.size - slots.sum(word => slot.count_of(word))
}

// Whether there's a cube, and it has every column that led to the node.
inline fn Nodes.is_in_cube(self, node: Node, trail: Trail) -> Bool {
  (if node.depth == 0 { 0 } else { trail[0].position }) < @cube.columns.size
}

// The trail is the filters that led to the node.
simd fn Nodes.count_from_cube(self, node: Node, filters: [Filter], trail: [Filter]) -> Int? {
  spec is_sound = @can_ask(node, filters, trail) and trail.size == node.depth

  claim if is_sound and result is some(count) {
    count == direct_count(@rows_at(node.path), filters)
  }

  var all = blank_trail
  size = filters.size + trail.size
  for at, filter in filters { all[at] = filter }
  for at, filter in trail { all[size - 1 - at] = filter }
  if not @cube.can_answer(@words, size, at => all[at].position) { return none }

  proof if is_sound {
    prove all[..size] == filters + node.path
    path_is_more_filters(self, filters, node.path)
    counts_directly(@cube, @words, @columns, @rows, all[..size])
  }

  @cube.count(@words, all[..size])
}
