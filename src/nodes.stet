// Answers questions by walking the packed nodes, which slot.stet describes.
//
// A commonest category is worked out from the question without its column, and the cube can often
// answer that. So a walk remembers the filters that led to each node.
part proofs/nodes, proofs/nodes_tally

import ./conditions { are_in_order }
import ./cube { Cube, Term, counts_directly, max_depth, one_more_term }
import ./direct {
  are_axes, are_table, category_in, cell_count, cell_filters, cell_filters_are_stored, direct_count,
  earlier_axes, fit, having, passes,
}
import ./layout { Column }
import ./proofs/division { divides_as, divides_twice }
import ./record_list { RecordList }
import ./records { RecordCount }
import ./scan {
  Axis, Filter, blank_filter, cell_matches, count_matches, is_list_of, matches_are_direct,
}
import ./slot

// `words` has the cube's entries, and then the nodes. `rows` are the records that they stand for.
pub data Nodes {
  words: [u64],
  cube: read Cube,
  columns: [Column],
  list_size: Size,
  rows: ProofOnly<[[Int]]>,
}

// Where a node starts, how many records it stands for, and how many filters led to it. `path` has
// those filters, with the latest first.
pub data Node { start: Size, size: RecordCount, depth: Size, path: ProofOnly<[Filter]> }

// Whether the cube and the nodes hold what they should for these rows. The counts are proved right
// if they do. That the builder makes them so is tested, by this same definition.
pub spec fn Nodes.stores(self, rows: [[Int]]) -> Bool {
  fit(rows, @columns)
    and @cube.stores(@words, @columns, rows)
    and @has_node(@cube.word_count, rows, @columns.size)
}

// Whether the node at `start` is right for these rows, and the first `column_count` columns.
spec fn Nodes.has_node(self, start: Int, rows: [[Int]], column_count: Int) -> Bool {
  decreases column_count

  if not (0 <= start <= @words.size and 0 <= column_count <= @columns.size) { return false }
  size = RecordCount.of(rows.size) else return false
  if size <= @list_size {
    return is_list_of(RecordList(@words[start..], size), @columns[..column_count], rows)
  }

  every position in 0..column_count {
    slots = @slots_at(start, position)
    slots.size == @columns[position].category_count and every category, word in slots {
      if word == slot.omitted {
        every other, other_word in slots { other == category or other_word != slot.omitted }
      } else {
        own = having(rows, position, category)
        slot.count_of(word) == own.size
          and @has_node(@cube.word_count + slot.start_of(word), own, position)
      }
    }
  }
}

spec fn Nodes.slots_at(self, start: Int, position: Int) -> [u64] {
  column = @columns.get(position) else return []
  first = start + column.first_slot
  @words.slice(first, first + column.category_count) else []
}

// The first few of those filters, whose positions fall.
type Trail = [Filter; max_depth]

const blank_trail: Trail = [blank_filter; max_depth]

inline fn Nodes.child(self, branch: Node, filter: Filter, word: u64, edit trail: Trail) -> Node {
  claim result.path == [filter] + branch.path and result.size == slot.count_of(word)
  claim starts_alike(trail, old trail, branch.depth)
  claim if @can_ask(branch, [filter], old trail)
      and branch.size > @list_size
      and word != slot.omitted
      and @slots_at(branch.start, filter.position).get(filter.category) == word {
    @is_sound(result) and leads_to(trail, result)
  }

  if branch.depth < max_depth { trail[branch.depth] = filter }
  Node {
    start: @cube.word_count + slot.start_of(word),
    size: slot.count_of(word),
    depth: branch.depth + 1,
    path: proof_only([filter] + branch.path),
  }
}

inline fn Nodes.slots(self, branch: Node, position: Size) -> [u64] {
  claim result == @slots_at(branch.start, position)

  column = @columns[position]
  @words[branch.start + column.first_slot..][..column.category_count]
}

inline fn Nodes.list(self, node: Node) -> RecordList { RecordList(@words[node.start..], node.size) }

// Counts the records that pass the filters, whose positions rise.
pub inline fn Nodes.count(self, root: Node, filters: [Filter]) -> Int {
  claim if @stores(@rows) and @is_root(root) and are_in_order(filters, @columns) {
    result == direct_count(@rows, filters)
  }

  if @cube.can_answer(@words, filters.size, at => filters[at].position) {
    proof if @stores(@rows) and are_in_order(filters, @columns) {
      counts_directly(@cube, @words, @columns, @rows, filters)
    }

    return @cube.count(@words, filters)
  }

  var trail = blank_trail
  @count_under(root, filters, edit trail)
}

pub spec fn Nodes.is_root(self, node: Node) -> Bool {
  node.start == @cube.word_count
    and node.size == @rows.size
    and node.depth == 0
    and node.path.is_empty()
}

fn Nodes.count_under(self, top: Node, filters: [Filter], edit trail: Trail) -> Int {
  spec is_sound = @can_ask(top, filters, old trail)
  spec answer = direct_count(@rows_at(top.path), filters)

  claim if is_sound { result == answer }
  claim starts_alike(trail, old trail, top.depth)
  claim terminates
  decreases (filters.size, 0)

  var node = top, excluded = 0
  for at, filter in reverse filters {
    invariant node.depth >= top.depth and starts_alike(trail, old trail, top.depth)
    invariant if is_sound {
      @can_ask(node, filters[..at], trail)
        and answer == direct_count(@rows_at(node.path), filters[..at]) - excluded
    }

    if at + node.depth < max_depth and @is_in_cube(node, trail) {
      if @count_from_cube(node, filters[..at + 1], trail[..node.depth]) is some(count) {
        return count - excluded
      }
    }

    spec rows = @rows_at(node.path)
    if node.size <= @list_size {
      proof if is_sound {
        matches_are_direct(
          RecordList(@words[node.start..], node.size),
          @columns,
          @covered(node.path),
          rows,
          filters[..at + 1],
        )
      }

      return count_matches(@list(node), @columns, filters[..at + 1]) - excluded
    }

    proof last_filter_selects(rows, filters[..at + 1])
    proof if is_sound {
      branch_has_children(self, node, filter.position, filters[..at], filter.category)
    }

    if at == 0 { return @child_size(node, filter) - excluded }

    word = @slots(node, filter.position)[filter.category]
    if word == slot.omitted {
      excluded += @count_in_children(node, filter.position, filters[..at], edit trail)
    } else {
      node = @child(node, filter, word, edit trail)
    }
  }

  node.size - excluded
}

// Counts the records that pass the filters, among those that don't have a column's commonest
// category.
inline fn Nodes.count_in_children(
  self,
  branch: Node,
  position: Size,
  filters: [Filter],
  edit trail: Trail,
) -> Int {
  spec is_sound = @can_ask(branch, filters, old trail)
    and branch.size > @list_size
    and position < @covered(branch.path)
    and every filter in filters { filter.position < position }
  spec rows = @rows_at(branch.path)
  spec slots = @slots_at(branch.start, position)

  claim if is_sound {
    result == stored_total(slots, rows, position, filters, slots.size)
  }

  claim starts_alike(trail, old trail, branch.depth)
  decreases (filters.size, 1)

  var total = 0
  for category, word in @slots(branch, position) {
    invariant starts_alike(trail, old trail, branch.depth)
    invariant if is_sound {
      total == stored_total(slots, rows, position, filters, category)
    }

    if slot.count_of(word) == 0 { continue }

    child = @child(branch, Filter { position, category }, word, edit trail)

    // allow(deep-input): a child has at most half of its parent's records.
    total += @count_under(child, filters, edit trail)
  }

  total
}

// How many of a branch's records pass the filter.
inline fn Nodes.child_size(self, branch: Node, filter: Filter) -> Int {
  spec is_sound =
    @is_sound(branch) and branch.size > @list_size and filter.position < @covered(branch.path)
  spec rows = @rows_at(branch.path)

  claim if is_sound {
    result == having(rows, filter.position, filter.category).size
  }

  slots = @slots(branch, filter.position)
  proof if is_sound and filter.category < slots.size {
    branch_has_children(self, branch, filter.position, [], filter.category)
    prove every end in 0..slots.size + 1 {
      slots[..end].sum(word => slot.count_of(word))
        == stored_total(slots, rows, filter.position, [], end)
    }
  }

  if slots[filter.category] != slot.omitted { return slot.count_of(slots[filter.category]) }
  branch.size - slots.sum(word => slot.count_of(word))
}

// Whether there's a cube, and it has every column that led to the node.
inline fn Nodes.is_in_cube(self, node: Node, trail: Trail) -> Bool {
  (if node.depth == 0 { 0 } else { trail[0].position }) < @cube.columns.size
}

// The trail is the filters that led to the node.
simd fn Nodes.count_from_cube(self, node: Node, filters: [Filter], trail: [Filter]) -> Int? {
  spec is_sound = @can_ask(node, filters, trail) and trail.size == node.depth

  claim if is_sound and result is some(count) {
    count == direct_count(@rows_at(node.path), filters)
  }

  var all = blank_trail
  size = filters.size + trail.size
  for at, filter in filters { all[at] = filter }
  for at, filter in trail { all[size - 1 - at] = filter }
  if not @cube.can_answer(@words, size, at => all[at].position) { return none }

  proof if is_sound {
    prove all[..size] == filters + node.path
    path_is_more_filters(self, filters, node.path)
    counts_directly(@cube, @words, @columns, @rows, all[..size])
  }

  @cube.count(@words, all[..size])
}

// Adds 1 to the cell of each record that passes the filters. The axes' positions and strides rise,
// and no filter is on an axis's column.
pub fn Nodes.tally(self, root: Node, filters: [Filter], axes: [Axis], edit cells: [Int]) {
  claim if @stores(@rows)
      and @is_root(root)
      and are_in_order(filters, @columns)
      and are_table(filters, axes, @columns, (old cells).size) {
    every cell, count in cells {
      count == (old cells)[cell] + direct_count(@rows, filters + cell_filters(axes, cell))
    }
  }

  var trail = blank_trail
  @tally_under(root, Question { filters, axes, weight: 1 }, edit trail, edit cells)
}

type Question { filters: [Filter], axes: [Axis], weight: Int }

fn Nodes.tally_under(self, top: Node, question: Question, edit trail: Trail, edit cells: [Int]) {
  spec is_sound = @can_tally(top, question, old trail, (old cells).size)

  claim if is_sound { question.has_added(@rows_at(top.path), cells, old cells) }
  claim starts_alike(trail, old trail, top.depth)
  claim terminates
  decreases (question.axes.size, 2 * question.filters.size + 1)

  Question { filters, axes, weight } = question
  axis = axes.last() else {
    cells[0] += weight * @count_under(top, filters, edit trail)
    return
  }

  var node = top, left = filters.size
  loop {
    invariant 0 <= left <= filters.size
      and node.depth >= top.depth
      and starts_alike(trail, old trail, top.depth)
    invariant if is_sound {
      remaining = Question { ..question, filters: filters[..left] }
      @can_tally(node, remaining, trail, cells.size) and every cell, count in cells {
        count + weight * remaining.count_in(@rows_at(node.path), cell)
          == (old cells)[cell] + weight * question.count_in(@rows_at(top.path), cell)
      }
    }

    decreases left

    rest = Question { ..question, filters: filters[..left] }
    if left + axes.size + node.depth <= max_depth and @is_in_cube(node, trail) {
      if @tally_from_cube(node, rest, trail[..node.depth], edit cells) { return }
    }

    if node.size <= @list_size {
      proof if is_sound { list_tallies_directly(self, node, rest, trail, cells.size) }
      return scan.tally(@list(node), @columns, rest.filters, axes, weight, edit cells)
    }

    if left == 0 or filters[left - 1].position < axis.position {
      // allow(deep-input): this uses up one of at most 32 axes.
      return @tally_rows(node, rest, edit trail, edit cells)
    }

    left -= 1
    filter = filters[left]
    proof last_filter_selects_each_cell(@rows_at(node.path), rest, cells.size)
    word = @slots(node, filter.position)[filter.category]
    if word != slot.omitted {
      node = @child(node, filter, word, edit trail)
      continue
    }

    // The commonest category has the branch's records, less those of each child.
    proof if is_sound {
      prove every cell in 0..cells.size {
        own = filters[..left] + cell_filters(axes, cell)
        slots = @slots_at(node.start, filter.position)
        rest.count_in(@rows_at(node.path), cell)
          == direct_count(@rows_at(node.path), own)
            - stored_total(slots, @rows_at(node.path), filter.position, own, slots.size)
      } by {
        branch_has_children(
          self,
          node,
          filter.position,
          filters[..left] + cell_filters(axes, cell),
          filter.category,
        )
      }
    }

    opposite = Question { filters: filters[..left], axes, weight: -weight }
    @tally_children(node, filter.position, opposite, edit trail, edit cells)
  }
}

// Tallies the records that don't have a column's commonest category.
inline fn Nodes.tally_children(
  self,
  branch: Node,
  position: Size,
  question: Question,
  edit trail: Trail,
  edit cells: [Int],
) {
  spec is_sound = @can_tally(branch, question, old trail, (old cells).size)
    and branch.size > @list_size
    and position < @covered(branch.path)
    and (every filter in question.filters { filter.position < position })
    and every axis in question.axes { axis.position < position }
  spec rows = @rows_at(branch.path)
  spec slots = @slots_at(branch.start, position)

  claim if is_sound {
    question.has_added_stored(slots, rows, position, slots.size, cells, old cells)
  }

  claim starts_alike(trail, old trail, branch.depth)
  decreases (question.axes.size, 2 * question.filters.size + 2)

  for category, word in @slots(branch, position) {
    invariant starts_alike(trail, old trail, branch.depth)
    invariant if is_sound {
      question.has_added_stored(slots, rows, position, category, cells, old cells)
    }

    if slot.count_of(word) == 0 { continue }
    child = @child(branch, Filter { position, category }, word, edit trail)

    // allow(deep-input): a child has at most half of its parent's records.
    @tally_under(child, question, edit trail, edit cells)
  }
}

// Returns false, and adds nothing, if the cube can't answer.
fn Nodes.tally_from_cube(
  self,
  _node: Node,
  question: Question,
  trail: [Filter],
  edit cells: [Int],
) -> Bool {
  spec is_sound = @can_tally(_node, question, trail, (old cells).size) and trail.size == _node.depth

  claim if is_sound and result { question.has_added(@rows_at(_node.path), cells, old cells) }
  claim result or cells == old cells

  Question { filters, axes, weight } = question
  var terms = [Term { position: 0, category: none }; max_depth], size = 0, used = 0
  for done, axis in axes {
    invariant 0 <= used <= filters.size and size == used + done and size <= max_depth
    invariant if is_sound {
      terms[..size] == merged(filters[..used], axes[..done])
        and are_split_at(filters, used, axes[..done])
    }

    proof if is_sound { earlier_axes(axes, @columns, done + 1) }
    while used < filters.size and filters[used].position < axis.position {
      invariant 0 <= used <= filters.size and size == used + done and size <= max_depth
      invariant if is_sound {
        terms[..size] == merged(filters[..used], axes[..done])
          and (every filter in filters[..used] { filter.position < axis.position })
          and every filter in filters[used..] {
            filter.position > (axes[..done].last()?.position else -1)
          }
      }

      terms[size] = term_of(filters[used])
      (size, used) = (size + 1, used + 1)
    }

    terms[size] = Term { position: axis.position, category: none }
    size += 1
  }

  spec first_terms = terms[..size]
  for at, filter in filters[used..] { terms[size + at] = term_of(filter) }
  size += filters.size - used + trail.size
  spec without_trail = terms
  for at, filter in trail {
    invariant every i in 0..max_depth {
      terms[i]
        == if size - at <= i < size { term_of(trail[size - 1 - i]) } else { without_trail[i] }
    }

    terms[size - 1 - at] = term_of(filter)
  }

  if not @cube.can_answer(@words, size, at => terms[at].position) { return false }

  proof if is_sound {
    later = filters[used..] + _node.path
    later_filters_follow(filters[..used], axes, later)
    prove every i in 0..first_terms.size { terms[i] == first_terms[i] }
    prove every at, filter in later { terms[first_terms.size + at] == term_of(filter) }
    prove terms[..size]
      == first_terms
        + later.map(filter => Term { position: filter.position, category: filter.category })
    prove filters[..used] + later == filters + _node.path
    cube_tallies_directly(self, _node, question, trail, cells.size)
  }

  @cube.tally(@words, terms[..size], weight, edit cells)
  true
}

fn term_of(filter: Filter) -> Term {
  Term { position: filter.position, category: filter.category }
}

// Tallies a branch by the last axis, each of whose categories has a row of cells.
fn Nodes.tally_rows(self, branch: Node, question: Question, edit trail: Trail, edit cells: [Int]) {
  spec is_sound = @can_tally(branch, question, old trail, (old cells).size)
    and branch.size > @list_size
    and every filter in question.filters {
      filter.position < (question.axes.last()?.position else 0)
    }

  spec rows = @rows_at(branch.path)

  claim if is_sound { question.has_added(rows, cells, old cells) }
  claim starts_alike(trail, old trail, branch.depth)
  decreases (question.axes.size, 0)

  Axis { position, stride } = question.axes[question.axes.size - 1]
  inner = Question { ..question, axes: question.axes[..question.axes.size - 1] }
  slots = @slots(branch, position)
  omitted = slots.find(slot.omitted) else panic("a branch omits one category")
  commonest = stride * omitted

  // The commonest row gets all of the branch's records, and then loses what each other row gains.
  @tally_under(branch, inner, edit trail, edit cells[commonest..commonest + stride])
  for category, word in slots {
    invariant starts_alike(trail, old trail, branch.depth)
    invariant if is_sound {
      every cell in commonest..commonest + stride {
        own = inner.filters + cell_filters(inner.axes, cell - commonest)
        cells[cell]
          == (old cells)[cell] + question.weight * (
            direct_count(rows, own) - stored_total(slots, rows, position, own, category)
          )
      }
    }

    invariant if is_sound {
      every cell in 0..cells.size {
        commonest <= cell < commonest + stride
          or cells[cell]
            == (old cells)[cell]
              + if cell < stride * category {
                question.weight * question.count_in(rows, cell)
              } else {
                0
              }
      }
    }

    proof if is_sound { row_is_a_table(rows, question, @columns, category) }
    if slot.count_of(word) == 0 { continue }

    row = stride * category
    prove row + stride <= commonest or commonest + stride <= row
    other = @child(branch, Filter { position, category }, word, edit trail)
    spec before = cells
    add_row(edit cells, row, commonest, stride, 1)
    @tally_under(other, inner, edit trail, edit cells[row..row + stride])
    add_row(edit cells, row, commonest, stride, -1)
    proof if is_sound {
      own_rows = having(rows, position, category)
      prove every cell in row..row + stride {
        cells[cell] == before[cell] + question.weight * inner.count_in(own_rows, cell - row)
      }

      prove every cell in commonest..commonest + stride {
        cells[cell] == before[cell] - question.weight * inner.count_in(own_rows, cell - commonest)
      }

      prove every cell in 0..cells.size {
        row <= cell < row + stride
          or commonest <= cell < commonest + stride
          or cells[cell] == before[cell]
      }
    }
  }

  proof if is_sound {
    row_is_a_table(rows, question, @columns, omitted)
    prove every cell in commonest..commonest + stride {
      own = inner.filters + cell_filters(inner.axes, cell - commonest)
      question.count_in(rows, cell)
        == direct_count(rows, own) - stored_total(slots, rows, position, own, slots.size)
    } by {
      branch_has_children(
        self,
        branch,
        position,
        inner.filters + cell_filters(inner.axes, cell - commonest),
        omitted,
      )
    }
  }
}

// Adds `sign` times the `size` cells from `from` on to as many others.
inline fn add_row(edit cells: [Int], from: Size, to: Size, size: Size, sign: Int) {
  proved require from + size <= to or to + size <= from
  claim every cell in 0..cells.size {
    cells[cell]
      == (old cells)[cell]
        + if to <= cell < to + size { sign * ((old cells).get(from + cell - to) else 0) } else { 0 }
  }

  for at in 0..size { cells[to + at] += sign * cells[from + at] }
}
