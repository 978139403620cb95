// Answers questions by walking the packed nodes, which slot.stet describes.
//
// A commonest category is worked out from the question without its column, and the cube can often
// answer that. So a walk remembers the filters that led to each node.
import ./cube { Cube, Term, max_depth }
import ./layout { Column }
import ./record_list { RecordList }
import ./records { RecordCount }
import ./scan { Axis, Filter, blank_filter, count_matches }
import ./slot

// `words` has the cube's entries, and then the nodes.
pub data Nodes { words: [u64], cube: read Cube, columns: [Column], list_size: Size }

// Where a node starts, how many records it stands for, and how many filters led to it.
pub data Node { start: Size, size: RecordCount, depth: Size }

// The first few of those filters, whose positions fall.
type Trail = [Filter; max_depth]

const blank_trail: Trail = [blank_filter; max_depth]

inline fn Nodes.child(self, branch: Node, filter: Filter, word: u64, edit trail: Trail) -> Node {
  if branch.depth < max_depth { trail[branch.depth] = filter }
  Node {
    start: @cube.word_count + slot.start_of(word),
    size: slot.count_of(word),
    depth: branch.depth + 1,
  }
}

inline fn Nodes.slots(self, branch: Node, position: Size) -> [u64] {
  column = @columns[position]
  @words[branch.start + column.first_slot..][..column.category_count]
}

inline fn Nodes.list(self, node: Node) -> RecordList { RecordList(@words[node.start..], node.size) }

// Returns the child that has the branch's records that pass the filter. If that child was omitted,
// it returns the branch itself, and passes `subtract` each child whose records don't belong.
inline fn Nodes.follow(
  self,
  branch: Node,
  filter: Filter,
  edit trail: Trail,
  subtract: fn(Node, edit Trail),
) -> Node {
  slots = @slots(branch, filter.position)
  if slots[filter.category] != slot.omitted {
    return @child(branch, filter, slots[filter.category], edit trail)
  }

  for category, word in slots {
    if slot.count_of(word) == 0 { continue }
    other = @child(branch, Filter { ..filter, category }, word, edit trail)
    subtract(other, edit trail)
  }

  branch
}

// Counts the records that pass the filters, whose positions rise.
pub inline fn Nodes.count(self, root: Node, filters: [Filter]) -> Int {
  if @cube.can_answer(@words, filters.size, at => filters[at].position) {
    return @cube.count(@words, filters)
  }

  var trail = blank_trail
  @count_under(root, filters, edit trail)
}

fn Nodes.count_under(self, top: Node, filters: [Filter], edit trail: Trail) -> Int {
  claim terminates

  var node = top, excluded = 0
  for at, filter in reverse filters {
    if at + node.depth < max_depth and @is_in_cube(node, trail) {
      if @count_from_cube(filters[..at + 1], trail[..node.depth]) is some(count) {
        return count - excluded
      }
    }

    if node.size <= @list_size {
      return count_matches(@list(node), @columns, filters[..at + 1]) - excluded
    }

    if at == 0 { return @child_size(node, filter) - excluded }

    node = @follow(node, filter, edit trail, (other, edit own) => {
      // allow(deep-input): a child has at most half of its parent's records.
      excluded += @count_under(other, filters[..at], edit own)
    })
  }

  node.size - excluded
}

// How many of a branch's records pass the filter.
inline fn Nodes.child_size(self, branch: Node, filter: Filter) -> Int {
  slots = @slots(branch, filter.position)
  if slots[filter.category] != slot.omitted { return slot.count_of(slots[filter.category]) }
  branch.size - slots.sum(word => slot.count_of(word))
}

// Whether there's a cube, and it has every column that led to the node.
inline fn Nodes.is_in_cube(self, node: Node, trail: Trail) -> Bool {
  (if node.depth == 0 { 0 } else { trail[0].position }) < @cube.columns.size
}

simd fn Nodes.count_from_cube(self, filters: [Filter], trail: [Filter]) -> Int? {
  var all = blank_trail
  size = filters.size + trail.size
  for at, filter in filters { all[at] = filter }
  for at, filter in trail { all[size - 1 - at] = filter }
  if @cube.can_answer(@words, size, at => all[at].position) {
    @cube.count(@words, all[..size])
  } else {
    none
  }
}

// Adds 1 to the cell of each record that passes the filters. The axes' positions and strides rise,
// and no filter is on an axis's column.
pub fn Nodes.tally(self, root: Node, filters: [Filter], axes: [Axis], edit cells: [Int]) {
  var trail = blank_trail
  @tally_under(root, Question { filters, axes, weight: 1 }, edit trail, edit cells)
}

type Question { filters: [Filter], axes: [Axis], weight: Int }

fn Nodes.tally_under(self, top: Node, question: Question, edit trail: Trail, edit cells: [Int]) {
  claim terminates
  decreases (question.axes.size, question.filters.size + 1)

  Question { filters, axes, weight } = question
  axis = axes.last() else {
    cells[0] += weight * @count_under(top, filters, edit trail)
    return
  }

  var node = top, left = filters.size
  loop {
    decreases left

    rest = Question { ..question, filters: filters[..left] }
    if left + axes.size + node.depth <= max_depth and @is_in_cube(node, trail) {
      if @tally_from_cube(rest, trail[..node.depth], edit cells) { return }
    }

    if node.size <= @list_size {
      return scan.tally(@list(node), @columns, rest.filters, axes, weight, edit cells)
    }

    if left == 0 or filters[left - 1].position < axis.position {
      // allow(deep-input): this uses up one of at most 32 axes.
      return @tally_rows(node, rest, edit trail, edit cells)
    }

    left -= 1
    opposite = Question { filters: filters[..left], axes, weight: -weight }

    // allow(deep-input): a child has at most half of its parent's records.
    node = @follow(
      node,
      filters[left],
      edit trail,
      (other, edit own) => @tally_under(other, opposite, edit own, edit cells),
    )
  }
}

// Returns false, and adds nothing, if the cube can't answer.
fn Nodes.tally_from_cube(self, question: Question, trail: [Filter], edit cells: [Int]) -> Bool {
  Question { filters, axes, weight } = question
  var terms = [Term { position: 0, category: none }; max_depth], size = 0, used = 0
  for axis in axes {
    while used < filters.size and filters[used].position < axis.position {
      terms[size] = term_of(filters[used])
      (size, used) = (size + 1, used + 1)
    }

    terms[size] = Term { position: axis.position, category: none }
    size += 1
  }

  for at, filter in filters[used..] { terms[size + at] = term_of(filter) }
  size += filters.size - used + trail.size
  for at, filter in trail { terms[size - 1 - at] = term_of(filter) }
  if not @cube.can_answer(@words, size, at => terms[at].position) { return false }

  @cube.tally(@words, terms[..size], weight, edit cells)
  true
}

fn term_of(filter: Filter) -> Term {
  Term { position: filter.position, category: filter.category }
}

// Tallies a branch by the last axis, each of whose categories has a row of cells.
fn Nodes.tally_rows(self, branch: Node, question: Question, edit trail: Trail, edit cells: [Int]) {
  decreases (question.axes.size, 0)

  Axis { position, stride } = question.axes[question.axes.size - 1]
  inner = Question { ..question, axes: question.axes[..question.axes.size - 1] }
  slots = @slots(branch, position)
  commonest = stride * (slots.find(slot.omitted) else panic("a branch omits one category"))

  // The commonest row gets all of the branch's records, and then loses what each other row gains.
  @tally_under(branch, inner, edit trail, edit cells[commonest..commonest + stride])
  for category, word in slots {
    if slot.count_of(word) == 0 { continue }

    row = stride * category
    other = @child(branch, Filter { position, category }, word, edit trail)
    for at in 0..stride { cells[commonest + at] += cells[row + at] }
    @tally_under(other, inner, edit trail, edit cells[row..row + stride])
    for at in 0..stride { cells[commonest + at] -= cells[row + at] }
  }
}
