// Answers a question about sets or groups by walking the packed nodes.
//
// No node is reached twice, so a question reads the tree once at most, however many combinations of
// values it covers.
part of nodes

// Up to this many sieves that each keep one category are asked as filters.
const few_filters = 8

// Counts the records that the sieves keep, in `size` cells. The sieves' positions rise.
pub fn Nodes.sift(self, root: Node, sieves: [Sieve], size: Size) -> List<Int> {
  var sheet = Sheet(size), trail = blank_trail
  if not sieves.any(sieve => sieve.keeps_nothing()) {
    @sift_under(root, sieves, first_cell, edit trail, edit sheet)
  }

  sheet.first_cells
}

fn Nodes.sift_under(
  self,
  node: Node,
  sieves: [Sieve],
  target: Target,
  edit trail: Trail,
  edit sheet: Sheet,
) {
  claim terminates
  decreases (sieves.size, 0)

  var moved = target
  for at, sieve in reverse sieves {
    if at + node.depth < max_depth and @is_in_cube(node, trail) {
      if @sift_from_cube(node, sieves[..at + 1], trail[..node.depth], moved, edit sheet) { return }
    }

    if node.size <= @list_size {
      return scan.sift(@list(node), @columns, sieves[..at + 1], moved, edit sheet)
    }

    // If the commonest category is kept, the next turn counts all of the branch's records as if
    // they had it. So the children only have to make up the difference.
    usual = @commonest_offset(node, sieve)
    @sift_column(node, sieves[..at + 1], usual, moved, edit trail, edit sheet)
    moved = moved.moved(usual else return)
  }

  sheet.add(moved, node.size)
}

// For each run of the last sieve, counts its children at its own offset instead of the usual one.
inline fn Nodes.sift_column(
  self,
  branch: Node,
  sieves: [Sieve],
  usual: Size?,
  target: Target,
  edit trail: Trail,
  edit sheet: Sheet,
) {
  decreases (sieves.size - 1, 3)

  (sieve, rest) = (sieves[sieves.size - 1], sieves[..sieves.size - 1])
  own_size = if sieve.max_offset > 0 {
    min(1 + rest.sum(each => each.max_offset), few_cells)
  } else {
    0
  }

  slots = @slots(branch, sieve.position)
  for run in sieve.runs {
    if run.offset == usual { continue }

    size = slots[run.first..run.end].sum(word => slot.count_of(word))
    if size == 0 { continue }

    children = Children { branch, position: sieve.position, run, size }
    match (usual, run.offset) {
      (none, none) => {}
      (none, some(to)) => @sift_children(children, rest, target.moved(to), edit trail, edit sheet)
      (some(from), none) =>
        @sift_children(children, rest, target.moved(from).opposite(), edit trail, edit sheet)
      (some(from), some(to)) => {
        // They're only walked once. Twice for each column would soon be many readings of the tree.
        var own = Sheet(own_size)
        @sift_children(children, rest, first_cell, edit trail, edit own)
        sheet.add_sheet(target.moved(to), own)
        sheet.add_sheet(target.moved(from).opposite(), own)
      }
    }
  }
}

// The offset of the category that a branch omits. It doesn't read the slots that are left out.
inline fn Nodes.commonest_offset(self, branch: Node, sieve: Sieve) -> Size? {
  slots = @slots(branch, sieve.position)
  for run in sieve.runs {
    if run.offset is not none and slots[run.first..run.end].has(slot.omitted) { return run.offset }
  }

  none
}

// Those of a branch's children whose categories at `position` are in the run. They have `size`
// records between them.
type Children { branch: Node, position: Size, run: Run, size: Int }

fn Nodes.sift_children(
  self,
  children: Children,
  sieves: [Sieve],
  target: Target,
  edit trail: Trail,
  edit sheet: Sheet,
) {
  decreases (sieves.size, 1)

  Children { branch, position, run, size } = children
  if sieves.is_empty() { return sheet.add(target, size) }

  // A column with thousands of values has many short lists, which filters scan nearly twice as
  // fast.
  var filters = [blank_filter; few_filters]
  are_filters = write_filters(sieves, edit filters)
  slots = @slots(branch, position)
  for category in run.first..run.end {
    word = slots[category]
    if slot.count_of(word) == 0 { continue }
    child = @child(branch, Filter { position, category }, word, edit trail)
    if are_filters {
      sheet.add(target, @count_under(child, filters[..sieves.size], edit trail))
    } else {
      // allow(deep-input): a child has at most half of its parent's records.
      @sift_under(child, sieves, target, edit trail, edit sheet)
    }
  }
}

// Writes a filter that means the same as each sieve, or returns false.
inline fn write_filters(sieves: [Sieve], edit filters: [Filter]) -> Bool {
  if sieves.size > filters.size { return false }

  for at, sieve in sieves {
    category = sieve.only_category() else return false
    filters[at] = Filter { position: sieve.position, category }
  }

  true
}

// Returns false, and adds nothing, if the cube can't answer, or would be slower than the node.
inline fn Nodes.sift_from_cube(
  self,
  node: Node,
  sieves: [Sieve],
  trail: [Filter],
  target: Target,
  edit sheet: Sheet,
) -> Bool {
  var ranges = [blank_range; max_depth]
  size = sieves.size + trail.size
  for at, sieve in sieves { ranges[at].position = sieve.position }
  for at, filter in trail { ranges[size - 1 - at] = range_for(filter) }
  if not @cube.can_answer(@words, size, at => ranges[at].position) { return false }

  var combinations = 1
  for sieve in sieves { combinations *= sieve.runs.size }
  if combinations > node.size { return false }

  @cube.sift(@words, sieves, edit ranges[..size], target, edit sheet)
  true
}
