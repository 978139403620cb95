// Answers a question about sets or groups by walking the packed nodes.
//
// No node is sifted twice, so a question reads the tree about once at most, however many
// combinations of values it covers.
part of nodes

// Up to this many sieves that each keep one category are asked as filters.
const few_filters = 8

// Counts the records that the sieves keep, in `size` cells.
pub fn Nodes.sift(self, root: Node, take given: List<Sieve>, size: Size) -> List<Int> {
  spec asked = old given
  spec is_sound = @stores(@rows)
    and @is_root(root)
    and are_for(asked, @columns)
    and every row in @rows { row.size == @columns.size }

  claim result.size == size
  claim if is_sound {
    every cell, count in result { count == sifted(@rows, asked, cell) }
  }

  sieves = combined(given)
  proof if is_sound { combined_sift_the_same(@rows, @columns, sieves, asked) }
  var sheet = Sheet(size), trail = blank_trail
  if not sieves.any(sieve => sieve.keeps_nothing()) {
    @sift_under(root, sieves, first_cell, edit trail, edit sheet)
  } else {
    proof nothing_lands(@rows, sieves)
  }

  sheet.first_cells
}

fn Nodes.sift_under(
  self,
  node: Node,
  sieves: [Sieve],
  target: Target,
  edit trail: Trail,
  edit sheet: Sheet,
) {
  spec is_sound = @can_sift(node, sieves, old trail)
  spec rows = @rows_at(node.path)

  claim if is_sound { has_sifted(sheet, old sheet, rows, sieves, target) }
  claim keeps_shape(sheet, old sheet, trail, old trail, node)
  claim terminates
  decreases (sieves.size, 0)

  var moved = target
  for at, sieve in reverse sieves {
    invariant keeps_shape(sheet, old sheet, trail, old trail, node)
      and moved.weight == target.weight
    invariant if is_sound {
      every cell: Size {
        sheet.at(cell) + target.weight * sifted(rows, sieves[..at], cell - moved.base)
          == (old sheet).at(cell) + target.weight * sifted(rows, sieves, cell - target.base)
      }
    }

    prove if is_sound { @can_sift(node, sieves[..at + 1], trail) }
    if at + node.depth < max_depth and @is_in_cube(node, trail) {
      if @sift_from_cube(node, sieves[..at + 1], trail[..node.depth], moved, edit sheet) { return }
    }

    if node.size <= @list_size {
      proof if is_sound {
        scan.list_is_sifted_as_its_rows(
          RecordList(@words[node.start..], node.size),
          @columns,
          @covered(node.path),
          rows,
          sieves[..at + 1],
        )
      }

      return scan.sift(@list(node), @columns, sieves[..at + 1], moved, edit sheet)
    }

    // If the commonest category is kept, the next turn counts all of the branch's records as if
    // they had it. So the children only have to make up the difference.
    proof if is_sound { branch_has_slots(self, node, sieve.position) }
    usual = @commonest_offset(node, sieve)
    if @sift_densely(node, sieves[..at + 1], usual, moved, edit trail, edit sheet) { return }

    @sift_column(node, sieves[..at + 1], usual, moved, edit trail, edit sheet)
    moved = moved.moved(usual else return)
  }

  prove every cell: Int {
    sifted(rows, sieves[..0], cell) == if cell == 0 { rows.size } else { 0 }
  }

  sheet.add(moved, node.size)
}

// For each run of the last sieve, counts its children at its own offset instead of the usual one.
inline fn Nodes.sift_column(
  self,
  branch: Node,
  sieves: [Sieve],
  usual: Size?,
  target: Target,
  edit trail: Trail,
  edit sheet: Sheet,
) {
  spec rows = @rows_at(branch.path)
  spec is_sound = @can_sift(branch, sieves, old trail)
    and branch.size > @list_size
    and sieves.last() is some(last)
    and is_usual(usual, @slots_at(branch.start, last.position), last)

  claim if is_sound { has_gained(sheet, old sheet, rows, sieves, usual, target) }
  claim keeps_shape(sheet, old sheet, trail, old trail, branch)
  decreases (sieves.size - 1, 3)

  (sieve, rest) = (sieves[sieves.size - 1], sieves[..sieves.size - 1])
  own_size = if sieve.max_offset > 0 {
    min(1 + rest.sum(each => each.max_offset), few_cells)
  } else {
    0
  }

  slots = @slots(branch, sieve.position)
  proof runs_give_their_offsets(sieve.runs)
  proof if is_sound {
    branch_has_slots(self, branch, sieve.position)
    only_stored_rows_gain(slots, rows, sieves, usual)
  }

  for done, run in sieve.runs {
    invariant keeps_shape(sheet, old sheet, trail, old trail, branch)
    invariant if is_sound {
      has_gained(
        sheet,
        old sheet,
        stored_rows(slots, rows, sieve.position, 0, end_of(sieve.runs[..done])),
        sieves,
        usual,
        target,
      )
    }

    proof if is_sound {
      one_more_run_gains(slots, rows, sieves, usual, run)
      slots_count_their_rows(slots, rows, sieve.position, run.first, run.end)
    }

    if run.offset == usual { continue }

    size = slots[run.first..run.end].sum(word => slot.count_of(word))
    if size == 0 { continue }

    children = Children { branch, position: sieve.position, run, size }
    prove if is_sound { @can_sift_children(children, rest, trail) }
    @move_children(children, rest, usual, own_size, target, edit trail, edit sheet)
  }
}

// Takes the children's records from the usual offset, and adds them at their run's.
inline fn Nodes.move_children(
  self,
  children: Children,
  sieves: [Sieve],
  usual: Size?,
  own_size: Size,
  target: Target,
  edit trail: Trail,
  edit sheet: Sheet,
) {
  spec rows = @rows_of(children)

  claim if @can_sift_children(children, sieves, old trail) {
    every cell: Size {
      sheet.at(cell)
        == (old sheet).at(cell)
          + target.weight * moved_by(rows, sieves, usual, children.run.offset, cell - target.base)
    }
  }

  claim keeps_shape(sheet, old sheet, trail, old trail, children.branch)
  decreases (sieves.size, 2)

  match (usual, children.run.offset) {
    (none, none) => {}
    (none, some(to)) => @sift_children(children, sieves, target.moved(to), edit trail, edit sheet)
    (some(from), none) =>
      @sift_children(children, sieves, target.moved(from).opposite(), edit trail, edit sheet)
    (some(from), some(to)) => {
      // They're only walked once. Twice for each column would soon be many readings of the tree.
      var own = Sheet(own_size)
      @sift_children(children, sieves, first_cell, edit trail, edit own)
      prove if @can_sift_children(children, sieves, old trail) {
        every cell in -(1 << 56)..(1 << 56) + 1 { own.at(cell) == sifted(rows, sieves, cell) }
      }

      sheet.add_sheet(target.moved(to), own)
      sheet.add_sheet(target.moved(from).opposite(), own)
    }
  }
}

// The offset of the category that a branch omits. It doesn't read the slots that are left out.
inline fn Nodes.commonest_offset(self, branch: Node, sieve: Sieve) -> Size? {
  spec own = @slots_at(branch.start, sieve.position)

  claim if own.size == end_of(sieve.runs) and omits_one(own) { is_usual(result, own, sieve) }

  slots = @slots(branch, sieve.position)
  proof runs_give_their_offsets(sieve.runs)
  for done, run in sieve.runs {
    invariant every category, word in slots {
      if category < end_of(sieve.runs[..done]) and word == slot.omitted {
        offset_at(sieve.runs, category) is none
      }
    }

    if run.offset is not none and slots[run.first..run.end].has(slot.omitted) { return run.offset }
  }

  none
}

// Those of a branch's children whose categories at `position` are in the run. They have `size`
// records between them.
type Children { branch: Node, position: Size, run: Run, size: Int }

fn Nodes.sift_children(
  self,
  children: Children,
  sieves: [Sieve],
  target: Target,
  edit trail: Trail,
  edit sheet: Sheet,
) {
  spec is_sound = @can_sift_children(children, sieves, old trail)

  claim if is_sound {
    has_sifted(sheet, old sheet, @rows_of(children), sieves, target)
  }

  claim keeps_shape(sheet, old sheet, trail, old trail, children.branch)
  decreases (sieves.size, 1)

  Children { branch, position, run, size } = children
  if sieves.is_empty() { return sheet.add(target, size) }

  // A column with thousands of values has many short lists, which filters scan nearly twice as
  // fast.
  var filters = [blank_filter; few_filters]
  are_filters = write_filters(sieves, edit filters)
  slots = @slots(branch, position)
  spec rows = @rows_at(branch.path)
  proof if is_sound { branch_has_slots(self, branch, position) }
  for category in run.first..run.end {
    invariant keeps_shape(sheet, old sheet, trail, old trail, branch)
    invariant if is_sound {
      has_sifted(
        sheet,
        old sheet,
        stored_rows(slots, rows, position, run.first, category),
        sieves,
        target,
      )
    }

    proof if is_sound {
      one_more_child(slots, rows, position, sieves, run.first, category)
    }

    word = slots[category]
    if slot.count_of(word) == 0 { continue }
    child = @child(branch, Filter { position, category }, word, edit trail)
    prove if is_sound {
      @can_sift(child, sieves, trail) and @rows_at(child.path) == having(rows, position, category)
    }

    if are_filters {
      proof filters_do_as_sieves(@rows_at(child.path), filters[..sieves.size], sieves)
      prove if is_sound { @can_ask(child, filters[..sieves.size], trail) }
      sheet.add(target, @count_under(child, filters[..sieves.size], edit trail))
    } else {
      // allow(deep-input): a child has at most half of its parent's records.
      @sift_under(child, sieves, target, edit trail, edit sheet)
    }
  }
}

// Writes a filter that means the same as each sieve, or returns false.
inline fn write_filters(sieves: [Sieve], edit filters: [Filter]) -> Bool {
  claim if result {
    sieves.size <= filters.size and every at, sieve in sieves { is_filter_for(filters[at], sieve) }
  }

  if sieves.size > filters.size { return false }

  for at, sieve in sieves {
    category = sieve.only_category() else return false
    filters[at] = Filter { position: sieve.position, category }
  }

  true
}

// Returns false, and adds nothing, if the cube can't answer, or would be slower than the node.
inline fn Nodes.sift_from_cube(
  self,
  node: Node,
  sieves: [Sieve],
  trail: [Filter],
  target: Target,
  edit sheet: Sheet,
) -> Bool {
  spec is_sound = @can_sift(node, sieves, trail) and trail.size == node.depth

  claim if is_sound and result {
    has_sifted(sheet, old sheet, @rows_at(node.path), sieves, target)
  }

  claim result or identical(sheet, old sheet)
  claim sheet.first_cells.size == (old sheet).first_cells.size

  var ranges = [blank_range; max_depth]
  size = sieves.size + trail.size
  for at, filter in trail { ranges[size - 1 - at] = range_for(filter) }
  for at, sieve in sieves { ranges[at].position = sieve.position }

  if not @cube.can_answer(@words, size, at => ranges[at].position) { return false }

  var combinations = 1
  for sieve in sieves { combinations *= sieve.runs.size }
  if combinations > node.size { return false }

  proof if is_sound {
    later = node.path.map(filter => range_for(filter))
    positions = sieves.map(sieve => sieve.position) + later.map(range => range.position)
    prove ranges[..size][sieves.size..] == later
    prove every at in 0..size { ranges[at].position == positions[at] }
    covered_columns_are_in_the_cube(@cube, @words, @columns, @rows, positions)

    prove every cell: Int {
      sifted(@rows_at(node.path), sieves, cell) == sifted_within(@rows, sieves, later, cell)
    } by {
      path_is_more_ranges(self, sieves, [], node.path, cell)
    }
  }

  @cube.sift(@words, sieves, edit ranges[..size], target, edit sheet, @columns, @rows)
  true
}
