// Why a walk adds each record that some sieves keep to its cell.
part of nodes

spec fn Nodes.can_sift(self, node: Node, sieves: [Sieve], trail: [Filter]) -> Bool {
  @can_ask(node, [], trail)
    and are_for(sieves, @columns)
    and are_by_position(sieves)
    and every sieve in sieves { sieve.position < @covered(node.path) }
}

spec fn has_sifted(
  sheet: Sheet,
  before: Sheet,
  rows: [[Int]],
  sieves: [Sieve],
  target: Target,
) -> Bool {
  every cell: Size {
    sheet.at(cell) == before.at(cell) + target.weight * sifted(rows, sieves, cell - target.base)
  }
}

// The rows whose category at `position` is in a range, and isn't the omitted one.
spec fn stored_rows(slots: [u64], rows: [[Int]], position: Int, first: Int, end: Int) -> [[Int]] {
  rows.filter(
    row => first <= category_in(row, position) < end
      and slots.get(category_in(row, position)) != slot.omitted
  )
}

spec fn Nodes.rows_of(self, children: Children) -> [[Int]] {
  Children { branch, position, run, .. } = children
  stored_rows(
    @slots_at(branch.start, position),
    @rows_at(branch.path),
    position,
    run.first,
    run.end,
  )
}

spec fn Nodes.can_sift_children(
  self,
  children: Children,
  sieves: [Sieve],
  trail: [Filter],
) -> Bool {
  Children { branch, position, run, size } = children
  @can_sift(branch, sieves, trail)
    and branch.size > @list_size
    and position < @covered(branch.path)
    and (every sieve in sieves { sieve.position < position })
    and run.first <= run.end <= @slots_at(branch.start, position).size
    and size == @rows_of(children).size
}

// A walk doesn't resize its sheet, or forget how it reached a node.
spec fn keeps_shape(
  sheet: Sheet,
  sheet_before: Sheet,
  trail: [Filter],
  trail_before: [Filter],
  node: Node,
) -> Bool {
  sheet.first_cells.size == sheet_before.first_cells.size
    and starts_alike(trail, trail_before, node.depth)
}

// What a cell gains when the rows move from one offset to another.
spec fn moved_by(rows: [[Int]], sieves: [Sieve], from: Size?, to: Size?, cell: Int) -> Int {
  (if to is some(offset) { sifted(rows, sieves, cell - offset) } else { 0 })
    - if from is some(offset) { sifted(rows, sieves, cell - offset) } else { 0 }
}

// What a cell gains when the rows are counted by all the sieves, instead of at the last one's usual
// offset.
spec fn gain(rows: [[Int]], sieves: [Sieve], usual: Size?, cell: Int) -> Int {
  sifted(rows, sieves, cell)
    - if usual is some(offset) {
      sifted(rows, sieves.first_items(max(sieves.size - 1, 0)), cell - offset)
    } else {
      0
    }
}

spec fn has_gained(
  sheet: Sheet,
  before: Sheet,
  rows: [[Int]],
  sieves: [Sieve],
  usual: Size?,
  target: Target,
) -> Bool {
  every cell: Size {
    sheet.at(cell)
      == before.at(cell) + target.weight * gain(rows, sieves, usual, cell - target.base)
  }
}

spec fn is_usual(usual: Size?, slots: [u64], sieve: Sieve) -> Bool {
  every category, word in slots {
    if word == slot.omitted { offset_at(sieve.runs, category) == usual }
  }
}

// What a walk needs to know of a branch's slots.
spec fn are_slots_of(slots: [u64], rows: [[Int]], position: Int) -> Bool {
  omits_one(slots)
    and (every row in rows { 0 <= category_in(row, position) < slots.size })
    and every category, word in slots {
      word == slot.omitted or slot.count_of(word) == having(rows, position, category).size
    }
}

spec fn omits_one(slots: [u64]) -> Bool {
  every j in 0..slots.size {
    every i in 0..j { slots[i] != slot.omitted or slots[j] != slot.omitted }
  }
}

proof fn branch_has_slots(nodes: Nodes, branch: Node, position: Size) {
  require nodes.is_sound(branch),
    branch.size > nodes.list_size,
    position < nodes.covered(branch.path)

  spec slots = nodes.slots_at(branch.start, position)

  claim are_slots_of(slots, nodes.rows_at(branch.path), position)
    and slots.size == nodes.columns[position].category_count

  rows_on_a_path_fit(nodes, branch.path)
}

proof fn slots_count_their_rows(slots: [u64], rows: [[Int]], position: Int, first: Int, end: Int) {
  require are_slots_of(slots, rows, position), 0 <= first <= end <= slots.size
  claim slots[first..end].sum(word => slot.count_of(word))
    == stored_rows(slots, rows, position, first, end).size
  decreases end

  if first < end {
    slots_count_their_rows(slots, rows, position, first, end - 1)
  }
}

proof fn stored_rows_add_up(
  slots: [u64],
  rows: [[Int]],
  position: Int,
  sieves: [Sieve],
  first: Int,
  middle: Int,
  end: Int,
  cell: Int,
) {
  require first <= middle <= end
  claim sifted(stored_rows(slots, rows, position, first, end), sieves, cell)
    == sifted(stored_rows(slots, rows, position, first, middle), sieves, cell)
      + sifted(stored_rows(slots, rows, position, middle, end), sieves, cell)
}

proof fn one_more_child(
  slots: [u64],
  rows: [[Int]],
  position: Int,
  sieves: [Sieve],
  first: Int,
  category: Int,
) {
  require are_slots_of(slots, rows, position), 0 <= first <= category < slots.size
  claim every cell: Int {
    sifted(stored_rows(slots, rows, position, first, category + 1), sieves, cell)
      == sifted(stored_rows(slots, rows, position, first, category), sieves, cell)
        + if slot.count_of(slots[category]) == 0 {
          0
        } else {
          sifted(having(rows, position, category), sieves, cell)
        }
  } by {
    prove sifted(stored_rows(slots, rows, position, category, category + 1), sieves, cell)
      == if slots[category] == slot.omitted {
        0
      } else {
        sifted(having(rows, position, category), sieves, cell)
      }
  }
}

// The last sieve treats all of these rows alike.
proof fn one_offset_moves_them_all(rows: [[Int]], sieves: [Sieve], offset: Size?, cell: Int) {
  require sieves.size > 0, every row in rows { sieves[sieves.size - 1].offset_of(row) == offset }
  claim gain(rows, sieves, offset, cell) == 0
}

proof fn one_more_run_gains(slots: [u64], rows: [[Int]], sieves: [Sieve], usual: Size?, run: Run) {
  require sieves.size > 0, sieves[sieves.size - 1].runs.has(run)

  spec position = sieves[sieves.size - 1].position
  spec rest = sieves[..sieves.size - 1]
  spec own = stored_rows(slots, rows, position, run.first, run.end)

  claim every cell: Int {
    gain(stored_rows(slots, rows, position, 0, run.end), sieves, usual, cell)
      == gain(stored_rows(slots, rows, position, 0, run.first), sieves, usual, cell)
        + moved_by(own, rest, usual, run.offset, cell)
  } by {
    runs_give_their_offsets(sieves[sieves.size - 1].runs)
    one_offset_moves_them_all(own, sieves, run.offset, cell)
    stored_rows_add_up(slots, rows, position, sieves, 0, run.first, run.end, cell)
    stored_rows_add_up(slots, rows, position, rest, 0, run.first, run.end, cell - (usual else 0))
  }
}

// The omitted category's rows are already where they belong.
proof fn only_stored_rows_gain(slots: [u64], rows: [[Int]], sieves: [Sieve], usual: Size?) {
  require sieves.size > 0

  spec sieve = sieves[sieves.size - 1]

  require are_slots_of(slots, rows, sieve.position), is_usual(usual, slots, sieve)

  claim every cell: Int {
    gain(stored_rows(slots, rows, sieve.position, 0, slots.size), sieves, usual, cell)
      == gain(rows, sieves, usual, cell)
  } by {
    omitted = rows.filter(row => slots.get(category_in(row, sieve.position)) == slot.omitted)
    one_offset_moves_them_all(omitted, sieves, usual, cell)
    rows_are_stored_or_omitted(slots, rows, sieve.position, sieves, cell)
    rows_are_stored_or_omitted(
      slots,
      rows,
      sieve.position,
      sieves[..sieves.size - 1],
      cell - (usual else 0),
    )
  }
}

proof fn rows_are_stored_or_omitted(
  slots: [u64],
  rows: [[Int]],
  position: Int,
  sieves: [Sieve],
  cell: Int,
) {
  require every row in rows { 0 <= category_in(row, position) < slots.size }
  claim sifted(rows, sieves, cell)
    == sifted(stored_rows(slots, rows, position, 0, slots.size), sieves, cell) + sifted(
      rows.filter(row => slots.get(category_in(row, position)) == slot.omitted),
      sieves,
      cell,
    )
}

// Whether the sieve keeps just the filter's category, and doesn't move it.
spec fn is_filter_for(filter: Filter, sieve: Sieve) -> Bool {
  filter.position == sieve.position and sieve.keeps_only(filter.category)
}

proof fn filters_do_as_sieves(rows: [[Int]], filters: [Filter], sieves: [Sieve]) {
  require filters.size == sieves.size,
    every at, sieve in sieves { is_filter_for(filters[at], sieve) }
  claim every cell: Int {
    sifted(rows, sieves, cell) == if cell == 0 { direct_count(rows, filters) } else { 0 }
  } by {
    prove every row in rows {
      lands(row, sieves, cell) == (cell == 0 and passes(row, filters))
    }
  }
}

proof fn path_is_more_ranges(
  nodes: Nodes,
  sieves: [Sieve],
  ranges: [Range],
  path: [Filter],
  cell: Int,
) {
  claim sifted_within(nodes.rows_at(path), sieves, ranges, cell)
    == sifted_within(nodes.rows, sieves, ranges + path.map(filter => range_for(filter)), cell)
  decreases path.size

  if path.first() is some(latest) {
    path_is_more_ranges(nodes, sieves, ranges + [range_for(latest)], path[1..], cell)
  }
}

proof fn nothing_lands(rows: [[Int]], sieves: [Sieve]) {
  require any sieve in sieves { sieve.keeps_nothing() }
  claim every cell: Int { sifted(rows, sieves, cell) == 0 }

  if sieves.first_where(sieve => sieve.keeps_nothing()) is some(sieve) {
    prove every row in rows { sieve.offset_of(row) is none }
  }
}
