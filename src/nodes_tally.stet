// Fills in a table by walking the packed nodes.
part of nodes

// Adds 1 to the cell of each record that passes the filters. The axes' positions and strides rise,
// and no filter is on an axis's column.
pub fn Nodes.tally(self, root: Node, filters: [Filter], axes: [Axis], edit cells: [Int]) {
  claim if @stores(@rows)
      and @is_root(root)
      and are_in_order(filters, @columns)
      and are_table(filters, axes, @columns, (old cells).size) {
    every cell, count in cells {
      count == (old cells)[cell] + direct_count(@rows, filters + cell_filters(axes, cell))
    }
  }

  var trail = blank_trail
  @tally_under(root, Question { filters, axes, weight: 1 }, edit trail, edit cells)
}

type Question { filters: [Filter], axes: [Axis], weight: Int }

fn Nodes.tally_under(self, top: Node, question: Question, edit trail: Trail, edit cells: [Int]) {
  spec is_sound = @can_tally(top, question, old trail, (old cells).size)

  claim if is_sound { question.has_added(@rows_at(top.path), cells, old cells) }
  claim starts_alike(trail, old trail, top.depth)
  claim terminates
  decreases (question.axes.size, 2 * question.filters.size + 1)

  Question { filters, axes, weight } = question
  axis = axes.last() else {
    cells[0] += weight * @count_under(top, filters, edit trail)
    return
  }

  var node = top, left = filters.size
  loop {
    invariant 0 <= left <= filters.size
      and node.depth >= top.depth
      and starts_alike(trail, old trail, top.depth)
    invariant if is_sound {
      remaining = Question { ..question, filters: filters[..left] }
      @can_tally(node, remaining, trail, cells.size) and every cell, count in cells {
        count + weight * remaining.count_in(@rows_at(node.path), cell)
          == (old cells)[cell] + weight * question.count_in(@rows_at(top.path), cell)
      }
    }

    decreases left

    rest = Question { ..question, filters: filters[..left] }
    if left + axes.size + node.depth <= max_depth and @is_in_cube(node, trail) {
      if @tally_from_cube(node, rest, trail[..node.depth], edit cells) { return }
    }

    if node.size <= @list_size {
      proof if is_sound { list_tallies_directly(self, node, rest, trail, cells.size) }
      return scan.tally(@list(node), @columns, rest.filters, axes, weight, edit cells)
    }

    if left == 0 or filters[left - 1].position < axis.position {
      // allow(deep-input): this uses up one of at most 32 axes.
      return @tally_rows(node, rest, edit trail, edit cells)
    }

    left -= 1
    filter = filters[left]
    proof last_filter_selects_each_cell(@rows_at(node.path), rest, cells.size)
    word = @slots(node, filter.position)[filter.category]
    if word != slot.omitted {
      node = @child(node, filter, word, edit trail)
      continue
    }

    // The commonest category has the branch's records, less those of each child.
    proof if is_sound {
      prove every cell in 0..cells.size {
        own = filters[..left] + cell_filters(axes, cell)
        slots = @slots_at(node.start, filter.position)
        rest.count_in(@rows_at(node.path), cell)
          == direct_count(@rows_at(node.path), own)
            - stored_total(slots, @rows_at(node.path), filter.position, own, slots.size)
      } by {
        branch_has_children(
          self,
          node,
          filter.position,
          filters[..left] + cell_filters(axes, cell),
          filter.category,
        )
      }
    }

    opposite = Question { filters: filters[..left], axes, weight: -weight }
    @tally_children(node, filter.position, opposite, edit trail, edit cells)
  }
}

// Tallies the records that don't have a column's commonest category.
inline fn Nodes.tally_children(
  self,
  branch: Node,
  position: Size,
  question: Question,
  edit trail: Trail,
  edit cells: [Int],
) {
  spec is_sound = @can_tally(branch, question, old trail, (old cells).size)
    and branch.size > @list_size
    and position < @covered(branch.path)
    and (every filter in question.filters { filter.position < position })
    and every axis in question.axes { axis.position < position }
  spec rows = @rows_at(branch.path)
  spec slots = @slots_at(branch.start, position)

  claim if is_sound {
    question.has_added_stored(slots, rows, position, slots.size, cells, old cells)
  }

  claim starts_alike(trail, old trail, branch.depth)
  decreases (question.axes.size, 2 * question.filters.size + 2)

  for category, word in @slots(branch, position) {
    invariant starts_alike(trail, old trail, branch.depth)
    invariant if is_sound {
      question.has_added_stored(slots, rows, position, category, cells, old cells)
    }

    if slot.count_of(word) == 0 { continue }
    child = @child(branch, Filter { position, category }, word, edit trail)

    // allow(deep-input): a child has at most half of its parent's records.
    @tally_under(child, question, edit trail, edit cells)
  }
}

// Returns false, and adds nothing, if the cube can't answer.
fn Nodes.tally_from_cube(
  self,
  _node: Node,
  question: Question,
  trail: [Filter],
  edit cells: [Int],
) -> Bool {
  spec is_sound = @can_tally(_node, question, trail, (old cells).size) and trail.size == _node.depth

  claim if is_sound and result { question.has_added(@rows_at(_node.path), cells, old cells) }
  claim result or cells == old cells

  Question { filters, axes, weight } = question
  var terms = [Term { position: 0, category: none }; max_depth], size = 0, used = 0
  for done, axis in axes {
    invariant 0 <= used <= filters.size and size == used + done and size <= max_depth
    invariant if is_sound {
      terms[..size] == merged(filters[..used], axes[..done])
        and are_split_at(filters, used, axes[..done])
    }

    proof if is_sound { earlier_axes(axes, @columns, done + 1) }
    while used < filters.size and filters[used].position < axis.position {
      invariant if is_sound {
        terms[..size] == merged(filters[..used], axes[..done])
          and (every filter in filters[..used] { filter.position < axis.position })
          and every filter in filters[used..] {
            filter.position > (axes[..done].last()?.position else -1)
          }
      }

      terms[size] = term_of(filters[used])
      (size, used) = (size + 1, used + 1)
    }

    terms[size] = Term { position: axis.position, category: none }
    size += 1
  }

  spec first_terms = terms[..size]
  for at, filter in filters[used..] { terms[size + at] = term_of(filter) }
  size += filters.size - used + trail.size
  spec without_trail = terms
  for at, filter in trail {
    invariant every i in 0..max_depth {
      terms[i]
        == if size - at <= i < size { term_of(trail[size - 1 - i]) } else { without_trail[i] }
    }

    terms[size - 1 - at] = term_of(filter)
  }

  if not @cube.can_answer(@words, size, at => terms[at].position) { return false }

  proof if is_sound {
    later = filters[used..] + _node.path
    later_filters_follow(filters[..used], axes, later)
    prove every at, filter in later { terms[first_terms.size + at] == term_of(filter) }
    prove terms[..size]
      == first_terms
        + later.map(filter => Term { position: filter.position, category: filter.category })
    prove filters[..used] + later == filters + _node.path
    cube_tallies_directly(self, _node, question, trail, cells.size)
  }

  @cube.tally(@words, terms[..size], weight, edit cells)
  true
}

fn term_of(filter: Filter) -> Term {
  Term { position: filter.position, category: filter.category }
}

// Tallies a branch by the last axis, each of whose categories has a row of cells.
fn Nodes.tally_rows(self, branch: Node, question: Question, edit trail: Trail, edit cells: [Int]) {
  spec is_sound = @can_tally(branch, question, old trail, (old cells).size)
    and branch.size > @list_size
    and every filter in question.filters {
      filter.position < (question.axes.last()?.position else 0)
    }

  spec rows = @rows_at(branch.path)

  claim if is_sound { question.has_added(rows, cells, old cells) }
  claim starts_alike(trail, old trail, branch.depth)
  decreases (question.axes.size, 0)

  Axis { position, stride } = question.axes[question.axes.size - 1]
  inner = Question { ..question, axes: question.axes[..question.axes.size - 1] }
  slots = @slots(branch, position)
  omitted = slots.find(slot.omitted) else panic("a branch omits one category")
  commonest = stride * omitted

  // The commonest row gets all of the branch's records, and then loses what each other row gains.
  @tally_under(branch, inner, edit trail, edit cells[commonest..commonest + stride])
  for category, word in slots {
    invariant starts_alike(trail, old trail, branch.depth)
    invariant if is_sound {
      every cell in commonest..commonest + stride {
        own = inner.filters + cell_filters(inner.axes, cell - commonest)
        cells[cell]
          == (old cells)[cell] + question.weight * (
            direct_count(rows, own) - stored_total(slots, rows, position, own, category)
          )
      }
    }

    invariant if is_sound {
      every cell in 0..cells.size {
        commonest <= cell < commonest + stride
          or cells[cell]
            == (old cells)[cell]
              + if cell < stride * category {
                question.weight * question.count_in(rows, cell)
              } else {
                0
              }
      }
    }

    proof if is_sound { row_is_a_table(rows, question, @columns, category) }
    if slot.count_of(word) == 0 { continue }

    row = stride * category
    other = @child(branch, Filter { position, category }, word, edit trail)
    spec before = cells
    if @is_sparse(other, position, stride) {
      opposite = Question { ..inner, weight: -inner.weight }
      @tally_under(other, inner, edit trail, edit cells[row..row + stride])
      @tally_under(other, opposite, edit trail, edit cells[commonest..commonest + stride])
    } else {
      add_row(edit cells, row, commonest, stride, 1)
      @tally_under(other, inner, edit trail, edit cells[row..row + stride])
      add_row(edit cells, row, commonest, stride, -1)
    }

    proof if is_sound {
      own_rows = having(rows, position, category)
      prove every cell in row..row + stride {
        cells[cell] == before[cell] + question.weight * inner.count_in(own_rows, cell - row)
      }

      prove every cell in commonest..commonest + stride {
        cells[cell] == before[cell] - question.weight * inner.count_in(own_rows, cell - commonest)
      }
    }
  }

  proof if is_sound {
    row_is_a_table(rows, question, @columns, omitted)
    prove every cell in commonest..commonest + stride {
      own = inner.filters + cell_filters(inner.axes, cell - commonest)
      question.count_in(rows, cell)
        == direct_count(rows, own) - stored_total(slots, rows, position, own, slots.size)
    } by {
      branch_has_children(
        self,
        branch,
        position,
        inner.filters + cell_filters(inner.axes, cell - commonest),
        omitted,
      )
    }
  }
}

// Whether it's quicker to walk a child again than to go over its row of cells twice. A list is read
// 64 records at a time, and a record takes about as long as four cells.
inline fn Nodes.is_sparse(self, child: Node, position: Size, row_size: Size) -> Bool {
  if row_size <= 4 * max(child.size, 64) { return false }
  if child.size <= @list_size { return true }

  // Narrow columns make many small nodes, where a word takes longer to read.
  cells_per_word = max(256 / @columns[position].category_count, 8)
  @ends_within(child, slot_count(@columns[..position]), row_size / cells_per_word)
}

// Whether a branch's slots, and the starts of its children, are within so many words of its own
// start. All that's under it is written straight after it, so that's a rough limit on its size.
fn Nodes.ends_within(self, branch: Node, size: Size, word_count: Size) -> Bool {
  end = branch.start - @cube.word_count + word_count
  size < word_count
    and @words[branch.start..][..size].all(
      word => word == slot.omitted or slot.start_of(word) < end
    )
}

// Adds `sign` times the `size` cells from `from` on to as many others.
inline fn add_row(edit cells: [Int], from: Size, to: Size, size: Size, sign: Int) {
  proved require from + size <= to or to + size <= from
  claim every cell in 0..cells.size {
    cells[cell]
      == (old cells)[cell]
        + if to <= cell < to + size { sign * ((old cells).get(from + cell - to) else 0) } else { 0 }
  }

  for at in 0..size { cells[to + at] += sign * cells[from + at] }
}
