// Fills in a large table that's given a set with a branch's commonest category in it.
//
// That takes all of the branch's records, less those of each child that's left out. Sheets would
// hash a record at each step up the tree, so the records are tallied by category instead, and only
// the counts that are left are sifted.
part of nodes

// The sheets for fewer cells are quick enough.
const min_dense_cells = 1 << 12

// With more cells for each record, it takes longer to go over them than to hash the records.
const max_cells_per_record = 64

// Returns false, and adds nothing, unless the last sieve is such a set and the others have a
// suitable number of combinations. That's never more than the question's own table has cells.
inline fn Nodes.sift_densely(
  self,
  branch: Node,
  sieves: [Sieve],
  usual: Size?,
  target: Target,
  edit trail: Trail,
  edit sheet: Sheet,
) -> Bool {
  spec rows = @rows_at(branch.path)
  spec is_sound = @can_sift(branch, sieves, old trail)
    and branch.size > @list_size
    and sieves.last() is some(last)
    and is_usual(usual, @slots_at(branch.start, last.position), last)

  claim if is_sound and result { has_sifted(sheet, old sheet, rows, sieves, target) }
  claim result or (identical(sheet, old sheet) and trail == old trail)
  claim keeps_shape(sheet, old sheet, trail, old trail, branch)

  (set, rest) = (sieves[sieves.size - 1], sieves[..sieves.size - 1])
  max_cells = min(sheet.first_cells.size, max_cells_per_record * branch.size)
  if max_cells < min_dense_cells or usual is none or set.max_offset > 0 { return false }

  (axes, size) = @axes_for(rest, max_cells) else return false
  if size < min_dense_cells { return false }

  counts = @tally_kept(branch, set, axes, size, edit trail)
  proof if is_sound {
    rows_on_a_path_fit(self, branch.path)
    a_set_only_keeps_rows(rows, sieves)
  }

  sift_counts(counts, axes, rest, target, edit sheet, @columns, proof_only(kept_rows(rows, set)))
  true
}

// An axis for each sieve's column, and the cells that they make, unless those are too many.
fn Nodes.axes_for(self, sieves: [Sieve], max_cells: Size) -> (List<Axis>, Size)? {
  claim if are_by_position(sieves) and result is some((axes, size)) {
    are_axes_for(axes, sieves, @columns) and size == cell_count(axes, @columns)
  }

  var axes = List<Axis>(), size: Size = 1
  for sieve in sieves {
    count = @columns[sieve.position].category_count
    if not (0 < count <= max_cells / size) { return none }
    axes.push(Axis { position: sieve.position, stride: size })
    size *= count
  }

  (axes, size)
}

// The table of a branch's records that are in a set, which has to have its commonest category.
fn Nodes.tally_kept(
  self,
  branch: Node,
  set: Sieve,
  axes: [Axis],
  size: Size,
  edit trail: Trail,
) -> List<Int> {
  spec rows = @rows_at(branch.path)
  spec slots = @slots_at(branch.start, set.position)
  spec is_sound = @can_sift(branch, [set], old trail)
    and branch.size > @list_size
    and (every category, word in slots {
      word != slot.omitted or offset_at(set.runs, category) is not none
    })
    and are_table([], axes, @columns, size)
    and every axis in axes { axis.position < set.position }

  claim if is_sound { is_table_of(result, kept_rows(rows, set), axes, @columns) }
  claim starts_alike(trail, old trail, branch.depth)
  claim terminates

  proof if is_sound { branch_has_slots(self, branch, set.position) }
  var counts = List.filled(size, 0)
  @tally_under(branch, Question { filters: [], axes, weight: 1 }, edit trail, edit counts)
  for category, word in @slots(branch, set.position) {
    invariant starts_alike(trail, old trail, branch.depth) and counts.size == size
    invariant if is_sound {
      every cell, count in counts {
        count == direct_count(kept_before(rows, set, category), cell_filters(axes, cell))
      }
    }

    proof if is_sound { one_more_is_kept(rows, set, category, axes, size) }
    if slot.count_of(word) == 0 or set.offset_for(category) is not none { continue }

    child = @child(branch, Filter { position: set.position, category }, word, edit trail)
    @tally_under(child, Question { filters: [], axes, weight: -1 }, edit trail, edit counts)
  }

  counts
}

// Adds the counts of a table that has an axis for each sieve to their cells.
fn sift_counts(
  counts: [Int],
  axes: [Axis],
  sieves: [Sieve],
  target: Target,
  edit sheet: Sheet,
  columns: [Column],
  rows: ProofOnly<[[Int]]>,
) {
  spec is_sound = are_axes_for(axes, sieves, columns)
    and fit(rows, columns)
    and is_table_of(counts, rows, axes, columns)

  claim if is_sound { has_sifted(sheet, old sheet, rows, sieves, target) }
  claim sheet.first_cells.size == (old sheet).first_cells.size
  claim terminates
  decreases sieves.size

  if counts.all(count => count == 0) {
    proof if is_sound { a_blank_table_has_no_rows(counts, rows, axes, columns) }
    return
  }

  sieve = sieves.last() else return sheet.add(target, counts[0])
  outer = sieves.size - 1
  for category in 0..columns[sieve.position].category_count {
    invariant if is_sound {
      has_sifted(sheet, old sheet, rows_before(rows, sieve.position, category), sieves, target)
    }

    proof if is_sound {
      a_chunk_is_a_table(counts, rows, axes, columns, category)
      one_more_is_sifted(rows, sieves, category)
    }

    offset = sieve.offset_for(category) else continue
    spec own = having(rows, sieve.position, category)
    spec before = sheet

    // allow(deep-input): each sieve at least doubles these counts or the question's cells, so there
    // are at most 64.
    sift_counts(
      counts.chunk(category, axes[outer].stride),
      axes[..outer],
      sieves[..outer],
      target.moved(offset),
      edit sheet,
      columns,
      proof_only(own),
    )

    prove if is_sound {
      has_sifted(sheet, before, own, sieves[..outer], target.moved(offset))
    }
  }
}
