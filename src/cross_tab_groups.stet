// Cross-tabulations whose columns may be grouped, and whose conditions may name sets.
//
// Each column and each condition becomes a sieve, and the walk adds straight to the caller's cells.
part of cross_tab

// A table has a cell for each combination of its columns' places, including the missing ones.
pub spec fn grouped_size(headings: [Heading], value_counts: [ValueCount]) -> Int {
  claim result >= 1

  first = headings.first() else return 1
  (place_count(first, value_counts) + 1) * grouped_size(headings[1..], value_counts)
}

pub spec fn places_in(record: [Int?], headings: [Heading]) -> [Int?] {
  headings.map(heading => place_in(record, heading))
}

// Whether each cell, and the total, is a direct count of the records that meet the conditions.
pub spec fn CrossTab.is_direct_by(
  self,
  records: [[Int?]],
  headings: [Heading],
  given: [SetCondition],
) -> Bool {
  @total == records.count(record => meets_sets(record, given)) and every places: List<Int?> {
    if is_record(places, @place_counts) {
      @cell_for(places) == records.count(
        record => meets_sets(record, given) and places_in(record, headings) == places
      )
    }
  }
}

pub fn tabulate_groups(
  nodes: Nodes,
  root: Node,
  layout: Layout,
  _records: ProofOnly<[[Int?]]>,
  headings: [Heading],
  given: [SetCondition],
  max_cells: CellLimit,
) -> CrossTab {
  spec known = layout.values_per_column()
  spec is_valid = (every heading in headings { is_known_heading(heading, known) })
    and are_valid_sets(given, known)
  spec overlaps = any heading in headings { has_overlap(heading, known) }
  spec is_sound = nodes.stores(nodes.rows)
    and nodes.is_root(root)
    and nodes.columns == layout.columns
    and nodes.rows == _records.map(record => layout.row_of(record))
    and every record in _records { is_record(record, known) }

  claim succeeds == (is_valid and not overlaps and grouped_size(headings, known) <= max_cells)
  claim if fails OverlappingGroups(refusal) {
    is_valid and any heading in headings { is_overlap_in(refusal, heading) }
  }

  claim if fails TooManyCells(_) { is_valid and not overlaps }
  claim if succeeds {
    result.columns == headings.map(heading => column_of(heading))
      and are_place_counts(result.place_counts, headings, known)
      and result.cells.size == grouped_size(headings, known)
  }

  claim if succeeds and is_sound { result.is_direct_by(_records, headings, given) }

  // An unknown column or value is refused before any other fault is.
  spans = headings.map(heading => spans_of(heading, layout))
  var sieves = to_sieves(given, layout)
  places = List.filled_by(headings.size, at => Places(headings[at], spans[at], layout))

  // From here on, only the table's size can have it refused.
  prove every at, own in places {
    own.are_for(headings[at], layout) and not has_overlap(headings[at], known)
  }

  var size = 1
  for at, own in reverse places {
    invariant size == grouped_size(headings[at..], known) and size <= max_cells

    if i128(size) * (own.count + 1) > max_cells {
      // These columns are already too many, and the earlier ones can only add cells.
      prove grouped_size(headings[at..], known) == (own.count + 1) * size
      proof more_headings_make_more_cells(headings, known, at)
      fail TooManyCells { max_cells }
    }

    size *= own.count + 1
  }

  proof if is_sound {
    prove every record in _records {
      are_kept(layout.row_of(record), sieves) == meets_sets(record, given)
        and total_offset(layout.row_of(record), sieves) == 0
    }
  }

  var stride = 1
  for at, own in reverse places {
    invariant stride == grouped_size(headings[at..], known)
    invariant if is_sound {
      place_records(sieves, _records, headings[at..], given, layout)
    }

    sieve = own.sieve(layout.columns, stride)
    proof if is_sound {
      sieve_moves_to_the_place(own, sieve, headings[at], layout, stride, _records)
    }

    sieves.push(sieve)
    stride *= own.count + 1
  }

  spec all = sieves
  cells = nodes.sift(root, sieves, size)
  found = CrossTab {
    columns: headings.map(heading => column_of(heading)),
    place_counts: places.map(own => ValueCount(own.count)),
    total: cells.sum(),
    cells,
  }

  proof if is_sound {
    prove every cell, count in found.cells {
      count == _records.count(
        record => meets_sets(record, given) and grouped_cell(record, headings, known) == cell
      )
    } by {
      prove every record in _records {
        lands(layout.row_of(record), all, cell)
          == (meets_sets(record, given) and grouped_cell(record, headings, known) == cell)
      }
    }

    cells_make_the_grouped_table(found, _records, headings, given, known)
  }

  found
}
