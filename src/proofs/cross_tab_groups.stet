// Why the sieves for a table's columns move each record to the cell for its places.
part of cross_tab

// The cell that a record is counted in.
spec fn grouped_cell(record: [Int?], headings: [Heading], known: [ValueCount]) -> Int {
  first = headings.first() else return 0
  place_number(record, first, known) * grouped_size(headings[1..], known)
    + grouped_cell(record, headings[1..], known)
}

spec fn are_place_counts(counts: [ValueCount], headings: [Heading], known: [ValueCount]) -> Bool {
  counts.size == headings.size
    and every at, count in counts { count == place_count(headings[at], known) }
}

// Whether the sieves keep the records that meet the conditions, and move them to their cells.
spec fn place_records(
  sieves: [Sieve],
  records: [[Int?]],
  headings: [Heading],
  given: [SetCondition],
  layout: Layout,
) -> Bool {
  are_for(sieves, layout.columns) and every record in records {
    are_kept(layout.row_of(record), sieves) == meets_sets(record, given)
      and total_offset(layout.row_of(record), sieves)
        == grouped_cell(record, headings, layout.values_per_column())
  }
}

proof fn more_headings_make_more_cells(headings: [Heading], known: [ValueCount], at: Int) {
  require 0 <= at <= headings.size
  claim grouped_size(headings[at..], known) <= grouped_size(headings, known)

  if at > 0 { more_headings_make_more_cells(headings[1..], known, at - 1) }
}

proof fn places_are_in_the_table(
  places: [Int?],
  counts: [ValueCount],
  headings: [Heading],
  known: [ValueCount],
  count: Int,
) {
  require are_place_counts(counts, headings, known),
    is_record(places, counts),
    0 <= count <= headings.size

  spec number = cell_number(places[..count], counts[..count])

  claim 0 <= number
    and (number + 1) * grouped_size(headings[count..], known) <= grouped_size(headings, known)

  if count > 0 {
    places_are_in_the_table(places, counts, headings, known, count - 1)
  }
}

proof fn grouped_cell_is_the_cell_number(
  record: [Int?],
  counts: [ValueCount],
  headings: [Heading],
  known: [ValueCount],
  count: Int,
) {
  require are_place_counts(counts, headings, known), 0 <= count <= headings.size

  spec places = places_in(record, headings)

  claim grouped_cell(record, headings, known)
    == cell_number(places[..count], counts[..count]) * grouped_size(headings[count..], known)
      + grouped_cell(record, headings[count..], known)

  if count > 0 {
    grouped_cell_is_the_cell_number(record, counts, headings, known, count - 1)
  }
}

proof fn cells_make_the_grouped_table(
  table: CrossTab,
  records: [[Int?]],
  headings: [Heading],
  given: [SetCondition],
  known: [ValueCount],
) {
  spec counts = table.place_counts

  require every record in records { is_record(record, known) }
  require every heading in headings { is_known_heading(heading, known) }
  require are_place_counts(counts, headings, known),
    table.cells.size == grouped_size(headings, known)
  require every cell, count in table.cells {
    count == records.count(
      record => meets_sets(record, given) and grouped_cell(record, headings, known) == cell
    )
  }

  claim table.is_direct_by(records, headings, given)

  prove every record in records { is_record(places_in(record, headings), counts) } by {
    prove every at, heading in headings {
      if place_in(record, heading) is some(place) { 0 <= place < counts[at] }
    } by {
      place_is_known(record, heading, known)
    }
  }

  prove every record in records {
    grouped_cell(record, headings, known) == cell_number(places_in(record, headings), counts)
      and 0 <= grouped_cell(record, headings, known) < table.cells.size
  } by {
    grouped_cell_is_the_cell_number(record, counts, headings, known, headings.size)
    places_are_in_the_table(places_in(record, headings), counts, headings, known, headings.size)
  }

  prove every places: List<Int?> {
    if is_record(places, counts) {
      table.cell_for(places) == records.count(
        record => meets_sets(record, given) and places_in(record, headings) == places
      )
    }
  } by {
    places_are_in_the_table(places, counts, headings, known, headings.size)
    prove every record in records {
      (grouped_cell(record, headings, known) == cell_number(places, counts))
        == (places_in(record, headings) == places)
    } by {
      each_combination_has_its_own_cell(places_in(record, headings), places, counts)
    }
  }

  prove every end in 0..table.cells.size + 1 {
    table.cells[..end].sum() == records.count(
      record => meets_sets(record, given) and grouped_cell(record, headings, known) < end
    )
  }
}
