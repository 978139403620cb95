// Reads a whole table from the cube.
//
// It first reads each entry that the table depends on, just once, and then takes the differences
// along one column at a time.
part of cube

// A column of a question: an axis, or else a filter for one category.
pub data Term { position: Size, category: Category? }

// The ranks whose entries a term needs. The commonest's is the entry without the column.
type Span { column: CubeColumn, first: Size, size: Size, is_axis: Bool }

inline fn Cube.span(self, term: Term) -> Span {
  column = @columns[term.position]
  if term.category is some(category) {
    rank = column.rank_of(category)
    return Span { column, first: max(rank - 1, 0), size: 1 + Int(rank > 0), is_axis: false }
  }

  Span { column, first: 0, size: Int(column.rank_count) + 1, is_axis: true }
}

// Adds `weight` times its count to each cell. The terms' positions rise, and the first axis changes
// fastest. It has to be able to answer.
pub fn Cube.tally(self, words: [u64], terms: [Term], weight: Int, edit cells: [Int]) {
  var entry_count = 1
  for term in terms { entry_count *= @span(term).size }

  last = @span(terms[terms.size - 1])
  var places = List.filled(entry_count / last.size, no_columns), place_count = 1
  for term in terms[..terms.size - 1] {
    span = @span(term)
    span.add_places(place_count, edit places)
    place_count *= span.size
  }

  var counts = List.filled(entry_count, 0), spare = List.filled(entry_count, 0)
  var size = @read_differences(words, last, places, edit counts)
  for term in reverse terms[..terms.size - 1] {
    size = @span(term).take_differences(counts[..size], edit spare)
    swap(edit counts, edit spare)
  }

  for at, count in counts[..size] { cells[at] += weight * count }
}

// Turns the first `count` places into a run of as many for each of the span's ranks.
inline fn Span.add_places(self, count: Size, edit places: [Place]) {
  for at in 0..count {
    place = places[at]
    first = @column.first_after(place)
    for step in 0..@size {
      rank = @first + step
      places[step * count + at] = if rank < @column.rank_count {
        Place { depth: place.depth + 1, index: first + rank }
      } else {
        place
      }
    }
  }
}

// Reads the last column's entries for each place, which lie side by side, and takes their
// differences. Returns how many counts that makes.
inline fn Cube.read_differences(
  self,
  words: [u64],
  span: Span,
  places: [Place],
  edit counts: [Int],
) -> Size {
  column = span.column
  for at, place in places {
    first = column.first_after(place)
    var lower = 0
    for rank in span.first..span.first + span.size {
      upper = if rank < column.rank_count {
        @entry(words, Place { depth: place.depth + 1, index: first + rank })
      } else {
        @entry(words, place)
      }

      counts[if span.is_axis { at * span.size + column.category_of(rank) } else { at }] =
        upper - lower
      lower = upper
    }
  }

  if span.is_axis { places.size * span.size } else { places.size }
}

// Takes the differences along the column that changes slowest in `sums`. It changes fastest in
// `counts`, so after each column has had a turn they're back in order. Returns the counts' size.
inline fn Span.take_differences(self, sums: [Int], edit counts: [Int]) -> Size {
  run = sums.size / @size
  if not @is_axis {
    for at in 0..run {
      counts[at] = if @size == 1 { sums[at] } else { sums[run + at] - sums[at] }
    }

    return run
  }

  for at in 0..run {
    var lower = 0
    for rank in 0..@size {
      upper = sums[rank * run + at]
      counts[at * @size + @column.category_of(rank)] = upper - lower
      lower = upper
    }
  }

  sums.size
}
