// Reads a whole table from the cube.
//
// It first reads each entry that the table depends on, just once, and then takes the differences
// along one column at a time.
part of cube

// A table that depends on up to this many entries doesn't use the heap.
const few_entries = 64

// A column of a question: an axis, or else a filter for one category.
pub data Term { position: Size, category: Category? }

// The ranks whose entries a term needs. The commonest's is the entry without the column.
type Span { column: CubeColumn, first: Size, size: Size, is_axis: Bool }

inline fn Cube.span(self, term: Term) -> Span {
  column = @columns[term.position]
  if term.category is some(category) {
    rank = column.rank_of(category)
    return Span { column, first: max(rank - 1, 0), size: 1 + Int(rank > 0), is_axis: false }
  }

  Span { column, first: 0, size: Int(column.rank_count) + 1, is_axis: true }
}

// Adds `weight` times its count to each cell. The terms' positions rise, and the first axis changes
// fastest. It has to be able to answer.
pub simd fn Cube.tally(self, words: [u64], terms: [Term], weight: Int, edit cells: [Int]) {
  var spans = [@span(terms[0]); max_depth], entry_count = 1
  for at, term in terms {
    spans[at] = @span(term)
    entry_count *= spans[at].size
  }

  own = spans[..terms.size]
  if entry_count <= few_entries {
    var places = [no_columns; few_entries], counts = [u32(0); 2 * few_entries]
    return @tally_using(words, own, edit places, edit counts, weight, edit cells)
  }

  var places = List.filled(entry_count / own[own.size - 1].size, no_columns)
  var counts = List.filled(2 * entry_count, u32(0))
  @tally_using(words, own, edit places, edit counts, weight, edit cells)
}

// The two halves of `counts` take turns to be read and written.
inline fn Cube.tally_using(
  self,
  words: [u64],
  spans: [Span],
  edit places: [Place],
  edit counts: [u32],
  weight: Int,
  edit cells: [Int],
) {
  (earlier, last) = (spans[..spans.size - 1], spans[spans.size - 1])
  var place_count = 1
  for span in earlier {
    span.add_places(place_count, edit places)
    place_count *= span.size
  }

  // The entries are seldom in the cache, and would otherwise be waited for one by one.
  for place in places[..place_count] {
    words.prefetch(@bit_of(last.column.place_after(place, last.first)) >> 6)
  }

  half = counts.size / 2
  var size = @read_differences(words, last, places[..place_count], edit counts)
  var is_first_half = true
  for span in reverse earlier {
    size = if is_first_half {
      span.take_differences(counts[..half][..size], edit counts[half..])
    } else {
      span.take_differences(counts[half..][..size], edit counts[..half])
    }

    is_first_half = not is_first_half
  }

  found = counts[(if is_first_half { 0 } else { half })..][..cells.size]
  for at in 0..cells.size { cells[at] += weight * Int(found[at]) }
}

// Turns the first `count` places into a run of as many for each of the span's ranks.
inline fn Span.add_places(self, count: Size, edit places: [Place]) {
  for at in 0..count {
    place = places[at]
    for step in 0..@size {
      rank = @first + step
      places[step * count + at] = if rank < @column.rank_count {
        @column.place_after(place, rank)
      } else {
        place
      }
    }
  }
}

// Reads the last column's entries for each place, which lie side by side, and takes their
// differences. Returns how many counts that makes.
inline fn Cube.read_differences(
  self,
  words: [u64],
  span: Span,
  places: [Place],
  edit counts: [u32],
) -> Size {
  column = span.column
  stored = min(span.size, Int(column.rank_count) - span.first)
  for at, place in places {
    width = @levels[place.depth + 1].width
    var bit = @bit_of(column.place_after(place, span.first)), lower: u32 = 0
    for rank in span.first..span.first + stored {
      upper = u32(bits_at(words, bit, width))
      counts[if span.is_axis { at * span.size + column.category_of(rank) } else { at }] =
        upper - lower
      (bit, lower) = (bit + Int(width), upper)
    }

    if stored < span.size {
      counts[if span.is_axis { at * span.size + Int(column.commonest) } else { at }] =
        u32(@entry(words, place)) - lower
    }
  }

  if span.is_axis { places.size * span.size } else { places.size }
}

// Takes the differences along the column that changes slowest in `sums`. It changes fastest in
// `counts`, so after each column has had a turn they're back in order. Returns the counts' size.
inline fn Span.take_differences(self, sums: [u32], edit counts: [u32]) -> Size {
  run = sums.size / @size
  if not @is_axis {
    for at in 0..run {
      counts[at] = if @size == 1 { sums[at] } else { sums[run + at] - sums[at] }
    }

    return run
  }

  for at in 0..run {
    var lower: u32 = 0
    for rank in 0..@size {
      upper = sums[rank * run + at]
      counts[at * @size + @column.category_of(rank)] = upper - lower
      lower = upper
    }
  }

  sums.size
}
