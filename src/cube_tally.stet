// Reads a whole table from the cube.
//
// It first reads each entry that the table depends on, just once, and then takes the differences
// along one column at a time.
part of cube

// A table that depends on up to this many entries doesn't use the heap.
const few_entries = 64

// A column of a question: an axis, or else a filter for one category.
pub data Term { position: Size, category: Category? }

// The ranks whose entries a term needs. The commonest's is the entry without the column.
type Span { column: CubeColumn, first: Size, size: Size, is_axis: Bool }

inline fn Cube.span(self, term: Term) -> Span {
  claim if @knows(term) { @is_span_of(result, term) }

  column = @columns[term.position]
  if term.category is some(category) {
    rank = column.rank_of(category)
    return Span { column, first: max(rank - 1, 0), size: 1 + Int(rank > 0), is_axis: false }
  }

  Span { column, first: 0, size: Int(column.rank_count) + 1, is_axis: true }
}

// Adds `weight` times its count to each cell. The terms' positions rise, and the first axis changes
// fastest. It has to be able to answer.
pub simd fn Cube.tally(self, words: [u64], terms: [Term], weight: Int, edit cells: [Int]) {
  spec is_sound = (every term in terms { @knows(term) }) and (old cells).size == @cells_for(terms)

  claim if is_sound {
    every cell in 0..cells.size {
      cells[cell] == (old cells)[cell] + weight * @recovered(words, 0, 0, @filters_for(terms, cell))
    }
  }

  var spans = [@span(terms[0]); max_depth], entry_count = 1
  for at, term in terms {
    spans[at] = @span(term)
    entry_count *= spans[at].size
  }

  own = spans[..terms.size]
  proof if is_sound {
    prove every at, span in own { @is_span_of(span, terms[at]) }
    as_many_cells(self, own, terms)
    prove every cell in 0..cells.size {
      @cell_from(words, Entry { depth: 0, index: 0 }, own, cell)
        == @recovered(words, 0, 0, @filters_for(terms, cell))
    } by {
      cells_are_recovered(self, words, Entry { depth: 0, index: 0 }, own, terms, cell)
    }
  }

  if entry_count <= few_entries {
    var places = [no_columns; few_entries], counts = [u32(0); 2 * few_entries]
    return @tally_using(words, own, edit places, edit counts, weight, edit cells)
  }

  var places = List.filled(entry_count / own[own.size - 1].size, no_columns)
  var counts = List.filled(2 * entry_count, u32(0))
  @tally_using(words, own, edit places, edit counts, weight, edit cells)
}

// The two halves of `counts` take turns to be read and written.
inline fn Cube.tally_using(
  self,
  words: [u64],
  spans: [Span],
  edit places: [Place],
  edit counts: [u32],
  weight: Int,
  edit cells: [Int],
) {
  spec is_sound = (every span in spans { span.is_sound() })
    and (old cells).size == cells_in(spans)
    and (old places).first() == no_columns

  claim if is_sound {
    every cell in 0..cells.size {
      cells[cell]
        == (old cells)[cell] + weight * @cell_from(words, Entry { depth: 0, index: 0 }, spans, cell)
    }
  }

  (earlier, last) = (spans[..spans.size - 1], spans[spans.size - 1])
  var place_count = 1
  for done, span in earlier {
    invariant if is_sound {
      place_count == places_in(spans[..done])
        and place_count <= places.size
        and every at in 0..place_count { entry_of(places[at]) == nth_entry(spans[..done], at) }
    }

    span.add_places(place_count, edit places)
    place_count *= span.size
  }

  // The entries are seldom in the cache, and would otherwise be waited for one by one.
  for place in places[..place_count] {
    words.prefetch(@bit_of(last.column.place_after(place, last.first)) >> 6)
  }

  half = counts.size / 2
  var size = @read_differences(words, last, places[..place_count], edit counts)
  var is_first_half = true
  for left, span in reverse earlier {
    invariant if is_sound {
      @is_stage(words, spans, left, latest(counts, is_first_half, size))
    }

    spec sums = latest(counts, is_first_half, size)
    size = if is_first_half {
      span.take_differences(counts[..half][..size], edit counts[half..])
    } else {
      span.take_differences(counts[half..][..size], edit counts[..half])
    }

    is_first_half = not is_first_half
    proof if is_sound {
      next_stage(self, words, spans, left, sums, latest(counts, is_first_half, size))
    }
  }

  found = counts[(if is_first_half { 0 } else { half })..][..cells.size]
  for at in 0..cells.size { cells[at] += weight * Int(found[at]) }
}

// Turns the first `count` places into a run of as many for each of the span's ranks.
inline fn Span.add_places(self, count: Size, edit places: [Place]) {
  spec before = old places

  claim count * @size <= places.size
  claim every i in 0..count * @size { @has_place(places, before, count, i) }

  for at in 0..count {
    invariant every i in at..min(count, places.size) { places[i] == before[i] }

    place = places[at]
    for step in 0..@size {
      invariant every i in 0..count * @size {
        if i % count < at or i % count == at and i / count < step {
          @has_place(places, before, count, i)
        }
      }

      rank = @first + step
      places[step * count + at] = if rank < @column.rank_count {
        @column.place_after(place, rank)
      } else {
        place
      }
    }
  }
}

// Reads the last column's entries for each place, which lie side by side, and takes their
// differences. Returns how many counts that makes.
inline fn Cube.read_differences(
  self,
  words: [u64],
  span: Span,
  places: [Place],
  edit counts: [u32],
) -> Size {
  claim if span.is_sound() {
    result == places.size * span.width()
      and result <= counts.size
      and every i in 0..result { @has_read(words, span, places, counts, i) }
  }

  column = span.column
  stored = min(span.size, Int(column.rank_count) - span.first)
  for at, place in places {
    invariant if span.is_sound() {
      every i in 0..at * span.width() { @has_read(words, span, places, counts, i) }
    }

    width = @levels[place.depth + 1].width
    var bit = @bit_of(column.place_after(place, span.first)), lower: u32 = 0
    for rank in span.first..span.first + stored {
      invariant bit
        == @levels[place.depth + 1].first_bit
          + column.index_after(place.depth, place.index, rank) * width
      invariant lower
        == if rank > span.first {
          @entry_at(words, place.depth + 1, column.index_after(place.depth, place.index, rank - 1))
        } else {
          0
        }

      invariant if span.is_sound() {
        every i in 0..at * span.width() { @has_read(words, span, places, counts, i) }
      }

      invariant if span.is_sound() {
        every k in 0..span.width() {
          if span.rank_at(k) < rank {
            @has_read(words, span, places, counts, at * span.width() + k)
          }
        }
      }

      proof if span.is_sound() and span.is_axis {
        divides_as(
          at * span.size + column.category_of(rank),
          at,
          span.size,
          column.category_of(rank),
        )
      }

      upper = u32(bits_at(words, bit, width))
      counts[if span.is_axis { at * span.size + column.category_of(rank) } else { at }] =
        upper - lower
      (bit, lower) = (bit + Int(width), upper)
    }

    proof if span.is_sound() and span.is_axis {
      divides_as(at * span.size + column.commonest, at, span.size, column.commonest)
    }

    if stored < span.size {
      counts[if span.is_axis { at * span.size + Int(column.commonest) } else { at }] =
        u32(@entry(words, place)) - lower
    }
  }

  if span.is_axis { places.size * span.size } else { places.size }
}

// Takes the differences along the column that changes slowest in `sums`. It changes fastest in
// `counts`, so after each column has had a turn they're back in order. Returns the counts' size.
inline fn Span.take_differences(self, sums: [u32], edit counts: [u32]) -> Size {
  spec is_sound = @is_sound() and sums.size % @size == 0

  claim if is_sound {
    result == sums.size / @size * @width()
      and result <= counts.size
      and every i in 0..result { @has_difference(sums, counts, i) }
  }

  run = sums.size / @size
  if not @is_axis {
    for at in 0..run {
      counts[at] = if @size == 1 { sums[at] } else { sums[run + at] - sums[at] }
    }

    return run
  }

  for at in 0..run {
    invariant if is_sound {
      every i in 0..at * @size { @has_difference(sums, counts, i) }
    }

    var lower: u32 = 0
    for rank in 0..@size {
      invariant if rank > 0 { sums.get((rank - 1) * run + at) == lower } else { lower == 0 }
      invariant if is_sound {
        every i in 0..at * @size { @has_difference(sums, counts, i) }
      }

      invariant if is_sound {
        every k in 0..@size {
          if @rank_at(k) < rank { @has_difference(sums, counts, at * @size + k) }
        }
      }

      upper = sums[rank * run + at]
      counts[at * @size + @column.category_of(rank)] = upper - lower
      lower = upper
    }
  }

  sums.size
}
