// Why a table that's read from the cube has the same differences as its cells' own counts.
part of cube

// The filters for one cell of the terms' table.
pub spec fn Cube.filters_for(self, terms: [Term], cell: Int) -> [Filter] {
  claim result.size == terms.size
    and every at, term in terms { result[at].position == term.position }

  term = terms.first() else return []
  width = @width_of(term)
  category = term.category else (Category.of(cell % width) else 0)
  [Filter { position: term.position, category }] + @filters_for(terms[1..], cell / width)
}

pub spec fn Cube.width_of(self, term: Term) -> Int {
  if term.category is none and @columns.get(term.position) is some(column) {
    column.rank_count + 1
  } else {
    1
  }
}

pub spec fn Cube.cells_for(self, terms: [Term]) -> Int {
  claim result >= 1

  term = terms.first() else return 1
  @width_of(term) * @cells_for(terms[1..])
}

pub proof fn one_more_term(cube: Cube, terms: [Term], term: Term, cell: Int) {
  require cell >= 0

  spec category =
    term.category else (Category.of(cell / cube.cells_for(terms) % cube.width_of(term)) else 0)

  claim cube.cells_for(terms + [term]) == cube.cells_for(terms) * cube.width_of(term)
  claim cube.filters_for(terms + [term], cell)
    == cube.filters_for(terms, cell) + [Filter { position: term.position, category }]

  if terms.first() is some(first) {
    one_more_term(cube, terms[1..], term, cell / cube.width_of(first))
    divides_twice(cell, cube.width_of(first), cube.cells_for(terms[1..]))
  }
}

// Whether the cube has the term's column, and its category is one of that column's.
pub spec fn Cube.knows(self, term: Term) -> Bool {
  @columns.get(term.position) is some(column)
    and column.commonest <= column.rank_count
    and (term.category else 0) <= column.rank_count
}

spec fn Cube.is_span_of(self, span: Span, term: Term) -> Bool {
  @columns.get(term.position) == span.column
    and span.is_axis == (term.category is none)
    and span.is_sound()
    and if term.category is some(category) { span.rank_at(0) == span.column.rank(category) }
}

spec fn Span.is_sound(self) -> Bool {
  @column.commonest <= @column.rank_count
    and if @is_axis {
      @first == 0 and @size == @column.rank_count + 1
    } else {
      (@size == 2 or @size == 1 and @first == 0) and @first + @size <= @column.rank_count + 1
    }
}

// How many of a table's cells lie along the span, and the rank of each.
spec fn Span.width(self) -> Int {
  claim result >= 1

  if @is_axis { max(@size, 1) } else { 1 }
}

spec fn Span.rank_at(self, at: Int) -> Int {
  if @is_axis { @column.rank(at) } else { @first + @size - 1 }
}

spec fn cells_in(spans: [Span]) -> Int {
  claim result >= 1

  span = spans.first() else return 1
  span.width() * cells_in(spans[1..])
}

spec fn places_in(spans: [Span]) -> Int {
  claim result >= 1

  span = spans.last() else return 1
  max(span.size, 1) * places_in(spans[..spans.size - 1])
}

spec data Entry { depth: Int, index: Int }

spec fn entry_of(place: Place) -> Entry { Entry { depth: place.depth, index: place.index } }

// The entry for the records that also have up to this rank, which for the commonest is all of them.
spec fn Entry.with_rank(self, column: CubeColumn, rank: Int) -> Entry {
  if rank >= column.rank_count { return self }
  Entry { depth: @depth + 1, index: column.index_after(@depth, @index, rank) }
}

// One of the entries that some spans need. The last span changes slowest.
spec fn nth_entry(spans: [Span], number: Int) -> Entry {
  span = spans.last() else return Entry { depth: 0, index: 0 }
  earlier = spans[..spans.size - 1]
  nth_entry(earlier, number % places_in(earlier))
    .with_rank(span.column, span.first + number / places_in(earlier))
}

// What `recovered` gives for one cell of the spans' table.
spec fn Cube.cell_from(self, words: [u64], entry: Entry, spans: [Span], cell: Int) -> Int {
  span = spans.first() else return @entry_at(words, entry.depth, entry.index)
  (rank, rest) = (span.rank_at(cell % span.width()), cell / span.width())
  upper = @cell_from(words, entry.with_rank(span.column, rank), spans[1..], rest)
  upper
    - if rank > 0 {
      @cell_from(words, entry.with_rank(span.column, rank - 1), spans[1..], rest)
    } else {
      0
    }
}

proof fn as_many_cells(cube: Cube, spans: [Span], terms: [Term]) {
  require spans.size == terms.size, every at, span in spans { cube.is_span_of(span, terms[at]) }
  claim cells_in(spans) == cube.cells_for(terms)

  if spans.size > 0 { as_many_cells(cube, spans[1..], terms[1..]) }
}

proof fn cells_are_recovered(
  cube: Cube,
  words: [u64],
  entry: Entry,
  spans: [Span],
  terms: [Term],
  cell: Int,
) {
  require cell >= 0,
    spans.size == terms.size,
    every at, span in spans { cube.is_span_of(span, terms[at]) }
  claim cube.cell_from(words, entry, spans, cell)
    == cube.recovered(words, entry.depth, entry.index, cube.filters_for(terms, cell))
  decreases spans.size

  if spans.first() is some(span) {
    (rank, rest) = (span.rank_at(cell % span.width()), cell / span.width())
    cells_are_recovered(
      cube,
      words,
      entry.with_rank(span.column, rank),
      spans[1..],
      terms[1..],
      rest,
    )
    cells_are_recovered(
      cube,
      words,
      entry.with_rank(span.column, rank - 1),
      spans[1..],
      terms[1..],
      rest,
    )
  }
}

// Whether the differences have been taken along the spans from `left` on.
spec fn Cube.is_stage(self, words: [u64], spans: [Span], left: Int, counts: [u32]) -> Bool {
  0 <= left <= spans.size
    and counts.size == places_in(spans[..left]) * cells_in(spans[left..])
    and every at, count in counts {
      done = cells_in(spans[left..])
      count == @cell_from(words, nth_entry(spans[..left], at / done), spans[left..], at % done)
    }
}

// The counts that were written last.
spec fn latest(counts: [u32], is_first_half: Bool, size: Int) -> [u32] {
  start = if is_first_half { 0 } else { counts.size / 2 }
  counts.slice(start, start + size) else []
}

// Count `at` of those that `Span.take_differences` makes.
spec fn Span.difference_at(self, sums: [u32], at: Int) -> Int {
  run = sums.size / max(@size, 1)
  (step, within) = (@rank_at(at % @width()) - @first, at / @width())
  (sums.get(step * run + within) else 0)
    - if step > 0 { sums.get((step - 1) * run + within) else 0 } else { 0 }
}

spec fn Span.has_difference(self, sums: [u32], counts: [u32], at: Int) -> Bool {
  counts.get(at) is some(count) and count == @difference_at(sums, at)
}

spec fn Span.has_place(self, places: [Place], before: [Place], count: Int, at: Int) -> Bool {
  count > 0
    and places.get(at) is some(place)
    and before.get(at % count) is some(earlier)
    and entry_of(place) == entry_of(earlier).with_rank(@column, @first + at / count)
}

spec fn Cube.has_read(
  self,
  words: [u64],
  span: Span,
  places: [Place],
  counts: [u32],
  at: Int,
) -> Bool {
  counts.get(at) is some(count)
    and places.get(at / span.width()) is some(place)
    and count == @cell_from(words, entry_of(place), [span], at % span.width())
}

proof fn next_stage(
  cube: Cube,
  words: [u64],
  spans: [Span],
  left: Int,
  sums: [u32],
  counts: [u32],
) {
  require 0 <= left < spans.size,
    spans[left].is_sound(),
    cube.is_stage(words, spans, left + 1, sums)

  spec span = spans[left]

  require counts.size == sums.size / span.size * span.width(),
    every at, count in counts { count == span.difference_at(sums, at) }

  claim cube.is_stage(words, spans, left, counts)

  (places, done, width) = (places_in(spans[..left]), cells_in(spans[left + 1..]), span.width())
  prove places_in(spans[..left + 1]) == span.size * places
    and cells_in(spans[left..]) == width * done
  divides_as(sums.size, places * done, span.size, 0)
  prove every at, count in counts {
    count == cube.cell_from(
      words,
      nth_entry(spans[..left], at / (width * done)),
      spans[left..],
      at % (width * done),
    )
  } by {
    (within, step) = (at / width, span.rank_at(at % width) - span.first)
    divides_twice(at, width, done)
    sum_is_a_cell(cube, words, spans, left, sums, step, within)
    if step > 0 {
      sum_is_a_cell(cube, words, spans, left, sums, step - 1, within)
    }
  }
}

proof fn sum_is_a_cell(
  cube: Cube,
  words: [u64],
  spans: [Span],
  left: Int,
  sums: [u32],
  step: Int,
  within: Int,
) {
  require 0 <= left < spans.size, cube.is_stage(words, spans, left + 1, sums)

  spec span = spans[left]
  spec places = places_in(spans[..left])
  spec done = cells_in(spans[left + 1..])
  spec at = step * (places * done) + within

  require 0 <= step < span.size, 0 <= within < places * done

  claim 0 <= at < sums.size
    and sums[at] == cube.cell_from(
      words,
      nth_entry(spans[..left], within / done).with_rank(span.column, span.first + step),
      spans[left + 1..],
      within % done,
    )

  prove places_in(spans[..left + 1]) == span.size * places
  prove at < span.size * (places * done)
  divides_as(at / done, step, places, within / done)
}
