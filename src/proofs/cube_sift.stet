// Why the cube's ranges add up to what some sieves keep.
part of cube

// Whether the cube can count the rows by the sieves' columns, within the later ranges.
pub spec fn Cube.can_sift(
  self,
  words: [u64],
  columns: [Column],
  rows: [[Int]],
  sieves: [Sieve],
  later: [Range],
) -> Bool {
  @can_count(
    words,
    columns,
    rows,
    sieves.map(sieve => sieve.position) + later.map(range => range.position),
  )
    and are_for(sieves, columns)
    and every range in later { @is_range(range) }
}

pub spec fn sifted_within(rows: [[Int]], sieves: [Sieve], ranges: [Range], cell: Int) -> Int {
  rows.count(row => is_within(row, ranges) and lands(row, sieves, cell))
}

// The same, for the rows whose category for the last sieve is before `end`.
spec fn sifted_before(rows: [[Int]], sieves: [Sieve], ranges: [Range], cell: Int, end: Int) -> Int {
  position = sieves.last()?.position else 0
  rows.count(
    row => category_in(row, position) < end and is_within(row, ranges) and lands(row, sieves, cell)
  )
}

spec fn has_sifted_before(
  sheet: Sheet,
  before: Sheet,
  rows: [[Int]],
  sieves: [Sieve],
  ranges: [Range],
  target: Target,
  end: Int,
) -> Bool {
  every cell: Size {
    sheet.at(cell)
      == before.at(cell)
        + target.weight * sifted_before(rows, sieves, ranges, cell - target.base, end)
  }
}

pub proof fn covered_columns_are_in_the_cube(
  cube: Cube,
  words: [u64],
  columns: [Column],
  rows: [[Int]],
  positions: [Size],
) {
  require cube.can_count(words, columns, rows, positions)
  claim every position in positions {
    position < cube.columns.size
      and cube.columns[position].rank_count + 1 == columns[position].category_count
  }
}

proof fn sieves_keep_only_their_runs(rows: [[Int]], sieves: [Sieve], ranges: [Range]) {
  require sieves.size > 0
  claim every cell: Int {
    sifted_before(rows, sieves, ranges, cell, 0) == 0
      and sifted_before(rows, sieves, ranges, cell, end_of(sieves[sieves.size - 1].runs))
        == sifted_within(rows, sieves, ranges, cell)
  }
}

proof fn a_run_is_left_out(rows: [[Int]], sieves: [Sieve], ranges: [Range], run: Run) {
  require sieves.size > 0, sieves[sieves.size - 1].runs.has(run), run.offset is none
  claim every cell: Int {
    sifted_before(rows, sieves, ranges, cell, run.end)
      == sifted_before(rows, sieves, ranges, cell, run.first)
  }

  runs_give_their_offsets(sieves[sieves.size - 1].runs)
}

proof fn one_more_range(rows: [[Int]], sieves: [Sieve], ranges: [Range], run: Run, range: Range) {
  require sieves.size > 0

  spec sieve = sieves[sieves.size - 1]

  require sieve.runs.has(run), run.offset is not none
  require range.position == sieve.position, run.first <= range.first <= range.last < run.end

  claim every cell: Int {
    sifted_before(rows, sieves, ranges, cell, range.last + 1)
      == sifted_before(rows, sieves, ranges, cell, range.first) + sifted_within(
        rows,
        sieves[..sieves.size - 1],
        [range] + ranges,
        cell - (run.offset else 0),
      )
  } by {
    runs_give_their_offsets(sieve.runs)
    prove every row in rows {
      (is_within(row, [range] + ranges)
          and lands(row, sieves[..sieves.size - 1], cell - (run.offset else 0)))
        == (range.first <= category_in(row, sieve.position) <= range.last
          and is_within(row, ranges)
          and lands(row, sieves, cell))
    }
  }
}
