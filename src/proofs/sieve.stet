// What sieves do with a row, and why combining them changes nothing.
part of sieve

// Whether each run begins where the one before it ends, and has a category.
pub spec fn are_runs(runs: [Run]) -> Bool {
  every at, run in runs {
    run.first < run.end and run.first == if at == 0 { 0 } else { runs[at - 1].end }
  }
}

pub spec fn end_of(runs: [Run]) -> Int { runs.last()?.end else 0 }

pub spec fn Run.has(self, category: Int) -> Bool { @first <= category < @end }

// It's none for a category that's left out, or in no run.
pub spec fn offset_at(runs: [Run], category: Int) -> Size? {
  claim if are_runs(runs) and result is not none { 0 <= category < end_of(runs) }

  last = runs.last() else return none
  if last.has(category) { last.offset } else { offset_at(runs[..runs.size - 1], category) }
}

// What a loop over the runs needs to know.
pub proof fn runs_give_their_offsets(runs: [Run]) {
  require are_runs(runs)
  claim every run in runs { run.end <= end_of(runs) }
  claim every run in runs {
    every category in run.first..run.end { offset_at(runs, category) == run.offset }
  }

  claim every category in 0..end_of(runs) {
    any run in runs { run.has(category) }
  }

  if runs.size > 0 { runs_give_their_offsets(runs[..runs.size - 1]) }
}

pub spec fn Sieve.offset_of(self, row: [Int]) -> Size? {
  offset_at(@runs, category_in(row, @position))
}

pub spec fn Sieve.keeps_only(self, only: Int) -> Bool {
  0 <= only < end_of(@runs) and every category in 0..end_of(@runs) {
    offset_at(@runs, category) == if category == only { some(0) } else { none }
  }
}

pub spec fn are_kept(row: [Int], sieves: [Sieve]) -> Bool {
  every sieve in sieves { sieve.offset_of(row) is not none }
}

pub spec fn total_offset(row: [Int], sieves: [Sieve]) -> Int {
  sieves.sum(sieve => sieve.offset_of(row) else 0)
}

// Whether the sieves keep the row, and move it to this cell.
pub spec fn lands(row: [Int], sieves: [Sieve], cell: Int) -> Bool {
  are_kept(row, sieves) and total_offset(row, sieves) == cell
}

pub spec fn sifted(rows: [[Int]], sieves: [Sieve], cell: Int) -> Int {
  rows.count(row => lands(row, sieves, cell))
}

pub proof fn last_sieve_moves(row: [Int], sieves: [Sieve], cell: Int) {
  require sieves.size > 0
  claim lands(row, sieves, cell)
    == (sieves[sieves.size - 1].offset_of(row) is some(offset)
      and lands(row, sieves[..sieves.size - 1], cell - offset))
}

// Whether each sieve covers the categories that the tree stores for its column.
pub spec fn are_for(sieves: [Sieve], columns: [Column]) -> Bool {
  every sieve in sieves {
    columns.get(sieve.position) is some(column) and end_of(sieve.runs) == column.category_count
  }
}

pub spec fn are_by_position(sieves: [Sieve]) -> Bool {
  every j in 0..sieves.size {
    every i in 0..j { sieves[i].position < sieves[j].position }
  }
}

// Whether two lists of sieves do the same with a row.
pub spec fn do_the_same(row: [Int], a: [Sieve], b: [Sieve]) -> Bool {
  are_kept(row, a) == are_kept(row, b)
    and if are_kept(row, a) { total_offset(row, a) == total_offset(row, b) }
}

// Whether two spans with different offsets have this category.
pub spec fn is_clash(spans: [Run], category: Int) -> Bool {
  any a in spans {
    any b in spans { a.has(category) and b.has(category) and a.offset != b.offset }
  }
}

// Whether the runs give the categories in each span its offset, and the rest `others`.
pub spec fn follow(runs: [Run], spans: [Run], others: Size?) -> Bool {
  (every span in spans {
    every category in span.first..span.end { offset_at(runs, category) == span.offset }
  })
    and every category in 0..end_of(runs) {
      offset_at(runs, category) == others or any span in spans { span.has(category) }
    }
}

spec fn are_sorted(sieves: [Sieve]) -> Bool {
  every j in 0..sieves.size {
    every i in 0..j { sieves[i].position <= sieves[j].position }
  }
}

spec fn is_sum_at(runs: [Run], a: [Run], b: [Run], category: Int) -> Bool {
  if offset_at(a, category) is some(one) and offset_at(b, category) is some(other) {
    offset_at(runs, category) == one + other
  } else {
    offset_at(runs, category) is none
  }
}

// Whether each sieve has a run for the row's category.
pub spec fn is_covered(row: [Int], sieves: [Sieve]) -> Bool {
  every sieve in sieves { 0 <= category_in(row, sieve.position) < end_of(sieve.runs) }
}

// Whether the sieves are for some of the same columns as the given ones, and do the same with every
// row that those cover.
pub spec fn stand_for(sieves: [Sieve], given: [Sieve]) -> Bool {
  (every sieve in sieves {
    any other in given {
      other.position == sieve.position and end_of(other.runs) == end_of(sieve.runs)
    }
  })
    and every row: List<Int> {
      if is_covered(row, given) { do_the_same(row, sieves, given) }
    }
}

proof fn idle_sieves_can_go(sieves: [Sieve]) {
  claim stand_for(sieves.filter(sieve => not sieve.does_nothing()), sieves)

  prove every sieve in sieves {
    if sieve.does_nothing() {
      every category in 0..end_of(sieve.runs) { offset_at(sieve.runs, category) == 0 }
    }
  } by {
    runs_give_their_offsets(sieve.runs)
  }
}

pub proof fn offset_is_at_most_the_greatest(sieve: Sieve, row: [Int]) {
  claim (sieve.offset_of(row) else 0) <= sieve.max_offset
}

pub proof fn combined_sift_the_same(
  rows: [[Int]],
  columns: [Column],
  sieves: [Sieve],
  given: [Sieve],
) {
  require stand_for(sieves, given), are_for(given, columns), fit(rows, columns), are_small(rows)

  // `stand_for` is about lists that code can hold.
  require every row in rows { row.size <= 1 << 48 }
  claim are_for(sieves, columns)
  claim every cell: Int { sifted(rows, sieves, cell) == sifted(rows, given, cell) }

  prove every row in rows { is_covered(row, given) and do_the_same(row, sieves, given) }
}
