// Answers a question about sets or groups from the cube.
//
// The entries are running totals, so a range of categories is counted as quickly as one is.
part of cube

// Adds the records that the sieves keep to their cells. The first of `ranges` are room for one from
// each sieve, and the records have to be in the others too. It has to be able to answer.
pub simd fn Cube.sift(
  self,
  words: [u64],
  sieves: [Sieve],
  edit ranges: [Range],
  target: Target,
  edit sheet: Sheet,
  columns: [Column],
  rows: ProofOnly<[[Int]]>,
) {
  spec later = (old ranges)[min(sieves.size, (old ranges).size)..]
  spec is_sound =
    sieves.size <= (old ranges).size and @can_sift(words, columns, rows, sieves, later)

  claim sheet.first_cells.size == (old sheet).first_cells.size
  claim if is_sound {
    ranges[sieves.size..] == later and every cell: Size {
      sheet.at(cell)
        == (old sheet).at(cell)
          + target.weight * sifted_within(rows, sieves, later, cell - target.base)
    }
  }

  claim terminates

  sieve = sieves.last() else {
    proof if is_sound {
      counts_ranges_directly(self, words, columns, rows, ranges)
      prove List.filled_by(ranges.size, at => ranges[at]) == ranges
      prove every cell: Int {
        sifted_within(rows, sieves, later, cell)
          == if cell == 0 { count_within(rows, ranges) } else { 0 }
      }
    }

    return sheet.add(target, @count_in(words, ranges.size, at => ranges[at]))
  }

  (at, column) = (sieves.size - 1, @columns[sieve.position])
  spec positions = sieves.map(each => each.position) + later.map(range => range.position)
  proof if is_sound {
    covered_columns_are_in_the_cube(self, words, columns, rows, positions)
    prove positions[at] == sieve.position
    prove end_of(sieve.runs) == column.rank_count + 1
  }

  proof runs_give_their_offsets(sieve.runs)
  proof sieves_keep_only_their_runs(rows, sieves, later)
  for done, run in sieve.runs {
    invariant sheet.first_cells.size == (old sheet).first_cells.size
    invariant if is_sound {
      ranges[sieves.size..] == later
        and has_sifted_before(
          sheet,
          old sheet,
          rows,
          sieves,
          later,
          target,
          end_of(sieve.runs[..done]),
        )
    }

    offset = run.offset else {
      proof a_run_is_left_out(rows, sieves, later, run)
      continue
    }

    var first = run.first
    while first < run.end {
      invariant run.first <= first <= run.end
        and sheet.first_cells.size == (old sheet).first_cells.size
      invariant if is_sound {
        ranges[sieves.size..] == later
          and has_sifted_before(sheet, old sheet, rows, sieves, later, target, first)
      }

      decreases run.end - first

      last = column.last_in_range(first, run.end)
      ranges[at] = Range { position: sieve.position, first, last }
      proof if is_sound {
        one_more_range(rows, sieves, later, run, ranges[at])
        prove ranges[at..] == [ranges[at]] + later
        prove sieves[..at].map(each => each.position) + ranges[at..].map(range => range.position)
          == positions
        prove @can_sift(words, columns, rows, sieves[..at], ranges[at..])
      }

      // allow(deep-input): a cube has at most four columns.
      @sift(words, sieves[..at], edit ranges, target.moved(offset), edit sheet, columns, rows)
      first = last + 1
    }
  }
}
