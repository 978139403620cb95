// Answers a question about sets or groups from the cube.
//
// The entries are running totals, so a range of categories is counted as quickly as one is.
part of cube

// Adds the records that the sieves keep to their cells. The first of `ranges` are room for one from
// each sieve, and the records have to be in the others too. It has to be able to answer.
pub simd fn Cube.sift(
  self,
  words: [u64],
  sieves: [Sieve],
  edit ranges: [Range],
  target: Target,
  edit sheet: Sheet,
) {
  claim terminates

  sieve =
    sieves.last() else return sheet.add(target, @count_in(words, ranges.size, at => ranges[at]))
  (at, column) = (sieves.size - 1, @columns[sieve.position])
  for run in sieve.runs {
    offset = run.offset else continue
    var first = run.first
    while first < run.end {
      decreases run.end - first

      last = column.last_in_range(first, run.end)
      ranges[at] = Range { position: sieve.position, first, last }

      // allow(deep-input): a cube has at most four columns.
      @sift(words, sieves[..at], edit ranges, target.moved(offset), edit sheet)
      first = last + 1
    }
  }
}
