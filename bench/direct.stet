// Direct counts that are quick enough to check millions of answers. Each value of each column has a
// bit for every record, and a count reads them all. It shares no code with the package.

// A bit for each record.
type Bits = List<u64>

// `columns[c]` has the records with each of column c's values, and then those where it's missing.
pub type Direct { everyone: Bits, columns: List<List<Bits>> }

pub fn Direct.new(value_counts: [Int], size: Size, value_of: fn(Int, Int) -> Int?) -> Direct {
  nobody = List.filled(size.ceil_div(64), u64(0))
  var everyone = copy nobody, columns = value_counts.map(count => List.filled(count + 1, nobody))
  for row in 0..size {
    bit = u64(1) << (row % 64)
    everyone[row / 64] |= bit
    for column, value_count in value_counts {
      columns[column][value_of(row, column) else value_count][row / 64] |= bit
    }
  }

  Direct { everyone, columns }
}

pub fn Direct.count(self, conditions: [(Int, Int?)]) -> Int {
  last = conditions.last() else return count_both(@everyone, @everyone)
  count_both(@meeting(conditions[..conditions.size - 1]), @having(last))
}

// The cells of a table of at least one column. The last column changes fastest.
pub fn Direct.cells(self, columns: [Int], given: [(Int, Int?)]) -> List<Int> {
  @cells_among(@meeting(given), columns)
}

fn Direct.cells_among(self, records: [u64], columns: [Int]) -> List<Int> {
  claim terminates

  values = @columns[columns[0]]
  if columns.size == 1 { return values.map(having => count_both(records, having)) }

  var cells = List<Int>()
  for having in values {
    var both = copy records
    keep_only(edit both, having)

    // allow(deep-input): each call has one column fewer, and a search's tables have three.
    cells.append(@cells_among(both, columns[1..]))
  }

  cells
}

fn Direct.having(self, condition: (Int, Int?)) -> [u64] {
  values = @columns[condition.0]
  values[condition.1 else (values.size - 1)]
}

fn Direct.meeting(self, conditions: [(Int, Int?)]) -> Bits {
  var records = copy @everyone
  for condition in conditions { keep_only(edit records, @having(condition)) }
  records
}

simd fn keep_only(edit records: [u64], others: [u64]) {
  require records.size == others.size

  for at in 0..records.size { records[at] &= others[at] }
}

simd fn count_both(records: [u64], others: [u64]) -> Int {
  require records.size == others.size

  var count = 0
  for at in 0..records.size { count += (records[at] & others[at]).count_ones() }
  count
}

test "it counts the records themselves" {
  // The first column is the row's remainder by 3, and the second is missing from row 60 on.
  direct = Direct.new([3, 1], 100, (row, column) => {
    if column == 0 { row % 3 } else if row < 60 { 0 } else { none }
  })

  expect direct.count([]) == 100 and direct.count([(0, 0)]) == 34
  expect direct.count([(1, none), (0, 1)]) == 13
  expect direct.cells([0, 1], []) == [20, 14, 20, 13, 20, 13, 0, 0]
  expect direct.cells([1], [(0, 2)]) == [20, 13]
}
