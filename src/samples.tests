// Random records for tests, and the direct count that every answer is compared with.
import random
import ./categories { ValueCount }
import ./names { NamedColumn }
import ./records { Records }

pub data Sample { value_counts: List<ValueCount>, rows: List<List<Int?>> }

// Columns differ in how lopsided they are and how often they're missing, and some follow the
// column before them.
pub fn Sample.random(edit rng: random.Rng, value_counts: [ValueCount], size: Size) -> Sample {
  var rows = List.filled(size, List<Int?>())
  for value_count in value_counts {
    missing = [0.0, 0.0, 0.1, 0.7][rng.below(4)]
    lopsided = [0.0, 0.5, 0.95][rng.below(3)]
    following = [0.0, 0.8][rng.below(2)]
    favorite = rng.below(1000)
    for edit row in rows {
      var number = if rng.chance(lopsided) { favorite } else { rng.below(1 << 32) }
      if not row.is_empty() and rng.chance(following) { number = row[row.size - 1] else favorite }
      row.push(if value_count == 0 or rng.chance(missing) { none } else { number % value_count })
    }
  }

  Sample { value_counts, rows }
}

// Up to six columns, with anything from no records to a few blocks of them.
pub fn Sample.of_any_shape(edit rng: random.Rng) -> Sample {
  choices: List<ValueCount> = [0, 1, 2, 2, 2, 3, 4, 5, 8, 21]
  value_counts = List.filled_by(rng.below(7), _ => choices[rng.below(choices.size)])
  max_size = [3, 70, 300, 1200][rng.below(4)]
  size = rng.below(max_size)
  Sample.random(edit rng, value_counts, size)
}

// Up to eight columns, and enough records for a cube. That may leave out the widest columns.
pub fn Sample.with_cube(edit rng: random.Rng) -> Sample {
  choices: List<ValueCount> = [0, 1, 2, 2, 2, 3, 3, 4, 5, 8, 30]
  value_counts = List.filled_by(1 + rng.below(8), _ => choices[rng.below(choices.size)])
  size = 1025 + rng.below(200)
  Sample.random(edit rng, value_counts, size)
}

// Yes-or-no columns, each of which is 1 with this chance.
pub fn Sample.of_baskets(
  edit rng: random.Rng,
  column_count: Size,
  chance: F64,
  size: Size,
) -> Sample {
  rows = List.filled_by(size, _ => List.filled_by(column_count, _ => some(Int(rng.chance(chance)))))
  Sample { value_counts: List.filled(column_count, 2), rows }
}

pub fn Sample.records(self) -> Records {
  var records = Records.new(@value_counts)
  for row in @rows { records.add(row) }
  records
}

// The same records, where column 1 is named "c1" and its value 2 is "v2".
pub fn Sample.named_records(self) -> Records {
  var records = Records.named(List.filled_by(@value_counts.size, column => NamedColumn {
    name: "c{column}",
    values: List.filled_by(@value_counts[column], value => "v{value}"),
  }))

  for row in @rows { records.add(row) }
  records
}

// The number of rows that have every one of these values, each given after its column.
pub fn Sample.count(self, wanted: [(Int, Int?)]) -> Int {
  @rows.count(row => wanted.all(((column, value)) => row[column] == value))
}

// Most of the values come from one row, so that the count is seldom 0. A column may be repeated.
pub fn Sample.any_conditions(self, edit rng: random.Rng, max_count: Int) -> List<(Int, Int?)> {
  if @value_counts.is_empty() { return [] }

  row = rng.choice(@rows)
  count = rng.below(max_count + 1)
  List.filled_by(count, _ => {
    column = rng.below(@value_counts.size)
    if row is some(values) and rng.chance(0.8) { return (column, values[column]) }
    (column, @values(column)[rng.below(@value_counts[column] + 1)])
  })
}

// All that a record can have in a column.
pub fn Sample.values(self, column: Int) -> List<Int?> {
  List.filled_by(@value_counts[column], value => some(value)) + [none]
}
