import random
import ./samples { Sample }

fn stored_category(column: PackedColumn, row: Int) -> Int {
  var category = 0
  for bit, plane in column.planes {
    word = plane.load(row / block_size)[row % block_size / 64]
    category += Int((word >> (row % 64)) & 1) << bit
  }

  category
}

// A type that has a field for proofs has no `==`.
fn is_same(a: Records, b: Records) -> Bool {
  Records { value_counts, names, bands, pending, planes, size, added: _ } = a
  (value_counts, names.bytes(), bands, pending, planes, size)
    == (b.value_counts, b.names.bytes(), b.bands, b.pending, b.planes, b.size)
}

fn expect_stored(sample: Sample) {
  columns = packed_columns(sample.records())
  expect columns.map(column => column.value_count) == sample.value_counts
  for at, column in columns {
    expect column.has_missing == sample.rows.any(row => row[at] is none)
    for number, row in sample.rows {
      expect stored_category(column, number) == (row[at] else column.value_count)
    }
  }
}

test "a missing value is stored as the number after the last value" {
  var records = Records.new([2, 2])
  records.add([1, 0])
  records.add([none, 1])
  records.add([0, 1])
  expect records.size == 3

  columns = packed_columns(records)
  expect columns[0].planes.map(plane => plane.load(0)[0]) == [0b001, 0b010]
  expect columns[1].planes.map(plane => plane.load(0)[0]) == [0b110, 0b000]
  expect columns[0].has_missing and not columns[1].has_missing
}

test "the 65th record starts a new word" {
  var records = Records.new([1])
  for _ in 0..65 { records.add([none]) }
  expect packed_columns(records)[0].planes[0].load(0) == [u64.max_value(), 1, 0, 0, 0, 0, 0, 0]
}

test "every value is kept, for columns of any width and on both sides of a block's end" {
  var rng = random.new(each(0..2))
  choices: List<ValueCount> = [0, 1, 2, 2, 2, 2, 3, 3, 7, 300, 0xffff_ffff]
  (widest, size) = (each(6, choices.size), each(0, 511, 512, 1100))
  value_counts = List.filled_by(45, _ => choices[rng.below(widest)])
  expect_stored(Sample.random(edit rng, value_counts, size))
}

test "yes-or-no columns keep their values, and refuse any other wherever it is" {
  var rng = random.new(1)
  sample = if each(true, false) {
    Sample.random(edit rng, List.filled(53, 2), 40)
  } else {
    Sample.of_baskets(edit rng, 53, 0.5, 40)
  }

  expect_stored(sample)

  var records = sample.records(), record = copy sample.rows[0]
  (column, value) = (each(0, 15, 31, 32, 48, 52), each(2, 4, -1, 1 << 62))
  record[column] = value
  expect records.add(record) fails UnknownValue { .. }
  expect is_same(records, sample.records())
}

test "any number of columns keep their values, as they're packed in fours, eights and sixteens" {
  var rng = random.new(1)
  (column_count, value_count) = (each(0..=66), each(1, 2, 3))
  rows = List.filled_by(6, _ => List.filled_by(column_count, _ => some(rng.below(value_count))))
  expect_stored(Sample { value_counts: List.filled(column_count, ValueCount(value_count)), rows })
}

test "a column's only missing value is kept, whichever block it's in" {
  var rows: List<List<Int?>> = List.filled(1600, [0, 2])
  rows[each(0, 600, 1535, 1599)] = [none, none]
  expect_stored(Sample { value_counts: [2, 3], rows })
}

test "a record that's refused for its last column leaves nothing in the earlier bands" {
  value_counts = List.filled(70, ValueCount(2))
  var records = Records.new(value_counts), record = List<Int?>.filled(70, 1)
  record[69] = each(2, -1, Int.min_value(), Int.max_value())
  expect records.add(record) fails UnknownValue { column: 69, .. }
  expect is_same(records, Records.new(value_counts))
}

test "a bad record is refused, and none of it is kept" {
  var records = Records.new([2, 3])
  expect records.add([1]) fails WrongLength { expected: 2, found: 1 }
  expect records.add([none, 3]) fails UnknownValue { column: 1, value: 3 }
  expect records.add([-1, 0]) fails UnknownValue { column: 0, value: -1 }
  expect is_same(records, Records.new([2, 3]))
}

test "a record is refused if its count wouldn't fit in a tree" {
  var records = Records {
    value_counts: [],
    names: Names.empty(),
    bands: [],
    pending: [],
    planes: [],
    size: max_records - 1,
  }

  records.add([])
  expect records.add([]) fails TooManyRecords {}
}
