test "a missing value is stored as the number after the last value" {
  var records = Records.new([2, 2])
  records.add([1, 0])
  records.add([none, 1])
  records.add([0, 1])
  expect records.size == 3
  expect records.columns[0].planes == [[0b001], [0b010]] and records.columns[0].has_missing
  expect records.columns[1].planes == [[0b110], [0b000]] and not records.columns[1].has_missing
}

test "the 65th record starts a new word" {
  var records = Records.new([1])
  for _ in 0..65 { records.add([none]) }
  expect records.columns[0].planes == [[u64.max_value(), 1]]
}

test "a bad record is refused, and none of it is kept" {
  var records = Records.new([2, 3])
  expect records.add([1]) fails WrongLength { expected: 2, found: 1 }
  expect records.add([none, 3]) fails UnknownValue { column: 1, value: 3 }
  expect records.add([-1, 0]) fails UnknownValue { column: 0, value: -1 }
  expect records == Records.new([2, 3])
}

test "a record is refused if its count wouldn't fit in a tree" {
  var records = Records { columns: [], size: max_records - 1 }
  records.add([])
  expect records.add([]) fails TooManyRecords {}
}
