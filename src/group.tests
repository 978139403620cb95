import random
import ./layout { Layout }
import ./record_list { join_planes, padding }
import ./records { Records }
import ./tile { block_size }

// Each record is some bytes, and each byte is a column of eight planes.
fn selection_of(records: [List<u8>], column_count: Size, has_rows: Bool) -> Selection {
  var source = Records.new(List.filled(column_count, 256))
  for record in records { source.add(record.map(byte => some(Int(byte)))) }

  planes = Layout(source).planes(source)
  var words = join_planes(planes, records.size)
  words.last_items(padding).fill(u64.max_value())  // In a tree, the next node lies here.
  rows: Rows? = if has_rows { Rows.of_planes(planes, records.size) } else { none }
  Selection { size: records.size, words, rows }
}

fn first_bits(bytes: [u8], count: Int) -> List<Bool> {
  List.filled_by(count, at => ((bytes[at / 8] >> (at % 8)) & 1) == 1)
}

// A selection may have its records in any order.
fn expect_records(selection: Selection, expected: [List<u8>], plane_count: Int) {
  list = selection.group().list
  found = List.filled_by(list.size, row => List.filled_by(plane_count, plane => {
    ((list.load_word(plane, row / block_size, row % block_size / 64) >> (row % 64)) & 1) == 1
  }))

  expect found.sorted() == expected.map(record => first_bits(record, plane_count)).sorted()
}

// The field is the highest `width` bits of the last column.
fn expect_selection(records: [List<u8>], column_count: Size, width: Size, number: Int) {
  all = selection_of(records, column_count, has_rows: each(false, true))
  expected = records.filter(record => (Int(record[column_count - 1]) >> (8 - width)) == number)
  field = Field { first_plane: 8 * column_count - width, width }
  part = Part { group: all.group(), field, number, size: expected.size }
  selected = part.select()
  expect_records(selected, expected, field.first_plane)

  // A list needs no room past its end, so its neighbors can be written at the same time.
  var words = List.filled(selected.words.size - padding, u64(0))
  part.copy_to(edit words)
  expect words + List.filled(padding, u64(0)) == selected.words

  // Selecting again shows that a selection's rows are in the same order as its planes.
  last = Field { first_plane: field.first_plane - 1, width: 1 }
  with_last = expected.filter(record => first_bits(record, field.first_plane)[last.first_plane])
  again = Part { group: selected.group(), field: last, number: 1, size: with_last.size }.select()
  expect_records(again, with_last, last.first_plane)
}

test "selecting agrees with filtering" (bytes: List<u8>, width: u8, number: u8) {
  records = bytes.chunks(1).map(record => record.list())
  expect_selection(records, 1, width % 4, Int(number) % (1 << (Int(width) % 4)))
}

test "selecting works on both sides of a word's end and a block's" {
  var rng = random.new(1)
  size = each(0, 1, 2, 3, 32, 33, 63, 64, 65, 128, 511, 512, 513, 1500)
  width = each(0, 1, 3, 7)
  expect_selection(List.filled_by(size, _ => rng.bytes(1)), 1, width, each(0, (1 << width) - 1))
}

test "selecting works for rows on both sides of a word's end" {
  var rng = random.new(2)
  (column_count, size) = (each(3, 8, 9, 17), each(5, 1100))
  expect_selection(List.filled_by(size, _ => rng.bytes(column_count)), column_count, 1, 1)
}

test "rows are right where one core's share ends and the next begins" {
  var rng = random.new(3)
  records = List.filled_by(64 * block_size + 3, _ => rng.bytes(1))
  expect_selection(records, 1, 3, Int(records[records.size - 1][0] >> 5))
}

test "selecting works if the chosen records come in long runs, or far apart" {
  gap = each(1, 2, 700)
  records = List.filled_by(
    6000,
    row => [u8(row % 128 + 128 * Int(row % gap == 0 and row % 900 < 600))].list(),
  )
  expect_selection(records, 1, 1, 1)
}
