import random
import ./layout { Layout }
import ./record_list { join_planes, padding }
import ./records { Records }

// Each record is some bytes, and each byte is a column of eight planes.
fn selection_of(records: [List<u8>], column_count: Size) -> Selection {
  var source = Records.new(List.filled(column_count, 256))
  for record in records { source.add(record.map(byte => some(Int(byte)))) }

  planes = Layout(source).planes(source)
  size = records.size
  var selection = Selection {
    size,
    words: join_planes(planes, size),
    rows: Rows.of_planes(planes, size),
  }

  selection.words.last_items(padding).fill(u64.max_value())  // In a tree, the next node lies here.
  selection
}

fn bits_in_bytes(bytes: [u8], plane_count: Int) -> List<Bool> {
  List.filled_by(plane_count, plane => ((bytes[plane / 8] >> (plane % 8)) & 1) == 1)
}

fn expect_records(selection: Selection, expected: [List<u8>], plane_count: Int) {
  Group { list, rows, .. } = selection.group()
  expect list.size == expected.size
  for row, record in expected {
    wanted = bits_in_bytes(record, plane_count)
    expect bits_in_bytes(rows.bytes[row * rows.row_size..], plane_count) == wanted
    expect wanted == List.filled_by(plane_count, plane => {
      ((list.load_word(plane, row / block_size, row % block_size / 64) >> (row % 64)) & 1) == 1
    })
  }
}

// The field is the highest `width` bits of the last column.
fn expect_selection(records: [List<u8>], column_count: Size, width: Size, number: Int) {
  all = selection_of(records, column_count)
  expect_records(all, records, 8 * column_count)

  expected = records.filter(record => (Int(record[column_count - 1]) >> (8 - width)) == number)
  field = Field { first_plane: 8 * column_count - width, width }
  part = Part { group: all.group(), field, number, size: expected.size }
  selected = part.select()
  expect_records(selected, expected, field.first_plane)

  // A list needs no room past its end, so its neighbors can be written at the same time.
  var words = List.filled(selected.words.size - padding, u64(0))
  part.copy_to(edit words)
  expect words + List.filled(padding, u64(0)) == selected.words
}

test "selecting agrees with filtering" (bytes: List<u8>, width: u8, number: u8) {
  records = bytes.chunks(1).map(record => record.list())
  expect_selection(records, 1, width % 4, Int(number) % (1 << (Int(width) % 4)))
}

test "selecting works on both sides of a word's end and a block's" {
  var rng = random.new(1)
  size = each(0, 1, 2, 3, 32, 33, 63, 64, 65, 128, 511, 512, 513, 1500)
  width = each(0, 1, 3, 7)
  expect_selection(List.filled_by(size, _ => rng.bytes(1)), 1, width, each(0, (1 << width) - 1))
}

test "selecting works for rows on both sides of a word's end" {
  var rng = random.new(2)
  (column_count, size) = (each(3, 8, 9, 17), each(5, 1100))
  expect_selection(List.filled_by(size, _ => rng.bytes(column_count)), column_count, 1, 1)
}

test "rows are right where one core's share ends and the next begins" {
  var rng = random.new(3)
  records = List.filled_by(blocks_per_job * block_size + 3, _ => rng.bytes(1))
  expect_records(selection_of(records, 1), records, 8)
}
