import random
import ./records { Records, packed_columns }

// Each record is a byte, so it has eight planes.
fn packed(records: [u8]) -> List<u64> {
  var source = Records.new([255])
  for record in records {
    source.add([if record == 255 { none } else { Int(record) }])
  }

  var words = join_planes(packed_columns(source)[0].planes, records.size)
  words.last_items(padding).fill(u64.max_value())  // In a tree, the next node lies here.
  words
}

fn unpacked(words: [u64], size: RecordCount, plane_count: Int) -> List<u8> {
  List.filled_by(size, row => {
    var record: u8 = 0
    for plane in 0..plane_count {
      at = plane * plane_bits(size) + row
      record |= u8((words[at / 64] >> (at % 64)) & 1) << plane
    }

    record
  })
}

fn expect_selection(records: [u8], width: Size, number: Int) {
  below = 8 - width
  expected = records
    .filter(record => (Int(record) >> below) == number)
    .map(record => u8(Int(record) % (1 << below)))

  words = packed(records)
  var out = blank_list(expected.size, below)
  list = RecordList(words, records.size)
  list.select(Field { first_plane: below, width }, number, expected.size, edit out)
  expect unpacked(out, expected.size, below) == expected
  expect out.last_items(padding).all(word => word == 0)
}

expect list_words(0, 9) == 0 and list_words(3, 16) == 1 and list_words(3, 17) == 2
expect list_words(64, 5) == 5 and list_words(65, 5) == 10

test "selecting agrees with filtering" (records: List<u8>, width: u8, number: u8) {
  expect_selection(records, width % 4, Int(number) % (1 << (Int(width) % 4)))
}

test "selecting works on both sides of a word's end and a block's" {
  var rng = random.new(1)
  records = rng.bytes(each(0, 1, 2, 3, 32, 33, 63, 64, 65, 128, 511, 512, 513, 1500))
  width = each(0, 1, 3, 7)
  expect_selection(records, width, each(0, (1 << width) - 1))
}
