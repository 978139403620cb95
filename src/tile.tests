import random

test "each finished block has one bit of every row" {
  var rng = random.new(1), rows = blank_tile
  for edit block in rows {
    for edit word in block { word = rng.bytes(8).load_le64(0) }
  }

  var planes = copy rows
  count = each(0, 1, 8, 9, 63, 64)
  transpose(edit planes, count)
  for plane in 0..count {
    for record in 0..block_size {
      (bit, lane) = (record % 64, record / 64)
      expect ((planes[plane][lane] >> bit) & 1) == ((rows[bit][lane] >> plane) & 1)
    }
  }
}
