import random
import ./layout { Layout }
import ./record_list { join_planes }
import ./samples { Sample }

fn value_of(category: Int, column: Column) -> Int? {
  if category == column.value_count { none } else { category }
}

// The sizes lie on both sides of the choices between tallying by cell and by record, and between
// short and long stripes.
test "a list's counts and tallies are direct counts" {
  var rng = random.new(each(0..4))
  sample = Sample.random(
    edit rng,
    [each(5, 40), 2, 3],
    each(0, 1, 20, 63, 64, 65, 700, 1536, 1537, 2048, 2049, 4000),
  )
  records = sample.records()
  layout = Layout(records)
  (columns, positions) = (layout.columns, layout.positions)
  words = join_planes(layout.planes(records), records.size)
  list = RecordList(words, records.size)

  filters = [Filter { position: positions[1], category: 1 }]
  expect count_matches(list, columns, []) == records.size
  expect count_matches(list, columns, filters) == sample.count([(1, 1)])

  (down, across) = (columns[positions[0]], columns[positions[2]])
  width = across.category_count
  axes = [
    Axis { position: positions[2], stride: 1 },
    Axis { position: positions[0], stride: width },
  ]
  var cells = List.filled(down.category_count * width, 1000)
  tally(list, columns, filters, axes, -1, edit cells)
  for at, cell in cells {
    wanted =
      sample.count([(0, value_of(at / width, down)), (2, value_of(at % width, across)), (1, 1)])
    expect cell == 1000 - wanted
  }
}

// This is what the proof of a count takes for granted.
test "a list has the rows that it was made from, and no others" {
  var rng = random.new(1)
  sample = Sample.random(edit rng, [2, 5, 40], each(1, 20, 64, 65, 600))
  records = sample.records()
  layout = Layout(records)
  words = join_planes(layout.planes(records), records.size)
  list = RecordList(words, records.size)
  var rows = sample.rows.map(row => List.filled_by(3, at => row[at] else sample.value_counts[at]))
  claim is_list_of(list, layout.columns, rows)

  rows[0][1] ^= 1
  claim not is_list_of(list, layout.columns, rows)
}
