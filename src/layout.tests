import ./record_list { join_planes }

test "columns are ordered by their categories, and only pay for missing values that occur" {
  var records = Records.new([4, 2, 2, 0])
  records.add([3, none, 1, none])
  layout = Layout(records)
  expect layout.positions == [3, 2, 1, 0]
  expect layout.columns.map(column => column.category_count) == [1, 2, 3, 4]
  expect layout.columns.map(column => column.field.width) == [0, 1, 2, 2]
  expect slot_count(layout.columns) == 10 and plane_count(layout.columns) == 5
  expect join_planes(layout.planes(records), 1)[0] == 0b11_10_1
}
