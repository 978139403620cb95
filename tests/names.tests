import adtree { NamedColumn, Records, RepeatedColumnName, RepeatedValueName, UnknownValue }

fn column(name: Str, values: [Text] = []) -> NamedColumn { NamedColumn { name, values } }

test "a column has as many values as it has names for" {
  var records = Records.named([column("smokes", ["no", "yes"]), column("notes")])
  records.add([1, none])
  expect records.add([2, none]) fails UnknownValue { column: 0, value: 2 }
  expect records.add([0, 0]) fails UnknownValue { column: 1, value: 0 }
  expect records.size == 1
}

test "the first column whose name repeats an earlier one is refused, before any value" {
  values: List<Text> = if each(true, false) { ["x", "x"] } else { [] }
  columns = [column("a", values), column("b"), column("b"), column("a")]
  expect Records.named(columns) fails RepeatedColumnName { name: "b" }
  expect Records.named([column(""), column("")]) fails RepeatedColumnName { name: "" }
}

test "the first value whose name repeats an earlier one in its column is refused" {
  columns = [column("a", ["x"]), column("b", ["x", "y", "y", "x"]), column("c", ["a", "a"])]
  expect Records.named(columns[..each(2, 3)]) fails RepeatedValueName { column: 1, name: "y" }
}
