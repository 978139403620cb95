import adtree {
  NamedColumn, Records, RepeatedColumnName, RepeatedValueName, Tree, UnknownColumn, UnknownName,
  UnknownValue,
}
import random
import ../src/samples { Sample }
import ./questions { any_conditions, any_heading }

fn column(name: Str, values: [Text] = []) -> NamedColumn { NamedColumn { name, values } }

// The ticket's four records, which are dropped once the tree is built.
fn four_people(take records: Records) -> Tree {
  rows: List<List<Int?>> = [[1, 2], [0, 0], [none, 2], [1, 2]]
  for row in rows { records.add(row) }
  Tree(records, 1_000_000)
}

fn four_with_names() -> Tree {
  four_people(Records.named([
    column("smokes", ["no", "yes"]),
    column("cough", ["never", "some", "daily"]),
  ]))
}

test "a tree gives names for numbers, and numbers to ask its questions with" {
  tree = four_with_names()
  expect tree.column_name(1) == "cough" and tree.value_name(1, 2) == "daily"

  (smokes, cough) = (tree.column_number("smokes"), tree.column_number("cough"))
  (yes, daily) = (tree.value_number(smokes, "yes"), tree.value_number(cough, "daily"))
  expect smokes == 0 and yes == 1
  expect tree.count([(smokes, yes), (cough, daily)]) == 2

  sometimes = tree.value_number(cough, "some")
  expect sometimes == 1 and tree.count([(cough, sometimes)]) == 0
  expect tree.cross_tab([smokes], given: [(cough, daily)]).cells == [0, 2, 1]
}

test "a name has to match exactly, and in the right place" {
  tree = four_with_names()
  for name in ["Cough", "cough ", "coug", "", "yes"] {
    expect tree.column_number(name) fails UnknownName { name }
  }

  for name in ["daily", "smokes", "noyes"] {
    expect tree.value_number(0, name) fails UnknownName { name }
  }
}

test "an unknown number is refused, with names or without" {
  tree = if each(true, false) { four_with_names() } else { four_people(Records.new([2, 3])) }
  for bad in [2, -1, Int.max_value(), Int.min_value()] {
    expect tree.column_name(bad) fails UnknownColumn { column: bad }
    expect tree.value_number(bad, "no") fails UnknownColumn { column: bad }
    expect tree.value_name(bad, 3) fails UnknownColumn { column: bad }
    expect tree.value_name(0, bad) fails UnknownValue { column: 0, value: bad }
  }

  expect tree.value_name(1, 3) fails UnknownValue { column: 1, value: 3 }
}

test "a tree that was started without names has none, and knows none" {
  tree = four_people(Records.new([2, 3]))
  expect tree.column_name(0) is none and tree.value_name(0, 1) is none
  for name in ["smokes", "", "0"] {
    expect tree.column_number(name) fails UnknownName { name }
    expect tree.value_number(0, name) fails UnknownName { name }
  }
}

test "different columns may use the same names for values" {
  tree = Tree(Records.named([column("a", ["a", "b"]), column("b", ["b", "a"])]), 1_000_000)
  expect tree.value_number(0, "a") == 0 and tree.value_number(1, "a") == 1
}

test "a name is any text, and comes back unchanged" {
  values: List<Text> = ["", "1", "0", "\u{e9}", "e\u{301}"]
  tree = Tree(Records.named([column("", values)]), 1_000_000)
  expect tree.column_number("") == 0 and tree.column_name(0) == ""
  for number, name in values {
    expect tree.value_number(0, name) == number and tree.value_name(0, number) == name
  }
}

// The tree puts its columns in another order, by their numbers of values.
test "every name and its number lead back to each other" (
  given: Map<Text, Set<Text>>,
  other: Text,
) {
  columns = given.map((name, values) => column(name, values.keys()))
  tree = Tree(Records.named(columns), Int.max_value())
  if not given.has(other) {
    expect tree.column_number(other) fails UnknownName { name: other }
  }

  for number, named in columns {
    expect tree.column_name(number) == named.name and tree.column_number(named.name) == number
    for value, name in named.values {
      expect tree.value_name(number, value) == name and tree.value_number(number, name) == value
    }

    expect tree.value_name(number, named.values.size) fails UnknownValue { column: number, .. }
    if not named.values.has(other) {
      expect tree.value_number(number, other) fails UnknownName { name: other }
    }
  }
}

test "a column has as many values as it has names for" {
  var records = Records.named([column("smokes", ["no", "yes"]), column("notes")])
  records.add([1, none])
  expect records.add([2, none]) fails UnknownValue { column: 0, value: 2 }
  expect records.add([0, 0]) fails UnknownValue { column: 1, value: 0 }
  expect records.size == 1
}

test "the first column whose name repeats an earlier one is refused, before any value" {
  values: List<Text> = if each(true, false) { ["x", "x"] } else { [] }
  columns = [column("a", values), column("b"), column("b"), column("a")]
  expect Records.named(columns) fails RepeatedColumnName { name: "b" }
  expect Records.named([column(""), column("")]) fails RepeatedColumnName { name: "" }
}

test "the first value whose name repeats an earlier one in its column is refused" {
  columns = [column("a", ["x"]), column("b", ["x", "y", "y", "x"]), column("c", ["a", "a"])]
  expect Records.named(columns[..each(2, 3)]) fails RepeatedValueName { column: 1, name: "y" }
}

fn needed_bytes(records: Records, budget_bytes: Int) -> Int {
  _ = Tree(records, budget_bytes) catch refusal {
    expect refusal.budget == budget_bytes
    return refusal.needed
  }

  panic("the budget was accepted")
}

test "names count toward the budget, and toward the size that a refusal names" {
  records = Records.named([column("é", ["x".repeat(2_000_000), ""])])
  needed = needed_bytes(Records.new([2]), 0) + 2_000_002 + 3 * 16 + 2 * 8
  expect needed_bytes(records, each(Int.min_value(), -1, 0, 1_000_000, needed - 1)) == needed
  expect Tree(records, needed).bytes() == needed
}

test "names take their room before the cube and the lists, and change no answer" (seed: u32) {
  var rng = random.new(seed)
  sample = if rng.chance(0.5) { Sample.with_cube(edit rng) } else { Sample.of_any_shape(edit rng) }
  (plain_records, named_records) = (sample.records(), sample.named_records())
  needed = needed_bytes(plain_records, 0)
  name_bytes = needed_bytes(named_records, 0) - needed
  budget_bytes = needed * [1, 2, 4, 1000][rng.below(4)]
  plain = Tree(plain_records, budget_bytes)
  expect Tree(named_records, budget_bytes + name_bytes).bytes() == plain.bytes() + name_bytes

  // With one budget for both, the trees may have different shapes.
  named = Tree(named_records, max(budget_bytes, needed + name_bytes))
  for _ in 0..10 {
    conditions = sample.any_conditions(edit rng, 5)
    expect named.count(conditions) == sample.count(conditions)

    sets = any_conditions(edit rng, sample, 3)
    expect named.count_where(sets) == plain.count_where(sets)
    if sample.value_counts.is_empty() { continue }

    columns = List.filled_by(2, _ => rng.below(sample.value_counts.size))
    expect named.cross_tab(columns, conditions).cells == plain.cross_tab(columns, conditions).cells

    headings = [any_heading(edit rng, sample)]
    expect named.cross_tab_where(headings, sets).cells
      == plain.cross_tab_where(headings, sets).cells
  }
}
