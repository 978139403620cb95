import adtree { NamedColumn, Records, RepeatedColumnName, RepeatedValueName, Tree, UnknownValue }
import random
import ../src/samples { Sample }
import ./questions { any_conditions, any_heading }

fn column(name: Str, values: [Text] = []) -> NamedColumn { NamedColumn { name, values } }

test "a column has as many values as it has names for" {
  var records = Records.named([column("smokes", ["no", "yes"]), column("notes")])
  records.add([1, none])
  expect records.add([2, none]) fails UnknownValue { column: 0, value: 2 }
  expect records.add([0, 0]) fails UnknownValue { column: 1, value: 0 }
  expect records.size == 1
}

test "the first column whose name repeats an earlier one is refused, before any value" {
  values: List<Text> = if each(true, false) { ["x", "x"] } else { [] }
  columns = [column("a", values), column("b"), column("b"), column("a")]
  expect Records.named(columns) fails RepeatedColumnName { name: "b" }
  expect Records.named([column(""), column("")]) fails RepeatedColumnName { name: "" }
}

test "the first value whose name repeats an earlier one in its column is refused" {
  columns = [column("a", ["x"]), column("b", ["x", "y", "y", "x"]), column("c", ["a", "a"])]
  expect Records.named(columns[..each(2, 3)]) fails RepeatedValueName { column: 1, name: "y" }
}

fn needed_bytes(records: Records, budget_bytes: Int) -> Int {
  _ = Tree(records, budget_bytes) catch refusal {
    expect refusal.budget == budget_bytes
    return refusal.needed
  }

  panic("the budget was accepted")
}

test "names count toward the budget, and toward the size that a refusal names" {
  records = Records.named([column("é", ["x".repeat(2_000_000), ""])])
  needed = needed_bytes(Records.new([2]), 0) + 2_000_002 + 3 * 16 + 2 * 8
  expect needed_bytes(records, each(Int.min_value(), -1, 0, 1_000_000, needed - 1)) == needed
  expect Tree(records, needed).bytes() == needed
}

test "names take their room before the cube and the lists, and change no answer" (seed: u32) {
  var rng = random.new(seed)
  sample = if rng.chance(0.5) { Sample.with_cube(edit rng) } else { Sample.of_any_shape(edit rng) }
  (plain_records, named_records) = (sample.records(), sample.named_records())
  needed = needed_bytes(plain_records, 0)
  name_bytes = needed_bytes(named_records, 0) - needed
  budget_bytes = needed * [1, 2, 4, 1000][rng.below(4)]
  plain = Tree(plain_records, budget_bytes)
  expect Tree(named_records, budget_bytes + name_bytes).bytes() == plain.bytes() + name_bytes

  // With one budget for both, the trees may have different shapes.
  named = Tree(named_records, max(budget_bytes, needed + name_bytes))
  for _ in 0..10 {
    conditions = sample.any_conditions(edit rng, 5)
    expect named.count(conditions) == sample.count(conditions)

    sets = any_conditions(edit rng, sample, 3)
    expect named.count_where(sets) == plain.count_where(sets)
    if sample.value_counts.is_empty() { continue }

    columns = List.filled_by(2, _ => rng.below(sample.value_counts.size))
    expect named.cross_tab(columns, conditions).cells == plain.cross_tab(columns, conditions).cells

    headings = [any_heading(edit rng, sample)]
    expect named.cross_tab_where(headings, sets).cells
      == plain.cross_tab_where(headings, sets).cells
  }
}
