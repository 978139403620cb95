import adtree {
  Choice, Group, Heading, OverlappingGroups, Records, SetCondition, TooManyCells, Tree,
  UnknownColumn, UnknownValue,
}
import random
import ../src/samples { Sample }
import ./questions {
  age, any_conditions, any_heading, any_set, any_tree, expect_direct_table, region, smokes,
  ten_people,
}

const young_or_old: Heading = :grouped(age, [[:range(0, 2)], [:range(3, 5)]])

test "a grouped column can share a table with a plain one" {
  tree = ten_people(each(512, 0, 2))
  found = tree.cross_tab_where([:plain(smokes), young_or_old])
  expect found.cells == [4, 1, 0, 1, 1, 1, 0, 1, 1] and found.total == 10
  expect found.place_counts == [2, 2] and found.count([1, 0]) == 1
  expect found.count([1, 2]) fails UnknownValue { column: age, value: 2 }

  answered: Choice = :all_but([:missing])
  among =
    tree.cross_tab_where([:plain(smokes), young_or_old], [(smokes, answered), (age, answered)])
  expect among.cells == [4, 1, 0, 1, 1, 0, 0, 0, 0] and among.total == 7
}

test "the places are the groups in order, then any other values, then missing" {
  tree = ten_people(each(512, 0, 2))
  found = tree.cross_tab_where([:grouped(age, [[:value(4), :value(5)], [], [:value(0)]])])
  expect found.cells == [2, 0, 1, 5, 2] and found.place_counts == [4]
  expect found.count([3]) == 5 and found.count([none]) == 2
  expect tree.cross_tab_where([:grouped(age, [])]).cells == [8, 2]
}

test "the other values have a place even if no record has one, but not if there are none" {
  tree = Tree(Sample { value_counts: [3, 0], rows: [[0, none]] }.records(), 1000, each(0, 512))
  expect tree.cross_tab_where([:grouped(0, [[:range(0, 1)]])]).cells == [1, 0, 0]
  expect tree.cross_tab_where([:grouped(1, [])]).cells == [1]
  expect tree.cross_tab_where([:grouped(1, [[]])]).cells == [0, 1]
  expect tree.cross_tab([0, 1]).place_counts == [3, 0]
}

test "a column that's named twice counts each record where its places meet" {
  found =
    ten_people(each(512, 0, 2)).cross_tab_where([young_or_old, :grouped(age, [[:range(2, 3)]])])
  expect found.cells == [3, 2, 0, 1, 2, 0, 0, 0, 2]
}

test "groups that share a value are refused, with the least one" {
  tree = ten_people(each(512, 0, 2))
  expect tree.cross_tab_where([
    :grouped(age, [[:range(3, 5)], [:range(0, 4)]]),
  ]) fails OverlappingGroups { column: age, value: 3 }
  groups: List<Group> = [[:value(5), :range(0, 2)], [:value(5)], [:range(4, 0), :value(1)]]
  expect tree.cross_tab_where([:grouped(age, groups)], max_cells: 1) fails OverlappingGroups {
    column: age,
    value: 1,
  }

  expect "{OverlappingGroups { column: 1, value: 3 }}" == "two groups of column 1 have the value 3"
}

test "an unknown column or value is refused wherever it is in a table, before any other fault" {
  tree = ten_people(each(512, 0, 2))
  nobody: SetCondition = (smokes, :any_of([]))
  overlapping: Heading = :grouped(region, [[:value(0)], [:value(0)]])
  groups: List<Group> = [[:value(6)], [:range(2, 6)], [:range(6, 2)]]
  for group in groups {
    expect tree.cross_tab_where([:grouped(age, [group])], [nobody]) fails UnknownValue {
      column: age,
      value: 6,
    }

    expect tree.cross_tab_where(
      [overlapping, :grouped(age, [[:value(0)], [:value(0)], group])],
      [(3, :only(0))],
      1,
    ) fails UnknownValue { column: age, value: 6 }
  }

  expect tree.cross_tab_where(
    [overlapping],
    [nobody, (age, :all_but([:value(6)]))],
    1,
  ) fails UnknownValue { column: age, value: 6 }
  expect tree.cross_tab_where([overlapping, :grouped(3, [])]) fails UnknownColumn { column: 3 }
  expect tree.cross_tab_where([:plain(-1)]) fails UnknownColumn { column: -1 }
}

test "the limit on cells applies to the grouped table" {
  rows: List<List<Int?>> = [
    [0, 0, 0],
    [1_999_999_999, 2_000_000_000, none],
    [3_999_999_999, 5, 3_999_999_999],
  ]
  tree = Tree(Sample { value_counts: List.filled(3, 4_000_000_000), rows }.records(), 1_000_000)
  halves: List<Group> = [[:range(0, 1_999_999_999)], [:range(2_000_000_000, 3_999_999_999)]]
  headings: List<Heading> = List.filled_by(3, column => :grouped(column, halves))
  expect tree.cross_tab_where(headings, max_cells: 27).cells
    == List.filled_by(27, cell => Int(cell is 0 | 5 | 10))
  expect tree.cross_tab_where(headings, max_cells: 26) fails TooManyCells { max_cells: 26 }
  expect tree.cross_tab_where([:plain(0), :plain(1)], max_cells: 1 << 32) fails TooManyCells { .. }
}

test "every grouped cell is a direct count, whatever the budget and list size" (seed: u32) {
  var rng = random.new(seed)
  sample = if rng.chance(0.5) { Sample.of_any_shape(edit rng) } else { Sample.with_cube(edit rng) }
  tree = any_tree(edit rng, sample)
  for _ in 0..8 {
    count = if sample.value_counts.is_empty() { 0 } else { rng.below(4) }
    headings = List.filled_by(count, _ => any_heading(edit rng, sample))
    expect_direct_table(tree, sample, headings, any_conditions(edit rng, sample, 4))
  }
}

// A walk counts a run's children on a sheet of their own, which only has a list for its first
// cells.
test "cells are right for a table of many grouped columns" {
  var rng = random.new(each(0..6))
  sample = Sample.random(edit rng, [5, 4, 5, 3, 9, 2], 1100)
  tree = Tree(sample.records(), Int.max_value(), each(0, 20))
  headings = List.filled_by(6, _ => any_heading(edit rng, sample))
  expect_direct_table(tree, sample, headings, any_conditions(edit rng, sample, 2))
}

test "a table of plain columns and single values is the same by either call" (seed: u32) {
  var rng = random.new(seed)
  sample = Sample.with_cube(edit rng)
  tree = any_tree(edit rng, sample)
  columns = sample.any_conditions(edit rng, 3).map(condition => condition.0)
  given = sample.any_conditions(edit rng, 3)
  found = tree.cross_tab_where(
    columns.map(column => :plain(column)),
    given.map(((column, value)) => (column, :only(value))),
  )
  expect found.cells == tree.cross_tab(columns, given).cells
}

// The work for each of the wide column's values mustn't grow with the number of conditions.
test "a wide column is quick to tabulate, given very many conditions" {
  size = 50_000
  var source = Records.new(List.filled(size, 2) + [4 * size])
  for value in [0, 1, 1] { source.add(List.filled(size, some(1)) + [value]) }
  given: List<SetCondition> = List.filled_by(size, column => (column, :all_but([:value(0)])))
  found = Tree(source, Int.max_value(), 2).cross_tab_where([:plain(size)], given)
  expect found.total == 3 and found.count([1]) == 2
}

// These have thousands of combinations, so they're tallied by category if the set has the last
// column's commonest value. The second column only has one category.
test "a large table is right when it's given any set of a wider column" {
  var rng = random.new(each(0..30))
  var sample = Sample.random(edit rng, [9, 1, 9, 9, 9, 20], 400)
  for edit row in sample.rows { row[1] = 0 }
  tree = Tree(sample.records(), 100_000_000, [0, 5, 64][rng.below(3)])

  var headings: List<Heading> = [:plain(0), :grouped(1, [[], [:value(0)]]), :plain(2), :plain(3)]
  headings.push(
    if rng.chance(0.5) { :plain(4) } else { :grouped(4, [[:range(2, 5)], [:value(0)]]) }
  )
  rng.shuffle(edit headings)
  members = any_set(edit rng, 20)
  others = any_conditions(edit rng, sample, 1)
  expect_direct_table(tree, sample, headings, others + [(5, :any_of(members))])
  expect_direct_table(tree, sample, headings, others + [(5, :all_but(members))])
}
