import bytes
import random
import ./src/samples { Sample }

const no_limit = Int.max_value()

fn needed_bytes(source: Records, budget_bytes: Int, list_size: Size = default_list_size) -> Int {
  _ = Tree(source, budget_bytes, list_size) catch refusal { return refusal.needed }
  panic("the budget was accepted")
}

fn any_list_size(edit rng: random.Rng) -> Size { [0, 1, 5, 64, 100, 512][rng.below(6)] }

test "a refusal names the least budget that's accepted" (seed: u32) {
  var rng = random.new(seed)
  source = Sample.of_any_shape(edit rng).records()
  list_size = any_list_size(edit rng)
  needed = needed_bytes(source, 0, list_size)
  expect Tree(source, needed, list_size).bytes() == needed
  expect needed_bytes(source, needed - 1, list_size) == needed

  budget_bytes = needed + rng.below(3 * needed)
  expect Tree(source, budget_bytes, list_size).bytes() <= budget_bytes
}

test "lists grow as the budget shrinks, until one holds every record" {
  var rng = random.new(3)
  source = Sample.random(edit rng, List.filled(12, ValueCount(3)), 1000).records()
  var tree = Tree(source, no_limit, list_size: 8), steps = 0
  expect tree.list_size == 8
  while tree.list_size < 1000 {
    smaller = Tree(source, tree.bytes() - 1, list_size: 8)
    expect smaller.list_size > tree.list_size and smaller.bytes() < tree.bytes()
    tree = smaller
    steps += 1
  }

  expect steps == 7
  expect needed_bytes(source, tree.bytes() - 1, 8) == tree.bytes()
}

test "the default size skips lists that look too large, and still finds the least budget" {
  var rng = random.new(3)
  rows = List.filled_by(20_000, _ => List<Int?>.filled(12, rng.below(2)))
  source = Sample { value_counts: List.filled(12, 2), rows }.records()

  // The columns are all the same, so this tree is far smaller than it looks.
  needed = needed_bytes(source, 0)
  expect needed < 2000 and needed_bytes(source, needed - 1) == needed
  expect Tree(source, needed).list_size == 2048
  expect Tree(source, needed, list_size: 500).list_size == 500
  expect Tree(source, no_limit).list_size == default_list_size
}

// The trees are large enough to be probed, and there are too few records for a cube.
test "a list size is used if its tree fits with no room to spare" {
  var rng = random.new(1)
  sample = if each(true, false) {
    Sample.of_baskets(edit rng, 17, 0.5, 1000)
  } else {
    Sample.random(edit rng, List.filled(20, ValueCount(5)), 1000)
  }

  source = sample.records()
  bytes = Tree(source, no_limit, 1).bytes()
  expect bytes > 1 << 20
  expect Tree(source, bytes, 1).list_size == 1 and Tree(source, bytes - 1, 1).list_size > 1
}

test "lists shrink if counts take less room than records" {
  var source = Records.new([2])
  for row in 0..500 { source.add([row % 2]) }
  expect Tree(source, no_limit).bytes() == 168
  tree = Tree(source, 167)
  expect tree.bytes() == 120 and tree.list_size == 250
}

// A branch would take more words than its slots can address, however large the budget is.
test "a column that's too wide for a branch is built as one list" {
  var source = Records.new([0xffff_ffff, 2])
  for row in 0..10_000 { source.add([row * 400_000, row % 2]) }
  tree = Tree(source, each(40_000_000_000, no_limit))
  expect tree.list_size == 10_000 and tree.bytes() < 50_000
  expect tree.count([(0, 1_200_000), (1, 1)]) == 1
}

// The first column's values are `step` apart.
fn spread_out(value_count: ValueCount, step: u32, size: u16) -> Records {
  var source = Records.new([value_count, 3, 2])
  for row in 0..Int(size) { source.add([step * row, row % 3, row % 2]) }
  source
}

test "the largest budget isn't spent on billions of values that no record has" {
  tree = Tree(spread_out(4_000_000_000, 7_000_000, 513), no_limit)
  expect tree.bytes() < 10_000_000
  expect tree.count([(0, 3_584_000_000)]) == 1
  expect tree.count([(0, 1)]) == 0 and tree.count([(0, none)]) == 0

  found = tree.cross_tab([1, 2])
  expect found.cells == [86, 85, 0, 85, 86, 0, 86, 85, 0, 0, 0, 0] and found.total == 513
}

test "nor is a budget that has room for them" {
  tree = Tree(spread_out(100_000_000, 20_000, 5000), 1_000_000_000)
  expect tree.bytes() < 10_000_000
  expect tree.count([(1, 0), (2, 0)]) == 834 and tree.count([(0, 0), (1, 0), (2, 0)]) == 1
}

// The same records are numbered twice, once with no gaps. That tree has no use for a larger budget.
test "numbering values with wide gaps costs a few megabytes at most" (seed: u32) {
  var rng = random.new(seed)
  value_counts = List.filled_by(1 + rng.below(4), _ => ValueCount(1 + rng.below(12)))
  size = rng.below(600)
  tight = Sample.random(edit rng, value_counts, size)
  gaps = value_counts.map(_ => [1, 100, 3000, 40_000, 1_000_000][rng.below(5)])
  wide = Sample {
    value_counts: List.filled_by(gaps.size, at => ValueCount(value_counts[at] * gaps[at])),
    rows: tight.rows.map(row => List.filled_by(row.size, at => row[at].map(n => n * gaps[at]))),
  }

  list_size = any_list_size(edit rng)
  tree = Tree(wide.records(), 200_000_000, list_size)
  expect tree.bytes() < Tree(tight.records(), no_limit, 0).bytes() + 5_000_000
  for row in wide.rows.first_items(3) {
    conditions = List.filled_by(row.size, column => (column, row[column]))
    expect tree.count(conditions) == wide.count(conditions)
  }
}

test "a wide column keeps its branches if a tenth of its values are used" {
  size: u16 = each(59_999, 60_000)
  tree = Tree(spread_out(600_000, 10, size), no_limit)
  expect tree.list_size == if size == 60_000 { default_list_size } else { size }
}

// Each of the last column's three children would have 100,000 slots, and the root twice as many.
test "lists grow until the branches under the root waste little enough too" {
  value_count = each(ValueCount(100_000), ValueCount(110_000))
  var source = Records.new([value_count, value_count])
  for row in 0..400 { source.add([row % 7, row % 4]) }
  expect Tree(source, no_limit, 25).list_size == if value_count == 100_000 { 25 } else { 100 }
}

test "a negative budget is refused like any other" {
  _ = Tree(Records.new([2]), Int.min_value()) catch refusal {
    expect "{refusal}" == "the tree needs 104 bytes, but its budget is -9223372036854775808"
    return
  }

  panic("the budget was accepted")
}

// Counts and tables are proved right for a tree that stores its records, so these tests stand for
// every question that could be asked of their trees.
test "a tree stores its records, whatever the budget" {
  set_max_claim_steps(500_000_000)
  seed = each(0..120)
  var rng = random.new(seed)
  sample = if seed % 2 == 0 { Sample.of_any_shape(edit rng) } else { Sample.with_cube(edit rng) }
  source = sample.records()
  list_size = any_list_size(edit rng)
  budget_bytes = needed_bytes(source, 0, list_size) * [1, 2, 4, 1000][rng.below(4)]
  tree = Tree(source, budget_bytes, list_size)
  claim tree.stores(sample.rows)
}

test "a tree stores many lopsided columns, or columns with many values" {
  set_max_claim_steps(500_000_000)
  var rng = random.new(1)
  sample = if each(true, false) {
    Sample.of_baskets(edit rng, 70, 0.04, 1100)
  } else {
    Sample.random(edit rng, [700, 2, 65, 9], 1100)
  }

  tree = Tree(sample.records(), no_limit, each(20, 512))
  claim tree.stores(sample.rows)
}

test "a tree doesn't store its records if its cube, a slot or a list is a bit out" {
  set_max_claim_steps(500_000_000)
  var rng = random.new(1)
  sample = Sample.of_baskets(edit rng, 3, 0.4, 1100)
  var tree = Tree(sample.records(), no_limit)
  claim tree.stores(sample.rows)

  // The root's second slot counts the first column's 1s, and its six slots are followed by a list.
  root = tree.cube.word_count
  tree.words[each(root - 1, root + 1, root + 6)] ^= 1
  claim not tree.stores(sample.rows)
}

test "every count equals a direct count, whatever the budget" (seed: u32) {
  var rng = random.new(seed)
  sample = Sample.of_any_shape(edit rng)
  source = sample.records()
  list_size = any_list_size(edit rng)
  budget_bytes = needed_bytes(source, 0, list_size) * [1, 2, 4, 1000][rng.below(4)]
  tree = Tree(source, budget_bytes, list_size)
  for round in 0..20 {
    conditions = sample.any_conditions(edit rng, if round == 0 { 20 } else { 5 })
    expect tree.count(conditions) == sample.count(conditions)
  }
}

test "counts are right with a cube, whatever the budget" (seed: u32) {
  var rng = random.new(seed)
  sample = Sample.with_cube(edit rng)
  source = sample.records()
  list_size = [40, 512, 2000][rng.below(3)]
  budget_bytes = needed_bytes(source, 0, list_size) * [1, 2, 3, 1000][rng.below(4)]
  tree = Tree(source, budget_bytes, list_size)
  expect tree.bytes() <= budget_bytes
  for _ in 0..30 {
    conditions = sample.any_conditions(edit rng, 8)
    expect tree.count(conditions) == sample.count(conditions)
  }
}

test "the cube gives way to the lists when the budget is tight" {
  var rng = random.new(3)
  source = Sample.random(edit rng, List.filled(12, ValueCount(3)), 2000).records()
  needed = needed_bytes(source, 0)
  expect Tree(source, needed).cube.bytes() == 0
  expect Tree(source, no_limit).cube.has(4, 11)
  for budget_bytes in needed..needed + 4000 by 97 {
    tree = Tree(source, budget_bytes)
    expect tree.bytes() <= budget_bytes and 2 * tree.cube.bytes() <= budget_bytes - needed
  }
}

test "the cube has no entry for a column's commonest value, whichever that is" {
  usual: Int? = each(some(0), some(1), some(2), none)
  var rows = List.filled(2000, [usual, usual].list())
  for at, value in [some(0), some(1), some(2), none] { rows[at] = [value, value] }
  cube = Tree(Sample { value_counts: [3, 3], rows }.records(), no_limit).cube
  expect cube.columns.map(column => Int(column.commonest)) == List.filled(2, usual else 3)

  // An entry that counted the usual value would need 11 bits.
  expect cube.levels.map(level => Int(level.width)) == [32, 2, 2, 0, 0]
}

test "every question about a small table has the direct answer" {
  var rng = random.new(each(0..3))
  sample = Sample.random(edit rng, [2, 3, 1, 2], 90)
  tree = Tree(sample.records(), no_limit, each(0, 1, 7, 89, 90))

  var all_questions: List<List<Condition>> = [[]]
  for column in 0..4 {
    all_questions += all_questions.flat_map(
      start => sample.values(column).map(value => start + [(column, value)])
    )
  }

  expect all_questions.size == 4 * 5 * 3 * 4
  for conditions in all_questions { expect tree.count(conditions) == sample.count(conditions) }
}

test "counts are right for many columns, and for columns with many values" {
  var rng = random.new(each(0..2))
  value_counts: List<ValueCount> = if each(true, false) {
    [700, 2, 65, 9]
  } else {
    List.filled(70, 2)
  }

  sample = Sample.random(edit rng, value_counts, 1500)
  tree = Tree(sample.records(), no_limit, if value_counts.size == 4 { 4 } else { 600 })
  for _ in 0..60 {
    conditions = sample.any_conditions(edit rng, 12)
    expect tree.count(conditions) == sample.count(conditions)
  }
}

test "a question about every one of many columns is quick, in any order" {
  size = 200_000
  var source = Records.new(List.filled(size, 2))
  for value in [0, 1, 1] { source.add(List.filled(size, some(value))) }
  tree = Tree(source, no_limit)
  conditions: List<Condition> = List.filled_by(size, at => (size - 1 - at, 1))
  expect tree.count(conditions) == 2
  expect tree.cross_tab([0], conditions).cells == [0, 2, 0]
}

test "counts are right for many columns that are seldom 1" {
  var rng = random.new(1)
  sample = Sample.of_baskets(edit rng, 70, 0.04, 1500)
  tree = Tree(sample.records(), no_limit, each(4, 512))
  for _ in 0..200 {
    conditions = sample.any_conditions(edit rng, 6)
    expect tree.count(conditions) == sample.count(conditions)
  }

  // Some of these are answered by a cube that has one level too few, and some can't be.
  expect tree.cube.has(2, 69) and not tree.cube.has(3, 2)
  for first in 0..60 {
    expect_direct_table(tree, sample, [first, first + 3], [(first + 9, rng.below(2))])
  }
}

test "a missing value is its own category, even when it's the commonest" {
  rows: List<List<Int?>> = [[none, 0], [none, 1], [none, 1], [0, 1], [1, 0]]
  tree = Tree(Sample { value_counts: [2, 2], rows }.records(), no_limit, each(0, 512))
  expect tree.count([]) == 5 and tree.count([(0, none)]) == 3
  expect tree.count([(0, 0)]) == 1 and tree.count([(0, 1)]) == 1
  expect tree.count([(0, none), (1, 1)]) == 2 and tree.count([(1, none)]) == 0
}

test "a question about an unknown column or value is refused" {
  tree = Tree(Sample { value_counts: [2], rows: [[none], [1]] }.records(), no_limit)
  expect tree.count([(1, 0)]) fails UnknownColumn { column: 1 }
  expect tree.count([(-1, none)]) fails UnknownColumn { column: -1 }
  expect tree.count([(0, 2)]) fails UnknownValue { column: 0, value: 2 }
  expect tree.count([(0, 0), (0, 1), (0, -1)]) fails UnknownValue { column: 0, value: -1 }
}

// The proofs don't rule out a panic. A short count, a long one and a table each check in their own
// way, and have to carry on past a condition that no record meets.
test "a bad condition is refused wherever it is in a question" {
  tree = Tree(Sample { value_counts: [2, 2, 0], rows: [[0, 1, none]] }.records(), no_limit)
  size = each(1, 2, 3, 4, 5, 8, 9)
  (at, bad) = (each(0, size - 1), each(-1, 3, 1 << 32, Int.min_value(), Int.max_value()))
  var conditions: List<Condition> = List.filled_by(size, other => (other % 3, none))
  conditions[at] = (bad, 0)
  expect tree.count(conditions) fails UnknownColumn { column: bad }
  expect tree.cross_tab([0], conditions) fails UnknownColumn { column: bad }
  expect tree.cross_tab(conditions.map(condition => condition.0)) fails UnknownColumn {
    column: bad,
  }

  conditions[at] = (1, bad)
  expect tree.count(conditions) fails UnknownValue { column: 1, value: bad }
  expect tree.cross_tab([0], conditions) fails UnknownValue { column: 1, value: bad }
}

test "a refusal names the first bad condition, however long the question is" {
  tree = Tree(Sample { value_counts: [2, 2, 3], rows: [[0, 1, 2]] }.records(), no_limit)
  good: List<Condition> = List.filled_by(each(0, 1, 3, 20), at => (2 - at % 3, 0))
  conditions = good + [(2, 3), (3, 0), (0, 2)]
  expect tree.count(conditions) fails UnknownValue { column: 2, value: 3 }
  expect tree.cross_tab([0], conditions) fails UnknownValue { column: 2, value: 3 }
}

fn expect_direct_table(tree: Tree, sample: Sample, columns: [Int], given: [Condition]) {
  var direct = Map<List<Int?>, Int>()
  for row in sample.rows {
    if given.all(((column, value)) => row[column] == value) {
      direct.increment(columns.map(column => row[column]))
    }
  }

  var combinations: List<List<Int?>> = [[]]
  for column in columns {
    combinations =
      combinations.flat_map(start => sample.values(column).map(value => start + [value]))
  }

  found = tree.cross_tab(columns, given)
  expect found.cells == combinations.map(values => direct.get(values) else 0)
  expect found.cells == combinations.map(values => found.count(values))
  expect found.total == sample.count(given) and found.total == found.cells.sum()
}

test "every cell is a direct count, and they add up to the total" (seed: u32) {
  var rng = random.new(seed)
  sample = Sample.of_any_shape(edit rng)
  tree = Tree(sample.records(), no_limit, any_list_size(edit rng))
  for _ in 0..6 {
    columns = sample.any_conditions(edit rng, 3).map(condition => condition.0)
    expect_direct_table(tree, sample, columns, sample.any_conditions(edit rng, 3))
  }
}

test "cells are right with a cube, and where a question is too long for it" (seed: u32) {
  var rng = random.new(seed)
  sample = Sample.with_cube(edit rng)
  tree = Tree(sample.records(), no_limit, [5, 100, 2000][rng.below(3)])
  for _ in 0..6 {
    columns = sample.any_conditions(edit rng, 3).map(condition => condition.0)
    expect_direct_table(tree, sample, columns, sample.any_conditions(edit rng, 4))
  }
}

// Each column is an axis, is given, or is left out.
test "axes and conditions can alternate in every way" {
  var rng = random.new(each(0..2))
  sample = Sample.random(edit rng, [3, 2, 4, 2, 3], each(600, 1100))
  tree = Tree(sample.records(), no_limit, each(0, 30, 200, sample.rows.size))
  for roles in 0..3.pow(5) {
    row = sample.rows[roles]
    var columns = List<Int>(), given = List<Condition>()
    for column in 0..5 {
      role = roles / 3.pow(column) % 3
      if role == 0 { columns.push(column) }
      if role == 1 { given.push((column, row[column])) }
    }

    expect_direct_table(tree, sample, columns, given)
  }
}

// A walk only remembers its first four steps. Each combination occurs, and ties are broken
// differently from one branch to the next.
test "answers are right where a walk goes through more branches than it remembers" {
  var rng = random.new(1)
  numbers = List.filled_by(each(300, 1100), at => if at < 128 { at } else { rng.below(128) })
  rows = numbers.map(number => List.filled_by(7, column => some((number >> column) & 1)))
  sample = Sample { value_counts: List.filled(7, 2), rows }
  tree = Tree(sample.records(), no_limit, each(0, 10))
  for row in rows[..128] {
    conditions = List.filled_by(7, column => (column, row[column]))
    expect tree.count(conditions) == sample.count(conditions)
  }

  for row in rows[..8] {
    expect_direct_table(tree, sample, [0, 1], List.filled_by(5, at => (at + 2, row[at])))
  }

  expect_direct_table(tree, sample, [6, 5, 4, 3, 2, 1, 0], [])
}

test "answers are right for a column with far more values than there are records" {
  var rng = random.new(each(0..2))
  (value_count, list_size) = each((100_000, 4), (0xffff_ffff, 512))
  var sample = Sample.random(edit rng, [ValueCount(value_count), 3, 2], 200)
  (sample.rows[0][0], sample.rows[1][0]) = (value_count - 1, none)
  tree = Tree(sample.records(), no_limit, list_size)
  expect tree.list_size == min(list_size, 200)
  for row in sample.rows[..40] {
    conditions = List.filled_by(1 + rng.below(3), column => (column, row[column]))
    expect tree.count(conditions) == sample.count(conditions)
    expect_direct_table(tree, sample, [2, 1], [(0, row[0])])
  }
}

// The table is the whole tree's, less one for each of the other 1,999 values.
test "a large table is quick when it's given a wide column's commonest value" {
  var rng = random.new(1), source = Records.new([200, 200, 200, 2000])
  for row in 0..200_000 {
    source.add([rng.below(200), rng.below(200), rng.below(200), row % 2000])
  }

  source.add([1, 2, 3, 0])
  found = Tree(source, no_limit, 50).cross_tab([0, 1, 2], given: [(3, 0)])
  expect found.total == 101 and found.count([1, 2, 3]) == 1
}

// Each of the other values has a few records and thousands of cells, so its branch is walked twice.
test "cells are right where a table has far more of them than there are records" {
  var rng = random.new(each(0..6))
  sample = Sample.random(edit rng, [12, 12, 12, 12, 30], 300)
  tree = Tree(sample.records(), no_limit, each(0, 3))
  commonest = sample.values(4).max_by(value => sample.count([(4, value)])) else panic("no values")
  expect_direct_table(tree, sample, [2, 0, 3, 1], [(4, commonest)])
}

test "a table has its columns in the order asked, with missing values last" {
  rows: List<List<Int?>> = [[0, 0], [1, 0], [1, 0], [none, 0], [1, none]]
  tree = Tree(Sample { value_counts: [2, 1], rows }.records(), no_limit, each(0, 512))
  expect tree.cross_tab([0, 1]).cells == [1, 0, 2, 1, 1, 0]
  expect tree.cross_tab([1, 0]).cells == [1, 2, 1, 0, 1, 0]
  expect tree.cross_tab([1, 1]).cells == [4, 0, 0, 1]
  expect tree.cross_tab([0], given: [(0, 1)]).cells == [0, 3, 0]
  expect tree.cross_tab([0], given: [(1, 0), (1, none)]).cells == [0, 0, 0]
  expect tree.cross_tab([]).cells == [5]
}

test "a table that's too large, or has an unknown column or value, is refused" {
  tree = Tree(Records.new([2, 3, 0xffff_ffff]), no_limit)
  expect tree.cross_tab([3]) fails UnknownColumn { column: 3 }
  expect tree.cross_tab([0], given: [(1, 3)]) fails UnknownValue { column: 1, value: 3 }
  expect tree.cross_tab([0, 1], max_cells: 11) fails TooManyCells { max_cells: 11 }
  expect tree.cross_tab([2, 2, 2], max_cells: 1 << 32) fails TooManyCells { .. }

  found = tree.cross_tab([1, 0], max_cells: 12)
  expect found.count([0]) fails WrongLength { expected: 2, found: 1 }
  expect found.count([0, 2]) fails UnknownValue { column: 0, value: 2 }
}

test "each refusal says what was wrong" {
  expect "{UnknownColumn { column: 3 }}" == "there's no column 3"
  expect "{UnknownValue { column: 3, value: 7 }}" == "column 3 has no value 7"
  expect "{WrongLength { expected: 2, found: 1 }}" == "got 1 values for 2 columns"
  expect "{TooManyRecords {}}" == "a tree can count at most 4294967295 records"
  expect "{TooManyCells { max_cells: 9 }}" == "the table would have more than max_cells, which is 9"
  expect "{RepeatedColumnName { name: "a" }}" == `two columns are named "a"`
  expect "{RepeatedValueName { column: 1, name: "" }}" == `column 1 has two values named ""`
  expect "{UnknownName { name: "cough " }}" == `the name "cough " is unknown`
}

fn zeros(count: Int) -> List<u8> { List.filled(count, u8(0)) }

// This would catch a field that's added to the tree or its columns, and left out of `bytes`. The
// runtime rounds each allocation up, so the tree is compared with four plain lists of its bytes.
test "a tree's bytes are the memory that it holds" {
  var rng = random.new(5)
  source = Sample.random(edit rng, List.filled(100, ValueCount(2)), each(200, 1200)).records()
  tree = Tree(source, no_limit, source.size / each(1, 2))
  (columns, positions, ranks) = (100 * 40, 100 * 8, if source.size == 200 { 0 } else { 100 * 20 })
  array = tree.bytes() - columns - positions - ranks
  numbers = (tree.cube.levels, 0, 0, 0)
  stand_in = (zeros(columns), zeros(positions), zeros(ranks), zeros(array), numbers, Names.empty())
  expect (try bytes.memory_size(tree)) == (try bytes.memory_size(stand_in))
}

test "the bytes that names add to a tree are the memory that they hold" {
  sample = Sample { value_counts: List.filled(100, 20), rows: [] }
  (plain, named) = (Tree(sample.records(), no_limit), Tree(sample.named_records(), no_limit))
  (name_ends, sorted, list_ends) = (2100 * 8, 2100 * 8, 101 * 8)
  text = named.bytes() - plain.bytes() - name_ends - sorted - list_ends
  stand_in = (zeros(text), zeros(name_ends), zeros(sorted), zeros(list_ends))
  expect text == 290 + 100 * 50

  // Only the differences are compared, since a field for proofs pads the record that it's in.
  empty = (zeros(0), zeros(0), zeros(0), zeros(0))
  expect (try bytes.memory_size(named)) - (try bytes.memory_size(plain))
    == (try bytes.memory_size(stand_in)) - (try bytes.memory_size(empty))
}
