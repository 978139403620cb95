import adtree { Choice, Member, Records, SetCondition, Tree, UnknownColumn, UnknownValue }
import random
import ../src/samples { Sample }
import ./questions { age, any_conditions, any_set, any_tree, meets, region, smokes, ten_people }

test "a set is any mix of values, ranges and missing" {
  tree = ten_people(each(512, 0, 2))
  expect tree.count_where([(age, :any_of([:range(2, 4)]))]) == 5
  expect tree.count_where([(age, :any_of([:range(0, 5)]))]) == 8
  expect tree.count_where([(age, :any_of([:value(0), :range(4, 5), :value(5), :missing]))]) == 5
  expect tree.count_where([(age, :any_of([:range(4, 2)]))]) == 0
  expect tree.count_where([(age, :any_of([]))]) == 0
  expect tree.count_where([]) == 10
}

test "all but a set includes missing, unless the set names it" {
  tree = ten_people(each(512, 0, 2))
  expect tree.count_where([(age, :all_but([:value(2)]))]) == 7
  expect tree.count_where([(age, :all_but([:value(2), :missing]))]) == 5
  expect tree.count_where([(age, :all_but([]))]) == 10

  answered: Choice = :all_but([:missing])
  expect tree.count_where([(smokes, answered), (age, answered), (region, answered)]) == 6
}

test "a record has to meet every condition, also when several name one column" {
  tree = ten_people(each(512, 0, 2))
  expect tree.count_where([
    (age, :any_of([:range(1, 4)])),
    (age, :all_but([:value(2)])),
    (region, :only(0)),
  ]) == 2
}

test "an unknown value is refused anywhere in a set, even beside a condition that nothing meets" {
  tree = ten_people(each(512, 0, 2))
  bad = each(6, -1, Int.max_value(), Int.min_value())
  choices: List<Choice> = [
    :any_of([:range(2, bad)]),
    :any_of([:range(bad, 2)]),
    :all_but([:value(bad)]),
    :only(bad),
    :any_of([:range(0, 5), :missing, :range(bad, 7)]),
  ]

  nobody: SetCondition = (each(smokes, age), :any_of([]))
  for choice in choices {
    for conditions in [[(age, choice)].list(), [nobody, (age, choice)], [(age, choice), nobody]] {
      expect tree.count_where(conditions) fails UnknownValue { column: age, value: bad }
    }
  }

  expect tree.count_where([nobody, (bad, :all_but([]))]) fails UnknownColumn { column: bad }
}

test "a refusal names the first bad condition, with a cube or without" {
  rows = List.filled(each(1, 1100), [some(0), 0, 0].list())
  tree = Tree(Sample { value_counts: [2, 6, 3], rows }.records(), 1_000_000)
  expect tree.count_where([(age, :any_of([:range(6, 2)])), (smokes, :only(2))]) fails UnknownValue {
    column: age,
    value: 6,
  }

  expect tree.count_where([(age, :only(9)), (3, :only(0)), (smokes, :only(2))]) fails UnknownValue {
    column: age,
    value: 9,
  }
}

test "every count of sets is a direct count, whatever the budget and list size" (seed: u32) {
  var rng = random.new(seed)
  sample = if rng.chance(0.5) { Sample.of_any_shape(edit rng) } else { Sample.with_cube(edit rng) }
  tree = any_tree(edit rng, sample)
  for round in 0..20 {
    conditions = any_conditions(edit rng, sample, if round == 0 { 20 } else { 6 })
    expect tree.count_where(conditions) == sample.rows.count(row => meets(row, conditions))
  }
}

test "a set and all but that set split any question's records" (seed: u32) {
  var rng = random.new(seed)
  sample = Sample.with_cube(edit rng)
  tree = any_tree(edit rng, sample)
  for column, value_count in sample.value_counts {
    (others, members) = (any_conditions(edit rng, sample, 4), any_set(edit rng, value_count))
    inside = tree.count_where(others + [(column, :any_of(members))])
    outside = tree.count_where(others + [(column, :all_but(members))])
    expect inside + outside == tree.count_where(others)
  }
}

// A range that has the commonest value inside it is read from the cube in two parts.
test "every pair of ranges is a direct count with a cube, whichever value is the commonest" {
  var rng = random.new(each(0..6))
  sample = Sample.random(edit rng, [4, 3, each(2, 600)], 1100)
  tree = Tree(sample.records(), Int.max_value(), each(8, 2000))
  ranges: List<Member> = List.filled_by(9, at => :range(at / 3, at % 3))
  for first in ranges + [:range(1, 3)] {
    for second in ranges {
      conditions: List<SetCondition> = [
        (0, :any_of([first])),
        (1, :all_but([second])),
        (2, :all_but([:value(1)])),
      ]
      expect tree.count_where(conditions) == sample.rows.count(row => meets(row, conditions))
    }
  }
}

// A short question has a bit for each category, in words of 64.
test "short questions are right for columns on both sides of a word's size" {
  var rng = random.new(each(0..3))
  sample = Sample.random(edit rng, [each(63, 64, 65, 200, 511), 3], 1100)
  tree = Tree(sample.records(), Int.max_value())
  for _ in 0..100 {
    conditions = any_conditions(edit rng, sample, 4)
    expect tree.count_where(conditions) == sample.rows.count(row => meets(row, conditions))
  }
}

test "sets are right for many columns that are seldom 1, whose cube has a level too few" {
  var rng = random.new(1)
  sample = Sample.of_baskets(edit rng, 70, 0.04, 1500)
  tree = Tree(sample.records(), Int.max_value(), each(4, 512))
  for _ in 0..200 {
    conditions = any_conditions(edit rng, sample, 6)
    expect tree.count_where(conditions) == sample.rows.count(row => meets(row, conditions))
  }
}

test "sets are right for a column with billions of values" {
  rows: List<List<Int?>> = [[0, 0], [0xffff_fffe, 1], [none, 1], [0x8000_0000, none]]
  tree = Tree(Sample { value_counts: [0xffff_ffff, 2], rows }.records(), 1_000_000)
  expect tree.count_where([(0, :any_of([:range(1, 0xffff_fffe)]))]) == 2
  expect tree.count_where([(0, :all_but([:range(0, 0xffff_fffe)]))]) == 1
  expect tree.count_where([(0, :all_but([:value(0x8000_0000)])), (1, :only(1))]) == 2
}

test "a question with very many columns, or very many conditions on one, is quick" {
  size = 50_000
  var source = Records.new(List.filled(size, 2 * size))
  for value in [0, 1, 1] { source.add(List.filled(size, some(value))) }
  tree = Tree(source, Int.max_value())
  expect tree.count_where(List.filled_by(size, at => (size - 1 - at, :any_of([:range(1, 9)])))) == 2
  expect tree.count_where(List.filled_by(size, at => (0, :all_but([:value(2 * at + 1)])))) == 1
}
