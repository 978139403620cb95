// Random questions about sets and groups, and direct counts that follow the ticket's words. They
// share no code with the package.
import adtree { Choice, Group, Heading, Member, SetCondition, Tree, ValueCount }
import random
import ../src/samples { Sample }

pub const smokes = 0
pub const age = 1
pub const region = 2

// The ten records of the ticket's cases.
pub fn ten_people(list_size: Size) -> Tree {
  rows: List<List<Int?>> = [
    [0, 0, 0],
    [0, 1, 0],
    [1, 2, 0],
    [0, 2, 1],
    [none, 3, 0],
    [1, 4, 2],
    [0, 5, none],
    [1, none, 1],
    [0, 2, 0],
    [none, none, 2],
  ]

  Tree(Sample { value_counts: [2, 6, 3], rows }.records(), 1_000_000, list_size)
}

// A tree with any list size, and anything from the least budget to plenty.
pub fn any_tree(edit rng: random.Rng, sample: Sample) -> Tree {
  records = sample.records()
  list_size = [0, 1, 5, 64, 100, 512, 2000][rng.below(7)]
  Tree(records, 0, list_size) catch refusal {
    Tree(records, refusal.needed * [1, 2, 4, 1000, 1000][rng.below(5)], list_size)
  }
}

fn is_in(value: Int?, members: [Member]) -> Bool {
  members.any(member => match member {
    :value(wanted) => value == wanted
    :range(first, last) => value is some(found) and first <= found <= last
    :missing => value is none
  })
}

pub fn meets(row: [Int?], conditions: [SetCondition]) -> Bool {
  conditions.all(((column, choice)) => match choice {
    :only(value) => row[column] == value
    :any_of(members) => is_in(row[column], members)
    :all_but(members) => not is_in(row[column], members)
  })
}

// Its members may repeat, overlap, come in any order and be empty ranges.
pub fn any_set(edit rng: random.Rng, value_count: Int) -> List<Member> {
  List.filled_by(rng.below(5), _ => {
    if value_count == 0 or rng.chance(0.2) { return :missing }
    if rng.chance(0.5) { return :value(rng.below(value_count)) }
    :range(rng.below(value_count), rng.below(value_count))
  })
}

// Most of them match one row, so that the count is seldom 0. A column may be repeated.
pub fn any_conditions(edit rng: random.Rng, sample: Sample, max_count: Int) -> List<SetCondition> {
  sample.any_conditions(edit rng, max_count).map(((column, value)) => {
    members = any_set(edit rng, sample.value_counts[column])
    choice: Choice = if rng.chance(0.2) {
      :only(value)
    } else if is_in(value, members) {
      :any_of(members)
    } else {
      :all_but(members)
    }

    (column, choice)
  })
}

// Up to four groups, made of short runs of values in any order. Some values may be in none.
pub fn any_heading(edit rng: random.Rng, sample: Sample) -> Heading {
  column = rng.below(sample.value_counts.size)
  if rng.chance(0.3) { return :plain(column) }

  var groups = List.filled(rng.below(5), Group()), first = 0
  (value_count, left_out) = (sample.value_counts[column], [0.0, 0.3][rng.below(2)])
  while first < value_count and not groups.is_empty() {
    last = min(first + rng.below(3), value_count - 1)
    if not rng.chance(left_out) {
      edit group = groups[rng.below(groups.size)]
      group.push(:range(first, last))
      if rng.chance(0.3) { group.push(:value(last)) }
      if rng.chance(0.1) and first > 0 { group.push(:range(value_count - 1, 0)) }
      rng.shuffle(edit group)
    }

    first = last + 1
  }

  :grouped(column, groups)
}

// The place of each of the column's values, and how many places there are.
fn places_of(heading: Heading, value_counts: [ValueCount]) -> (List<Int>, Int) {
  match heading {
    :plain(column) => (List.filled_by(value_counts[column], value => value), value_counts[column])
    :grouped(column, groups) => {
      places = List.filled_by(value_counts[column], value => {
        groups.find_where(group => group.any(member => match member {
          :value(own) => own == value
          :range(first, last) => first <= value <= last
        })) else groups.size
      })

      (places, groups.size + Int(places.has(groups.size)))
    }
  }
}

pub fn expect_direct_table(tree: Tree, sample: Sample, headings: [Heading], given: [SetCondition]) {
  columns = headings.map(heading => match heading {
    :plain(column) | :grouped(column, _) => column
  })

  places = headings.map(heading => places_of(heading, sample.value_counts))
  var size = 1
  for (_, count) in places { size *= count + 1 }

  var cells = List.filled(size, 0)
  for row in sample.rows {
    var cell = 0
    for at, (by_value, count) in places {
      cell = cell * (count + 1) + (row[columns[at]].map(value => by_value[value]) else count)
    }

    cells[cell] += Int(meets(row, given))
  }

  found = tree.cross_tab_where(headings, given)
  expect found.columns == columns and found.place_counts == places.map(each => each.1)
  expect found.cells == cells
  expect found.total == cells.sum() and found.total == tree.count_where(given)
}
