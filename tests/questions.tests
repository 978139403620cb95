// Random questions about sets, and direct counts that follow the ticket's words. They share no code
// with the package.
import adtree { Choice, Member, SetCondition, Tree }
import random
import ../src/samples { Sample }

pub const smokes = 0
pub const age = 1
pub const region = 2

// The ten records of the ticket's cases.
pub fn ten_people(list_size: Size) -> Tree {
  rows: List<List<Int?>> = [
    [0, 0, 0],
    [0, 1, 0],
    [1, 2, 0],
    [0, 2, 1],
    [none, 3, 0],
    [1, 4, 2],
    [0, 5, none],
    [1, none, 1],
    [0, 2, 0],
    [none, none, 2],
  ]

  Tree(Sample { value_counts: [2, 6, 3], rows }.records(), 1_000_000, list_size)
}

// A tree with any list size, and anything from the least budget to plenty.
pub fn any_tree(edit rng: random.Rng, sample: Sample) -> Tree {
  records = sample.records()
  list_size = [0, 1, 5, 64, 100, 512, 2000][rng.below(7)]
  Tree(records, 0, list_size) catch refusal {
    Tree(records, refusal.needed * [1, 2, 4, 1000, 1000][rng.below(5)], list_size)
  }
}

fn is_in(value: Int?, members: [Member]) -> Bool {
  members.any(member => match member {
    :value(wanted) => value == wanted
    :range(first, last) => value is some(found) and first <= found <= last
    :missing => value is none
  })
}

pub fn meets(row: [Int?], conditions: [SetCondition]) -> Bool {
  conditions.all(((column, choice)) => match choice {
    :only(value) => row[column] == value
    :any_of(members) => is_in(row[column], members)
    :all_but(members) => not is_in(row[column], members)
  })
}

// Its members may repeat, overlap, come in any order and be empty ranges.
pub fn any_set(edit rng: random.Rng, value_count: Int) -> List<Member> {
  List.filled_by(rng.below(5), _ => {
    if value_count == 0 or rng.chance(0.2) { return :missing }
    if rng.chance(0.5) { return :value(rng.below(value_count)) }
    :range(rng.below(value_count), rng.below(value_count))
  })
}

// Most of them match one row, so that the count is seldom 0. A column may be repeated.
pub fn any_conditions(edit rng: random.Rng, sample: Sample, max_count: Int) -> List<SetCondition> {
  sample.any_conditions(edit rng, max_count).map(((column, value)) => {
    members = any_set(edit rng, sample.value_counts[column])
    choice: Choice = if rng.chance(0.2) {
      :only(value)
    } else if is_in(value, members) {
      :any_of(members)
    } else {
      :all_but(members)
    }

    (column, choice)
  })
}
