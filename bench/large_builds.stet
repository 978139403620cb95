// Draws large sets of records, budgets and list sizes. It panics if a build or a refusal takes far
// longer than adding the records and building the tree that's finally chosen.
import adtree { BudgetTooSmall, Records, Tree, ValueCount }
import random

// The margins are wide, so that a busy machine passes. They're for time that goes on trees that
// aren't built, and not for a slower loop.
const max_slowdown = 4
const slack = 1s
const tries = 3

// Of 64 records, `typical` have their hidden group's usual values, each with this `chance`. Their
// other values, and all of the other records', are drawn evenly.
table Relation | group_count: Int | typical: Int | chance: F64 {
  unrelated    | 1                | 0            | 0.0
  survey       | 4                | 64           | 0.8
  rare         | 1                | 64           | 0.9
  outliers     | 1                | 60           | 1.0
}

fn draw(
  edit rng: random.Rng,
  size: Size,
  value_counts: [ValueCount],
  relation: Relation,
) -> Records {
  usual = List.filled_by(relation.group_count, _ => value_counts.map(count => rng.below(count)))
  var records = Records.new(value_counts), record = List<Int?>.filled(value_counts.size, 0)
  for _ in 0..size {
    (group, is_typical) = (rng.below(usual.size), rng.below(64) < relation.typical)
    for column, edit value in record {
      is_usual = is_typical and rng.chance(relation.chance)
      value = if is_usual { usual[group][column] } else { rng.below(value_counts[column]) }
    }

    records.add(record)
  }

  records
}

// The budget that's accepted: this one, or else the size that its refusal names.
fn accepted(records: Records, budget_bytes: Int, list_size: Size) -> Int {
  _ = Tree.new(records, budget_bytes, list_size) catch BudgetTooSmall(refusal) {
    return refusal.needed
  }

  budget_bytes
}

fn check(name: Str, records: Records, adding: Duration, budget_bytes: Int, list_size: Size) {
  enough = accepted(records, budget_bytes, list_size)
  chosen = Tree.new(records, enough, list_size).list_size
  for _ in 0..tries {
    start = Clock.monotonic()
    _ = accepted(records, budget_bytes, list_size)
    middle = Clock.monotonic()
    used = Tree.new(records, enough, chosen).list_size
    (taken, plain) = (middle - start, adding + (Clock.monotonic() - middle))
    if used != chosen and chosen != adtree.default_list_size {
      panic("a list size that fits wasn't used")
    }

    Console.print("{name}: {taken.ms()} ms, and {plain.ms()} ms with lists of {chosen}")
    if taken <= plain * max_slowdown + slack { return }
  }

  panic("choosing a list size took far longer than building the tree")
}

fn main() {
  for seed in 0..24 {
    var rng = random.new(seed)
    (size, fewest_columns, most_columns, value_count) = [
      (3_000_000, 10, 19, 2),
      (2_000_000, 19, 32, 2),
      (1_000_000, 6, 16, 4),
      (100_000, 30, 400, 3),
      (20_000, 10, 60, 40),
      (3000, 1000, 10_000, 3),
    ][seed % 6]

    relation = Relation.all[seed / 6]
    column_count = fewest_columns + rng.below(most_columns - fewest_columns)
    start = Clock.monotonic()
    records = draw(edit rng, size, List.filled(column_count, ValueCount(value_count)), relation)
    adding = Clock.monotonic() - start
    for budget_bytes in [0, 50_000_000 + rng.below(200_000_000)] {
      list_size = [0, 64, 500, 512][rng.below(4)]
      name = "{size} by {column_count}, {relation.name}, {budget_bytes} bytes, from {list_size}"
      check(name, records, adding, budget_bytes, list_size)
    }
  }
}
