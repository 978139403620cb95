// Draws large questions, and panics if the tree takes far longer over one than a plain pass through
// the records does, or gives another answer.
import adtree { Condition, CrossTab, Heading, Records, SetCondition, Tree, ValueCount }
import random

// The margins are wide, so that a busy machine passes. They're for work that grows with the product
// of two sizes, and not for a slower loop. The slack also covers the pages of a large table, most
// of which a plain pass never touches.
const max_slowdown = 20
const slack = 500ms
const tries = 3

data Question {
  value_counts: List<ValueCount>,
  rows: List<List<Int?>>,
  columns: List<Int>,
  given: List<Condition>,
}

// A table of millions of cells, given a value in each of one or two other columns. That's usually
// their commonest, 0.
fn large_table(edit rng: random.Rng) -> Question {
  (axis_count, axis_values) = [(2, 2000), (3, 200), (4, 50), (6, 12), (14, 2)][rng.below(5)]
  given_count = 1 + rng.below(2)
  value_counts = List.filled(axis_count, ValueCount(axis_values))
    + List.filled_by(given_count, _ => ValueCount([3, 40, 400, 3000][rng.below(4)]))
  lopsided = [0.01, 0.3][rng.below(2)]
  rows = List.filled_by(300_000, _ => {
    value_counts.map(count => some(if rng.chance(lopsided) { 0 } else { rng.below(count) }))
  })

  Question {
    value_counts,
    rows,
    columns: List.filled_by(axis_count, column => column),
    given: List.filled_by(given_count, at => (axis_count + at, some(Int(rng.chance(0.2))))),
  }
}

// The same, given the commonest value of a column with so many that each of the others has few
// records for the table's size. Short lists make those records a branch.
fn sparse_table(edit rng: random.Rng) -> Question {
  (axis_count, axis_values) = [(3, 250), (4, 60), (5, 26), (7, 9), (8, 6)][rng.below(5)]
  value_counts =
    List.filled(axis_count, ValueCount(axis_values)) + [ValueCount(100 + rng.below(400))]
  rows = List.filled_by(20_000 + rng.below(20_000), _ => {
    value_counts.map(count => some(if rng.chance(0.01) { 0 } else { rng.below(count) }))
  })

  columns = List.filled_by(axis_count, column => column)
  Question { value_counts, rows, columns, given: [(axis_count, 0)] }
}

// A condition for each of many columns, in any order. The table has all of those that have no
// values, which only make one cell.
fn long_question(edit rng: random.Rng) -> Question {
  choices: List<ValueCount> = [0, 2, 3, 9]
  (low, high) = [(0, 2), (1, 2), (1, 4)][rng.below(3)]
  value_counts = List.filled_by(150_000, _ => choices[low + rng.below(high - low)])
  rows = List.filled_by(5, _ => {
    value_counts.map(count => if count == 0 { none } else { some(rng.below(count)) })
  })

  all = List.filled_by(value_counts.size, column => column)
  var given = all.map(column => (column, rows[0][column]))
  match rng.below(3) {
    0 => given.reverse()
    1 => rng.shuffle(edit given)
    else => {}
  }

  Question { value_counts, rows, columns: all.filter(column => value_counts[column] == 0), given }
}

// The table's cells and its total.
fn Question.direct(self) -> (List<Int>, Int) {
  var size = 1
  for column in @columns { size *= @value_counts[column] + 1 }

  var cells = List.filled(size, 0)
  for row in @rows {
    if not @given.all(((column, value)) => row[column] == value) { continue }

    var cell = 0
    for column in @columns {
      cell = cell * (@value_counts[column] + 1) + (row[column] else @value_counts[column])
    }

    cells[cell] += 1
  }

  total = cells.sum()
  (cells, total)
}

fn Question.check(self, name: Str, list_size: Size) {
  var records = Records.new(@value_counts)
  for row in @rows { records.add(row) }
  tree = Tree.new(records, 200_000_000, list_size)
  @time(name, () => (tree.cross_tab(@columns, @given), tree.count(@given)))

  headings = @columns.map(column => Heading.plain(column))
  sets: List<SetCondition> = @given.map(((column, value)) => (column, :only(value)))
  @time("{name} with sets", () => (tree.cross_tab_where(headings, sets), tree.count_where(sets)))
}

fn Question.time<E>(self, name: Str, ask: fn() -> (CrossTab, Int) fails E) fails E {
  for _ in 0..tries {
    start = Clock.monotonic()
    (cells, total) = @direct()
    middle = Clock.monotonic()
    (found, count) = ask()
    (plain, taken) = (middle - start, Clock.monotonic() - middle)
    Console.print("{name}: {taken.ms()} ms, and {plain.ms()} ms directly")
    if found.cells != cells or found.total != total or count != total {
      panic("an answer is wrong")
    }

    if taken <= plain * max_slowdown + slack { return }
  }

  panic("a question took far longer than a direct count")
}

fn main() {
  for seed in 0..30 {
    var rng = random.new(seed)
    large_table(edit rng).check("table {seed}", [100, 500][rng.below(2)])
  }

  for seed in 0..15 {
    var rng = random.new(seed)
    sparse_table(edit rng).check("sparse table {seed}", [0, 8, 50][rng.below(3)])
  }

  for seed in 0..12 {
    var rng = random.new(seed)
    long_question(edit rng).check("question {seed}", 500)
  }
}
