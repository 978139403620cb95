// Times questions about sets and groups on a million records, and panics at a wrong answer.
//
// A short question is compared with asking its single counts and adding them up. A long one is
// compared with a plain pass over the records, and panics if it takes far longer.
import adtree { Condition, Group, Heading, Member, Records, SetCondition, Tree, ValueCount }
import random

const record_count = 1_000_000
const tries = 3

// The margins are wide, so that a busy machine passes. They're for work that grows with the number
// of values that a question covers, and not for a slower loop.
const max_slowdown = 5
const slack = 200ms

// A list for each column, in which a missing value is the column's number of values.
data Plain { value_counts: List<ValueCount>, columns: List<List<u32>> }

fn Plain.new(value_counts: [ValueCount], value_of: fn(Int, Int) -> Int?) -> Plain {
  columns = List.filled_by(value_counts.size, column => {
    List.filled_by(record_count, row => u32(value_of(row, column) else value_counts[column]))
  })

  Plain { value_counts, columns }
}

fn Plain.value(self, column: Int, category: Int) -> Int? {
  if category == @value_counts[column] { none } else { category }
}

fn Plain.tree(self, budget_mb: Int, list_size: Size = adtree.default_list_size) -> Tree {
  var records = Records.new(@value_counts), record = List<Int?>.filled(@columns.size, 0)
  for row in 0..record_count {
    for column, values in @columns { record[column] = @value(column, values[row]) }
    records.add(record)
  }

  tree = Tree.new(records, budget_mb * 1_000_000, list_size)
  Console.print("{@columns.size} columns, in {tree.bytes()} bytes with lists of {tree.list_size}")
  tree
}

// Whether the condition allows each of its column's values, and then missing.
fn Plain.allowed(self, condition: SetCondition) -> List<Bool> {
  (column, choice) = condition
  (missing, is_all_but) = (@value_counts[column], choice is :all_but(_))
  var allowed = List.filled(missing + 1, is_all_but)
  match choice {
    :only(value) => allowed[value else missing] = true
    :any_of(members) | :all_but(members) => for member in members {
      match member {
        :value(value) => allowed[value] = not is_all_but
        :range(first, last) => for value in first..=last { allowed[value] = not is_all_but }
        :missing => allowed[missing] = not is_all_but
      }
    }
  }

  allowed
}

// Each of the table's columns is cut into this many bands of equal width.
data Bands { column: Int, count: Int }

fn Plain.band_of(self, bands: Bands, category: Int) -> Int {
  category * bands.count / @value_counts[bands.column]
}

fn Plain.heading(self, bands: Bands) -> Heading {
  value_count = @value_counts[bands.column]
  if bands.count == value_count { return :plain(bands.column) }

  groups: List<Group> = List.filled_by(bands.count, band => {
    [
      :range(
        (band * value_count).ceil_div(bands.count),
        ((band + 1) * value_count - 1) / bands.count,
      ),
    ]
  })

  :grouped(bands.column, groups)
}

fn Plain.cells(self, columns: [Bands], given: [SetCondition]) -> List<Int> {
  allowed = given.map(condition => @allowed(condition))
  var size = 1
  for bands in columns { size *= bands.count + 1 }

  var cells = List.filled(size, 0)
  for row in 0..record_count {
    var cell = 0, is_met = true
    for at, (column, _) in given { is_met = is_met & allowed[at][@columns[column][row]] }
    for bands in columns {
      cell = cell * (bands.count + 1) + @band_of(bands, @columns[bands.column][row])
    }

    cells[cell] += Int(is_met)
  }

  cells
}

// Returns the table's total.
fn Plain.time_long(self, tree: Tree, name: Str, columns: [Bands], given: [SetCondition]) -> Int {
  headings = columns.map(bands => @heading(bands))
  for _ in 0..tries {
    start = Clock.monotonic()
    cells = @cells(columns, given)
    middle = Clock.monotonic()
    found: List<Int> = if columns.is_empty() {
      [tree.count_where(given)]
    } else {
      tree.cross_tab_where(headings, given).cells
    }

    (plain, taken) = (middle - start, Clock.monotonic() - middle)
    Console.print(
      "  {name}: {(taken.float_seconds() * 1e3).to_fixed(1)} ms, and {plain.ms()} ms directly"
    )
    if found != cells { panic("an answer is wrong") }
    if taken <= plain * max_slowdown + slack { return cells.sum() }
  }

  panic("a question took far longer than a direct count")
}

// Every combination of single values that the conditions allow.
fn Plain.singles(self, conditions: [SetCondition]) -> List<List<Condition>> {
  var singles: List<List<Condition>> = [[]]
  for condition in conditions {
    var own = List<Condition>()
    for category, is_allowed in @allowed(condition) {
      if is_allowed { own.push((condition.0, @value(condition.0, category))) }
    }

    singles = singles.flat_map(start => own.map(last => start + [last]))
  }

  singles
}

// The least time that any try takes, in microseconds for each question, and the sum of the answers.
fn best_time(count: Int, answer: fn(Int) -> Int) -> (F64, Int) {
  var best = F64.infinity(), sum = 0
  for _ in 0..tries {
    start = Clock.monotonic()
    sum = 0
    for at in 0..count { sum += answer(at) }
    best = min(best, (Clock.monotonic() - start).float_seconds() * 1e6 / F64(count))
  }

  (best, sum)
}

// Each question has `width` columns. The first `set_count` of them have a set of `size` values,
// which are a range if `step` is 1. With `is_table`, the others are a table's, in two bands each.
data Short {
  name: Text,
  width: Int,
  set_count: Int,
  size: Int,
  step: Int = 1,
  is_table: Bool = false,
}

const short_questions: List<Short> = [
  Short { name: "a set of 1, and a value", width: 2, set_count: 1, size: 1 },
  Short { name: "a range of 2, and a value", width: 2, set_count: 1, size: 2 },
  Short { name: "2 separate values, and a value", width: 2, set_count: 1, size: 2, step: 2 },
  Short { name: "a range of 3, and a value", width: 2, set_count: 1, size: 3 },
  Short { name: "3 ranges of 3", width: 3, set_count: 3, size: 3 },
  Short { name: "4 sets of 2 separate values", width: 4, set_count: 4, size: 2, step: 2 },
  Short { name: "a range of 2, and 4 values", width: 5, set_count: 1, size: 2 },
  Short { name: "a table of 2 grouped columns", width: 2, set_count: 0, size: 0, is_table: true },
  Short { name: "the same, given a range of 2", width: 3, set_count: 1, size: 2, is_table: true },
]

fn Plain.time_short(self, tree: Tree, kind: Short, count: Int) {
  var rng = random.new(2), questions = List<(List<Heading>, List<SetCondition>)>()
  var singles = List<List<List<Condition>>>()
  all = List.filled_by(@columns.size, column => column)
  for _ in 0..count {
    var headings = List<Heading>(), given = List<SetCondition>(), cells = List<SetCondition>()
    row = rng.below(record_count)
    for at, column in rng.sample(all, kind.width) {
      category = Int(@columns[column][row])
      first = min(category, @value_counts[column] - 1 - (kind.size - 1) * kind.step)
      if at < kind.set_count {
        members: List<Member> = if kind.step == 1 {
          [:range(first, first + kind.size - 1)]
        } else {
          List.filled_by(kind.size, member => :value(first + member * kind.step))
        }

        given.push((column, :any_of(members)))
      } else if kind.is_table {
        headings.push(@heading(Bands { column, count: 2 }))
        cells.push((column, :all_but([])))
      } else {
        given.push((column, :only(@value(column, category))))
      }
    }

    singles.push(@singles(given + cells))
    questions.push((headings, given))
  }

  (taken, sum) = best_time(count, at => {
    (headings, given) = questions[at]
    (if kind.is_table {
      tree.cross_tab_where(headings, given).total
    } else {
      tree.count_where(given)
    }) catch _ {
      panic("a good question was refused")
    }
  })

  (by_singles, wanted) = best_time(count, at => {
    singles[at].sum(single => tree.count(single) catch _ { panic("a good question was refused") })
  })

  Console.print("  {kind.name}: {taken.to_fixed(3)} us, and {by_singles.to_fixed(3)} us singly")
  if sum != wanted { panic("an answer is wrong") }
}

// The records of the ticket's last case.
fn time_survey() {
  plain = Plain(List.filled(30, 5), (row, column) => {
    if row % (column + 50) == 0 { none } else { row / (column + 1) % 5 }
  })

  answered: List<SetCondition> = List.filled_by(30, column => (column, :all_but([:missing])))
  low: List<SetCondition> = List.filled_by(30, column => (column, :any_of([:range(0, 3)])))
  halves = List.filled_by(10, at => Bands { column: 3 * at, count: 2 })
  for (budget_mb, question_count) in [(256, 2000), (16, 200)] {
    tree = plain.tree(budget_mb)
    if plain.time_long(tree, "all but missing in every column", [], answered) != 677_570
        or plain.time_long(tree, "0 to 3 in every column", [], low) != 4379 {
      panic("a count isn't the ticket's")
    }

    _ = plain.time_long(tree, "3 columns in 2 bands, if all answered", halves[..3], answered)
    _ = plain.time_long(tree, "10 columns in 2 bands", halves, [])
    for kind in short_questions { plain.time_short(tree, kind, question_count) }
  }
}

fn time_wide(value_counts: [ValueCount], budget_mb: Int, list_size: Size) {
  var rng = random.new(1)
  plain = Plain(value_counts, (_, column) => {
    if rng.chance(0.02) {
      none
    } else if rng.chance(0.1) {
      7
    } else {
      rng.below(value_counts[column])
    }
  })

  tree = plain.tree(budget_mb, list_size)
  for count in [4, 100] {
    columns = List.filled_by(3, column => Bands { column, count })
    _ = plain.time_long(tree, "3 columns in {count} bands", columns, [])
  }

  every_other: List<SetCondition> = List.filled_by(3, column => {
    (column, :any_of(List.filled_by(value_counts[column] / 2, at => :value(2 * at + 1))))
  })

  _ = plain.time_long(tree, "every other value in 3 columns", [], every_other)
  _ = plain.time_long(
    tree,
    "a plain column, given those",
    [Bands { column: 2, count: value_counts[2] }],
    every_other,
  )
  for kind in short_questions.filter(each => each.width <= 3 and not each.is_table) {
    plain.time_short(tree, kind, 200)
  }
}

// No record is unusual in two columns, so the cube answers for more combinations than it stores.
fn time_rare() {
  var rng = random.new(1)
  plain =
    Plain(List.filled(4, 150), (row, column) => if row % 4 == column { rng.below(150) } else { 0 })
  even: List<Member> = List.filled_by(75, at => :value(2 * at))
  given: List<SetCondition> = List.filled_by(4, column => (column, :any_of(even)))
  _ = plain.time_long(plain.tree(256), "every other value in 4 columns", [], given)
}

fn main() {
  time_survey()
  time_rare()
  time_wide([1000, 1000, 1000], 256, adtree.default_list_size)
  time_wide([1000, 1000, 1000], 4, record_count)
  time_wide([100, 200, 200], 1000, 0)
  time_wide([100, 100, 200_000], 256, adtree.default_list_size)
}
