// Times the package on made-up records, and compares some of its answers with direct counts.
import adtree { BudgetTooSmall, Condition, Records, Tree, ValueCount }
import random

const usage = "usage: bench survey|basket|coins|codes RECORDS BUDGET_MB QUESTIONS [LIST_SIZE]"

// Direct counts are slow, so only this many answers of each kind are compared.
const compared = 20

// `typical` is the chance that a record has the usual value for its hidden group. If there's only
// one group, the columns are independent.
table Shape | column_count: Int | group_count: Int | typical: F64 | missing: F64 {
  survey    | 30                | 4                | 0.8          | 0.02
  basket    | 300               | 1                | 0.98         | 0.0
  coins     | 20                | 1                | 0.0          | 0.0
  codes     | 8                 | 50               | 0.5          | 0.02
}

fn Shape.value_count(self, column: Int) -> ValueCount {
  match self {
    :survey => 2 + column % 5
    :basket | :coins => 2
    :codes => [40_000, 2, 5, 300, 3, 12, 2, 50][column]
  }
}

// The plain version has a list for each column, in which a missing value is the highest number.
type Plain { columns: List<List<u16>> }

const no_value: u16 = 0xffff

fn Plain.random(edit rng: random.Rng, shape: Shape, size: Size) -> Plain {
  groups =
    List.filled_by(size, _ => min(rng.below(shape.group_count), rng.below(shape.group_count)))
  columns = List.filled_by(shape.column_count, column => {
    value_count = shape.value_count(column)
    usual = List.filled_by(shape.group_count, _ => rng.below(value_count))
    groups.map(group => {
      if rng.chance(shape.missing) { return no_value }
      u16(if rng.chance(shape.typical) { usual[group] } else { rng.below(value_count) })
    })
  })

  Plain { columns }
}

fn Plain.size(self) -> Int { @columns[0].size }

fn Plain.value(self, row: Int, column: Int) -> Int? {
  if @columns[column][row] == no_value { none } else { Int(@columns[column][row]) }
}

simd fn Plain.count(self, conditions: [Condition]) -> Int {
  var passes = List.filled(@size(), u8(1))
  for (column, value) in conditions {
    wanted = u16(value else no_value)
    values = @columns[column][..passes.size]
    for row in 0..passes.size { passes[row] &= u8(values[row] == wanted) }
  }

  passes.count(pass => pass == 1)
}

// Takes its values from a random record, so common values are asked about most, and cost the most.
fn Plain.question(self, edit rng: random.Rng, size: Int) -> List<Condition> {
  row = rng.below(@size())
  columns = rng.sample(List.filled_by(@columns.size, column => column), size)
  columns.map(column => (column, @value(row, column)))
}

fn time(name: Str, questions: [List<Condition>], answer: fn([Condition]) -> Int) {
  start = Clock.monotonic()
  sum = questions.sum(question => answer(question))
  micros = (Clock.monotonic() - start).float_seconds() * 1e6 / F64(questions.size)
  Console.print("{name.pad_end(28)}{micros.to_fixed(2).pad_start(9)} us each, adding up to {sum}")
}

fn counted(tree: Tree, question: [Condition]) -> Int {
  tree.count(question) catch _ { panic("a good question was refused") }
}

// The same count, as one cell of a whole table.
fn tabulated(tree: Tree, question: [Condition]) -> Int {
  (columns, values) = (question.map(each => each.0), question.map(each => each.1))
  tree.cross_tab(columns).count(values) catch _ { panic("a good table was refused") }
}

fn build(plain: Plain, shape: Shape, budget_bytes: Int, list_size: Size) -> Tree {
  start = Clock.monotonic()
  var records = Records.new(List.filled_by(shape.column_count, column => shape.value_count(column)))
  for row in 0..plain.size() {
    records.add(List.filled_by(shape.column_count, column => plain.value(row, column)))
  }

  added = Clock.monotonic()
  Console.print("added {records.size} records in {(added - start).ms()} ms")
  tree = Tree.new(records, budget_bytes, list_size) catch BudgetTooSmall(refusal) {
    Console.print("refused in {(Clock.monotonic() - added).ms()} ms: {refusal}")
    Tree.new(records, refusal.needed, list_size)
  }

  elapsed = Clock.monotonic() - added
  Console.print("built {tree.bytes()} bytes, with lists of {tree.list_size}, in {elapsed.ms()} ms")
  tree
}

fn run(shape: Shape, size: Size, budget_bytes: Int, question_count: Size, list_size: Size) {
  var rng = random.new(1)
  plain = Plain.random(edit rng, shape, size)
  tree = build(plain, shape, budget_bytes, list_size)
  for width in 2..=4 {
    questions = List.filled_by(question_count, _ => plain.question(edit rng, width))
    small_tables = questions.first_items(question_count.ceil_div(10))
      .filter(question => { question.all(each => shape.value_count(each.0) < 100) })

    time("count of {width} columns", questions, question => counted(tree, question))
    time("  directly", questions.first_items(compared), question => plain.count(question))
    time("  as a cross-tabulation", small_tables, question => tabulated(tree, question))
    if questions.first_items(compared).any(each => counted(tree, each) != plain.count(each)) {
      panic("a count is wrong")
    }

    if small_tables.first_items(compared).any(each => tabulated(tree, each) != plain.count(each)) {
      panic("a cell is wrong")
    }
  }
}

fn print_usage() -> u8 {
  Log.line(usage)
  2
}

fn main() -> u8 {
  args = Env.args()
  if args.size < 4 or args.size > 5 { return print_usage() }

  shape = Shape.all.first_where(each => args[0] == each.name) else return print_usage()
  numbers = args[1..].filter_map(arg => u32.of(try arg.to_int()))
  if numbers.size != args.size - 1 or numbers[0] == 0 or numbers[2] == 0 { return print_usage() }

  list_size = numbers.get(3) else adtree.default_list_size
  run(shape, numbers[0], Int(numbers[1]) * 1_000_000, numbers[2], list_size)
  0
}
