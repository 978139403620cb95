// Times builds, refusals and tables that have kept callers waiting for minutes. It panics if one is
// over its limit, or if a tree is over its budget or gives a wrong answer.
import adtree { BudgetTooSmall, Condition, CrossTab, Heading, Records, Tree, ValueCount }
import random

const usage = "usage: waits [SLOWDOWN]"

const mb = 1_000_000
const tries = 3

// Records whose values are drawn evenly and independently. Each value is a hash of its place, so
// that a direct count needs no copy of them.
data Even { value_counts: List<ValueCount>, size: Size }

fn Even.new(size: Size, column_count: Size, value_count: ValueCount) -> Even {
  Even { value_counts: List.filled(column_count, value_count), size }
}

fn Even.value(self, row: Int, column: Int) -> Int {
  var bits = u64(row * @value_counts.size + column + 1) *% 0x9e37_79b9_7f4a_7c15
  bits = (bits ^ (bits >> 30)) *% 0xbf58_476d_1ce4_e5b9
  bits = (bits ^ (bits >> 27)) *% 0x94d0_49bb_1331_11eb
  (Int(bits >> 40) * @value_counts[column]) >> 24
}

fn Even.records(self) -> Records {
  var records = Records.new(@value_counts), record = List<Int?>.filled(@value_counts.size, 0)
  for row in 0..@size {
    for column, edit value in record { value = @value(row, column) }
    records.add(record)
  }

  records
}

fn Even.cells(self, columns: [Int], given: [Condition]) -> List<Int> {
  var size = 1
  for column in columns { size *= @value_counts[column] + 1 }

  var cells = List.filled(size, 0)
  for row in 0..@size {
    if not given.all(((column, value)) => @value(row, column) == value) { continue }

    var cell = 0
    for column in columns {
      cell = cell * (@value_counts[column] + 1) + @value(row, column)
    }

    cells[cell] += 1
  }

  cells
}

fn Even.check(self, tree: Tree, budget_bytes: Int) {
  if tree.bytes() > budget_bytes { panic("a tree is over its budget") }

  var rng = random.new(1)
  for size in 1..=6 {
    row = rng.below(@size)
    columns = List.filled_by(size, _ => rng.below(@value_counts.size))
    given = columns.map(column => (column, some(@value(row, column))))
    if [tree.count(given)] != @cells([], given) { panic("a count is wrong") }
    if tree.cross_tab(columns[..1], given[1..]).cells != @cells(columns[..1], given[1..]) {
      panic("a cell is wrong")
    }
  }
}

// The limits are for four idle cores. On a busy machine, each is multiplied by `slowdown`.
type Timer { slowdown: Int }

fn timed<T: Owned, E>(work: fn() -> T fails E) -> (T, Duration) fails E {
  start = Clock.monotonic()
  found = work()
  (found, Clock.monotonic() - start)
}

fn Timer.limit<T: Owned, E>(self, most: Duration, name: Str, work: fn() -> T fails E) -> T fails E {
  for _ in 0..tries {
    (found, taken) = timed(work)
    Console.print("{name}: {taken.ms()} ms")
    if taken < most * @slowdown { return found }
  }

  panic("a wait was too long")
}

fn needed_bytes(records: Records, budget_bytes: Int) -> Int {
  _ = Tree.new(records, budget_bytes) catch BudgetTooSmall(refusal) { return refusal.needed }
  panic("the budget was accepted")
}

fn Timer.many_columns(self) {
  for even in [Even(5000, 20_000, 3), Even(200_000, 3000, 3)] {
    records = even.records()
    tree = @limit(5s, "{even.value_counts.size} columns", () => Tree.new(records, 1000 * mb))
    even.check(tree, 1000 * mb)
  }

  records = Even(5000, 10_000, 3).records()
  _ = @limit(5s, "refusing 10000 columns", () => needed_bytes(records, mb))
}

fn Timer.refusals(self) {
  even = Even(10_000_000, 30, 2)
  records = even.records()
  needed = @limit(10s, "refusing 0", () => needed_bytes(records, 0))
  if needed > 37_501_496 { panic("a refusal asks for too much") }

  for budget_bytes in [37 * mb, needed - 1] {
    again = @limit(10s, "refusing {budget_bytes}", () => needed_bytes(records, budget_bytes))
    if again != needed { panic("two refusals name different sizes") }
  }

  even.check(@limit(10s, "accepting {needed}", () => Tree.new(records, needed)), needed)

  // A dozen list sizes give nearly the same tree for these.
  narrow = Even(10_000_000, 14, 2).records()
  _ = @limit(2s, "refusing 14 columns", () => needed_bytes(narrow, 0))

  few_columns = Even(1_000_000, 10, 2)
  least = needed_bytes(few_columns.records(), 0)
  if least >= 20_000 {
    panic("a refusal missed a tree that's far smaller than one list")
  }

  few_columns.check(Tree.new(few_columns.records(), least), least)
}

fn Timer.list_sizes(self) {
  even = Even(1_000_000, 30, 2)
  records = even.records()
  usual = Tree.new(records, 2000 * mb).list_size
  for list_size in [64, 500, 1024] {
    tree = @limit(5s, "a list size of {list_size}", () => Tree.new(records, 2000 * mb, list_size))
    even.check(tree, 2000 * mb)
    if tree.list_size > 2 * usual { panic("a tree's lists are needlessly long") }
  }
}

// The table of all the columns but a last one of 200 values, given one of those.
fn Timer.large_table(self, narrow: Even, list_size: Size) {
  wide = narrow.value_counts.size
  even = Even { ..narrow, value_counts: narrow.value_counts + [ValueCount(200)] }
  tree = Tree.new(even.records(), 2000 * mb, list_size)
  columns = List.filled_by(wide, column => column)
  commonest = even.cells([wide], []).find_max_by(count => count) else panic("there are cells")
  other = (commonest + 1) % 200
  direct = even.cells(columns, [(wide, commonest)])

  for has_sets in [false, true] {
    (_, usual) = timed(() => table_given(tree, columns, other, has_sets))
    name = "{wide} columns{if has_sets { " with sets" } else { "" }}"
    Console.print("{name}, given another value: {usual.ms()} ms")
    found = @limit(usual + 2s, "{name}, given the commonest", () => {
      table_given(tree, columns, commonest, has_sets)
    })

    if found.cells != direct { panic("a cell is wrong") }
  }
}

fn table_given(tree: Tree, columns: [Int], value: Int, has_sets: Bool) -> CrossTab {
  if not has_sets { return tree.cross_tab(columns, [(columns.size, value)]) }

  headings = columns.map(column => Heading.plain(column))
  tree.cross_tab_where(headings, [(columns.size, :any_of([:value(value)]))])
}

fn main() -> u8 {
  args = Env.args()
  numbers = args.filter_map(arg => u8.of(try arg.to_int()))
  if numbers.size != args.size or args.size > 1 {
    Log.line(usage)
    return 2
  }

  timer = Timer { slowdown: numbers.first() else 1 }
  timer.many_columns()
  timer.refusals()
  timer.list_sizes()
  timer.large_table(Even(2_000_000, 8, 9), adtree.default_list_size)
  timer.large_table(Even(50_000, 4, 100), 0)
  0
}
