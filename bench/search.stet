// Times a whole search for traits that go together: adding records, building a tree, and asking it
// for counts and cross-tabulations. It prints a digest of every answer, so that two builds can be
// compared, and logs the time that each part took. With --check, it also compares every answer
// with a direct count, and panics at one that's wrong.
import adtree { Condition, CrossTab, Records, Tree, ValueCount }
import parallel
import random
import ./direct { Direct }

const usage = "usage: search [--check] survey|basket [RECORDS [LIST_SIZE]]"

const budget_bytes = 256_000_000

// Questions are drawn a batch at a time, so that drawing them isn't timed and takes little memory.
const batch_size = 100_000
const count_batches = 20
const table_batches = 2

const no_value: u8 = 0xff

// The caller's own copy of the records. A survey has a byte for each answer, and a basket lists the
// products that are in it.
type Source = survey(List<u8>) | baskets(List<u16>, List<u32>)

const survey_columns = 30
const products = 300

fn survey_values(column: Int) -> ValueCount { 2 + column % 5 }

// Each person is in one of four hidden groups of unequal size, and usually gives its answer.
fn random_survey(edit rng: random.Rng, size: Size) -> Source {
  usual = List.filled_by(4 * survey_columns, at => rng.below(survey_values(at % survey_columns)))
  var answers = List<u8>()
  answers.reserve_exact(size * survey_columns)
  for _ in 0..size {
    group = min(rng.below(4), rng.below(4))
    for column, typical in usual.chunk(group, survey_columns) {
      value = if rng.chance(0.8) { typical } else { rng.below(survey_values(column)) }
      answers.push(if rng.chance(0.02) { no_value } else { u8(value) })
    }
  }

  :survey(answers)
}

fn random_baskets(edit rng: random.Rng, size: Size) -> Source {
  var bought = List<u16>(), starts: List<u32> = [0]
  for _ in 0..size {
    var product = skipped_products(edit rng)
    while product < products {
      bought.push(u16(product))
      product += 1 + skipped_products(edit rng)
    }

    starts.push(u32(bought.size))
  }

  :baskets(bought, starts)
}

// How many products are passed over before one is bought, if each has a chance of 1%.
fn skipped_products(edit rng: random.Rng) -> Int {
  ((1.0 - rng.float()).ln() / 0.99.ln()).to_int_clamped(0, products)
}

fn Source.value_counts(self) -> List<ValueCount> {
  match self {
    :survey(_) => List.filled_by(survey_columns, column => survey_values(column))
    :baskets(_, _) => List.filled(products, 2)
  }
}

fn Source.value(self, row: Int, column: Int) -> Int? {
  match self {
    :survey(answers) => decoded(answers[row * survey_columns + column])
    :baskets(bought, starts) => Int(bought[starts[row]..starts[row + 1]].has(u16(column)))
  }
}

fn decoded(answer: u8) -> Int? {
  if answer == no_value { none } else { Int(answer) }
}

fn Source.records(self, size: Size) -> Records {
  var records = Records.new(@value_counts())
  var record = List<Int?>.filled(@value_counts().size, 0)
  for row in 0..size {
    match self {
      :survey(answers) => {
        for column, answer in answers.chunk(row, survey_columns) {
          record[column] = decoded(answer)
        }

        records.add(record)
      }
      :baskets(bought, starts) => {
        basket = bought[starts[row]..starts[row + 1]]
        for product in basket { record[product] = 1 }
        records.add(record)
        for product in basket { record[product] = 0 }
      }
    }
  }

  records
}

type Asker { source: read Source, size: Size, column_count: Size, rng: random.Rng }

// Different columns, drawn at random, with their values in one random record.
fn Asker.conditions(edit self, count: Int) -> List<Condition> {
  row = @rng.below(@size)
  var conditions = List<Condition>()
  while conditions.size < count {
    column = @rng.below(@column_count)
    if conditions.all(each => each.0 != column) {
      conditions.push((column, @source.value(row, column)))
    }
  }

  conditions
}

type TableQuestion { columns: List<Int>, given: List<Condition> }

fn Asker.table_question(edit self) -> TableQuestion {
  width = 2 + @rng.below(2)
  given_count = if @rng.chance(0.5) { 1 + @rng.below(2) } else { 0 }
  conditions = @conditions(width + given_count)
  TableQuestion { columns: conditions[..width].map(each => each.0), given: conditions[width..] }
}

fn mixed(digest: u64, count: Int) -> u64 { digest.rotate_left(7) +% u64(count) }

fn timed(edit total: Duration, work: fn()) {
  start = Clock.monotonic()
  work()
  total += Clock.monotonic() - start
}

fn search(source: Source, size: Size, list_size: Size, direct: Direct?) {
  start = Clock.monotonic()
  records = source.records(size)
  added = Clock.monotonic()
  tree = Tree.new(records, budget_bytes, list_size)
  (adding, building) = (added - start, Clock.monotonic() - added)

  var asker = Asker { source, size, column_count: source.value_counts().size, rng: random.new(2) }
  var digest: u64 = 0, counting = 0s, tabulating = 0s
  for _ in 0..count_batches {
    counts = List.filled_by(batch_size, _ => asker.conditions(1 + asker.rng.below(4)))
    timed(edit counting, () => {
      for conditions in counts { digest = mixed(digest, answer_count(tree, conditions)) }
    })

    if direct is some(plain) { check_counts(tree, plain, counts) }
  }

  for _ in 0..table_batches {
    tables = List.filled_by(batch_size, _ => asker.table_question())
    timed(edit tabulating, () => {
      for question in tables { digest = mixed_table(digest, tree, question) }
    })

    if direct is some(plain) { check_tables(tree, plain, tables) }
  }

  Console.print("digest {digest.hex(16)}")
  Log.line("{tree.bytes()} bytes, with lists of {tree.list_size}")
  Log.line("add {adding.ms()} ms, build {building.ms()} ms")
  Log.line("counts {counting.ms()} ms, tables {tabulating.ms()} ms")
  Log.line("total {(adding + building + counting + tabulating).ms()} ms")
}

fn answer_count(tree: Tree, conditions: [Condition]) -> Int {
  tree.count(conditions) catch _ { panic("a good question was refused") }
}

fn answer_table(tree: Tree, question: TableQuestion) -> CrossTab {
  tree.cross_tab(question.columns, question.given) catch _ { panic("a good table was refused") }
}

fn check_counts(tree: Tree, direct: Direct, counts: [List<Condition>]) {
  wrong = parallel.find_where(counts, each => answer_count(tree, each) != direct.count(each))
  if wrong is some(at) { panic("count {at} of a batch is wrong") }
}

fn check_tables(tree: Tree, direct: Direct, tables: [TableQuestion]) {
  wrong = parallel.find_where(tables, question => {
    found = answer_table(tree, question)
    found.cells != direct.cells(question.columns, question.given)
      or found.total != direct.count(question.given)
  })

  if wrong is some(at) { panic("table {at} of a batch is wrong") }
}

fn mixed_table(digest: u64, tree: Tree, question: TableQuestion) -> u64 {
  found = answer_table(tree, question)
  var result = mixed(digest, found.total)
  for cell in found.cells { result = mixed(result, cell) }
  result
}

fn print_usage() -> u8 {
  Log.line(usage)
  2
}

fn main() -> u8 {
  all_args = Env.args()
  is_checked = not all_args.is_empty() and all_args[0] == "--check"
  args = all_args[Int(is_checked)..]
  if args.is_empty() or args.size > 3 { return print_usage() }

  numbers = args[1..].filter_map(arg => u32.of(try arg.to_int()))
  size: Size = numbers.get(0) else 1_000_000
  if numbers.size != args.size - 1 or size == 0 { return print_usage() }

  var rng = random.new(1)
  source = if args[0] == "survey" {
    random_survey(edit rng, size)
  } else if args[0] == "basket" {
    random_baskets(edit rng, size)
  } else {
    return print_usage()
  }

  direct: Direct? = if is_checked {
    Direct.new(
      source.value_counts().map(count => Int(count)),
      size,
      (row, column) => source.value(row, column),
    )
  } else {
    none
  }

  search(source, size, numbers.get(1) else adtree.default_list_size, direct)
  0
}
