// Times looking up every one of many names, and panics at a wrong answer or a slow search.
import adtree { NamedColumn, Records, Tree, UnknownColumn, UnknownName }

const usage = "usage: names [COUNT]"

// The margins are wide, so that a busy machine passes. Reading the names one by one wouldn't.
const max_lookup = 3us
const slack = 200ms

fn postcodes(count: Size) -> Tree {
  values = List.filled_by(count, number => "P{number}")
  var records = Records.named([NamedColumn { name: "postcode", values }])
  for value in 0..count { records.add([value]) }
  Tree(records, max(256_000_000, 100 * count))
}

fn many_columns(count: Size) -> Tree {
  columns = List.filled_by(count, at => NamedColumn { name: "P{at}", values: ["no", "yes"] })
  Tree(Records.named(columns), max(256_000_000, 200 * count))
}

// `find` has to give each name's number, and to refuse the name after the last.
fn time_lookups(count: Size, find: fn(Str) -> Int fails UnknownColumn | UnknownName) {
  names = List.filled_by(count, number => "P{number}")
  start = Clock.monotonic()
  for number, name in names {
    if find(name) != number { panic("{name} has the wrong number") }
  }

  elapsed = Clock.monotonic() - start
  Console.print("found {count} names in {elapsed.ms()} ms")
  if elapsed > max_lookup * count + slack { panic("the lookups were too slow") }

  _ = find("P{count}") catch UnknownName(_) { return }
  panic("an unknown name was found")
}

fn time_build<E>(what: Str, build: fn() -> Tree fails E) -> Tree fails E {
  start = Clock.monotonic()
  tree = build()
  Console.print("{what}: built {tree.bytes()} bytes in {(Clock.monotonic() - start).ms()} ms")
  tree
}

fn run(count: Size) {
  tall = time_build("values", () => postcodes(count))
  time_lookups(count, name => tall.value_number(0, name))
  for value in 0..count {
    if tall.value_name(0, value) != "P{value}" { panic("value {value} has the wrong name") }
    if tall.count([(0, value)]) != 1 { panic("value {value} has the wrong count") }
  }

  wide = time_build("columns", () => many_columns(count))
  time_lookups(count, name => wide.column_number(name))
  for column in 0..count {
    if wide.column_name(column) != "P{column}" { panic("column {column} has the wrong name") }
  }
}

fn main() -> u8 {
  args = Env.args()
  numbers = args.filter_map(arg => u32.of(try arg.to_int()))
  if numbers.size != args.size or args.size > 1 {
    Log.line(usage)
    return 2
  }

  run(numbers.first() else 100_000)
  0
}
