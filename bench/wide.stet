// Builds a tree with a column that has far more values than there are records. Run it under
// `time -v` to see the peak memory.
import adtree { Records, Tree }
import random

const usage = "usage: wide [RECORDS]"

const value_count = 100_000_000
const budget_bytes = 1_000_000_000

fn run(size: Size) {
  var rng = random.new(1), records = Records.new([value_count, 3, 2])
  for _ in 0..size {
    records.add([rng.below(value_count), rng.below(3), rng.below(2)])
  }

  start = Clock.monotonic()
  tree = Tree.new(records, budget_bytes)
  Console.print("built {tree.bytes()} bytes in {(Clock.monotonic() - start).ms()} ms")
}

fn main() -> u8 {
  args = Env.args()
  numbers = args.filter_map(arg => u32.of(try arg.to_int()))
  if numbers.size != args.size or args.size > 1 {
    Log.line(usage)
    return 2
  }

  run(numbers.first() else 5000)
  0
}
