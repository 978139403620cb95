import random
import ./src/samples { Sample }

const no_limit = Int.max_value()

fn needed_bytes(source: Records, budget_bytes: Int, list_size: Size = default_list_size) -> Int {
  _ = Tree(source, budget_bytes, list_size) catch refusal { return refusal.needed }
  panic("the budget was accepted")
}

fn any_list_size(edit rng: random.Rng) -> Size { [0, 1, 5, 64, 100, 512][rng.below(6)] }

test "a refusal names the least budget that's accepted" (seed: u32) {
  var rng = random.new(seed)
  source = Sample.of_any_shape(edit rng).records()
  list_size = any_list_size(edit rng)
  needed = needed_bytes(source, 0, list_size)
  expect Tree(source, needed, list_size).bytes() == needed
  expect needed_bytes(source, needed - 1, list_size) == needed

  budget_bytes = needed + rng.below(3 * needed)
  expect Tree(source, budget_bytes, list_size).bytes() <= budget_bytes
}

test "lists grow as the budget shrinks, until one holds every record" {
  var rng = random.new(3)
  source = Sample.random(edit rng, List.filled(12, ValueCount(3)), 1000).records()
  var tree = Tree(source, no_limit, list_size: 8), steps = 0
  expect tree.list_size == 8
  while tree.list_size < 1000 {
    smaller = Tree(source, tree.bytes() - 1, list_size: 8)
    expect smaller.list_size > tree.list_size and smaller.bytes() < tree.bytes()
    tree = smaller
    steps += 1
  }

  expect steps == 7
  expect needed_bytes(source, tree.bytes() - 1, 8) == tree.bytes()
}

test "lists shrink if counts take less room than records" {
  var source = Records.new([2])
  for row in 0..500 { source.add([row % 2]) }
  expect Tree(source, no_limit).bytes() == 168
  tree = Tree(source, 167)
  expect tree.bytes() == 120 and tree.list_size == 250
}

test "a negative budget is refused like any other" {
  _ = Tree(Records.new([2]), Int.min_value()) catch refusal {
    expect "{refusal}" == "the tree needs 104 bytes, but its budget is -9223372036854775808"
    return
  }

  panic("the budget was accepted")
}
