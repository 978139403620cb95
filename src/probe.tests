import ./builder { measure }
import ./layout { Layout }
import ./samples { Sample }

fn exact_words(root: Root, list_size: Size) -> Int {
  measure(root, list_size, 1 << 40)?.word_count else panic("there's room")
}

test "a tree is never taken for a larger one" (seed: u32) {
  var rng = random.new(seed)
  records = Sample.of_any_shape(edit rng).records()
  layout = Layout(records)
  root = Root(layout, records)
  list_size = [0, 3, 40, 600][rng.below(4)]
  if list_size < root.size {
    expect not is_surely_over(root, root.slots(), list_size, exact_words(root, list_size))
  }
}

test "the estimates average a tree's size, whether or not its columns are related" {
  var rng = random.new(each(0..4))
  sample = if each(true, false) {
    Sample.random(edit rng, [2, 5, 3, 21, 2, 4, 3], 600)
  } else {
    Sample.of_baskets(edit rng, 70, 0.04, 600)  // These are copied as rows.
  }

  records = sample.records()
  layout = Layout(records)
  root = Root(layout, records)
  (slots, list_size) = (root.slots(), each(2, 20))
  prober = Prober(root, slots, list_size)
  average = List.filled_by(1000, seed => prober.estimate(seed)).sum() / 1000.0
  expect 0.85 < average / F64(exact_words(root, list_size)) < 1.15
}

test "a tree that's twice too large is found out" {
  var rng = random.new(1)
  records = Sample.of_baskets(edit rng, 12, 0.5, 2000).records()
  layout = Layout(records)
  root = Root(layout, records)
  list_size = each(0, 20, 300, 1500)
  expect is_surely_over(root, root.slots(), list_size, exact_words(root, list_size) / 2)
}
