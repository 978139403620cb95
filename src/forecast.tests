import random
import ./builder { measure }
import ./layout { Layout }
import ./samples { Sample }

test "the forecast is close for unrelated columns" {
  var rng = random.new(1)
  records = Sample.of_baskets(edit rng, 14, each(0.03, 0.25, 0.5), 3000).records()
  layout = Layout(records)
  root = Root(layout, records)
  list_size = each(20, 130)
  measured = F64((try measure(root, list_size, 1 << 40)).word_count)
  expect 0.7 * measured < forecast(root, root.slots(), list_size) < 1.4 * measured
}

test "the first size is longer if there's less room, up to a sixteenth of the records" {
  var rng = random.new(1)
  records = Sample.of_baskets(edit rng, 40, 0.5, 1000).records()
  layout = Layout(records)
  root = Root(layout, records)
  expect first_list_size(root, 4, 1 << 40) == 4
  expect first_list_size(root, 4, 1000) == 64
  expect first_list_size(root, 100, 1000) == 100
}
