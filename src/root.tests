import random
import ./samples { Sample }

test "only many lopsided columns are copied as rows" {
  var rng = random.new(1)
  (column_count, chance) = (each(64, 65), each(0.01, 0.5, 0.99))
  sample = Sample.of_baskets(edit rng, column_count, chance, 300)
  records = sample.records()
  layout = Layout(records)
  expect (Root(layout, records).copied is :rows(_)) == (column_count == 65 and chance != 0.5)
}
