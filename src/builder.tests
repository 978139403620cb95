import bytes
import random
import ./layout { Layout }
import ./records { Records }
import ./samples { Sample }

type Built { columns: List<Column>, list_size: Size, words: List<u64> }

fn written(root: Root, plan: Plan) -> List<u64> {
  var words = List.filled(plan.word_count, u64(0))
  write(root, plan, edit words)
  words
}

fn nodes_of(records: Records, list_size: Size) -> List<u64> {
  layout = Layout(records)
  root = Root(layout, records)
  written(root, measure(root, list_size, 1 << 40) else panic("there's room"))
}

// Checks the node for these rows, whose categories are in the tree's order, and everything under
// it. Returns the words that they should take.
fn Built.check(self, start: Int, rows: [List<Int>], column_count: Int) -> Int {
  covered = @columns[..column_count]
  if rows.size <= @list_size { return list_words(rows.size, plane_count(covered)) }

  var word_count = slot_count(covered)
  for position, column in covered {
    slots = @words[start + column.first_slot..][..column.category_count]
    expect slots.count(word => word == slot.omitted) == 1
    commonest_count = rows.count(row => slots[row[position]] == slot.omitted)
    for category, word in slots {
      if word == slot.omitted { continue }
      child_rows = rows.filter(row => row[position] == category)
      expect slot.count_of(word) == child_rows.size and child_rows.size <= commonest_count
      word_count += @check(slot.start_of(word), child_rows, position)
    }
  }

  word_count
}

test "every branch omits its commonest categories, and the tree holds nothing else" (seed: u32) {
  var rng = random.new(seed)
  sample = Sample.of_any_shape(edit rng)
  list_size = [0, 3, 40, 600][rng.below(4)]
  records = sample.records()
  layout = Layout(records)
  root = Root(layout, records)

  plan = try measure(root, list_size, 1 << 40)
  word_count = plan.word_count
  expect measure(root, list_size, word_count) == plan
  if word_count > 0 { expect measure(root, list_size, word_count - 1) is none }

  order = layout.positions.sorted_indexes((a, b) => a < b)
  rows = sample.rows.map(row => order.map(column => row[column] else sample.value_counts[column]))
  words = written(root, plan)
  expect Built { columns: layout.columns, list_size, words }.check(0, rows, order.size)
    == word_count
}

test "no list size gives a tree with branches that's under a plan's least words" (seed: u32) {
  var rng = random.new(seed)
  records = Sample.of_any_shape(edit rng).records()
  layout = Layout(records)
  root = Root(layout, records)
  list_sizes = [0, 1, 3, 10, 40, 200, 600].filter(list_size => list_size < root.size)
  plans = list_sizes.filter_map(list_size => measure(root, list_size, 1 << 40))
  expect plans.size == list_sizes.size
  for plan in plans {
    expect plans.all(other => other.word_count >= plan.least_words)
  }
}

test "a tree of a few counts for many records can't be made smaller" {
  var rng = random.new(1)
  records = Sample.of_baskets(edit rng, 4, 0.5, 10_000).records()
  layout = Layout(records)
  plan = try measure(Root(layout, records), 100, 1 << 40)
  expect plan.word_count == 30 and plan.least_words == 30
}

test "a branch is written before its children" {
  records = Sample { value_counts: [2, 3], rows: [[0, 2], [0, 2], [1, 0]] }.records()
  words = nodes_of(records, 1)
  expect words.size == 6
  expect words[..2] == [slot.omitted, slot.pack(1, 6)]
  expect words[2..5] == [slot.pack(1, 5), 0, slot.omitted]
  expect words[5] == 1  // The last record's first column, as a list.
}

test "a rare category can share its high bits with the commonest" {
  var records = Records.new([2, 16])
  for _ in 0..100 { records.add([0, 9]) }
  records.add([1, 10])
  words = nodes_of(records, 1)
  expect words.size == 19
  expect words[2 + 9] == slot.omitted and words[2 + 10] == slot.pack(1, 18) and words[18] == 1
}

// A copy of every slot once made the builder hold three times as much as the tree.
test "a plan grows with the records, and not with a column's values" {
  var rng = random.new(1)
  records = Sample.random(edit rng, [200_000, 3, 2], 100).records()
  layout = Layout(records)
  plan = try measure(Root(layout, records), 4, 1 << 40)
  expect plan.word_count > 200_000
  expect (try bytes.memory_size(plan)) < 10_000
}
