import random
import ./layout { Layout }
import ./samples { Sample }
import ./scan { Filter }

// Every way to choose a category from each of `depth` columns, among the first `column_count`.
fn all_filters(columns: [Column], column_count: Int, depth: Int) -> List<List<Filter>> {
  if depth == 0 { return [[]] }

  var all = List<List<Filter>>()
  for position in 0..column_count {
    for earlier in all_filters(columns, position, depth - 1) {
      for category in 0..columns[position].category_count {
        all.push(earlier + [Filter { position, category }])
      }
    }
  }

  all
}

// Each level has an entry for each combination of uncommon categories, and takes no other room.
fn expect_commonest_left_out(cube: Cube, columns: [Column], rows: [List<Int>]) {
  for position, column in cube.columns {
    counts = List.filled_by(columns[position].category_count, category => {
      rows.count(row => row[position] == category)
    })

    expect counts[column.commonest] == counts.max()
  }

  var word_count = Int(not cube.columns.is_empty())
  for depth in 1..=max_depth {
    level = cube.levels[depth]
    entry_count = all_filters(columns, level.column_count, depth).count(filters => {
      filters.all(filter => filter.category != cube.columns[filter.position].commonest)
    })

    word_count += (entry_count * Int(level.width)).ceil_div(64)
  }

  expect cube.word_count == word_count
}

// This is what the proof of `Cube.count` takes for granted.
fn expect_entries(_cube: Cube, _words: [u64], _columns: [Column], _rows: [List<Int>]) {
  tested claim _cube.stores(_words, _columns, _rows)
}

// Compares at most `max_count` of each level's combinations with direct counts.
fn expect_direct_cube(edit rng: random.Rng, sample: Sample, max_count: Int) -> Cube {
  records = sample.records()
  layout = Layout(records)
  counted = CountedCube(Root(layout, records), Shape(layout.columns, 1 << 20, 1 << 20))
  var words = List.filled(counted.cube.word_count + 2, u64(0))
  cube = counted.write(edit words[..words.size - 2])

  order = layout.positions.sorted_indexes((a, b) => a < b)
  rows = sample.rows.map(row => order.map(column => row[column] else sample.value_counts[column]))
  expect_commonest_left_out(cube, layout.columns, rows)
  expect_entries(cube, words, layout.columns, rows)
  for depth in 1..=max_depth {
    questions = all_filters(layout.columns, cube.levels[depth].column_count, depth)
    for filters in rng.sample(questions, min(questions.size, max_count)) {
      direct = rows.count(row => filters.all(filter => row[filter.position] == filter.category))
      expect cube.count(words, filters) == direct
    }
  }

  cube
}

test "every combination has its direct count" (seed: u32) {
  var rng = random.new(seed)
  sample = Sample.of_any_shape(edit rng)
  _ = expect_direct_cube(edit rng, sample, 20)
}

test "every combination of a few small columns has its direct count" {
  var rng = random.new(each(0..4))
  sample = Sample.random(edit rng, [2, 3, 0, 2, 4], 200)
  expect expect_direct_cube(edit rng, sample, 1000).has(4, 4)
}

test "a cube with one level too few only answers where the entries that it lacks are 0" {
  var rng = random.new(each(0..3))
  sample = Sample.of_baskets(edit rng, 9, 0.1, 60)
  records = sample.records()
  layout = Layout(records)
  depth = each(1, 2, 3)
  shape = Shape { firsts: Shape(layout.columns, 1 << 20, 1 << 20).firsts[..depth] }
  counted = CountedCube(Root(layout, records), shape)
  var words = List.filled(counted.cube.word_count + 2, u64(0)), answered = 0
  cube = counted.write(edit words[..words.size - 2])
  for filters in all_filters(layout.columns, 9, depth + 1) {
    if not cube.can_answer(words, filters.size, at => filters[at].position) { continue }
    expect cube.count(words, filters)
      == sample.count(filters.map(filter => (filter.position, some(filter.category))))
    answered += 1
  }

  expect depth == 1 or answered > 0
}

test "pairs are counted across several rounds of blocks" {
  var rng = random.new(1)
  sample = Sample.of_baskets(edit rng, 3, 0.5, 40_000)
  expect expect_direct_cube(edit rng, sample, 8).has(3, 2)
}

test "a level is packed by several jobs, and may stop short of the last column" {
  var rng = random.new(1)
  sample = Sample.random(edit rng, [6, 6, 6, 7, 7, 7, 8, 9, 60, 600], 100)
  cube = expect_direct_cube(edit rng, sample, 300)
  expect cube.levels.map(level => level.column_count) == [0, 9, 9, 9, 7]
}
