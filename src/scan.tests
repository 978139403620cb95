import random
import ./layout { Layout }
import ./record_list { join_planes }
import ./samples { Sample }
import ./sieve { extend }

fn value_of(category: Int, column: Column) -> Int? {
  if category == column.value_count { none } else { category }
}

// The sizes lie on both sides of the choices between tallying by cell and by record, and between
// short and long stripes.
test "a list's counts and tallies are direct counts" {
  var rng = random.new(each(0..4))
  sample = Sample.random(
    edit rng,
    [each(5, 40), 2, 3],
    each(0, 1, 20, 63, 64, 65, 700, 1536, 1537, 2048, 2049, 4000),
  )
  records = sample.records()
  layout = Layout(records)
  (columns, positions) = (layout.columns, layout.positions)
  words = join_planes(layout.planes(records), records.size)
  list = RecordList(words, records.size)

  filters = [Filter { position: positions[1], category: 1 }]
  expect count_matches(list, columns, []) == records.size
  expect count_matches(list, columns, filters) == sample.count([(1, 1)])

  (down, across) = (columns[positions[0]], columns[positions[2]])
  width = across.category_count
  axes = [
    Axis { position: positions[2], stride: 1 },
    Axis { position: positions[0], stride: width },
  ]
  var cells = List.filled(down.category_count * width, 1000)
  tally(list, columns, filters, axes, -1, edit cells)
  for at, cell in cells {
    wanted =
      sample.count([(0, value_of(at / width, down)), (2, value_of(at % width, across)), (1, 1)])
    expect cell == 1000 - wanted
  }
}

// Each run is left out, or has one of `place_count` offsets.
fn any_sieve(edit rng: random.Rng, columns: [Column], position: Size, place_count: Int) -> Sieve {
  count = columns[position].category_count
  longest = [1, 4, count][rng.below(3)]
  var runs = List<Run>(), end = 0
  while end < count {
    end = min(end + 1 + rng.below(longest), count)
    extend(
      edit runs,
      end,
      if rng.chance(0.2) { none } else { rng.below(place_count) * 3.pow(position) },
    )
  }

  Sieve(position, runs)
}

// The sizes lie on both sides of the choices among stripes, and between masks and single records.
test "sifting a list adds each record that's kept to its cell" {
  var rng = random.new(each(0..12))
  sample = Sample.random(
    edit rng,
    [2, 8, each(40, 3000)],
    each(0, 1, 3, 63, 64, 65, 700, 1536, 1537, 4000),
  )
  records = sample.records()
  layout = Layout(records)
  words = join_planes(layout.planes(records), records.size)
  sieves = List.filled_by(3, at => any_sieve(edit rng, layout.columns, at, [1, 3][rng.below(2)]))

  var wanted = List.filled(30, 0)
  for row in sample.rows {
    offsets = sieves.filter_map(sieve => {
      category = row[sieve.position] else sample.value_counts[sieve.position]
      sieve.runs.first_where(run => run.first <= category < run.end)?.offset
    })

    if offsets.size == 3 { wanted[2 + offsets.sum()] -= 1 }
  }

  var found = Sheet(5)
  sift(
    RecordList(words, records.size),
    layout.columns,
    sieves,
    Target { base: 2, weight: -1 },
    edit found,
  )
  expect found.first_cells + List.filled_by(25, at => found.other_cells.get(5 + at) else 0)
    == wanted
}

// This is what the proof of a count takes for granted.
test "a list has the rows that it was made from, and no others" {
  var rng = random.new(1)
  sample = Sample.random(edit rng, [2, 5, 40], each(1, 20, 64, 65, 600))
  records = sample.records()
  layout = Layout(records)
  words = join_planes(layout.planes(records), records.size)
  list = RecordList(words, records.size)
  var rows = sample.rows.map(row => List.filled_by(3, at => row[at] else sample.value_counts[at]))
  claim is_list_of(list, layout.columns, rows)

  rows[0][1] ^= 1
  claim not is_list_of(list, layout.columns, rows)
}
