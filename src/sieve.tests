import random

fn offsets(sieve: Sieve) -> List<Size?> {
  List.filled_by(sieve.runs[sieve.runs.size - 1].end, category => sieve.offset_for(category))
}

fn span(first: CategoryCount, end: CategoryCount, offset: Size?) -> Run {
  Run { first, end, offset }
}

test "spans become as few runs as they can, whatever their order and overlaps" {
  spans = [span(6, 8, 1), span(1, 3, 0), span(5, 2, 7), span(2, 4, 0), span(4, 5, 0), span(2, 3, 0)]
  expect to_runs(spans, 9, none)
    == [span(0, 1, none), span(1, 5, 0), span(5, 6, none), span(6, 8, 1), span(8, 9, none)]
  expect to_runs([], 1 << 32, 3) == [span(0, 1 << 32, 3)]
}

test "spans with different offsets clash at the least category that they share" {
  spans = [span(7, 9, 2), span(0, 8, 0), span(1, 2, 0), span(5, 6, 1), span(3, 3, 1)]
  expect to_runs(spans, 9, none) fails Clash { category: 5 }
}

test "combined sieves do to each category what they all did" (seed: u32) {
  var rng = random.new(seed)
  sieves = List.filled_by(rng.below(12), _ => {
    var runs = List<Run>()
    for end in 1..=6 {
      extend(edit runs, end, if rng.chance(0.1) { none } else { rng.below(2) })
    }

    Sieve(rng.below(3), runs)
  })

  found = combined(sieves)
  expect found.map(sieve => sieve.position).is_sorted() and not has_repeat(found)
  for position in 0..3 {
    own = sieves.filter(sieve => sieve.position == position).map(sieve => offsets(sieve))
    wanted: List<Size?> = List.filled_by(6, at => {
      if own.any(each => each[at] is none) { none } else { own.sum(each => each[at] else 0) }
    })

    if found.first_where(sieve => sieve.position == position) is some(sieve) {
      expect offsets(sieve) == wanted and sieve.max_offset == wanted.map(each => each else 0).max()
    } else {
      expect wanted.all(offset => offset == 0)
    }
  }
}
