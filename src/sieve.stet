// What a question about sets or groups does with one column.
//
// A sieve divides the column's categories into runs. A record in a run is either left out, or moved
// along the table's cells by the run's offset. So a set and a list of groups take the same form,
// whose size doesn't depend on how many values they cover.
part proofs/sieve

import ./categories { Category }
import ./direct { are_small, category_in, fit }
import ./layout { CategoryCount, Column }

// The categories from `first` to just before `end`. With no offset, their records are left out.
pub data Run { first: CategoryCount, end: CategoryCount, offset: Size? }

// Its runs are in order, and cover the categories that the tree stores at `position`.
pub type Sieve {
  pub readonly position: Size,
  pub readonly runs: List<Run>,
  pub readonly max_offset: Size,
}
  claim are_runs(@runs)
  claim every run in @runs { (run.offset else 0) <= @max_offset }

// Two spans with different offsets have this category, and no two share a lower one.
pub data Clash { category: Int }

pub fn Sieve.new(position: Size, take runs: List<Run>) -> Sieve {
  proved require are_runs(runs)
  claim result.position == position and result.runs == runs

  var max_offset: Size = 0
  for run in runs { max_offset = max(max_offset, run.offset else 0) }
  Sieve { position, runs, max_offset }
}

pub inline fn Sieve.offset_for(self, category: Int) -> Size? {
  claim if category >= 0 { result == offset_at(@runs, category) }

  proof runs_give_their_offsets(@runs)

  // A table's plain column has a run for each category, so it needs no search.
  if @runs.get(category) is some(run) and run.first == category { return run.offset }
  @runs[@runs.partition_point(run => run.end <= category)].offset
}

// Whether it keeps every record where it is.
fn Sieve.does_nothing(self) -> Bool { @runs.all(run => run.offset == 0) }

pub fn Sieve.keeps_nothing(self) -> Bool { @runs.all(run => run.offset is none) }

// The one category that it keeps, if that's all that it does.
pub inline fn Sieve.only_category(self) -> Category? {
  claim if result is some(only) { @keeps_only(only) }

  proof runs_give_their_offsets(@runs)
  if @runs.size > 3 or @runs.count(run => run.offset is not none) != 1 { return none }

  run = try @runs.first_where(run => run.offset == 0)
  if run.end == run.first + 1 { Category(run.first) } else { none }
}

// Runs for the categories below `count`. Those in a span get its offset, and the rest get `others`.
// The spans may be empty, overlap or come in any order.
pub fn to_runs(take spans: List<Run>, count: CategoryCount, others: Size?) -> List<Run>
    fails Clash {
  spec given = old spans
  spec are_inside = every span in given { span.end <= count }

  claim if succeeds {
    are_runs(result) and follow(result, given, others) and if are_inside { end_of(result) == count }
  }

  claim if fails Clash(clash) {
    is_clash(given, clash.category)
      and every lower in 0..clash.category { not is_clash(given, lower) }
  }

  spans.sort_by_int(span => span.first)
  var runs = List<Run>()
  for at, span in spans {
    invariant are_runs(runs)
      and follow(runs, spans[..at], others)
      and if are_inside { end_of(runs) <= count }
    invariant every earlier in spans[..at] {
      earlier.first >= earlier.end or earlier.end <= end_of(runs)
    }

    invariant runs.is_empty()
      or any earlier in spans[..at] { earlier.end == end_of(runs) and earlier.first < earlier.end }

    if span.first >= span.end { continue }

    proof runs_give_their_offsets(runs)
    if runs.last() is some(last) and span.first < last.end and span.offset != last.offset {
      fail Clash { category: span.first }
    }

    extend(edit runs, span.first, others)
    extend(edit runs, span.end, span.offset)
  }

  extend(edit runs, count, others)
  runs
}

// Gives this offset to any categories before `end` that the runs don't reach yet.
pub inline fn extend(edit runs: List<Run>, end: CategoryCount, offset: Size?) {
  spec before = old runs

  claim if are_runs(before) { are_runs(runs) }
  claim end_of(runs) == max(end_of(before), end)
  claim if are_runs(before) {
    every category in 0..end_of(runs) {
      offset_at(runs, category)
        == if category < end_of(before) { offset_at(before, category) } else { offset }
    }
  }

  first = runs.last()?.end else 0
  if end <= first { return }

  if first > 0 and runs[runs.size - 1].offset == offset {
    runs[runs.size - 1].end = end
  } else {
    runs.push(Run { first, end, offset })
  }
}

// Sieves that do the same, with at most one for each column, by rising position.
pub fn combined(take sieves: List<Sieve>) -> List<Sieve> {
  spec given = old sieves

  claim are_by_position(result)
  claim stand_for(result, given)

  sieves.sort_by_int(sieve => sieve.position)

  // They're joined in pairs, since adding each to one growing sieve would take quadratic time.
  while has_repeat(sieves) {
    invariant are_sorted(sieves)
    invariant stand_for(sieves, given)

    sieves = joined_in_pairs(sieves)
  }

  proof idle_sieves_can_go(sieves)
  sieves.retain(sieve => not sieve.does_nothing())
  sieves
}

fn has_repeat(sieves: [Sieve]) -> Bool {
  claim result or every at in 1..sieves.size { sieves[at - 1].position != sieves[at].position }

  for at in 1..sieves.size {
    if sieves[at - 1].position == sieves[at].position { return true }
  }

  false
}

fn joined_in_pairs(sieves: [Sieve]) -> List<Sieve> {
  claim if are_sorted(sieves) { are_sorted(result) }
  claim stand_for(result, sieves)

  var fewer = List<Sieve>(), at = 0
  while at < sieves.size {
    invariant stand_for(fewer, sieves[..at])

    if at + 1 < sieves.size and sieves[at].position == sieves[at + 1].position {
      fewer.push(joined(sieves[at], sieves[at + 1]))
      at += 2
    } else {
      fewer.push(sieves[at])
      at += 1
    }
  }

  fewer
}

// A sieve that keeps what both of one column's do, and moves it by both of their offsets.
fn joined(a: Sieve, b: Sieve) -> Sieve {
  claim result.position == a.position and end_of(result.runs) == end_of(a.runs)
  claim every category in 0..end_of(a.runs) { is_sum_at(result.runs, a.runs, b.runs, category) }

  proof runs_give_their_offsets(a.runs)
  proof runs_give_their_offsets(b.runs)
  var runs = List<Run>(), in_a = 0, in_b = 0
  while in_a < a.runs.size {
    invariant if in_a < a.runs.size {
      a.runs[in_a].has(end_of(runs))
    } else {
      end_of(runs) == end_of(a.runs)
    }

    invariant if in_b < b.runs.size { b.runs[in_b].has(end_of(runs)) }
    invariant every category in 0..end_of(runs) { is_sum_at(runs, a.runs, b.runs, category) }

    (one, other) = (a.runs[in_a], b.runs[in_b])
    extend(edit runs, min(one.end, other.end), both_offsets(one.offset, other.offset))
    if one.end <= other.end { in_a += 1 }
    if other.end <= one.end { in_b += 1 }
  }

  Sieve(a.position, runs)
}

fn both_offsets(a: Size?, b: Size?) -> Size? { (try a) + (try b) }
