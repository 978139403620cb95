// Checks conditions that may name sets, and turns each into a sieve.
import ./categories { ValueCount, category_of }
import ./cube { Cube, bits_between, blank_set }
import ./layout { Layout }
import ./sieve { Run, Sieve, to_runs }

// The cube is asked about each combination of the sets' members, which it may not store. So larger
// sets are left to the walk, which weighs that against reading the records.
const few_members = 8

// A range has its first and its last value, and is empty if the first is above the last.
pub type Member = value(Int) | range(Int, Int) | missing

// `all_but` matches just the records that `any_of` doesn't, so it includes missing unless the set
// names it.
pub type Choice = only(Int?) | any_of(List<Member>) | all_but(List<Member>)

// A column, and what a record may have there.
pub type SetCondition = (Int, Choice)

// Adds a sieve for each condition.
pub fn add_sieves(conditions: [SetCondition], layout: Layout, edit sieves: List<Sieve>) {
  for condition in conditions { sieves.push(to_sieve(condition, layout)) }
}

fn to_sieve(condition: SetCondition, layout: Layout) -> Sieve {
  (number, choice) = condition
  position = layout.position(number)
  column = layout.columns[position]
  (inside, outside): (Size?, Size?) = if choice is :all_but(_) { (none, 0) } else { (0, none) }

  var spans = List<Run>()
  match choice {
    :only(value) => spans.push(span_of(number, value, value, column.value_count, inside))
    :any_of(members) | :all_but(members) => {
      for member in members {
        (first, last) = member.ends()
        spans.push(span_of(number, first, last, column.value_count, inside))
      }
    }
  }

  // The tree leaves out the missing category if no record has it.
  for edit span in spans { span.end = min(span.end, column.category_count) }

  runs = to_runs(spans, column.category_count, outside) catch _ {
    panic("a set's spans all have one offset")
  }

  Sieve(position, runs)
}

fn Member.ends(self) -> (Int?, Int?) {
  match self {
    :value(value) => (value, value)
    :range(first, last) => (first, last)
    :missing => (none, none)
  }
}

// Both ends are checked, even if there's nothing between them.
pub inline fn span_of(
  column: Int,
  first: Int?,
  last: Int?,
  value_count: ValueCount,
  offset: Size?,
) -> Run {
  Run {
    first: category_of(column, first, value_count),
    end: category_of(column, last, value_count) + 1,
    offset,
  }
}

// Counts the usual question, which has a few conditions that the cube can answer. Returns none for
// any other, and for one that has to be refused.
pub inline fn count_from_cube<n>(
  conditions: [SetCondition],
  layout: Layout,
  cube: Cube,
  words: [u64],
) -> Int? {
  require conditions.size == n

  var sets = [blank_set; n]
  for at in 0..n {
    position = try layout.positions.get(conditions[at].0)
    if position >= cube.columns.size or is_large(conditions[at].1) { return none }

    sets[at].position = position
    column = layout.columns[position]
    for word in 0..((column.category_count - 1) >> 6) + 1 {
      sets[at].words[word] = bits_for(conditions[at], column.value_count, word) catch _ {
        return none
      }
    }
  }

  cube.count_sets(words, edit sets)
}

inline fn is_large(choice: Choice) -> Bool {
  match choice {
    :only(_) => false
    :any_of(members) | :all_but(members) => members.size > few_members
  }
}

// One word of the condition's CategorySet.
inline fn bits_for(condition: SetCondition, value_count: ValueCount, word: Int) -> u64 {
  (number, choice) = condition
  var bits: u64 = 0
  match choice {
    :only(value) => {
      span = span_of(number, value, value, value_count, 0)
      bits = bits_between(span.first - 64 * word, span.end - 64 * word)
    }
    :any_of(members) | :all_but(members) => {
      for member in members {
        (first, last) = member.ends()
        span = span_of(number, first, last, value_count, 0)
        bits |= bits_between(span.first - 64 * word, span.end - 64 * word)
      }
    }
  }

  if choice is :all_but(_) { ~bits } else { bits }
}
