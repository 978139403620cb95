// Checks conditions that may name sets, and turns each into a sieve.
part proofs/sets

import ./band { is_known }
import ./categories { ValueCount, category_of }
import ./cube { CategorySet, Cube, bits_between, blank_set }
import ./direct { category_in, fit }
import ./layout { Column, Layout }
import ./records { is_record }
import ./sieve { Run, Sieve, are_for, are_kept, end_of, follow, offset_at, to_runs, total_offset }

// The cube is asked about each combination of the sets' members, which it may not store. So larger
// sets are left to the walk, which weighs that against reading the records.
const few_members = 8

// A range has its first and its last value, and is empty if the first is above the last.
pub type Member = value(Int) | range(Int, Int) | missing

// `all_but` matches just the records that `any_of` doesn't, so it includes missing unless the set
// names it.
pub type Choice = only(Int?) | any_of(List<Member>) | all_but(List<Member>)

// A column, and what a record may have there.
pub type SetCondition = (Int, Choice)

pub spec fn is_member(value: Int?, member: Member) -> Bool {
  match member {
    :value(own) => value == own
    :range(first, last) => value is some(number) and first <= number <= last
    :missing => value is none
  }
}

pub spec fn allows(choice: Choice, value: Int?) -> Bool {
  match choice {
    :only(own) => value == own
    :any_of(members) => any member in members { is_member(value, member) }
    :all_but(members) => every member in members { not is_member(value, member) }
  }
}

pub spec fn meets_sets(record: [Int?], conditions: [SetCondition]) -> Bool {
  every condition in conditions {
    record.get(condition.0) is some(value) and allows(condition.1, value)
  }
}

// Whether the column has every value that's written in the member.
pub spec fn is_known_member(member: Member, value_count: ValueCount) -> Bool {
  match member {
    :value(value) => 0 <= value < value_count
    :range(first, last) => 0 <= first < value_count and 0 <= last < value_count
    :missing => true
  }
}

pub spec fn is_known_choice(choice: Choice, value_count: ValueCount) -> Bool {
  match choice {
    :only(value) => is_known(value, value_count)
    :any_of(members) | :all_but(members) => every member in members {
      is_known_member(member, value_count)
    }
  }
}

pub spec fn are_valid_sets(conditions: [SetCondition], value_counts: [ValueCount]) -> Bool {
  every condition in conditions {
    value_counts.get(condition.0) is some(value_count) and is_known_choice(condition.1, value_count)
  }
}

// A sieve for each condition.
pub fn to_sieves(conditions: [SetCondition], layout: Layout) -> List<Sieve> {
  claim succeeds == are_valid_sets(conditions, layout.values_per_column())
  claim if succeeds { are_sieves_for(result, conditions, layout) }

  var sieves = List<Sieve>()
  for condition in conditions { sieves.push(to_sieve(condition, layout)) }

  sieves
}

fn to_sieve(condition: SetCondition, layout: Layout) -> Sieve {
  claim succeeds
    == (layout.values_per_column().get(condition.0) is some(value_count)
      and is_known_choice(condition.1, value_count))
  claim if succeeds { is_sieve_for(result, condition, layout) }

  (number, choice) = condition
  position = layout.position(number)
  column = layout.columns[position]
  (inside, outside): (Size?, Size?) = if choice is :all_but(_) { (none, 0) } else { (0, none) }
  spans = spans_of(number, choice, column, inside)
  runs = to_runs(spans, column.category_count, outside) catch _ {
    panic("a set's spans all have one offset")
  }

  Sieve(position, runs)
}

// A span for each member, or for the only value.
inline fn spans_of(number: Int, choice: Choice, column: Column, offset: Size?) -> List<Run> {
  claim succeeds == is_known_choice(choice, column.value_count)
  claim if succeeds {
    (every span in result { span.offset == offset and span.end <= column.category_count })
      and every category in 0..min(column.category_count, column.value_count + 1) {
        (any span in result { span.has(category) })
          == is_named(choice, value_for(category, column.value_count))
      }
  }

  var spans = List<Run>()
  match choice {
    :only(value) =>
      spans.push(stored_part(span_of(number, value, value, column.value_count, offset), column))
    :any_of(members) | :all_but(members) => {
      for at, member in members {
        invariant spans.size == at and every i in 0..at {
          is_known_member(members[i], column.value_count)
            and is_span_for(spans[i], members[i], column)
            and spans[i].offset == offset
        }

        (first, last) = member.ends()
        spans.push(stored_part(span_of(number, first, last, column.value_count, offset), column))
      }
    }
  }

  spans
}

// The tree leaves out the missing category if no record has it.
inline fn stored_part(span: Run, column: Column) -> Run {
  Run { ..span, end: min(span.end, column.category_count) }
}

fn Member.ends(self) -> (Int?, Int?) {
  match self {
    :value(value) => (value, value)
    :range(first, last) => (first, last)
    :missing => (none, none)
  }
}

// Both ends are checked, even if there's nothing between them.
pub inline fn span_of(
  column: Int,
  first: Int?,
  last: Int?,
  value_count: ValueCount,
  offset: Size?,
) -> Run {
  Run {
    first: category_of(column, first, value_count),
    end: category_of(column, last, value_count) + 1,
    offset,
  }
}

// Counts the usual question, which has a few conditions that the cube can answer. Returns none for
// any other, and for one that has to be refused.
pub inline fn count_from_cube<n>(
  conditions: [SetCondition],
  layout: Layout,
  cube: Cube,
  words: [u64],
  _records: ProofOnly<[[Int?]]>,
) -> Int? {
  spec rows = _records.map(record => layout.row_of(record))
  spec is_sound = cube.stores(words, layout.columns, rows)
    and fit(rows, layout.columns)
    and every record in _records { is_record(record, layout.values_per_column()) }

  require conditions.size == n
  claim if result is some(count) {
    are_valid_sets(conditions, layout.values_per_column())
      and if is_sound {
        count == _records.count(record => meets_sets(record, conditions))
      }
  }

  var sets = [blank_set; n]
  for at in 0..n {
    invariant every i in 0..at { is_set_for(sets[i], conditions[i], layout) }

    position = try layout.positions.get(conditions[at].0)
    if position >= cube.columns.size or is_large(conditions[at].1) { return none }

    write_set(conditions[at], position, layout.columns[position], edit sets[at]) catch _ {
      return none
    }
  }

  proof if is_sound {
    prove every record in _records {
      (every set in sets { set.has_row(layout.row_of(record)) }) == meets_sets(record, conditions)
    } by {
      sets_have_those_that_meet(record, sets, conditions, layout)
    }
  }

  cube.count_sets(words, edit sets, layout.columns, proof_only(rows))
}

inline fn write_set(
  condition: SetCondition,
  position: Size,
  column: Column,
  edit set: CategorySet,
) {
  claim if succeeds {
    set.position == position
      and is_known_choice(condition.1, column.value_count)
      and every category in 0..min(column.category_count, column.value_count + 1) {
        set.has(category) == allows(condition.1, value_for(category, column.value_count))
      }
  }

  set.position = position
  for word in 0..(max(column.category_count - 1, 0) >> 6) + 1 {
    invariant set.position == position
      and (word == 0 or is_known_choice(condition.1, column.value_count))

    set.words[word] = bits_for(condition, column.value_count, word)
  }
}

inline fn is_large(choice: Choice) -> Bool {
  match choice {
    :only(_) => false
    :any_of(members) | :all_but(members) => members.size > few_members
  }
}

// One word of the condition's CategorySet.
inline fn bits_for(condition: SetCondition, value_count: ValueCount, word: Size) -> u64 {
  claim if succeeds {
    is_known_choice(condition.1, value_count) and every j in 0..64 {
      if 64 * word + j <= value_count {
        has_bit(result, j) == allows(condition.1, value_for(64 * word + j, value_count))
      }
    }
  }

  (number, choice) = condition
  var bits: u64 = 0
  match choice {
    :only(value) => {
      span = span_of(number, value, value, value_count, 0)
      bits = bits_between(span.first - 64 * word, span.end - 64 * word)
    }
    :any_of(members) | :all_but(members) => {
      for at, member in members {
        invariant every j in 0..64 {
          if 64 * word + j <= value_count {
            has_bit(bits, j) == any earlier in members[..at] {
              is_member(value_for(64 * word + j, value_count), earlier)
            }
          }
        }

        (first, last) = member.ends()
        span = span_of(number, first, last, value_count, 0)
        bits |= bits_between(span.first - 64 * word, span.end - 64 * word)
      }
    }
  }

  if choice is :all_but(_) { ~bits } else { bits }
}
