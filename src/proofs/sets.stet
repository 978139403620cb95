// Why the rows that a condition's sieve or set keeps are the records that meet it.
part of sets

pub spec fn value_for(category: Int, value_count: ValueCount) -> Int? {
  if 0 <= category < value_count { category } else { none }
}

// Whether the value is one of those that are written in the choice.
spec fn is_named(choice: Choice, value: Int?) -> Bool {
  allows(choice, value) != (choice is :all_but(_))
}

spec fn is_span_for(span: Run, member: Member, column: Column) -> Bool {
  span.end <= column.category_count
    and every category in 0..min(column.category_count, column.value_count + 1) {
      span.has(category) == is_member(value_for(category, column.value_count), member)
    }
}

spec fn is_sieve_for(sieve: Sieve, condition: SetCondition, layout: Layout) -> Bool {
  position = layout.positions.get(condition.0) else return false
  column = layout.columns[position]
  sieve.position == position
    and end_of(sieve.runs) == column.category_count
    and every category in 0..min(column.category_count, column.value_count + 1) {
      offset_at(sieve.runs, category)
        == if allows(condition.1, value_for(category, column.value_count)) { some(0) } else { none }
    }
}

pub spec fn are_sieves_for(sieves: [Sieve], conditions: [SetCondition], layout: Layout) -> Bool {
  sieves.size == conditions.size
    and every at, sieve in sieves { is_sieve_for(sieve, conditions[at], layout) }
}

spec fn is_set_for(set: CategorySet, condition: SetCondition, layout: Layout) -> Bool {
  position = layout.positions.get(condition.0) else return false
  column = layout.columns[position]
  set.position == position
    and is_known_choice(condition.1, column.value_count)
    and every category in 0..min(column.category_count, column.value_count + 1) {
      set.has(category) == allows(condition.1, value_for(category, column.value_count))
    }
}

// Whether it's a record of the layout's columns, and the tree stores its categories.
pub spec fn is_stored_record(record: [Int?], layout: Layout) -> Bool {
  is_record(record, layout.values_per_column()) and fit([layout.row_of(record)], layout.columns)
}

pub proof fn category_is_the_value(record: [Int?], layout: Layout, number: Int) {
  require is_stored_record(record, layout), 0 <= number < record.size

  spec column = layout.columns[layout.positions[number]]
  spec category = category_in(layout.row_of(record), layout.positions[number])

  claim 0 <= category < min(column.category_count, column.value_count + 1)
  claim value_for(category, column.value_count) == record[number]
}

proof fn sets_have_those_that_meet(
  record: [Int?],
  sets: [CategorySet],
  conditions: [SetCondition],
  layout: Layout,
) {
  require is_stored_record(record, layout), sets.size == conditions.size
  require every at, set in sets { is_set_for(set, conditions[at], layout) }
  claim (every set in sets { set.has_row(layout.row_of(record)) }) == meets_sets(record, conditions)
}

pub proof fn sieves_keep_those_that_meet(
  record: [Int?],
  sieves: [Sieve],
  conditions: [SetCondition],
  layout: Layout,
) {
  require is_stored_record(record, layout), are_sieves_for(sieves, conditions, layout)
  claim are_kept(layout.row_of(record), sieves) == meets_sets(record, conditions)
  claim total_offset(layout.row_of(record), sieves) == 0

  prove every at, sieve in sieves {
    sieve.offset_of(layout.row_of(record))
      == if allows(conditions[at].1, record[conditions[at].0]) { some(0) } else { none }
  }
}
