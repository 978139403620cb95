// Checks a caller's conditions, and turns them into filters in the tree's order.
import ./band { is_known }
import ./categories { ValueCount, category_of }
import ./layout { Layout }
import ./scan { Filter, blank_filter }

// A column, and the value that a record must have there. With none, it must be missing.
pub type Condition = (Int, Int?)

// Whether there's such a column, and the value is missing or one of that column's.
pub spec fn is_valid(condition: Condition, value_counts: [ValueCount]) -> Bool {
  0 <= condition.0 < value_counts.size and is_known(condition.1, value_counts[condition.0])
}

pub spec fn are_valid(conditions: [Condition], value_counts: [ValueCount]) -> Bool {
  every condition in conditions { is_valid(condition, value_counts) }
}

// Writes one filter for each column that's named, by rising position, and returns how many there
// are. Returns none if no record can meet the conditions.
pub inline fn to_filters(conditions: [Condition], layout: Layout, edit filters: [Filter]) -> Size? {
  require filters.size >= conditions.size
  claim succeeds == are_valid(conditions, layout.values_per_column())

  var size = 0, is_possible = true
  for done, (number, value) in conditions {
    invariant are_valid(conditions[..done], layout.values_per_column())

    position = layout.position(number)
    column = layout.columns[position]
    category = category_of(number, value, column.value_count)

    // The later conditions still have to be checked, even if this one can't be met.
    if category >= column.category_count { is_possible = false }

    var at = size
    while at > 0 and filters[at - 1].position > position { at -= 1 }
    if at > 0 and filters[at - 1].position == position {
      if filters[at - 1].category != category { is_possible = false }
      continue
    }

    for later in reverse at..size { filters[later + 1] = filters[later] }
    filters[at] = Filter { position, category }
    size += 1
  }

  if is_possible { size } else { none }
}

// The usual question has a few different columns, and can be met. Its filters are sorted without a
// branch, since a processor can't guess their order. Returns none for any other question.
pub inline fn to_distinct_filters<n>(conditions: [Condition], layout: Layout) -> [Filter; n]? {
  require conditions.size == n
  claim if fails { not are_valid(conditions, layout.values_per_column()) }
  claim if succeeds and result is not none { are_valid(conditions, layout.values_per_column()) }

  if layout.columns.size > 1 << 32 { return none }

  // A key is a position above a category.
  var keys = [u64(0); n], is_usual = true
  for at in 0..n {
    invariant are_valid(conditions[..at], layout.values_per_column())

    (number, value) = conditions[at]
    position = layout.position(number)
    column = layout.columns[position]
    category = category_of(number, value, column.value_count)
    is_usual = is_usual & (category < column.category_count)
    keys[at] = (u64(position) << 32) | u64(category)
  }

  for end in 1..n {
    for at in reverse 0..end {
      (keys[at], keys[at + 1]) = (min(keys[at], keys[at + 1]), max(keys[at], keys[at + 1]))
    }
  }

  var filters = [blank_filter; n]
  for at in 0..n {
    filters[at] = Filter { position: Int(keys[at] >> 32), category: Int(keys[at] & 0xffff_ffff) }
  }

  for at in 1..n {
    is_usual = is_usual & (filters[at - 1].position != filters[at].position)
  }

  if is_usual { filters } else { none }
}
