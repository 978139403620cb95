// Checks a caller's conditions, and turns them into filters in the tree's order.
part proofs/conditions

import ./band { is_known }
import ./categories { Category, ValueCount, category_of }
import ./direct { category_in, direct_count, fit, passes }
import ./layout { Column, Layout }
import ./records { is_record }
import ./scan { Filter, blank_filter }

// A column, and the value that a record must have there. With none, it must be missing.
pub type Condition = (Int, Int?)

// Whether there's such a column, and the value is missing or one of that column's.
pub spec fn is_valid(condition: Condition, value_counts: [ValueCount]) -> Bool {
  0 <= condition.0 < value_counts.size and is_known(condition.1, value_counts[condition.0])
}

pub spec fn are_valid(conditions: [Condition], value_counts: [ValueCount]) -> Bool {
  every condition in conditions { is_valid(condition, value_counts) }
}

// Whether a record has every one of these values. Only a missing value equals a missing one.
pub spec fn meets(record: [Int?], conditions: [Condition]) -> Bool {
  every condition in conditions {
    0 <= condition.0 < record.size and record[condition.0] == condition.1
  }
}

// Whether the filters' positions rise, and each asks for a category that the tree stores.
pub spec fn are_in_order(filters: [Filter], columns: [Column]) -> Bool {
  (every j in 0..filters.size {
    every i in 0..j { filters[i].position < filters[j].position }
  }) and every filter in filters { is_stored(filter, columns) }
}

pub spec fn is_stored(filter: Filter, columns: [Column]) -> Bool {
  filter.position < columns.size and filter.category < columns[filter.position].category_count
}

// The filter that means the same as a valid condition.
pub spec fn filter_for(condition: Condition, layout: Layout) -> Filter {
  position = layout.positions.get(condition.0) else return blank_filter
  category = condition.1 else layout.columns[position].value_count
  Filter { position, category: Category.of(category) else 0 }
}

// Whether the filters ask for all that the conditions do, and for nothing else.
pub spec fn stand_for(filters: [Filter], conditions: [Condition], layout: Layout) -> Bool {
  (every condition in conditions { filters.has(filter_for(condition, layout)) })
    and every filter in filters {
      any condition in conditions { filter == filter_for(condition, layout) }
    }
}

// Whether the conditions ask for a category that no record has, or for two in one column.
pub spec fn is_impossible(conditions: [Condition], layout: Layout) -> Bool {
  any condition in conditions {
    filter = filter_for(condition, layout)
    not is_stored(filter, layout.columns) or any other in conditions {
      filter_for(other, layout).position == filter.position and filter_for(other, layout) != filter
    }
  }
}

// The same conditions, by rising position. Bad ones come first, in the caller's order, so a refusal
// still names the earliest.
pub fn in_tree_order(conditions: [Condition], layout: Layout) -> List<Condition> {
  claim is_permutation(result, conditions)

  conditions.sorted_by(condition => sort_key(condition, layout))
}

// It's -1 for a bad condition.
fn sort_key(condition: Condition, layout: Layout) -> Int {
  (number, value) = condition
  position = layout.positions.get(number) else return -1
  _ = category_of(number, value, layout.columns[position].value_count) catch _ { return -1 }
  position
}

// Writes one filter for each column that's named, by rising position, and returns how many there
// are. Returns none if no record can meet the conditions.
//
// Each filter is moved past those that belong after it, so more than a few conditions should be put
// `in_tree_order` first.
pub inline fn to_filters(conditions: [Condition], layout: Layout, edit filters: [Filter]) -> Size? {
  require filters.size >= conditions.size
  claim succeeds == are_valid(conditions, layout.values_per_column())
  claim if succeeds and result is some(size) {
    size <= filters.size
      and are_in_order(filters[..size], layout.columns)
      and stand_for(filters[..size], conditions, layout)
  }

  claim if succeeds and result is none { is_impossible(conditions, layout) }

  var size = 0, is_possible = true
  for done, (number, value) in conditions {
    invariant 0 <= size <= done
    invariant if is_possible {
      are_in_order(filters[..size], layout.columns)
        and stand_for(filters[..size], conditions[..done], layout)
    } else {
      is_impossible(conditions, layout)
    }

    position = layout.position(number)
    column = layout.columns[position]
    category = category_of(number, value, column.value_count)

    // The later conditions still have to be checked, even if this one can't be met.
    if category >= column.category_count { is_possible = false }

    prove filter_for(conditions[done], layout) == Filter { position, category }
    var at = size
    while at > 0 and filters[at - 1].position > position {
      invariant 0 <= at <= size and every later in at..size { filters[later].position > position }

      at -= 1
    }

    if at > 0 and filters[at - 1].position == position {
      if filters[at - 1].category != category { is_possible = false }
      continue
    }

    insert(edit filters, size, at, Filter { position, category })
    size += 1
  }

  if is_possible { size } else { none }
}

// Puts a filter among the first `size`.
inline fn insert(edit filters: [Filter], size: Int, at: Int, filter: Filter) {
  spec before = old filters

  require 0 <= at <= size < filters.size
  claim filters[..size + 1] == before[..at] + [filter] + before[at..size]

  for later in reverse at..size { filters[later + 1] = filters[later] }

  filters[at] = filter
}

// The usual question has a few different columns, and can be met. Its filters are sorted without a
// branch, since a processor can't guess their order. Returns none for any other question.
pub inline fn to_distinct_filters<n>(conditions: [Condition], layout: Layout) -> [Filter; n]? {
  require conditions.size == n
  claim if fails { not are_valid(conditions, layout.values_per_column()) }
  claim if succeeds and result is some(filters) {
    are_valid(conditions, layout.values_per_column())
      and are_in_order(filters, layout.columns)
      and stand_for(filters, conditions, layout)
  }

  if layout.columns.size > 1 << 32 { return none }

  // A key is a position above a category.
  var keys = [u64(0); n], is_usual = true
  for at in 0..n {
    invariant every earlier in 0..at {
      from_key(keys[earlier]) == filter_for(conditions[earlier], layout)
        and if is_usual { is_stored(from_key(keys[earlier]), layout.columns) }
    }

    (number, value) = conditions[at]
    position = layout.position(number)
    column = layout.columns[position]
    category = category_of(number, value, column.value_count)
    is_usual = is_usual & (category < column.category_count)
    keys[at] = (u64(position) << 32) | u64(category)
  }

  sort_keys(edit keys)
  var filters = [blank_filter; n]
  for at in 0..n { filters[at] = from_key(keys[at]) }

  for at in 1..n {
    is_usual = is_usual & (filters[at - 1].position != filters[at].position)
  }

  if is_usual { filters } else { none }
}

inline fn from_key(key: u64) -> Filter {
  Filter { position: Int(key >> 32), category: Int(key & 0xffff_ffff) }
}

pub inline fn sort_keys<n>(edit keys: [u64; n]) {
  require n <= 4
  claim every j in 0..n {
    every i in 0..j { keys[i] <= keys[j] }
  }

  claim every key in keys { (old keys).has(key) }
  claim every key in old keys { keys.has(key) }

  for end in 1..n {
    for at in reverse 0..end {
      (keys[at], keys[at + 1]) = (min(keys[at], keys[at + 1]), max(keys[at], keys[at + 1]))
    }
  }
}
