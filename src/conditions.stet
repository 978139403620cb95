// Checks a caller's conditions, and turns them into filters in the tree's order.
import ./categories { category_of }
import ./layout { Layout }
import ./scan { Filter }

// A column, and the value that a record must have there. With none, it must be missing.
pub type Condition = (Int, Int?)

// Writes one filter for each column that's named, by rising position, and returns how many there
// are. Returns none if no record can meet the conditions.
pub inline fn to_filters(conditions: [Condition], layout: Layout, edit filters: [Filter]) -> Size? {
  require filters.size >= conditions.size

  var size = 0, is_possible = true
  for (number, value) in conditions {
    position = layout.position(number)
    column = layout.columns[position]
    category = category_of(number, value, column.value_count)

    // The later conditions still have to be checked, even if this one can't be met.
    if category >= column.category_count { is_possible = false }

    var at = size
    while at > 0 and filters[at - 1].position > position { at -= 1 }
    if at > 0 and filters[at - 1].position == position {
      if filters[at - 1].category != category { is_possible = false }
      continue
    }

    for later in reverse at..size { filters[later + 1] = filters[later] }
    filters[at] = Filter { position, category }
    size += 1
  }

  if is_possible { size } else { none }
}
