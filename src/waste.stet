// Limits what a tree spends on values that no record has.
//
// A branch has a slot for each category of each column that it covers, used or not. That's little
// for most columns, but one that's numbered by some outside code may have billions.
import ./group { UsedSlot }
import ./layout { Column, plane_count }
import ./record_list { list_words }
import ./records { RecordCount }

// A column's unused slots are waste if it has over this many categories for each one that's used.
const max_categories_per_use = 10

// This is 4 MiB of slots.
const least_allowance = 1 << 19

// The slots that a column wastes in each branch, if the records use this many of its categories.
fn wasted_slots(column: Column, used_count: Size) -> Size {
  is_sparse = column.category_count > max_categories_per_use * used_count
  if is_sparse { column.category_count - used_count } else { 0 }
}

// The most slots that a whole tree may waste. It never rules out one that's smaller than one list.
fn allowance(columns: [Column], size: RecordCount) -> Int {
  max(least_allowance, list_words(size, plane_count(columns)))
}

// Whether the root alone would waste too much, even if each record had values of its own.
pub fn is_too_wide(columns: [Column], size: RecordCount) -> Bool {
  columns.sum(column => wasted_slots(column, size)) > allowance(columns, size)
}

// `in_branch[c]` is what a branch wastes if it covers c columns. `spare` is what those under the
// root may waste between them, and is negative if the root wastes too much.
pub type Waste { pub readonly in_branch: List<Size>, pub readonly spare: Int }

pub fn Waste.new(columns: [Column], size: RecordCount, root_slots: [List<UsedSlot>]) -> Waste {
  var in_branch: List<Size> = [0]
  for position, column in columns {
    in_branch.push(in_branch[position] + wasted_slots(column, root_slots[position].size))
  }

  Waste { spare: allowance(columns, size) - in_branch[columns.size], in_branch }
}
