// All of the records, as the builder sees them.
import parallel
import ./band { Plane }
import ./group { Group, UsedSlot, used_slots }
import ./layout { Column, Layout, slot_count }
import ./record_list { RecordList, count_ones, join_planes, put_planes }
import ./records { RecordCount, Records }
import ./rows { Rows }
import ./slot
import ./tile { block_size }
import ./waste { is_too_wide }

pub type Root {
  pub readonly columns: [Column],
  pub readonly size: RecordCount,
  planes: List<Plane>,
  copied: Copied,
}

// With rows, a column's planes are only joined into a list while it's being split. Joining them all
// would take as much memory again.
type Copied = list(List<u64>) | rows(Rows)

pub fn Root.new(layout: Layout, records: Records) -> Root {
  planes = layout.planes(records)
  copied: Copied = if suits_rows(planes, records.size) {
    :rows(Rows.of_planes(planes, records.size))
  } else {
    :list(join_planes(planes, records.size))
  }

  Root { columns: layout.columns, size: records.size, planes, copied }
}

// Rows are quicker than squeezing if there are many planes, and a child has few of the records.
simd fn suits_rows(planes: [Plane], size: RecordCount) -> Bool {
  if planes.size <= 64 { return false }

  var uncommon_bits = 0
  for plane in planes {
    var ones = 0
    for block in 0..size.ceil_div(block_size) { ones += count_ones(plane.load(block)) }
    uncommon_bits += min(ones, size - ones)
  }

  uncommon_bits / planes.size < size / 16
}

// Writes the records as one list. `words` has to be zeroed.
pub fn Root.copy_to(self, edit words: [u64]) { put_planes(@planes, @size, edit words) }

// Passes `use` a group of all the records, which it may split by the column at `position`.
pub inline fn Root.with_group<T: Owned, E>(self, position: Size, use: fn(Group) -> T fails E) -> T
    fails E {
  match @copied {
    :list(words) => use(Group { list: RecordList(words, @size), first_plane: 0, rows: none })
    :rows(rows) => {
      field = @columns[position].field
      words = join_planes(@planes[field.first_plane..field.end()], @size)
      use(Group { list: RecordList(words, @size), first_plane: field.first_plane, rows })
    }
  }
}

// Whether it might be a branch in a tree of `max_words`, as far as that's known without counting.
pub fn Root.may_branch(self, max_words: Int) -> Bool {
  slot_count(@columns) <= min(max_words, slot.max_start) and not is_too_wide(@columns, @size)
}

// Each column's slots in the root as a branch, with the count of each child but not its start.
pub fn Root.slots(self) -> List<List<UsedSlot>> {
  // Counting takes a word for each slot, so it's only for a branch that a tree could hold.
  proved require @may_branch(slot.max_start)

  parallel.filled_by(@columns.size, position => {
    @with_group(position, group => used_slots(group.count(@columns[position])))
  })
}
