// All of the records, as the builder sees them.
//
// Their planes are borrowed, and only one column's are joined into a list at a time. Joining them
// all would take as much memory again as the records do.
import parallel
import ./band { Plane }
import ./group { Group, Rows }
import ./layout { Column, Layout }
import ./record_list { RecordList, join_planes, put_planes }
import ./records { RecordCount, Records }

pub type Root {
  pub readonly columns: [Column],
  pub readonly size: RecordCount,
  planes: List<Plane>,
  rows: Rows,
}

pub fn Root.new(layout: Layout, records: Records) -> Root {
  planes = layout.planes(records)
  rows = Rows.of_planes(planes, records.size)
  Root { columns: layout.columns, size: records.size, planes, rows }
}

// Writes the records as one list. `words` has to be zeroed.
pub fn Root.copy_to(self, edit words: [u64]) { put_planes(@planes, @size, edit words) }

pub fn Root.column_planes(self, position: Size) -> List<u64> {
  field = @columns[position].field
  join_planes(@planes[field.first_plane..field.end()], @size)
}

// A group that can only be split by the column at `position`, given its `column_planes`.
pub fn Root.group(self, position: Size, planes: [u64]) -> Group {
  Group {
    list: RecordList(planes, @size),
    first_plane: @columns[position].field.first_plane,
    rows: @rows,
  }
}

// The slots of the root as a branch, with the count of each child but not its start.
pub fn Root.slots(self) -> List<u64> {
  parallel
    .filled_by(@columns.size, position => {
      var slots = List.filled(@columns[position].category_count, u64(0))
      planes = @column_planes(position)
      _ = @group(position, planes).count_slots(@columns[position], edit slots)
      slots
    })
    .flatten()
}
