// The builder's copy of some records, from which it selects those of each child.
import ./layout { Column }
import ./record_list { Field, RecordList, blank_list }
import ./records { RecordCount }
import ./rows { Rows, Wanted }
import ./scan { Axis, tally }
import ./slot
import ./squeeze { squeeze }

// If there are rows, `list` may leave out the planes before `first_plane`.
pub data Group { list: RecordList, first_plane: Size, rows: read Rows? }

// Where a field's planes are in `list`.
fn Group.locate(self, field: Field) -> Field {
  Field { ..field, first_plane: field.first_plane - @first_plane }
}

// How many of the records have each of a column's categories.
pub fn Group.count(self, column: Column) -> List<Int> {
  var counts = List.filled(column.category_count, 0)
  located = Column { ..column, field: @locate(column.field) }
  tally(@list, [located], [], [Axis { position: 0, stride: 1 }], 1, edit counts)
  counts
}

// Puts each category's count in its slot, but omits the commonest, and returns that one's count.
pub fn Group.count_slots(self, column: Column, edit slots: [u64]) -> Int {
  counts = @count(column)
  for category, count in counts { slots[category] = slot.pack(count, 0) }

  omitted = commonest(counts)
  slots[omitted] = slot.omitted
  counts[omitted]
}

pub fn commonest(counts: [Int]) -> Int {
  counts.find_max_by(count => count) else panic("a column has a category")
}

// What a group borrows.
pub type Selection { size: RecordCount, words: List<u64>, rows: Rows? }

pub fn Selection.group(self) -> Group {
  Group { list: RecordList(@words, @size), first_plane: 0, rows: @rows }
}

// The `size` records of a group whose field holds `number`. Only the planes below the field are
// copied.
pub data Part { group: Group, field: Field, number: Int, size: RecordCount }

pub fn Part.select(self) -> Selection {
  var words = blank_list(@size, @field.first_plane)
  if @group.rows is some(source) {
    rows = source.select(@wanted(), edit words)
    return Selection { size: @size, words, rows }
  }

  @copy_to(edit words)
  Selection { size: @size, words, rows: none }
}

// Writes the records as a list. `out` has to be zeroed.
pub fn Part.copy_to(self, edit out: [u64]) {
  match @group.rows {
    some(rows) => rows.copy_to(@wanted(), edit out)
    none => squeeze(@group.list, @field, @number, @size, edit out)
  }
}

fn Part.wanted(self) -> Wanted {
  Wanted {
    list: @group.list,
    field: @group.locate(@field),
    number: @number,
    size: @size,
    plane_count: @field.first_plane,
  }
}
