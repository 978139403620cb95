// The builder's copy of some records, from which it selects those of each child.
import ./layout { Column }
import ./record_list { Field, RecordList, blank_list }
import ./records { RecordCount }
import ./rows { Rows, Wanted }
import ./scan { Axis, tally }
import ./slot
import ./squeeze { squeeze }

// If there are rows, `list` may leave out the planes before `first_plane`.
pub data Group { list: RecordList, first_plane: Size, rows: read Rows? }

// Where a field's planes are in `list`.
fn Group.locate(self, field: Field) -> Field {
  Field { ..field, first_plane: field.first_plane - @first_plane }
}

// How many of the records have each of a column's categories.
pub fn Group.count(self, column: Column) -> List<Int> {
  var counts = List.filled(column.category_count, 0)
  located = Column { ..column, field: @locate(column.field) }
  tally(@list, [located], [], [Axis { position: 0, stride: 1 }], 1, edit counts)
  counts
}

// A category that some of a branch's records have, and its slot. The other slots are 0, and the
// builder leaves them out, since a column may have far more categories than there are records.
pub data UsedSlot { category: Size, word: u64 }

// The slots for a column's counts, in order, with no starts yet. The commonest's is omitted.
pub fn used_slots(counts: [Int]) -> List<UsedSlot> {
  claim result.count(used => used.word == slot.omitted) == 1
  claim every used in result { is_slot_for(used, counts) }
  claim every category, count in counts {
    count == 0 or any used in result { used.category == category }
  }

  omitted = commonest(counts)
  var slots = List<UsedSlot>()
  for category, count in counts {
    invariant slots.count(used => used.word == slot.omitted) == Int(omitted < category)

    if category == omitted {
      slots.push(UsedSlot { category, word: slot.omitted })
    } else if count != 0 {
      slots.push(UsedSlot { category, word: slot.pack(count, 0) })
    }
  }

  slots
}

spec fn is_slot_for(used: UsedSlot, counts: [Int]) -> Bool {
  used.category < counts.size
    and if used.word == slot.omitted {
      is_commonest(used.category, counts)
    } else {
      slot.count_of(used.word) == counts[used.category]
    }
}

// The records that these slots count, which leaves out the commonest category's.
pub fn stored_count(slots: [UsedSlot]) -> Int { slots.sum(used => slot.count_of(used.word)) }

pub spec fn is_commonest(category: Int, counts: [Int]) -> Bool {
  0 <= category < counts.size and every count in counts { count <= counts[category] }
}

pub fn commonest(counts: [Int]) -> Int {
  claim is_commonest(result, counts)

  counts.find_max_by(count => count) else panic("a column has a category")
}

// What a group borrows.
pub type Selection { size: RecordCount, words: List<u64>, rows: Rows? }

pub fn Selection.group(self) -> Group {
  Group { list: RecordList(@words, @size), first_plane: 0, rows: @rows }
}

// The `size` records of a group whose field holds `number`. Only the planes below the field are
// copied.
pub data Part { group: Group, field: Field, number: Int, size: RecordCount }

pub fn Part.select(self) -> Selection {
  var words = blank_list(@size, @field.first_plane)
  if @group.rows is some(source) {
    rows = source.select(@wanted(), edit words)
    return Selection { size: @size, words, rows }
  }

  @copy_to(edit words)
  Selection { size: @size, words, rows: none }
}

// Writes the records as a list. `out` has to be zeroed.
pub fn Part.copy_to(self, edit out: [u64]) {
  match @group.rows {
    some(rows) => rows.copy_to(@wanted(), edit out)
    none => squeeze(@group.list, @field, @number, @size, edit out)
  }
}

fn Part.wanted(self) -> Wanted {
  Wanted {
    list: @group.list,
    field: @group.locate(@field),
    number: @number,
    size: @size,
    plane_count: @field.first_plane,
  }
}
