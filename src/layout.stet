// The order of the columns in a tree, and where each one lies inside a node.
//
// The root covers every column, and a node that's reached through the column at some position
// covers those before it. So a column's slots and planes are at the same place in every node.
// Columns with more categories come later, since fewer nodes then have to cover them.
import ./band { PackedColumn, Plane }
import ./categories { Category, ValueCount }
import ./record_list { Field }
import ./records { Records, packed_columns }

pub type CategoryCount = Int where 0 <= it <= 1 << 32

pub data Column {
  value_count: ValueCount,
  // This leaves out the missing category if no record has it, which halves a yes-or-no column.
  category_count: CategoryCount,
  first_slot: Size,
  field: Field,
}

// `columns` is in the tree's order, and `positions` says where each of the caller's columns went.
pub type Layout { pub readonly columns: List<Column>, pub readonly positions: List<Size> }
  claim @positions.size == @columns.size
  claim every position in @positions { position < @columns.size }
  claim @positions.all_distinct(position => position)
  claim every column in @columns { column.value_count <= column.category_count }

// How many values each of the caller's columns has.
pub spec fn Layout.values_per_column(self) -> [ValueCount] {
  @positions.map(position => @columns[position].value_count)
}

// A record's categories, in the tree's order.
pub spec fn Layout.row_of(self, record: [Int?]) -> [Int] {
  claim result.size == @columns.size
  claim every category in result { -1 <= category < 1 << 32 }

  range_list(0, @columns.size).map(position => @category_at(record, position))
}

spec fn Layout.category_at(self, record: [Int?], position: Int) -> Int {
  claim -1 <= result < 1 << 32

  number = @positions.find_where(each => each == position) else return -1
  value = record.get(number) else return -1
  Category.of(value else @columns[position].value_count) else -1
}

// A Column is five words, and a position is one.
pub const words_per_column = 6

pub data UnknownColumn { column: Int }

pub UnknownColumn is Shown {
  fn text(self) -> Text { "there's no column {@column}" }
}

pub fn Layout.new(records: Records) -> Layout {
  claim result.values_per_column() == records.values_per_column()
  claim plane_count(result.columns) <= record_bits(records.values_per_column())

  packed = packed_columns(records)
  var columns = List<Column>(), positions = List.filled(packed.size, Size(0))
  columns.reserve_exact(packed.size)
  order = packed.sorted_indexes((a, b) => stored_categories(a) < stored_categories(b))
  for at, number in order {
    invariant columns.size == at and positions.size == packed.size
    invariant every position in 0..at {
      positions[order[position]] == position
        and columns[position].value_count == packed[order[position]].value_count
    }

    invariant plane_count(columns)
      <= order[..at].sum(earlier => category_bits(packed.get(earlier)?.value_count else 0))

    category_count = stored_categories(packed[number])
    width = u64(category_count - 1).bit_width()
    positions[number] = columns.size
    columns.push(Column {
      value_count: packed[number].value_count,
      category_count,
      first_slot: slot_count(columns),
      field: Field { first_plane: plane_count(columns), width },
    })
  }

  spec numbers = range_list(0, packed.size)
  prove is_permutation(order, numbers)
  proof permutation_sum(
    order,
    numbers,
    number => category_bits(packed.get(number)?.value_count else 0),
  )
  Layout { columns, positions }
}

// The most bits that a record takes in a list, which is when each column has a missing value.
pub spec fn record_bits(value_counts: [ValueCount]) -> Int {
  value_counts.sum(value_count => category_bits(value_count))
}

spec fn category_bits(value_count: ValueCount) -> Int { u64(value_count).bit_width() }

fn stored_categories(column: PackedColumn) -> Int {
  column.value_count + Int(column.has_missing or column.value_count == 0)
}

pub fn Layout.position(self, column: Int) -> Size {
  @positions.get(column) else fail UnknownColumn { column }
}

// The slots of a branch that covers these columns.
pub fn slot_count(columns: [Column]) -> Int {
  last = columns.last() else return 0
  last.first_slot + last.category_count
}

// The planes of a list that covers these columns.
pub fn plane_count(columns: [Column]) -> Int {
  last = columns.last() else return 0
  last.field.end()
}

// The planes of all the records, in the tree's order.
pub fn Layout.planes(self, records: Records) -> List<Plane> {
  packed = packed_columns(records)
  var planes = List<Plane>()
  for number in @positions.sorted_indexes((a, b) => a < b) {
    planes.extend(packed[number].planes[..@columns[@positions[number]].field.width])
  }

  planes
}
