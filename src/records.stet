// The records that a tree is built from, packed as they arrive.
import ./categories { UnknownValue, ValueCount, category_of }

// A tree keeps each count in 32 bits.
const max_records = (1 << 32) - 1

pub type RecordCount = Int where 0 <= it <= max_records

// Plane p has bit p of every record's category, 64 records to a word.
pub data PackedColumn { value_count: ValueCount, has_missing: Bool, planes: List<List<u64>> }

pub type Records { columns: List<PackedColumn>, pub readonly size: RecordCount }

pub data WrongLength { expected: Int, found: Int }
pub data TooManyRecords {}

pub WrongLength is Shown {
  fn text(self) -> Text { "got {@found} values for {@expected} columns" }
}

pub TooManyRecords is Shown {
  fn text(self) -> Text { "a tree can count at most {max_records} records" }
}

// Starts with no records. Column c's values are the numbers from 0 to value_counts[c] - 1.
pub fn Records.new(value_counts: [ValueCount]) -> Records {
  claim result.size == 0

  columns = value_counts.map(value_count => {
    planes = List.filled(u64(value_count).bit_width(), List<u64>())
    PackedColumn { value_count, has_missing: false, planes }
  })

  Records { columns, size: 0 }
}

// Adds a record, which has a value for each column, or none where that's missing.
pub fn Records.add(edit self, record: [Int?]) fails WrongLength | UnknownValue | TooManyRecords {
  claim succeeds == (old @size < max_records and (old self).can_hold(record))
  claim if succeeds { @size == old @size + 1 } else { identical(self, old self) }

  if record.size != @columns.size {
    fail WrongLength { expected: @columns.size, found: record.size }
  }

  if @size == max_records { fail TooManyRecords {} }

  // Every value is checked before the first is stored, so that a refusal changes nothing.
  for at, value in record { _ = category_of(at, value, @columns[at].value_count) }
  for at, value in record { @columns[at].store(@size, value) }
  @size += 1
}

fn PackedColumn.store(edit self, row: RecordCount, value: Int?) {
  category = u64(value else @value_count)
  if value is none { @has_missing = true }
  for bit, edit plane in @planes {
    if row % 64 == 0 { plane.push(0) }
    plane[row / 64] |= ((category >> bit) & 1) << (row % 64)
  }
}

// This isn't a method, so that the package's callers can't reach it.
pub fn packed_columns(records: Records) -> [PackedColumn] { records.columns }

spec fn Records.can_hold(self, record: [Int?]) -> Bool {
  record.size == @columns.size and every at, value in record {
    if value is some(n) { 0 <= n < @columns[at].value_count }
  }
}
