// The records that a tree is built from, packed as they arrive.
import ./band { Band, PackedColumn, bands_for }
import ./categories { UnknownValue, ValueCount, category_of }
import ./tile { block_size }

// A tree keeps each count in 32 bits.
const max_records = (1 << 32) - 1

pub type RecordCount = Int where 0 <= it <= max_records

pub type Records {
  value_counts: List<ValueCount>,
  bands: List<Band>,
  pub readonly size: RecordCount,
}
  tested claim @bands.sum(band => band.column_count) == @value_counts.size

pub data WrongLength { expected: Int, found: Int }
pub data TooManyRecords {}

pub WrongLength is Shown {
  fn text(self) -> Text { "got {@found} values for {@expected} columns" }
}

pub TooManyRecords is Shown {
  fn text(self) -> Text { "a tree can count at most {max_records} records" }
}

// Starts with no records. Column c's values are the numbers from 0 to value_counts[c] - 1.
pub fn Records.new(value_counts: [ValueCount]) -> Records {
  claim result.size == 0

  Records { value_counts, bands: bands_for(value_counts), size: 0 }
}

// Adds a record, which has a value for each column, or none where that's missing.
pub fn Records.add(edit self, record: [Int?]) fails WrongLength | UnknownValue | TooManyRecords {
  tested claim succeeds == (old @size < max_records and (old self).can_hold(record))
  tested claim if succeeds { @size == old @size + 1 } else { identical(self, old self) }

  if record.size != @value_counts.size {
    fail WrongLength { expected: @value_counts.size, found: record.size }
  }

  if @size == max_records { fail TooManyRecords {} }

  var end: Size = 0
  for at in 0..@bands.size {
    first = end
    end += @bands[at].column_count
    if @bands[at].add(record[first..end], @value_counts[first..end]) { continue }

    // A refusal changes nothing, and names the first value that's unknown.
    for edit band in @bands[..at] { band.remove_last() }
    for column, value in record { _ = category_of(column, value, @value_counts[column]) }
    panic("a band refused a good record")
  }

  @size += 1
  if @size % block_size == 0 {
    for edit band in @bands { band.finish_block(@size / block_size - 1) }
  }
}

// This isn't a method, so that the package's callers can't reach it.
pub fn packed_columns(records: Records) -> List<PackedColumn> {
  var columns = List<PackedColumn>()
  for band in records.bands {
    columns.append(
      band.columns(records.value_counts[columns.size..][..band.column_count], records.size)
    )
  }

  columns
}

spec fn Records.can_hold(self, record: [Int?]) -> Bool {
  record.size == @value_counts.size and every at, value in record {
    if value is some(n) { 0 <= n < @value_counts[at] }
  }
}
