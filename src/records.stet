// The records that a tree is built from, packed as they arrive.
import ./band {
  Band, BandPlanes, PackedColumn, Pending, add_block, bands_for, columns_before, divides, is_known,
}
import ./categories { UnknownValue, ValueCount, category_of }
import ./names {
  NamedColumn, Names, RepeatedColumnName, RepeatedValueName, are_distinct, column_names,
  is_first_repeated_value, name_bytes, repeats_first,
}
import ./tile { block_size }

// A tree keeps each count in 32 bits.
const max_records = (1 << 32) - 1

pub type RecordCount = Int where 0 <= it <= max_records

pub type Records {
  value_counts: List<ValueCount>,
  names: Names,
  bands: List<Band>,
  // For each record since the last whole block, a word for each band.
  pending: List<u64>,
  planes: List<BandPlanes>,
  pub readonly size: RecordCount,
  added: ProofOnly<List<List<Int?>>> = proof_only([]),
}
  claim divides(@bands, @value_counts, @value_counts.size)
  claim @names.fits(@value_counts)

pub data WrongLength { expected: Int, found: Int }
pub data TooManyRecords {}

pub WrongLength is Shown {
  fn text(self) -> Text { "got {@found} values for {@expected} columns" }
}

pub TooManyRecords is Shown {
  fn text(self) -> Text { "a tree can count at most {max_records} records" }
}

// What the records were started with.
pub spec fn Records.values_per_column(self) -> [ValueCount] { @value_counts }

// The names that they were started with, which is no columns at all if they had none.
pub spec fn Records.named_columns(self) -> [NamedColumn] { @names.columns() }

// The records that have been added.
pub spec fn Records.rows(self) -> [[Int?]] { @added }

// Starts with no records. Column c's values are the numbers from 0 to value_counts[c] - 1.
pub fn Records.new(value_counts: [ValueCount]) -> Records {
  claim result.size == 0 and result.rows().is_empty() and result.values_per_column() == value_counts
  claim result.named_columns().is_empty() and names_of(result).bytes() == 0

  bands = bands_for(value_counts)
  Records {
    value_counts,
    names: Names.empty(),
    pending: [],
    planes: bands.map(band => band.blank_planes()),
    bands,
    size: 0,
  }
}

// The same as `new`, but a tree that's built from them keeps these names. Each column has as many
// values as it has names for.
pub fn Records.named(columns: [NamedColumn]) -> Records
    fails RepeatedColumnName | RepeatedValueName {
  claim succeeds == are_distinct(columns)
  claim if fails RepeatedColumnName(refusal) { repeats_first(refusal.name, column_names(columns)) }
  claim if fails RepeatedValueName(refusal) { is_first_repeated_value(refusal, columns) }
  claim if succeeds {
    result.size == 0
      and result.rows().is_empty()
      and result.values_per_column() == columns.map(column => column.values.size)
      and result.named_columns() == columns
      and names_of(result).bytes() == name_bytes(columns)
  }

  names = Names(columns)
  Records { ..Records(columns.map(column => ValueCount(column.values.size))), names }
}

// Adds a record, which has a value for each column, or none where that's missing.
pub fn Records.add(edit self, record: [Int?]) fails WrongLength | UnknownValue | TooManyRecords {
  claim succeeds == (old @size < max_records and is_record(record, old @value_counts))
  claim if succeeds { @size == old @size + 1 } else { identical(self, old self) }
  claim @values_per_column() == (old self).values_per_column()
  claim identical(@names, old @names)
  claim if succeeds { @rows() == (old self).rows() + [record] }

  if record.size != @value_counts.size {
    fail WrongLength { expected: @value_counts.size, found: record.size }
  }

  if @size == max_records { fail TooManyRecords {} }

  start = @pending.size
  for at, band in @bands {
    // The earlier records' words stay as they were, so a refusal only has to cut the list back.
    invariant @pending.size >= start and @pending[..start] == old @pending
    invariant every column in 0..columns_before(@bands, at) {
      is_known(record[column], @value_counts[column])
    }

    word = band.pack(record, @value_counts) else {
      // A refusal changes nothing, and names the first value that's unknown.
      @pending.truncate(start)
      for column, value in record { _ = category_of(column, value, @value_counts[column]) }
      panic("a band refused a good record")
    }

    @pending.push(word)
  }

  @size += 1
  @added = proof_only(@added + [record])
  if @size % block_size == 0 {
    for at, edit planes in @planes {
      add_block(
        Pending { words: @pending[at..], step: @bands.size },
        @size / block_size - 1,
        edit planes,
      )
    }

    @pending.clear()
  }
}

// These two aren't methods, so that the package's callers can't reach them.
pub fn names_of(records: Records) -> read Names { records.names }

pub fn packed_columns(records: Records) -> List<PackedColumn> {
  claim result.map(column => column.value_count) == records.values_per_column()

  var columns = List<PackedColumn>()
  for at, band in records.bands {
    invariant columns.map(column => column.value_count)
      == records.value_counts[..columns_before(records.bands, at)]

    pending = Pending {
      words: records.pending[min(at, records.pending.size)..],
      step: records.bands.size,
    }

    columns.append(band.columns(records.planes[at], pending, records.value_counts, records.size))
  }

  columns
}

// Whether it has a known or a missing value for each column.
pub spec fn is_record(record: [Int?], value_counts: [ValueCount]) -> Bool {
  record.size == value_counts.size and every at, value in record {
    if value is some(n) { 0 <= n < value_counts[at] }
  }
}
