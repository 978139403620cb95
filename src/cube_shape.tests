import ./record_list { Field }

fn column_counts(category_counts: [Size], record_count: RecordCount, max_bytes: Int) -> List<Size> {
  columns = category_counts.map(category_count => {
    Column {
      value_count: 0,
      category_count,
      first_slot: 0,
      field: Field { first_plane: 0, width: 0 },
    }
  })

  shape = Shape(columns, record_count, max_bytes)
  List.filled_by(max_depth, at => shape.column_count(at + 1))
}

const plenty = 1 << 30

expect column_counts(List.filled(30, 5), 1_000_000, plenty) == [30, 30, 30, 30]
expect column_counts(List.filled(30, 5), 1_000_000, 2_000_000) == [30, 30, 30, 0]
expect column_counts(List.filled(30, 5), 10_000, plenty) == [30, 30, 0, 0]
expect column_counts(List.filled(30, 5), 1024, plenty) == [0, 0, 0, 0]
expect column_counts(List.filled(30, 5), 1_000_000, 0) == [0, 0, 0, 0]
expect column_counts(List.filled(300, 2), 1_000_000, plenty) == [300, 300, 300, 0]
expect column_counts(List.filled(30, Size(5)) + [512, 513], 1_000_000, plenty) == [31, 31, 31, 30]
expect column_counts([2, 2], 1_000_000, plenty) == [2, 2, 0, 0]
