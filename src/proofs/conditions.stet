// Why the rows that pass some filters are the records that meet their conditions.
part of conditions

pub proof fn filters_count_the_same(
  records: [[Int?]],
  layout: Layout,
  conditions: [Condition],
  filters: [Filter],
) {
  require every record in records { is_record(record, layout.values_per_column()) }
  require are_valid(conditions, layout.values_per_column()), stand_for(filters, conditions, layout)
  claim direct_count(records.map(record => layout.row_of(record)), filters)
    == records.count(record => meets(record, conditions))

  prove every record in records {
    passes(layout.row_of(record), filters) == meets(record, conditions)
  }
}

pub proof fn none_meets_the_impossible(records: [[Int?]], layout: Layout, conditions: [Condition]) {
  require every record in records { is_record(record, layout.values_per_column()) }
  require fit(records.map(record => layout.row_of(record)), layout.columns)
  require are_valid(conditions, layout.values_per_column()), is_impossible(conditions, layout)
  claim records.count(record => meets(record, conditions)) == 0
}
