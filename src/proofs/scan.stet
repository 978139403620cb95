// Why the ones in a list's masks add up to a direct count.
part of scan

// Whether the list has a record with this number, and it passes the filters.
spec fn is_match(list: RecordList, columns: [Column], filters: [Filter], record: Int) -> Bool {
  record < list.size and has_categories(list, columns, filters, record)
}

spec fn has_categories(
  list: RecordList,
  columns: [Column],
  filters: [Filter],
  record: Int,
) -> Bool {
  filter = filters.last() else return true
  column = columns.get(filter.position) else return false
  has_categories(list, columns, filters[..filters.size - 1], record)
    and list.has_bits(record, column.field.first_plane, column.field.width, filter.category)
}

// The matches among the records before number `end`.
pub spec fn matches_before(
  list: RecordList,
  columns: [Column],
  filters: [Filter],
  end: Int,
) -> Int {
  if end <= 0 { return 0 }
  matches_before(list, columns, filters, end - 1) + Int(is_match(list, columns, filters, end - 1))
}

pub proof fn matches_are_direct(
  list: RecordList,
  columns: [Column],
  column_count: Int,
  rows: [[Int]],
  filters: [Filter],
) {
  require 0 <= column_count <= columns.size

  spec covered = columns[..column_count]

  require is_list_of(list, covered, rows), every filter in filters { is_stored(filter, covered) }

  claim matches_before(list, columns, filters, list.size) == direct_count(rows, filters)

  found = range_list(0, list.size).map(record => row_in(list, covered, record))
  prove every end in 0..list.size + 1 {
    matches_before(list, columns, filters, end) == direct_count(found[..end], filters)
  } by {
    categories_are_numbers(list, columns, column_count, filters, end - 1)
  }

  prove every row in rows {
    passes(row.first_items(column_count), filters) == passes(row, filters)
  }
}

proof fn categories_are_numbers(
  list: RecordList,
  columns: [Column],
  column_count: Int,
  filters: [Filter],
  record: Int,
) {
  require 0 <= column_count <= columns.size

  spec covered = columns[..column_count]

  require every column in covered {
    column.field.width <= 32 and column.category_count <= 1 << column.field.width
  }

  require every filter in filters { is_stored(filter, covered) }

  claim has_categories(list, columns, filters, record)
    == passes(row_in(list, covered, record), filters)

  if filters.last() is some(filter) {
    field = columns[filter.position].field
    categories_are_numbers(list, columns, column_count, filters[..filters.size - 1], record)
    bits_are_a_number(list, record, field.first_plane, field.width, filter.category)
  }
}

proof fn none_is_past_the_end(list: RecordList, columns: [Column], filters: [Filter], end: Int) {
  require end >= list.size
  claim matches_before(list, columns, filters, end)
    == matches_before(list, columns, filters, list.size)
}

proof fn ones_are_matches(
  list: RecordList,
  columns: [Column],
  filters: [Filter],
  word: Int,
  mask: u64,
) {
  require word >= 0
  require every j in 0..64 {
    has_bit(mask, j) == is_match(list, columns, filters, 64 * word + j)
  }

  claim matches_before(list, columns, filters, 64 * word + 64)
    == matches_before(list, columns, filters, 64 * word) + mask.count_ones()

  prove every end in 0..65 {
    matches_before(list, columns, filters, 64 * word + end)
      == matches_before(list, columns, filters, 64 * word)
        + range_list(0, end).count(j => has_bit(mask, j))
  }

  ones_are_bits(mask)
}

proof fn ones_are_bits(mask: u64) {
  claim mask.count_ones() == range_list(0, 64).count(j => has_bit(mask, j))
}

// The masks are for the words from `at` on, and leave out those before `first`.
proof fn stripe_ones_are_matches(
  list: RecordList,
  columns: [Column],
  filters: [Filter],
  at: Int,
  first: Int,
  masks: [u64],
) {
  require 0 <= at <= first
  require every k in 0..masks.size {
    every j in 0..64 {
      has_bit(masks[k], j)
        == (at + k >= first and is_match(list, columns, filters, 64 * (at + k) + j))
    }
  }

  claim matches_before(list, columns, filters, 64 * max(at + masks.size, first))
    == matches_before(list, columns, filters, 64 * first) + masks.sum(mask => mask.count_ones())

  if masks.last() is some(mask) {
    k = masks.size - 1
    stripe_ones_are_matches(list, columns, filters, at, first, masks[..k])
    if at + k >= first { ones_are_matches(list, columns, filters, at + k, mask) }
  }
}

spec fn lane_total(counts: [u64], lane: Int, block_count: Int) -> Int {
  if block_count <= 0 { return 0 }
  lane_total(counts, lane, block_count - 1) + (counts.get((block_count - 1) * lanes + lane) else 0)
}

proof fn lanes_add_up(counts: [u64], block_count: Int) {
  require 0 <= block_count * lanes <= counts.size
  claim range_list(0, lanes).sum(lane => lane_total(counts, lane, block_count))
    == counts[..block_count * lanes].sum()

  if block_count > 0 { lanes_add_up(counts, block_count - 1) }
}

proof fn flip_keeps_equal_bits(mask: u64, bits: u64, flip: u64) {
  require flip == 0 or flip == u64.max_value()
  claim every j in 0..64 {
    has_bit(mask & (bits ^ flip), j) == (has_bit(mask, j) and has_bit(bits, j) == (flip == 0))
  }
}
