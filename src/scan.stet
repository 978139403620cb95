// Counts and tallies the records of one list.
import ./categories { Category }
import ./layout { Column }
import ./record_list { RecordList }
import ./stripe { Stripe, is_long, long, prefetch_start, short }
import ./tile { Block, blank_block, lanes }

// Asks that the column at `position` has this category, which is one that the tree stores.
pub data Filter { position: Size, category: Category }

pub const blank_filter = Filter { position: 0, category: 0 }

// A column of a table, whose neighboring categories are `stride` cells apart.
pub data Axis { position: Size, stride: Size }

// Counting a cell's mask takes about as long as decoding this many records.
const records_per_mask = 2

// The running counts for more cells wouldn't stay in the cache.
const max_masks = 512

pub inline fn count_matches(list: RecordList, columns: [Column], filters: [Filter]) -> Int {
  if 0 < list.size < 64 {
    count_word(list, columns, filters)
  } else {
    count_blocks(list, columns, filters)
  }
}

// A column with thousands of values leads to many tiny lists, where vectors would only cost time.
inline fn count_word(list: RecordList, columns: [Column], filters: [Filter]) -> Int {
  var mask = (u64(1) << list.size) - 1
  for filter in filters {
    field = columns[filter.position].field
    for bit in 0..field.width {
      flip = u64((filter.category >> bit) & 1) -% 1
      mask &= list.load_word(field.first_plane + bit, 0, 0) ^ flip
    }
  }

  mask.count_ones()
}

simd fn count_blocks(list: RecordList, columns: [Column], filters: [Filter]) -> Int {
  if is_long(list) {
    count_stripes<long>(list, columns, filters)
  } else {
    count_stripes<short>(list, columns, filters)
  }
}

inline fn count_stripes<n>(list: RecordList, columns: [Column], filters: [Filter]) -> Int {
  var sums = blank_block
  for first in 0..list.word_count() by n {
    add_ones(edit sums, matches(Stripe<n>.new(list, first), columns, filters))
  }

  total(sums)
}

inline fn matches<n>(stripe: Stripe<n>, columns: [Column], filters: [Filter]) -> [u64; n] {
  var mask = stripe.records
  for filter in filters {
    mask = stripe.narrow(mask, columns[filter.position].field, filter.category)
  }

  mask
}

// A stripe's own counts are added first. They can't overflow, so only one sum needs a check.
inline fn add_ones<n>(edit sums: Block, bits: [u64; n]) {
  var ones = [u64(0); n]
  for k in 0..n { ones[k] = u64(bits[k].count_ones()) }
  for k in 0..lanes {
    var lane_ones: u64 = 0
    for block in 0..n / lanes { lane_ones += ones[block * lanes + k] }
    sums[k] += lane_ones
  }
}

inline fn total(sums: Block) -> Int {
  var sum: u64 = 0
  for k in 0..lanes { sum += sums[k] }
  Int(sum)
}

inline fn both<n>(a: [u64; n], b: [u64; n]) -> [u64; n] {
  var bits = a
  for k in 0..n { bits[k] &= b[k] }
  bits
}

// Adds `weight` to the cell of each record that passes the filters. There's at least one axis, and
// the first changes fastest.
pub fn tally(
  list: RecordList,
  columns: [Column],
  filters: [Filter],
  axes: [Axis],
  weight: Int,
  edit cells: [Int],
) {
  if cells.size > min(list.size / records_per_mask, max_masks) {
    tally_by_record(list, columns, filters, axes, weight, edit cells)
  } else if is_long(list) {
    tally_by_cell<long>(list, columns, filters, axes, weight, edit cells)
  } else {
    tally_by_cell<short>(list, columns, filters, axes, weight, edit cells)
  }
}

// Splits each stripe's mask by one axis after another, and counts the bits that are left for each
// cell. The lanes' counts are only added together at the end.
simd fn tally_by_cell<n>(
  list: RecordList,
  columns: [Column],
  filters: [Filter],
  axes: [Axis],
  weight: Int,
  edit cells: [Int],
) {
  for filter in filters { prefetch_start(list, columns[filter.position].field) }
  for axis in axes { prefetch_start(list, columns[axis.position].field) }

  last = axes[axes.size - 1]
  var masks = List.filled(last.stride, [u64(0); n]), sums = List.filled(cells.size, blank_block)
  for first in 0..list.word_count() by n {
    stripe = Stripe<n>.new(list, first)
    masks[0] = matches(stripe, columns, filters)
    for axis in axes[..axes.size - 1] {
      Column { field, category_count, .. } = columns[axis.position]
      stripe.each_number(field, category_count, (category, bits) => {
        for at in 0..axis.stride { masks[category * axis.stride + at] = both(masks[at], bits) }
      })
    }

    Column { field, category_count, .. } = columns[last.position]
    stripe.each_number(field, category_count, (category, bits) => {
      edit row = sums.chunk(category, masks.size)
      for at in 0..masks.size { add_ones(edit row[at], both(masks[at], bits)) }
    })
  }

  for at, sum in sums { cells[at] += weight * total(sum) }
}

simd fn tally_by_record(
  list: RecordList,
  columns: [Column],
  filters: [Filter],
  axes: [Axis],
  weight: Int,
  edit cells: [Int],
) {
  for block in 0..list.block_count() {
    BlockTally { list, block, columns, weight }.by_record(
      matches(Stripe<short>.new(list, block * lanes), columns, filters),
      axes,
      edit cells,
    )
  }
}

type BlockTally { list: RecordList, block: Int, columns: [Column], weight: Int }

inline fn BlockTally.by_record(self, mask: Block, axes: [Axis], edit cells: [Int]) {
  for lane in 0..lanes {
    var left = mask[lane]
    if left == 0 { continue }

    indexes = @cell_indexes(lane, axes)
    for _ in 0..left.count_ones() {
      cells[indexes[left.trailing_zeros()]] += @weight
      left &= left - 1
    }
  }
}

// The cells of 64 records. Bits past the list's end give numbers that mean nothing, and may wrap.
inline fn BlockTally.cell_indexes(self, lane: Int, axes: [Axis]) -> [u32; 64] {
  var indexes = [u32(0); 64]
  for axis in axes {
    field = @columns[axis.position].field
    for bit in 0..field.width {
      step = u32(axis.stride << bit)
      word = @list.load_word(field.first_plane + bit, @block, lane)
      (low, high) = (u32.wrap(word), u32(word >> 32))
      for k in 0..32 {
        indexes[k] +%= if (low & (u32(1) << k)) != 0 { step } else { 0 }
      }

      for k in 0..32 {
        indexes[32 + k] +%= if (high & (u32(1) << k)) != 0 { step } else { 0 }
      }
    }
  }

  indexes
}
