// Counts and tallies the records of one list.
part scan_sift, scan_tally, proofs/scan, proofs/scan_sift, proofs/scan_tally

import ./categories { Category }
import ./conditions { is_stored }
import ./direct {
  are_axes, category_in, cell_count, cell_filters, direct_count, earlier_axes, fit, passes,
}
import ./layout { Column }
import ./proofs/division { divides_as }
import ./record_list { RecordList }
import ./sheet { Sheet, Target }
import ./sieve {
  Run, Sieve, are_for, end_of, lands, last_sieve_moves, offset_at, offset_is_at_most_the_greatest,
  runs_give_their_offsets, sifted,
}
import ./stripe { Stripe, bits_are_a_number, is_long, long, one_word, prefetch_start, short }
import ./tile { Block, blank_block, block_size, lanes }

// Asks that the column at `position` has this category, which is one that the tree stores.
pub data Filter { position: Size, category: Category }

pub const blank_filter = Filter { position: 0, category: 0 }

// A column of a table, whose neighboring categories are `stride` cells apart.
pub data Axis { position: Size, stride: Size }

// Whether the list has these rows, in any order, with their categories in these columns.
pub spec fn is_list_of(list: RecordList, columns: [Column], rows: [[Int]]) -> Bool {
  (every column in columns {
    column.field.width <= 32 and column.category_count <= 1 << column.field.width
  })
    and is_permutation(
      range_list(0, list.size).map(record => row_in(list, columns, record)),
      rows.map(row => row.first_items(columns.size)),
    )
}

spec fn row_in(list: RecordList, columns: [Column], record: Int) -> [Int] {
  columns.map(column => list.number(record, column.field.first_plane, column.field.width))
}

pub inline fn count_matches(list: RecordList, columns: [Column], filters: [Filter]) -> Int {
  claim result == matches_before(list, columns, filters, list.size)

  if 0 < list.size < 64 {
    count_word(list, columns, filters)
  } else {
    count_blocks(list, columns, filters)
  }
}

// A column with thousands of values leads to many tiny lists, where vectors would only cost time.
inline fn count_word(list: RecordList, columns: [Column], filters: [Filter]) -> Int {
  proved require list.size < 64
  claim result == matches_before(list, columns, filters, list.size)

  var mask = (u64(1) << list.size) - 1
  for done, filter in filters {
    field = columns[filter.position].field
    for bit in 0..field.width {
      invariant every j in 0..64 {
        has_bit(mask, j)
          == (is_match(list, columns, filters[..done], j)
            and list.has_bits(j, field.first_plane, bit, filter.category))
      }

      flip = u64((filter.category >> bit) & 1) -% 1
      bits = list.load_word(field.first_plane + bit, 0, 0)
      proof flip_keeps_equal_bits(mask, bits, flip)
      mask &= bits ^ flip
    }
  }

  proof ones_are_matches(list, columns, filters, 0, mask)
  proof none_is_past_the_end(list, columns, filters, 64)
  mask.count_ones()
}

simd fn count_blocks(list: RecordList, columns: [Column], filters: [Filter]) -> Int {
  claim result == matches_before(list, columns, filters, list.size)

  if is_long(list) {
    count_stripes<long>(list, columns, filters)
  } else {
    count_stripes<short>(list, columns, filters)
  }
}

inline fn count_stripes<n>(list: RecordList, columns: [Column], filters: [Filter]) -> Int {
  proved require n == short or list.size > 64
  claim result == matches_before(list, columns, filters, list.size)

  var sums = blank_block
  spec var counted = 0
  for first in 0..list.word_count() by n {
    invariant counted == first and first % n == 0
    invariant sums.sum() == matches_before(list, columns, filters, 64 * first)

    stripe = Stripe<n>.new(list, first)
    masks = matches(stripe, columns, filters)
    add_ones(edit sums, masks)
    proof stripe_ones_are_matches(list, columns, filters, stripe.at, first, masks)

    spec counted += n
  }

  total(sums)
}

inline fn matches<n>(stripe: Stripe<n>, columns: [Column], filters: [Filter]) -> [u64; n] {
  claim if stripe.is_aligned() { are_matches(result, stripe, columns, filters) }

  var mask = stripe.records
  for filter in filters {
    mask = stripe.narrow(mask, columns[filter.position].field, filter.category)
  }

  mask
}

spec fn are_matches<n>(
  masks: [u64; n],
  stripe: Stripe<n>,
  columns: [Column],
  filters: [Filter],
) -> Bool {
  every k in 0..n {
    every j in 0..64 {
      has_bit(masks[k], j)
        == (has_bit(stripe.records[k], j)
          and has_categories(stripe.list, columns, filters, 64 * (stripe.at + k) + j))
    }
  }
}

// A stripe's own counts are added first. They can't overflow, so only one sum needs a check.
inline fn add_ones<n>(edit sums: Block, bits: [u64; n]) {
  claim sums.sum() == (old sums).sum() + bits.sum(word => word.count_ones())

  var ones = [u64(0); n]
  for k in 0..n { ones[k] = u64(bits[k].count_ones()) }
  prove ones[..] == bits.map(word => u64(word.count_ones()))
  for k in 0..lanes {
    invariant sums.sum()
      == (old sums).sum() + range_list(0, k).sum(lane => lane_total(ones, lane, n / lanes))

    var lane_ones: u64 = 0
    for block in 0..n / lanes {
      invariant lane_ones == lane_total(ones, k, block)

      lane_ones += ones[block * lanes + k]
    }

    sums[k] += lane_ones
  }

  proof lanes_add_up(ones, n / lanes)
}

inline fn total(sums: Block) -> Int {
  claim result == sums.sum()

  var sum: u64 = 0
  for k in 0..lanes { sum += sums[k] }
  Int(sum)
}
