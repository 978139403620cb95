// Counts the first two levels of a list's cube.
//
// Each rank of each column is an item, with a bit for every record that has that rank or a lower
// one. A pair's entry is the number of bits that its two items share.
import ./cube { CubeColumn }
import ./layout { Column }
import ./record_list { RecordList }
import ./tile { Block, blank_block, lanes }

// So many blocks of every item stay in the cache, and their counts fit in 16 bits.
const blocks_at_once = 32

// One block of four items. Pairs are counted four by four, which saves most of the loads.
type Quad = [Block; 4]

// An item's pair with item i, which has to be below `earlier_count`, is at `first + i * stride`.
type PairPlaces { earlier_count: Size, first: Size, stride: Size }

// Adds to level 1 of `levels`, and to level 2 if there is one.
pub simd fn count_pairs(
  list: RecordList,
  columns: [Column],
  ranks: [CubeColumn],
  edit levels: [List<u32>],
) {
  var places = List<PairPlaces>()
  for column in ranks {
    earlier_count = places.size
    for rank in 0..Int(column.rank_count) {
      places.push(PairPlaces {
        earlier_count,
        first: Int(column.firsts[1]) + rank,
        stride: column.rank_count,
      })
    }
  }

  quad_count = places.size.ceil_div(4)
  var quads = List.filled(quad_count * min(blocks_at_once, list.block_count()), [blank_block; 4])
  for first in 0..list.block_count() by blocks_at_once {
    block_count = min(blocks_at_once, list.block_count() - first)
    mark_items(list, first, block_count, columns, ranks, edit quads, edit levels[1])
    if levels.size <= 2 { continue }

    for later in 0..quad_count {
      own = places.chunk_up_to(later, 4)
      for earlier in 0..own[own.size - 1].earlier_count.ceil_div(4) {
        shared = count_shared(quads.chunk(later, block_count), quads.chunk(earlier, block_count))
        add_shared(shared, own, 4 * earlier, edit levels[2])
      }
    }
  }
}

// Works out some blocks of each item, and adds their bits to its count.
inline fn mark_items(
  list: RecordList,
  first: Int,
  block_count: Int,
  columns: [Column],
  ranks: [CubeColumn],
  edit quads: [Quad],
  edit counts: [u32],
) {
  var item = 0
  for position, column in ranks {
    field = columns[position].field
    for rank in 0..Int(column.rank_count) {
      category = column.category_of(rank)
      var ones = [0; lanes]
      for at in 0..block_count {
        var bits = list.narrow(list.everyone(first + at), first + at, field, category)
        if rank > 0 {
          lower = quads[(item - 1) / 4 * block_count + at][(item - 1) & 3]
          for k in 0..lanes { bits[k] |= lower[k] }
        }

        quads[item / 4 * block_count + at][item & 3] = bits
        for k in 0..lanes { ones[k] += bits[k].count_ones() }
      }

      counts[item] += u32(ones.sum())
      item += 1
    }
  }
}

// Word j of the result has four 16-bit counts, of what later item j shares with each earlier one.
inline fn count_shared(later: [Quad], earlier: [Quad]) -> [u64; 4] {
  require later.size == earlier.size

  var sums = [blank_block; 4]
  for at in 0..later.size {
    for j in 0..4 {
      var counts = blank_block
      for i in 0..4 {
        for k in 0..lanes {
          counts[k] |= u64((later[at][j][k] & earlier[at][i][k]).count_ones()) << (16 * i)
        }
      }

      for k in 0..lanes { sums[j][k] += counts[k] }
    }
  }

  var shared = [u64(0); 4]
  for j in 0..4 {
    for k in 0..lanes { shared[j] += sums[j][k] }
  }

  shared
}

inline fn add_shared(
  shared: [u64; 4],
  later: [PairPlaces],
  first_earlier: Int,
  edit entries: [u32],
) {
  for j, places in later {
    for i in 0..min(places.earlier_count - first_earlier, 4) {
      entries[places.first + (first_earlier + i) * places.stride] += u32(
        (shared[j] >> (16 * i)) & 0xffff
      )
    }
  }
}
