// A list of records that's stored by bit planes, so that one operation tests 64 records.
//
// A record is a row of bits, and plane p has bit p of every record. The planes lie one after
// another. In a list of over 64 records each takes whole words. In a shorter one, each takes a
// power of two of bits, so that several share a word and none crosses into the next.
import ./band { Plane }
import ./records { RecordCount }
import ./tile { Block, block_size, lanes }

// Planes are read a block at a time, so this many words have to follow a list. What they hold
// doesn't matter.
pub const padding = lanes - 1

// Neighboring planes that hold one number for each record, lowest bit first.
pub data Field { first_plane: Size, width: Size }

pub fn Field.end(self) -> Int { @first_plane + @width }

// `words` begins with the list, and goes on for at least the padding.
pub type RecordList { pub readonly words: [u64], pub readonly size: RecordCount, plane_bits: Size }

pub inline fn RecordList.new(words: [u64], size: RecordCount) -> RecordList {
  RecordList { words, size, plane_bits: plane_bits(size) }
}

fn plane_bits(size: RecordCount) -> Size {
  if size > 64 { return size.round_up(64) }
  if size == 0 { 0 } else { 1 << u64(size - 1).bit_width() }
}

// The words that a list takes, without its padding.
pub fn list_words(size: RecordCount, plane_count: Int) -> Int {
  (plane_bits(size) * plane_count).ceil_div(64)
}

// Zeroed room for one list and its padding.
pub fn blank_list(size: RecordCount, plane_count: Int) -> List<u64> {
  List.filled(list_words(size, plane_count) + padding, u64(0))
}

// Joins separate planes, whose bits past `size` are zero, into a list.
pub fn join_planes(planes: [Plane], size: RecordCount) -> List<u64> {
  var words = blank_list(size, planes.size)
  for number, plane in planes {
    start = number * plane_bits(size)
    for at in 0..size.ceil_div(64) {
      put_bits(edit words, start + 64 * at, plane.load(at / lanes)[at % lanes])
    }
  }

  words
}

pub inline fn RecordList.block_count(self) -> Int { @size.ceil_div(block_size) }

// The mask of a block's records, which is all ones except in the last block.
pub inline fn RecordList.everyone(self, block: Int) -> Block {
  left = @size - block * block_size
  if left >= block_size { return [u64.max_value(); lanes] }

  var mask = [u64(0); lanes]
  whole_words = left >> 6
  partial = (u64(1) << (left & 63)) - 1
  for k in 0..lanes {
    mask[k] = if k < whole_words { u64.max_value() } else if k == whole_words { partial } else { 0 }
  }

  mask
}

// One block of a plane. Its bits outside `everyone(block)` belong to something else.
pub inline fn RecordList.load(self, plane: Int, block: Int) -> Block {
  start = plane * @plane_bits
  at = (start >> 6) + block * lanes
  source = @words[at..at + lanes]
  var bits = [u64(0); lanes]
  for k in 0..lanes { bits[k] = source[k] >> (start & 63) }
  bits
}

// One lane of what `load` returns.
pub inline fn RecordList.load_word(self, plane: Int, block: Int, lane: Int) -> u64 {
  start = plane * @plane_bits
  @words[(start >> 6) + block * lanes + lane] >> (start & 63)
}

// Those of `mask`'s records whose field holds `number`.
pub inline fn RecordList.narrow(self, mask: Block, block: Int, field: Field, number: Int) -> Block {
  var kept = mask
  for bit in 0..field.width {
    flip = u64((number >> bit) & 1) -% 1
    bits = @load(field.first_plane + bit, block)
    for k in 0..lanes { kept[k] &= bits[k] ^ flip }
  }

  kept
}

pub inline fn count_ones(mask: Block) -> Int {
  var total = 0
  for k in 0..lanes { total += mask[k].count_ones() }
  total
}

// Copies the `size` records whose field holds `number` into `out`, as a list of just the planes
// below the field. `out` has to be zeroed, and have room for the padding.
pub simd fn RecordList.select(self, field: Field, number: Int, size: RecordCount, edit out: [u64]) {
  out_plane_bits = plane_bits(size)
  var copied = 0, starts = [0; lanes]
  for block in 0..@block_count() {
    mask = @narrow(@everyone(block), block, field, number)
    for k in 0..lanes {
      starts[k] = copied
      copied += mask[k].count_ones()
    }

    if copied == starts[0] { continue }
    moves = plan_moves(mask)
    for plane in 0..field.first_plane {
      bits = compress(@load(plane, block), mask, moves)
      for k in 0..lanes {
        put_bits(edit out, plane * out_plane_bits + starts[k], bits[k])
      }
    }
  }

  if copied != size { panic("a selection's size differs from its tally") }
}

inline fn put_bits(edit words: [u64], start: Int, bits: u64) {
  shift = start & 63
  words[start >> 6] |= bits <<% shift
  words[(start >> 6) + 1] |= (bits >> 1) >> (63 - shift)
}

// These two functions pack the bits under a mask into the low end of each word, by the method of
// Hacker's Delight, section 7-4. A bit has to move down by the number of gaps below it, and does so
// in six rounds, one for each binary digit of that number. The plan says which bits move in each
// round, and serves for every plane.
inline fn plan_moves(mask: Block) -> [Block; 6] {
  var moves = [[u64(0); lanes]; 6], kept = mask, gaps = mask
  for k in 0..lanes { gaps[k] = ~mask[k] <<% 1 }
  for round in 0..6 {
    for k in 0..lanes {
      odd = running_parity(gaps[k])
      moves[round][k] = odd & kept[k]
      kept[k] = (kept[k] ^ moves[round][k]) | (moves[round][k] >> (1 << round))
      gaps[k] &= ~odd
    }
  }

  moves
}

inline fn compress(bits: Block, mask: Block, moves: [Block; 6]) -> Block {
  var kept = bits
  for k in 0..lanes { kept[k] &= mask[k] }
  for round in 0..6 {
    for k in 0..lanes {
      moving = kept[k] & moves[round][k]
      kept[k] = (kept[k] ^ moving) | (moving >> (1 << round))
    }
  }

  kept
}

// Each bit of the result says whether an odd number of `word`'s bits are set, up to that one.
inline fn running_parity(word: u64) -> u64 {
  var parity = word
  parity ^= parity <<% 1
  parity ^= parity <<% 2
  parity ^= parity <<% 4
  parity ^= parity <<% 8
  parity ^= parity <<% 16
  parity ^ (parity <<% 32)
}
