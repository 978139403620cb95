// A list of records that's stored by bit planes, so that one operation tests 64 records.
//
// A record is a row of bits, and plane p has bit p of every record. The planes lie one after
// another. In a list of over 64 records each takes whole words. In a shorter one, each takes a
// power of two of bits, so that several share a word and none crosses into the next.
import ./band { Plane }
import ./records { RecordCount }
import ./tile { Block, block_size, lanes }

// Planes are read a block at a time, so this many words have to follow a list. What they hold
// doesn't matter.
pub const padding = lanes - 1

// Neighboring planes that hold one number for each record, lowest bit first.
pub data Field { first_plane: Size, width: Size }

pub fn Field.end(self) -> Int { @first_plane + @width }

// Whether it has room for the numbers below `count`.
pub spec fn Field.can_hold(self, count: Int) -> Bool { @width <= 32 and count <= 1 << @width }

// `words` begins with the list, and goes on for at least the padding.
pub type RecordList { pub readonly words: [u64], pub readonly size: RecordCount, plane_bits: Size }
  claim if @size > 64 { @plane_bits == 64 * ((@size + 63) >> 6) }

// Word k of a plane. Its bits past the list's end belong to something else.
pub spec fn RecordList.plane_word(self, plane: Int, k: Int) -> u64 {
  start = plane * @plane_bits
  (@words.get((start >> 6) + k) else 0) >> (start & 63)
}

pub spec fn RecordList.bit(self, record: Int, plane: Int) -> Bool {
  has_bit(@plane_word(plane, record / 64), record % 64)
}

// The number that a record has in `width` planes, from `first` on.
pub spec fn RecordList.number(self, record: Int, first: Int, width: Int) -> Int {
  claim if width >= 0 { 0 <= result < 1 << width }

  if width <= 0 { return 0 }
  @number(record, first, width - 1)
    + if @bit(record, first + width - 1) { 1 << (width - 1) } else { 0 }
}

// Whether a record has the lowest `width` bits of a number, in the planes from `first` on.
pub spec fn RecordList.has_bits(self, record: Int, first: Int, width: Int, number: Int) -> Bool {
  if width <= 0 { return true }
  @has_bits(record, first, width - 1, number)
    and @bit(record, first + width - 1) == (((number >> (width - 1)) & 1) == 1)
}

pub inline fn RecordList.new(words: [u64], size: RecordCount) -> RecordList {
  RecordList { words, size, plane_bits: plane_bits(size) }
}

// How far apart the planes start.
pub fn plane_bits(size: RecordCount) -> Size {
  if size > 64 { return size.round_up(64) }
  if size == 0 { 0 } else { 1 << u64(size - 1).bit_width() }
}

// The words that a list takes, without its padding.
pub fn list_words(size: RecordCount, plane_count: Int) -> Int {
  claim if plane_count >= 0 { 0 <= result <= size.ceil_div(64) * plane_count }

  (plane_bits(size) * plane_count).ceil_div(64)
}

// Zeroed room for one list and its padding.
pub fn blank_list(size: RecordCount, plane_count: Int) -> List<u64> {
  List.filled(list_words(size, plane_count) + padding, u64(0))
}

// Joins separate planes into a list.
pub fn join_planes(planes: [Plane], size: RecordCount) -> List<u64> {
  var words = blank_list(size, planes.size)
  put_planes(planes, size, edit words)
  words
}

// The same, into zeroed words.
pub simd fn put_planes(planes: [Plane], size: RecordCount, edit words: [u64]) {
  for number, plane in planes {
    for block in 0..size.ceil_div(block_size) {
      put_block(edit words, size, number, block, [plane.load(block)])
    }
  }
}

// The words that hold a plane's bits.
pub inline fn RecordList.word_count(self) -> Size { (@size + 63) >> 6 }

pub inline fn RecordList.block_count(self) -> Int { @size.ceil_div(block_size) }

// The mask of a block's records, which is all ones except in the last block.
pub inline fn RecordList.everyone(self, block: Int) -> Block {
  left = @size - block * block_size
  if left >= block_size { return [u64.max_value(); lanes] }

  var mask = [u64(0); lanes]
  whole_words = left >> 6
  partial = (u64(1) << (left & 63)) - 1
  for k in 0..lanes {
    mask[k] = if k < whole_words { u64.max_value() } else if k == whole_words { partial } else { 0 }
  }

  mask
}

// One block of a plane. Its bits outside `everyone(block)` belong to something else.
pub inline fn RecordList.load(self, plane: Int, block: Int) -> Block {
  claim every k in 0..lanes { result[k] == @plane_word(plane, block * lanes + k) }

  start = plane * @plane_bits
  at = (start >> 6) + block * lanes
  source = @words[at..at + lanes]
  var bits = [u64(0); lanes]
  for k in 0..lanes { bits[k] = source[k] >> (start & 63) }
  bits
}

// Starts to bring a block into the cache. It may be past the list's end.
pub inline fn RecordList.prefetch(self, plane: Int, block: Int) {
  @words.prefetch(((plane * @plane_bits) >> 6) + block * lanes)
}

// One lane of what `load` returns.
pub inline fn RecordList.load_word(self, plane: Int, block: Int, lane: Int) -> u64 {
  claim result == @plane_word(plane, block * lanes + lane)

  start = plane * @plane_bits
  @words[(start >> 6) + block * lanes + lane] >> (start & 63)
}

// The number in one record's field.
pub inline fn RecordList.load_number(self, record: Size, field: Field) -> Int {
  claim result == @number(record, field.first_plane, field.width)

  var number = 0
  for bit in 0..field.width {
    invariant number == @number(record, field.first_plane, bit)

    word = @load_word(field.first_plane + bit, 0, record >> 6)
    number += Int((word >> (record & 63)) & 1) << bit
  }

  number
}

// Those of `mask`'s records whose field holds `number`.
pub inline fn RecordList.narrow(self, mask: Block, block: Int, field: Field, number: Int) -> Block {
  var kept = mask
  for bit in 0..field.width {
    flip = u64((number >> bit) & 1) -% 1
    bits = @load(field.first_plane + bit, block)
    for k in 0..lanes { kept[k] &= bits[k] ^ flip }
  }

  kept
}

pub inline fn count_ones(mask: Block) -> Int {
  var total = 0
  for k in 0..lanes { total += mask[k].count_ones() }
  total
}

// Writes one block of each of some neighboring planes, in a list of `size` records. The blocks'
// bits past the list's end have to be zero.
pub inline fn put_block(
  edit words: [u64],
  size: RecordCount,
  first_plane: Int,
  block: Int,
  planes: [Block],
) {
  stride = plane_bits(size)
  if size <= 64 {
    for at, bits in planes {
      start = (first_plane + at) * stride
      words[start >> 6] |= bits[0] <<% (start & 63)
    }

    return
  }

  word_count = min((stride >> 6) - block * lanes, lanes)
  var at = first_plane * (stride >> 6) + block * lanes
  for bits in planes {
    if word_count == lanes {
      edit out = words[at..at + lanes]
      for k in 0..lanes { out[k] = bits[k] }
    } else {
      for k in 0..word_count { words[at + k] = bits[k] }
    }

    at += stride >> 6
  }
}
