// Packs a few neighboring columns of the records, as they arrive.
//
// A record's categories are first packed into one word, which takes a few instructions for each.
// Every 512 of those words are then turned into bit planes together.
import ./categories { ValueCount }
import ./tile { Block, Tile, blank_block, blank_tile, block_size, is_blank, lanes, transpose }

type Width = Int where 1 <= it <= 32

// The columns from `first` up to `end`.
pub type Band {
  pub readonly first: Size,
  pub readonly end: Size,
  // The bits that each column takes in a word, where the first column has the highest.
  width: Width,
  // Whether every column has two values, which makes a record quicker to check.
  pub readonly is_yes_or_no: Bool,
}

// A band's whole blocks. A plane stays empty until it has a 1, so missing values only take room if
// they occur.
pub type BandPlanes = List<List<Block>>

// A band's words since the last whole block, which are every `step`th of `words`.
pub data Pending { words: [u64], step: Size }

// One bit of every record's category. `blocks` is empty if all of the whole blocks are zero.
pub type Plane { blocks: [Block], tail: Block, tail_number: Size }

pub inline fn Plane.load(self, block: Int) -> Block {
  if block == @tail_number { return @tail }
  if @blocks.is_empty() { blank_block } else { @blocks[block] }
}

// Plane p has bit p of every record's category.
pub data PackedColumn { value_count: ValueCount, has_missing: Bool, planes: List<Plane> }

// Whether each band begins where the last one ended, and knows its columns.
pub spec fn divides(bands: [Band], value_counts: [ValueCount], end: Int) -> Bool {
  columns_before(bands, bands.size) == end and every at, band in bands {
    band.first == columns_before(bands, at) and band.suits(value_counts)
  }
}

pub spec fn columns_before(bands: [Band], at: Int) -> Int {
  if at == 0 { 0 } else { bands[at - 1].end }
}

pub spec fn Band.suits(self, value_counts: [ValueCount]) -> Bool {
  @first <= @end <= value_counts.size and every column in @first..@end {
    if @is_yes_or_no { value_counts[column] == 2 }
  }
}

pub spec fn is_known(value: Int?, value_count: Int) -> Bool {
  if value is some(n) { 0 <= n < value_count }
}

// Divides the columns among bands, each of which takes as many as fit in a word.
pub fn bands_for(value_counts: [ValueCount]) -> List<Band> {
  claim divides(result, value_counts, value_counts.size)

  var bands = List<Band>(), first = 0
  while first < value_counts.size {
    var end = first, width: Width = 1
    while end < value_counts.size {
      wider = max(width, u64(value_counts[end]).bit_width())
      if wider * (end + 1 - first) > 64 { break }
      (width, end) = (wider, end + 1)
    }

    is_yes_or_no = value_counts[first..end].all(value_count => value_count == 2)
    bands.push(Band { first, end, width, is_yes_or_no })
    first = end
  }

  bands
}

pub fn Band.blank_planes(self) -> BandPlanes {
  List.filled(@width * (@end - @first), List<Block>())
}

// The band's word for a record, or none if one of its values is unknown.
pub inline fn Band.pack(self, record: [Int?], value_counts: [ValueCount]) -> u64? {
  claim if @suits(value_counts) {
    (result is not none)
      == every column in @first..@end { is_known(record[column], value_counts[column]) }
  }

  values = record[@first..@end]
  if @is_yes_or_no and pack_yes_or_no(values) is some(word) { return word }
  pack(values, value_counts[@first..@end], @width)
}

// Returns none if a value is unknown, and may if one is missing.
inline fn pack_yes_or_no(values: [Int?]) -> u64? {
  claim if result is not none {
    every at in 0..values.size { is_known(values[at], 2) }
  }

  var word: u64 = 0, at: Size = 0
  while at + 16 <= values.size {
    sixteen = values[at..at + 16]
    word = word <<% 32
    for k in 0..4 {
      word |= (try pack_four(sixteen[4 * k..4 * k + 4])) << (24 - 8 * k)
    }

    at += 16
  }

  while at + 4 <= values.size {
    word = (word <<% 8) | try pack_four(values[at..at + 4])
    at += 4
  }

  for value in values[at..] { word = (word <<% 2) | try category(value, 2) }
  word
}

inline fn pack_four(values: [Int?]) -> u64? {
  require values.size == 4
  claim if result is not none {
    every at in 0..4 { is_known(values[at], 2) }
  }

  (a, b) = (u64.wrap(try values[0]), u64.wrap(try values[1]))
  (c, d) = (u64.wrap(try values[2]), u64.wrap(try values[3]))
  if (a | b | c | d) > 1 { return none }
  ((a * 4 + b) * 4 + c) * 4 + d
}

inline fn pack(values: [Int?], value_counts: [ValueCount], width: Width) -> u64? {
  require values.size == value_counts.size
  claim (result is not none)
    == every at in 0..values.size { is_known(values[at], value_counts[at]) }

  var word: u64 = 0, at: Size = 0
  while at + 8 <= values.size {
    (eight, limits) = (values[at..at + 8], value_counts[at..at + 8])
    for k in 0..8 { word = (word <<% width) | try category(eight[k], limits[k]) }
    at += 8
  }

  for k in at..values.size {
    word = (word <<% width) | try category(values[k], value_counts[k])
  }

  word
}

inline fn category(value: Int?, value_count: ValueCount) -> u64? {
  claim (result is not none) == is_known(value, value_count)

  n = value else return u64(value_count)

  // A negative number becomes a huge one, so that one test covers both ends of the range.
  if u64.wrap(n) < u64(value_count) { u64.wrap(n) } else { none }
}

// Adds the pending words, which make up the block with this number, to the planes.
pub simd fn add_block(pending: Pending, number: Size, edit planes: BandPlanes) {
  tile = pending.planes(planes.size)
  for at, edit plane in planes {
    if plane.is_empty() and is_blank(tile[at]) { continue }
    plane.grow_to(number, blank_block)
    plane.push(tile[at])
  }
}

inline fn Pending.planes(self, count: Size) -> Tile {
  var tile = blank_tile
  var at = 0
  for lane in 0..lanes {
    for bit in 0..64 {
      if at >= @words.size { break }
      tile[bit][lane] = @words[at]
      at += @step
    }
  }

  transpose(edit tile, count)
  tile
}

// The band's columns, given how many records have been added.
pub fn Band.columns(
  self,
  stored: BandPlanes,
  pending: Pending,
  value_counts: [ValueCount],
  size: Size,
) -> List<PackedColumn> {
  claim result.map(column => column.value_count) == value_counts[@first..@end]

  tile = pending.planes(stored.size)
  tail_number = size / block_size
  var columns = List<PackedColumn>()
  for at, value_count in value_counts[@first..@end] {
    first = stored.size - (at + 1) * @width
    var planes = List<Plane>()
    for plane in first..first + u64(value_count).bit_width() {
      planes.push(Plane { blocks: stored[plane], tail: tile[plane], tail_number })
    }

    has_missing = size > 0 and has_highest(planes, value_count, tail_number)
    columns.push(PackedColumn { value_count, has_missing, planes })
  }

  columns
}

// Whether a record has `highest`. None has a higher number, so only its 1s have to be looked for.
simd fn has_highest(planes: [Plane], highest: Int, tail_number: Int) -> Bool {
  for block in reverse 0..=tail_number {
    var found = [u64.max_value(); lanes]
    for bit, plane in planes {
      if ((highest >> bit) & 1) == 0 { continue }
      if plane.blocks.is_empty() and block < tail_number { return false }

      bits = plane.load(block)
      for k in 0..lanes { found[k] &= bits[k] }
    }

    if not is_blank(found) { return true }
  }

  false
}
