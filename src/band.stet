// Stores a few neighboring columns of the records, as they arrive.
//
// A record's categories are first packed into one word, which takes a few instructions for each.
// Every 512 of those words are then turned into bit planes together.
import hint
import ./categories { ValueCount }
import ./tile { Block, Tile, blank_block, blank_tile, block_size, is_blank, lanes, transpose }

type Width = Int where 1 <= it <= 32

pub type Band {
  pub readonly column_count: Size,
  // The bits that each column takes in a word, where the first column has the highest.
  width: Width,
  // Whether every column has two values, which makes a record quicker to check.
  is_yes_or_no: Bool,
  // The words since the last whole block.
  pending: List<u64>,
  // A plane stays empty until it has a 1, so missing values only take room if they occur.
  planes: List<List<Block>>,
}

// One bit of every record's category. `blocks` is empty if all of the whole blocks are zero.
pub type Plane { blocks: [Block], tail: Block, tail_number: Size }

pub inline fn Plane.load(self, block: Int) -> Block {
  if block == @tail_number { return @tail }
  if @blocks.is_empty() { blank_block } else { @blocks[block] }
}

// Plane p has bit p of every record's category.
pub data PackedColumn { value_count: ValueCount, has_missing: Bool, planes: List<Plane> }

// Divides the columns among bands, each of which takes as many as fit in a word.
pub fn bands_for(value_counts: [ValueCount]) -> List<Band> {
  var bands = List<Band>(), first = 0
  while first < value_counts.size {
    var end = first, width: Width = 1
    while end < value_counts.size {
      wider = max(width, u64(value_counts[end]).bit_width())
      if wider * (end + 1 - first) > 64 { break }
      (width, end) = (wider, end + 1)
    }

    planes = List.filled(width * (end - first), List<Block>())
    is_yes_or_no = value_counts[first..end].all(value_count => value_count == 2)
    bands.push(Band { column_count: end - first, width, is_yes_or_no, pending: [], planes })
    first = end
  }

  bands
}

// Adds the band's part of a record. Returns false, and adds nothing, if a value is unknown.
pub inline fn Band.add(edit self, values: [Int?], value_counts: [ValueCount]) -> Bool {
  packed = if @is_yes_or_no { pack_yes_or_no(values) } else { pack(values, value_counts, @width) }
  word = packed else return false
  @pending.push(word)
  true
}

pub fn Band.remove_last(edit self) { @pending.pop() }

// The values are checked together at the end. An unknown one may have wrapped the word by then.
inline fn pack_yes_or_no(values: [Int?]) -> u64? {
  var word: u64 = 0, seen: u64 = 0, at: Size = 0
  while at + 16 <= values.size {
    sixteen = values[at..at + 16]
    for k in 0..16 {
      word = word *% 4 +% unchecked_category(sixteen[k], edit seen)
    }

    at += 16
  }

  for value in values[at..] { word = word *% 4 +% unchecked_category(value, edit seen) }
  if seen <= 1 { word } else { none }
}

inline fn unchecked_category(value: Int?, edit seen: u64) -> u64 {
  n = value else {
    hint.cold_path()
    return 2
  }

  seen |= u64.wrap(n)
  u64.wrap(n)
}

inline fn pack(values: [Int?], value_counts: [ValueCount], width: Width) -> u64? {
  require values.size == value_counts.size

  var word: u64 = 0, at: Size = 0
  while at + 8 <= values.size {
    (eight, limits) = (values[at..at + 8], value_counts[at..at + 8])
    for k in 0..8 { word = (word <<% width) | try category(eight[k], limits[k]) }
    at += 8
  }

  for k in at..values.size {
    word = (word <<% width) | try category(values[k], value_counts[k])
  }

  word
}

inline fn category(value: Int?, value_count: ValueCount) -> u64? {
  n = value else {
    hint.cold_path()
    return u64(value_count)
  }

  // A negative number becomes a huge one, so that one test covers both ends of the range.
  if u64.wrap(n) >= u64(value_count) {
    hint.cold_path()
    return none
  }

  u64.wrap(n)
}

// Moves the pending words, which make up the block with this number, to the planes.
pub simd fn Band.finish_block(edit self, number: Size) {
  tile = @pending_planes()
  @pending.clear()
  for at, edit plane in @planes {
    if plane.is_empty() and is_blank(tile[at]) { continue }
    plane.grow_to(number, blank_block)
    plane.push(tile[at])
  }
}

inline fn Band.pending_planes(self) -> Tile {
  var tile = blank_tile
  for lane, words in @pending.chunks(64) {
    for bit, word in words { tile[bit][lane] = word }
  }

  transpose(edit tile, @planes.size)
  tile
}

// The band's columns, given how many records have been added.
pub fn Band.columns(self, value_counts: [ValueCount], size: Size) -> List<PackedColumn> {
  tile = @pending_planes()
  tail_number = size / block_size
  var columns = List<PackedColumn>()
  for at, value_count in value_counts {
    first = @planes.size - (at + 1) * @width
    var planes = List<Plane>()
    for plane in first..first + u64(value_count).bit_width() {
      planes.push(Plane { blocks: @planes[plane], tail: tile[plane], tail_number })
    }

    has_missing = size > 0 and has_highest(planes, value_count, tail_number)
    columns.push(PackedColumn { value_count, has_missing, planes })
  }

  columns
}

// Whether a record has `highest`. None has a higher number, so only its 1s have to be looked for.
simd fn has_highest(planes: [Plane], highest: Int, tail_number: Int) -> Bool {
  for block in reverse 0..=tail_number {
    var found = [u64.max_value(); lanes]
    for bit, plane in planes {
      if ((highest >> bit) & 1) == 0 { continue }
      if plane.blocks.is_empty() and block < tail_number { return false }

      bits = plane.load(block)
      for k in 0..lanes { found[k] &= bits[k] }
    }

    if not is_blank(found) { return true }
  }

  false
}
