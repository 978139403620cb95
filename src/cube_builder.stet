// Counts a cube's entries, and packs them.
//
// A column's part of each level comes from the smaller cubes of its children, as in a tree. Those
// are counted in the same way, until a cube only needs pairs of columns.
import parallel
import ./cube { Cube, CubeColumn, Depth, EntryCount, Level, Rank, max_depth }
import ./cube_shape { Shape, level_bytes }
import ./group { Group, Part, commonest, is_commonest }
import ./layout { Column }
import ./pairs { count_pairs }
import ./root { Root }

// A list of entries for each level, from level 0.
type Levels = List<List<u32>>

// A cube whose entries aren't packed yet. `parts[c][k]` is column c's part of level k + 1.
pub type CountedCube { pub readonly cube: Cube, record_count: u32, parts: List<Levels> }

type Counter { columns: [Column], ranks: [CubeColumn], shape: read Shape }

pub fn CountedCube.new(root: Root, shape: Shape) -> CountedCube {
  claim result.cube.bytes() <= shape.most_bytes()

  column_count = shape.column_count(1)
  ranks = parallel.filled_by(column_count, position => rank_column(root, shape, position))
  counter = Counter { columns: root.columns, ranks, shape }

  // The last columns take longest, so they're started first.
  var parts = parallel.filled_by(column_count, at => counter.root_part(root, column_count - 1 - at))
  parts.reverse()

  var levels = [Level { column_count: 0, first_bit: 0, width: 0 }; max_depth + 1]
  levels[0].width = 32
  var word_count = Int(column_count > 0)
  for depth in 1..=shape.firsts.size {
    invariant 8 * word_count
      <= 8 * Int(column_count > 0) + shape.firsts[..depth - 1].sum(firsts => level_bytes(firsts))

    own = parts[..shape.column_count(depth)]
    width = own.map(part => u64(part[depth - 1].max() else 0).bit_width()).max() else 0
    levels[depth] = Level { column_count: own.size, first_bit: 64 * word_count, width: u8(width) }
    word_count += (width * shape.entries_before(depth, own.size)).ceil_div(64)
  }

  CountedCube {
    cube: Cube { columns: ranks, levels, word_count },
    record_count: u32(root.size),
    parts,
  }
}

fn rank_column(root: Root, shape: Shape, position: Size) -> CubeColumn {
  counts = root.with_group(position, group => group.count(root.columns[position]))
  var firsts = [EntryCount(0); max_depth]
  for depth in 1..=shape.depth_at(position) {
    firsts[depth - 1] = EntryCount(shape.entries_before(depth, position))
  }

  rank_categories(counts, firsts)
}

fn rank_categories(counts: [Int], firsts: [EntryCount; max_depth]) -> CubeColumn {
  // Just one category has no entries, and no other is commoner.
  claim is_commonest(result.commonest, counts)
  claim every category in 0..counts.size {
    (result.rank_of(category) < result.rank_count) == (category != result.commonest)
  }

  CubeColumn { commonest: Rank(commonest(counts)), rank_count: Rank(counts.size - 1), firsts }
}

fn Counter.root_part(self, root: Root, position: Size) -> Levels {
  depth = @shape.depth_at(position) - 1
  rank_count = Int(@ranks[position].rank_count)
  children = root.with_group(position, group => {
    counts = group.count(@columns[position])
    parallel.filled_by(rank_count, rank => @count_child(group, position, counts, rank, depth))
  })

  List.filled_by(depth + 1, level => {
    var part = List.filled(rank_count * @shape.entries_before(level, position), u32(0))
    var sums = List.filled(@shape.entries_before(level, position), u32(0))
    for rank, child in children {
      add_to(edit sums, child[level])
      put_rank(sums, rank, rank_count, edit part)
    }

    part
  })
}

// The cube of the group's records that have this rank, for the columns before `position`.
fn Counter.count_child(
  self,
  group: Group,
  position: Size,
  counts: [Int],
  rank: Int,
  depth: Depth,
) -> Levels {
  claim terminates
  decreases (depth, 1)

  category = @ranks[position].category_of(rank)
  var levels = List.filled_by(depth + 1, level => {
    List.filled(@shape.entries_before(level, position), u32(0))
  })

  levels[0][0] = u32(counts[category])
  if depth == 0 or counts[category] == 0 or levels[1].is_empty() { return levels }

  child = Part {
    group,
    field: @columns[position].field,
    number: category,
    size: counts[category],
  }.select()

  if depth <= 2 {
    count_pairs(child.group().list, @columns[..position], @ranks[..position], edit levels)
  } else {
    // allow(deep-input): each call has one level fewer, and there are at most four.
    for earlier in 0..position { @add_part(child.group(), earlier, depth, edit levels) }
  }

  levels
}

// Fills in one column's part of a group's cube, whose earlier columns are finished.
fn Counter.add_part(self, group: Group, position: Size, depth: Depth, edit levels: Levels) {
  require depth > 0
  decreases (depth, 0)

  // The rank that's commonest in this group isn't counted. The sums below it are added up from
  // nothing, and the others are taken away from the whole group's.
  counts = group.count(@columns[position])
  skipped = @ranks[position].rank_of(commonest(counts))
  rank_count = counts.size - 1
  var sums =
    List.filled_by(depth, level => List.filled(@shape.entries_before(level, position), u32(0)))
  for rank in 0..skipped {
    child = @count_child(group, position, counts, rank, depth - 1)
    for level in 0..depth { add_to(edit sums[level], child[level]) }
    @put_ranks(sums, position, rank, edit levels)
  }

  for level, edit sum in sums { sum.copy_from(levels[level][..sum.size]) }
  for rank in reverse skipped..rank_count {
    child = @count_child(group, position, counts, rank + 1, depth - 1)
    for level in 0..depth { take_from(edit sums[level], child[level]) }
    @put_ranks(sums, position, rank, edit levels)
  }
}

fn Counter.put_ranks(self, sums: Levels, position: Size, rank: Int, edit levels: Levels) {
  for level, entries in sums {
    first = @shape.entries_before(level + 1, position)
    put_rank(entries, rank, Int(@ranks[position].rank_count), edit levels[level + 1][first..])
  }
}

fn put_rank(entries: [u32], rank: Int, rank_count: Int, edit part: [u32]) {
  for at, entry in entries { part[at * rank_count + rank] = entry }
}

simd fn add_to(edit sums: [u32], entries: [u32]) {
  require sums.size == entries.size

  for at in 0..sums.size { sums[at] += entries[at] }
}

simd fn take_from(edit sums: [u32], entries: [u32]) {
  require sums.size == entries.size

  for at in 0..sums.size { sums[at] -= entries[at] }
}

// The entries that one core packs. They fill whole words, whatever their width.
const entries_per_job = 1 << 16

// Writes the entries to zeroed words, and returns the cube that reads them.
pub fn CountedCube.write(take self, edit words: [u64]) -> Cube {
  require words.size == @cube.word_count

  if @cube.word_count > 0 { words[0] = @record_count }
  for depth in 1..=max_depth {
    Level { column_count, first_bit, width } = @cube.levels[depth]
    if column_count == 0 or width == 0 { continue }

    parts = @parts[..column_count].map(part => part[depth - 1][..])
    edit own = words[first_bit / 64..][..(Int(width) * parts.sum(part => part.size)).ceil_div(64)]
    own.parallel_chunks(entries_per_job / 64 * Int(width), (start, edit chunk) => {
      pack(parts, start * 64 / Int(width), Int(width), edit chunk)
    })
  }

  take @cube
}

// Packs one job's entries, which begin at number `first` among all those of the parts.
fn pack(parts: [[u32]], first: Int, width: Int, edit words: [u64]) {
  require 0 < width <= 32

  var part_start = 0, at = 0, word: u64 = 0, filled = 0
  for part in parts {
    from = (first - part_start).clamp(0, part.size)
    to = (first + entries_per_job - part_start).clamp(from, part.size)
    for entry in part[from..to] {
      word |= u64(entry) <<% filled
      filled += width
      if filled >= 64 {
        words[at] = word
        (at, filled) = (at + 1, filled - 64)
        word = u64(entry) >> (width - filled)
      }
    }

    part_start += part.size
  }

  if filled > 0 { words[at] = word }
}
