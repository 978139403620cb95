// Turns records that are each a word into bit planes, and back, 512 records at a time.

pub const lanes = 8
pub const block_size = 64 * lanes

// One bit for each of 512 consecutive records.
pub type Block = [u64; lanes]

// Eight squares of 64 by 64 bits, one in each lane. As planes, `tile[p]` has bit p of every record.
// As rows, `tile[r % 64][r / 64]` is record r.
pub type Tile = [Block; 64]

pub const blank_block: Block = [0; lanes]
pub const blank_tile: Tile = [blank_block; 64]

pub inline fn is_blank(block: Block) -> Bool {
  var ones: u64 = 0
  for k in 0..lanes { ones |= block[k] }
  ones == 0
}

// Turns rows into planes, or planes into rows. Only the first `count` blocks are finished.
pub simd fn transpose(edit tile: Tile, count: Int) {
  require count <= 64

  // Eight blocks fit in registers, so the six rounds of swaps take two passes.
  for first in 0..8 { swap_squares(edit tile, first, 8) }
  for first in 0..count by 8 { swap_squares(edit tile, first, 1) }
}

// Does three rounds of a transpose, on eight blocks that are `step` apart.
inline fn swap_squares(edit tile: Tile, first: Int, step: Int) {
  var blocks = [blank_block; 8]
  for at in 0..8 { blocks[at] = tile[first + at * step] }
  swap_corners(edit blocks, 4, 4 * step)
  swap_corners(edit blocks, 2, 2 * step)
  swap_corners(edit blocks, 1, step)
  for at in 0..8 { tile[first + at * step] = blocks[at] }
}

// Swaps runs of `width` bits between the blocks that are `gap` apart.
inline fn swap_corners(edit blocks: [Block; 8], gap: Int, width: Int) {
  low = u64.max_value() / ((u64(1) << width) + 1)
  for pair in 0..4 {
    at = pair + pair / gap * gap
    for k in 0..lanes {
      (a, b) = (blocks[at][k], blocks[at + gap][k])
      blocks[at][k] = (a & low) | ((b <<% width) & ~low)
      blocks[at + gap][k] = ((a >> width) & low) | (b & ~low)
    }
  }
}
