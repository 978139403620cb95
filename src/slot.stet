// The words that a branch is made of.
//
// A node stands for the records that have some combination of values. If they number no more than
// the tree's list size, it's a list of them. Otherwise it's a branch, which has a slot for each
// category of each column that it covers. A slot has a child's count and where the child starts, so
// a node needs no header. Starts are counted from the root, which comes just after the cube.
import ./records { RecordCount }

// A slot has 32 bits for its child's start, and their highest number marks an omitted child.
pub const max_start = (1 << 32) - 2

pub type Start = Int where 0 <= it <= max_start

// The slot of a column's commonest category. Its count reads as 0, so a sum can include it.
pub const omitted: u64 = 0xffff_ffff_0000_0000

pub fn pack(count: RecordCount, start: Start) -> u64 {
  claim count_of(result) == count and start_of(result) == start
  claim result != omitted

  (u64(start) << 32) | u64(count)
}

pub fn count_of(slot: u64) -> RecordCount { Int(slot & 0xffff_ffff) }

pub fn start_of(slot: u64) -> Size { Int(slot >> 32) }
