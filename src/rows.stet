// Records as rows, from which a few are quicker to copy than from planes.
//
// A list's planes say which rows to take, and only those are read and turned into planes again.
import ./band { Plane }
import ./record_list { Field, RecordList, put_block }
import ./records { RecordCount }
import ./tile { Tile, blank_tile, block_size, is_blank, lanes, transpose }

// Each record's bits, in whole bytes. They're read a word at a time, so a word of padding follows.
pub type Rows { bytes: List<u8>, row_size: Size }

// The rows of this many blocks are made by one core.
const blocks_per_job = 64

fn Rows.blank(size: RecordCount, plane_count: Int) -> Rows {
  row_size = plane_count.ceil_div(8)
  Rows { bytes: List.filled(size * row_size + 8, u8(0)), row_size }
}

pub fn Rows.of_planes(planes: [Plane], size: RecordCount) -> Rows {
  var rows = Rows.blank(size, planes.size)
  row_size = rows.row_size
  if row_size > 0 {
    block_bytes = block_size * row_size
    rows.bytes[..size * row_size].parallel_chunks(
      blocks_per_job * block_bytes,
      (start, edit chunk) => {
        for at in 0..chunk.size.ceil_div(block_bytes) {
          write_rows(
            planes,
            start / block_bytes + at,
            row_size,
            edit chunk.chunk_up_to(at, block_bytes),
          )
        }
      },
    )
  }

  rows
}

simd fn write_rows(planes: [Plane], block: Int, row_size: Size, edit out: [u8]) {
  var tile = blank_tile
  for strip in reverse 0..row_size.ceil_div(8) {
    for at, plane in planes[64 * strip..].first_items(64) { tile[at] = plane.load(block) }
    transpose(edit tile, 64)
    put_strip(tile, strip, row_size, edit out)
  }
}

// Writes one word of each of a block's rows. A row's last word may run on into the next row, so
// the strips have to be written from last to first.
inline fn put_strip(tile: Tile, strip: Int, row_size: Size, edit out: [u8]) {
  var at = 8 * strip
  for lane in 0..lanes {
    for bit in 0..64 {
      if at > out.size - 8 {
        if at >= out.size { return }
        out[at..].copy_from(tile[bit][lane].le_bytes()[..out.size - at])
      } else {
        out.store_le64(at, tile[bit][lane])
      }

      at += row_size
    }
  }
}

// The `size` records of a list whose field holds `number`, with their first `plane_count` planes.
pub data Wanted {
  list: RecordList,
  field: Field,
  number: Int,
  size: RecordCount,
  plane_count: Size,
}

// Writes the records to zeroed words as a list, and returns their rows.
pub fn Rows.select(self, wanted: Wanted, edit words: [u64]) -> Rows {
  var rows = Rows.blank(wanted.size, wanted.plane_count)
  @copy_out(wanted, edit words, edit rows.bytes[..wanted.size * rows.row_size])
  rows
}

// The same, if their rows aren't needed.
pub fn Rows.copy_to(self, wanted: Wanted, edit words: [u64]) {
  var no_rows = List<u8>()
  @copy_out(wanted, edit words, edit no_rows)
}

simd fn Rows.copy_out(self, wanted: Wanted, edit words: [u64], edit rows: [u8]) {
  Wanted { list, field, number, size, .. } = wanted
  var tile = blank_tile, found = [u32(0); 2 * block_size + 8], waiting = 0, block_number = 0
  for block in 0..list.block_count() {
    mask = list.narrow(list.everyone(block), block, field, number)
    if is_blank(mask) { continue }

    for lane in 0..lanes {
      waiting += note_ones(
        mask[lane],
        u32(block * block_size + 64 * lane),
        edit found[waiting..][..68],
      )
    }

    if waiting >= block_size {
      @copy_block(wanted, found[..block_size], block_number, edit tile, edit words, edit rows)
      waiting -= block_size
      found.copy_items(block_size, 0, waiting)
      block_number += 1
    }
  }

  if block_number * block_size + waiting != size {
    panic("a selection's size differs from its tally")
  }

  if waiting > 0 {
    @copy_block(wanted, found[..waiting], block_number, edit tile, edit words, edit rows)
  }
}

// Writes `first`, a multiple of 64, plus the position of each 1, and returns how many there are.
// They're written four at a time, which saves most of the wrongly guessed branches, so a few
// meaningless ones follow.
inline fn note_ones(word: u64, first: u32, edit out: [u32]) -> Int {
  var left = word
  for at in 0..64 by 4 {
    for k in 0..4 {
      out[at + k] = first | u32(left.trailing_zeros())
      left &= left -% 1
    }

    if left == 0 { break }
  }

  word.count_ones()
}

test "the last 64 records that a tree can count are numbered" {
  var numbers = [u32(0); 68]
  expect note_ones(0b101, 0xffff_ffc0, edit numbers) == 2
  expect numbers[..2] == [0xffff_ffc0, 0xffff_ffc2]
}

// Copies the rows with these numbers, as one block of the wanted records.
simd fn Rows.copy_block(
  self,
  wanted: Wanted,
  numbers: [u32],
  block: Int,
  edit tile: Tile,
  edit words: [u64],
  edit rows: [u8],
) {
  plane_count = wanted.plane_count
  row_size = plane_count.ceil_div(8)
  for strip in reverse 0..plane_count.ceil_div(64) {
    if numbers.size < block_size { tile = blank_tile }
    bytes = @bytes[8 * strip..]
    for lane, chunk in numbers.chunks(64) {
      for bit, number in chunk { tile[bit][lane] = bytes.load_le64(Int(number) * @row_size) }
    }

    if not rows.is_empty() {
      put_strip(tile, strip, row_size, edit rows.chunk_up_to(block, block_size * row_size))
    }

    count = min(plane_count - 64 * strip, 64)
    transpose(edit tile, count)
    put_block(edit words, wanted.size, 64 * strip, block, tile[..count])
  }
}
