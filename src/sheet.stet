// The cells that a question about sets or groups adds its counts to.

// A sheet for part of a question has at most this many cells in its list.
pub const few_cells = 64

// The first cells are in a list, and any others are only kept once they're used. So a few records
// can be counted for a large table in a time that doesn't depend on its size.
pub data Sheet { first_cells: List<Int>, other_cells: Map<Size, Int> }

// Where a walk's counts go. Each record adds `weight` to the cell at `base` plus its offsets.
pub data Target { base: Size, weight: Int }

pub const first_cell = Target { base: 0, weight: 1 }

pub inline fn Target.moved(self, offset: Size) -> Target { Target { ..self, base: @base + offset } }

pub inline fn Target.opposite(self) -> Target { Target { ..self, weight: -@weight } }

pub inline fn Sheet.new(size: Size) -> Sheet {
  Sheet { first_cells: List.filled(size, 0), other_cells: Map() }
}

// Counts some records whose offsets are all in the target's base.
pub inline fn Sheet.add(edit self, target: Target, count: Int) {
  if target.base < @first_cells.size {
    @first_cells[target.base] += target.weight * count
  } else if count != 0 {
    @add_other(target.base, target.weight * count)
  }
}

fn Sheet.add_other(edit self, cell: Size, amount: Int) {
  @other_cells.get_or_insert(cell, 0) += amount
}

// Counts the records of another sheet, whose cells are their offsets.
pub fn Sheet.add_sheet(edit self, target: Target, other: Sheet) {
  for cell, count in other.first_cells { @add(target.moved(cell), count) }
  for cell, count in other.other_cells { @add(target.moved(cell), count) }
}
