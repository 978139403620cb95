// The cells that a question about sets or groups adds its counts to.

// A sheet for part of a question has at most this many cells in its list.
pub const few_cells = 64

// The first cells are in a list, and any others are only kept once they're used. So a few records
// can be counted for a large table in a time that doesn't depend on its size.
pub type Sheet { pub readonly first_cells: List<Int>, pub readonly other_cells: Map<Size, Int> }
  claim every cell, _ in @other_cells { cell >= @first_cells.size }

pub spec fn Sheet.at(self, cell: Int) -> Int {
  number = Size.of(cell) else return 0
  @first_cells.get(number) else (@other_cells.get(number) else 0)
}

// Where a walk's counts go. Each record adds `weight` to the cell at `base` plus its offsets.
pub data Target { base: Size, weight: Int }

pub const first_cell = Target { base: 0, weight: 1 }

pub inline fn Target.moved(self, offset: Size) -> Target { Target { ..self, base: @base + offset } }

pub inline fn Target.opposite(self) -> Target { Target { ..self, weight: -@weight } }

pub inline fn Sheet.new(size: Size) -> Sheet {
  claim result.first_cells.size == size and every cell: Size { result.at(cell) == 0 }

  Sheet { first_cells: List.filled(size, 0), other_cells: Map() }
}

// Counts some records whose offsets are all in the target's base.
pub inline fn Sheet.add(edit self, target: Target, count: Int) {
  claim @first_cells.size == (old self).first_cells.size
  claim every cell: Size {
    @at(cell) == (old self).at(cell) + if cell == target.base { target.weight * count } else { 0 }
  }

  if target.base < @first_cells.size {
    @first_cells[target.base] += target.weight * count
  } else if count != 0 {
    @add_other(target.base, target.weight * count)
  }
}

fn Sheet.add_other(edit self, cell: Size, amount: Int) {
  proved require cell >= @first_cells.size

  @other_cells.get_or_insert(cell, 0) += amount
}

// Counts the records of another sheet, whose cells are their offsets.
pub fn Sheet.add_sheet(edit self, target: Target, other: Sheet) {
  claim @first_cells.size == (old self).first_cells.size
  claim every cell: Size {
    @at(cell) == (old self).at(cell) + target.weight * other.at(cell - target.base)
  }

  for done, count in other.first_cells {
    invariant @first_cells.size == (old self).first_cells.size and every cell: Size {
      @at(cell)
        == (old self).at(cell)
          + if cell - target.base < done { target.weight * other.at(cell - target.base) } else { 0 }
    }

    @add(target.moved(done), count)
  }

  for offset, count in other.other_cells {
    invariant @first_cells.size == (old self).first_cells.size and every cell: Size {
      @at(cell)
        == (old self).at(cell)
          + if Size.of(cell - target.base) is some(own) and _rest.has(own) {
            0
          } else {
            target.weight * other.at(cell - target.base)
          }
    }

    @add(target.moved(offset), count)
  }
}
