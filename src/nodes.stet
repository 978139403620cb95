// Answers questions by walking the packed nodes, which slot.stet describes.
import ./layout { Column }
import ./record_list { RecordList }
import ./records { RecordCount }
import ./scan { Axis, Filter, count_matches }
import ./slot

pub data Nodes { words: [u64], columns: [Column], list_size: Size }

// Where a node starts, and how many records it stands for.
pub data Node { start: Size, size: RecordCount }

fn child(word: u64) -> Node {
  Node { start: slot.start_of(word), size: slot.count_of(word) }
}

inline fn Nodes.slots(self, branch: Node, position: Size) -> [u64] {
  column = @columns[position]
  @words[branch.start + column.first_slot..][..column.category_count]
}

inline fn Nodes.list(self, node: Node) -> RecordList { RecordList(@words[node.start..], node.size) }

// Returns the child that has the branch's records that pass the filter. If that child was omitted,
// it returns the branch itself, and passes `subtract` each child whose records don't belong.
inline fn Nodes.follow(self, branch: Node, filter: Filter, subtract: fn(Node)) -> Node {
  slots = @slots(branch, filter.position)
  if slots[filter.category] != slot.omitted { return child(slots[filter.category]) }

  for word in slots {
    if slot.count_of(word) > 0 { subtract(child(word)) }
  }

  branch
}

// Counts the records under `top` that pass the filters, whose positions rise.
pub fn Nodes.count(self, top: Node, filters: [Filter]) -> Int {
  claim terminates

  var node = top, excluded = 0
  for at, filter in reverse filters {
    if node.size <= @list_size {
      return count_matches(@list(node), @columns, filters[..at + 1]) - excluded
    }

    node = @follow(node, filter, other => {
      // allow(deep-input): a child has at most half of its parent's records.
      excluded += if at == 0 { other.size } else { @count(other, filters[..at]) }
    })
  }

  node.size - excluded
}

// Adds `weight` to the cell of each record under `top` that passes the filters. The axes' positions
// and strides rise, and no filter is on an axis's column.
pub fn Nodes.tally(
  self,
  top: Node,
  filters: [Filter],
  axes: [Axis],
  weight: Int,
  edit cells: [Int],
) {
  claim terminates
  decreases (axes.size, filters.size + 1)

  axis = axes.last() else {
    cells[0] += weight * @count(top, filters)
    return
  }

  var node = top, left = filters.size
  while node.size > @list_size and left > 0 and filters[left - 1].position > axis.position {
    left -= 1
    node = @follow(
      node,
      filters[left],
      // allow(deep-input): each call halves the records, or uses up one of at most 32 axes.
      other => @tally(other, filters[..left], axes, -weight, edit cells),
    )
  }

  if node.size <= @list_size {
    scan.tally(@list(node), @columns, filters[..left], axes, weight, edit cells)
  } else {
    @tally_rows(node, filters[..left], axes, weight, edit cells)
  }
}

// Tallies a branch by the last axis, each of whose categories has a row of cells.
fn Nodes.tally_rows(
  self,
  branch: Node,
  filters: [Filter],
  axes: [Axis],
  weight: Int,
  edit cells: [Int],
) {
  decreases (axes.size, 0)

  Axis { position, stride } = axes[axes.size - 1]
  inner = axes[..axes.size - 1]
  slots = @slots(branch, position)
  commonest = stride * (slots.find(slot.omitted) else panic("a branch omits one category"))

  // The commonest row gets all of the branch's records, and then loses what each other row gains.
  @tally(branch, filters, inner, weight, edit cells[commonest..commonest + stride])
  for category, word in slots {
    if slot.count_of(word) == 0 { continue }

    row = stride * category
    for at in 0..stride { cells[commonest + at] += cells[row + at] }
    @tally(child(word), filters, inner, weight, edit cells[row..row + stride])
    for at in 0..stride { cells[commonest + at] -= cells[row + at] }
  }
}
