// Answers questions by walking the packed nodes, which slot.stet describes.
//
// A stored child never has more than half of its parent's records, so a walk is at most 32 deep.
import ./layout { Column }
import ./record_list { RecordList }
import ./records { RecordCount }
import ./scan { Filter, count_matches }
import ./slot

pub data Nodes { words: [u64], columns: [Column], list_size: Size }

// Where a node starts, and how many records it stands for.
pub data Node { start: Size, size: RecordCount }

fn child(word: u64) -> Node {
  Node { start: slot.start_of(word), size: slot.count_of(word) }
}

inline fn Nodes.slots(self, branch: Node, position: Size) -> [u64] {
  column = @columns[position]
  @words[branch.start + column.first_slot..][..column.category_count]
}

inline fn Nodes.list(self, node: Node) -> RecordList { RecordList(@words[node.start..], node.size) }

// Counts the records under `top` that pass the filters, whose positions rise.
pub fn Nodes.count(self, top: Node, filters: [Filter]) -> Int {
  var node = top, excluded = 0
  for at, filter in reverse filters {
    if node.size <= @list_size {
      return count_matches(@list(node), @columns, filters[..at + 1]) - excluded
    }

    slots = @slots(node, filter.position)
    if slots[filter.category] != slot.omitted {
      node = child(slots[filter.category])
      continue
    }

    // For the commonest category, go on without this filter, and subtract the other categories.
    for word in slots {
      other = child(word)
      excluded += if at == 0 or other.size == 0 { other.size } else { @count(other, filters[..at]) }
    }
  }

  node.size - excluded
}
