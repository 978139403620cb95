// Lists of names, which can be read by number and searched by name.
//
// They're packed into four allocations, however many there are. A Map of Texts would be shorter,
// but its size isn't known to the byte, as a tree's budget needs.

pub type NameLists {
  // Every list's names, one after another.
  text: Text = "",
  // Where each name ends in `text`.
  name_ends: List<Size> = [],
  // Each list's numbers, sorted by their names. This lines up with `name_ends`.
  sorted: List<Size> = [],
  // Where each list ends in `name_ends`.
  list_ends: List<Size> = [],
  added: ProofOnly<List<List<Text>>> = proof_only([]),
}
  claim @list_ends.size == @added.size and @sorted.size == @name_ends.size
  claim last_end(@list_ends) == @name_ends.size and last_end(@name_ends) == @text.size
  claim every list, names in @added {
    start_of(@list_ends, list) + names.size == @list_ends[list] <= @sorted.size
      and spells(@text, @name_ends, start_of(@list_ends, list), names)
      and is_order_of(@sorted[start_of(@list_ends, list)..@list_ends[list]], names)
  }

// The lists that have been added.
pub spec fn NameLists.all(self) -> [[Text]] { @added }

pub spec fn list_bytes(names: [Text]) -> Int { names.sum(name => name.size) + 16 * names.size + 8 }

pub fn NameLists.new() -> NameLists {
  claim result.all().is_empty() and result.bytes() == 0

  NameLists {}
}

pub fn NameLists.is_empty(self) -> Bool {
  claim result == @all().is_empty()

  @list_ends.is_empty()
}

pub fn NameLists.bytes(self) -> Size {
  @text.size + 8 * (@name_ends.size + @sorted.size + @list_ends.size)
}

// Adds a list. Lists are numbered from 0, and so are each one's names.
pub fn NameLists.add(edit self, names: [Text]) {
  claim @all() == (old self).all() + [names]
  claim @bytes() == (old self).bytes() + list_bytes(names)

  pack(names, edit @text, edit @name_ends)
  @sorted.extend(order_of(names))
  @list_ends.push(@name_ends.size)
  @added = proof_only(@added + [names])
}

fn pack(names: [Text], edit text: Text, edit ends: List<Size>) {
  proved require last_end(ends) == text.size
  claim last_end(ends) == text.size and spells(text, ends, old ends.size, names)
  claim ends.size == old ends.size + names.size and ends[..old ends.size] == old ends
  claim text.size == old text.size + names.sum(name => name.size)
  claim text.bytes[..old text.size] == (old text).bytes

  for name in names {
    text.add(name)
    ends.push(text.size)
  }
}

fn order_of(names: [Text]) -> List<Size> {
  claim is_order_of(result, names)

  names.sorted_indexes((a, b) => a < b).map(number => Size(number))
}

pub fn NameLists.name(self, list: Int, number: Int) -> Str {
  claim if 0 <= list < @all().size and 0 <= number < @all()[list].size {
    result == @all()[list][number]
  }

  at = start_of(@list_ends, list) + number
  @text[start_of(@name_ends, at)..@name_ends[at]]
}

pub fn NameLists.number(self, list: Int, name: Str) -> Int? {
  require 0 <= list < @list_ends.size
  claim if result is some(number) { @all()[list].get(number) == name }
  claim if result is none {
    every other in @all()[list] { other != name }
  }

  numbers = @sorted[start_of(@list_ends, list)..@list_ends[list]]
  spec names = @all()[list]
  at = numbers.partition_point(number => @name(list, number) < name)
  prove if at < numbers.size { not (names[numbers[at]] < name) }
  proof can_only_be_at(numbers, names, name, at)
  found = try numbers.get(at)
  if @name(list, found) == name { found } else { none }
}

// Each part starts where the one before it ends.
fn start_of(ends: [Size], part: Int) -> Size {
  if part == 0 { 0 } else { ends[part - 1] }
}

spec fn last_end(ends: [Size]) -> Int { ends.last() else 0 }

// Whether `text` has these names, as its parts from `first` on.
spec fn spells(text: Str, ends: [Size], first: Int, names: [Text]) -> Bool {
  0 <= first <= ends.size - names.size and every number, name in names {
    start_of(ends, first + number) <= ends[first + number] <= text.size
      and text.bytes[start_of(ends, first + number)..ends[first + number]] == name.bytes
  }
}

// Whether it has every name's number, in the order of the names.
spec fn is_order_of(numbers: [Size], names: [Text]) -> Bool {
  numbers.size == names.size
    and (every number in numbers { number < names.size })
    and (every number in 0..names.size { numbers.has(number) })
    and every i in 0..numbers.size {
      every j in 0..i { not (names[numbers[i]] < names[numbers[j]]) }
    }
}

// If a list has a name, it's at the place where a binary search for it stops.
proof fn can_only_be_at(numbers: [Size], names: [Text], name: Str, at: Int) {
  require is_order_of(numbers, names), 0 <= at <= numbers.size
  require if at > 0 { names[numbers[at - 1]] < name }
  require if at < numbers.size { not (names[numbers[at]] < name) }
  claim every other in names {
    if other == name { at < numbers.size and names[numbers[at]] == name }
  }
}
