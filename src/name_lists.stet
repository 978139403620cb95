// Lists of names, which can be read by number and searched by name.
//
// They're packed into four allocations, however many there are. A Map of Texts would be shorter,
// but its size isn't known to the byte, as a tree's budget needs.

pub type NameLists {
  // Every list's names, one after another.
  text: Text = "",
  // Where each name ends in `text`.
  name_ends: List<Size> = [],
  // Each list's numbers, sorted by their names. This lines up with `name_ends`.
  sorted: List<Size> = [],
  // Where each list ends in `name_ends`.
  list_ends: List<Size> = [],
}

pub fn NameLists.new() -> NameLists { NameLists {} }

pub fn NameLists.is_empty(self) -> Bool { @list_ends.is_empty() }

pub fn NameLists.bytes(self) -> Size {
  @text.size + 8 * (@name_ends.size + @sorted.size + @list_ends.size)
}

// Adds a list. Lists are numbered from 0, and so are each one's names.
pub fn NameLists.add(edit self, names: [Text]) {
  for name in names {
    @text.add(name)
    @name_ends.push(@text.size)
  }

  for number in names.sorted_indexes((a, b) => a < b) { @sorted.push(number) }
  @list_ends.push(@name_ends.size)
}

pub fn NameLists.name(self, list: Int, number: Int) -> Str {
  at = start_of(@list_ends, list) + number
  @text[start_of(@name_ends, at)..@name_ends[at]]
}

pub fn NameLists.number(self, list: Int, name: Str) -> Int? {
  numbers = @sorted[start_of(@list_ends, list)..@list_ends[list]]
  found = try numbers.get(numbers.partition_point(number => @name(list, number) < name))
  if @name(list, found) == name { found } else { none }
}

// Each part starts where the one before it ends.
fn start_of(ends: [Size], part: Int) -> Size {
  if part == 0 { 0 } else { ends[part - 1] }
}
