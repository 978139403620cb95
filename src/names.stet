// The names of a tree's columns and values, and what callers hear of a bad one.
import ./name_lists { NameLists }

// A column's name, and its values' names in the order of their numbers.
pub data NamedColumn { name: Text, values: List<Text> }

// The first list has the columns' names, and then each column has one for its values. Records that
// were started without names have no lists.
pub type Names { lists: NameLists }

pub data RepeatedColumnName { name: Text }
pub data RepeatedValueName { column: Int, name: Text }
pub data UnknownName { name: Text }

pub RepeatedColumnName is Shown {
  fn text(self) -> Text { "two columns are named \"{@name}\"" }
}

pub RepeatedValueName is Shown {
  fn text(self) -> Text { "column {@column} has two values named \"{@name}\"" }
}

pub UnknownName is Shown {
  fn text(self) -> Text { "the name \"{@name}\" is unknown" }
}

pub fn Names.empty() -> Names { Names { lists: NameLists() } }

pub fn Names.new(columns: [NamedColumn]) -> Names fails RepeatedColumnName | RepeatedValueName {
  column_names = columns.map(column => column.name)
  if first_repeat(column_names) is some(at) { fail RepeatedColumnName { name: column_names[at] } }

  var lists = NameLists()
  lists.add(column_names)
  for number, column in columns {
    if first_repeat(column.values) is some(at) {
      fail RepeatedValueName { column: number, name: column.values[at] }
    }

    lists.add(column.values)
  }

  Names { lists }
}

pub fn Names.bytes(self) -> Size { @lists.bytes() }

// These four leave it to the tree to refuse an unknown number, since it has to without names too.
pub fn Names.column_name(self, column: Int) -> Str? { @name_in(0, column) }
pub fn Names.column_number(self, name: Str) -> Int { @number_in(0, name) }
pub fn Names.value_name(self, column: Int, value: Int) -> Str? { @name_in(1 + column, value) }
pub fn Names.value_number(self, column: Int, name: Str) -> Int { @number_in(1 + column, name) }

fn Names.name_in(self, list: Int, number: Int) -> Str? {
  if @lists.is_empty() { none } else { @lists.name(list, number) }
}

fn Names.number_in(self, list: Int, name: Str) -> Int {
  if @lists.is_empty() { fail UnknownName { name } }
  @lists.number(list, name) else fail UnknownName { name }
}

// The place of the first name that repeats an earlier one.
fn first_repeat(names: [Text]) -> Int? {
  var seen = Set<Text>()
  for at, name in names {
    if not seen.add(name) { return at }
  }

  none
}
