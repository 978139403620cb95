// The names of a tree's columns and values, and what callers hear of a bad one.
import ./categories { ValueCount }
import ./name_lists { NameLists, list_bytes }

// A column's name, and its values' names in the order of their numbers.
pub data NamedColumn { name: Text, values: List<Text> }

// The first list has the columns' names, and then each column has one for its values. Records that
// were started without names have no lists.
pub type Names { lists: NameLists, given: ProofOnly<List<NamedColumn>> }
  claim if @lists.all().is_empty() {
    @given.is_empty()
  } else {
    has_lists_for(@lists.all(), @given)
  }
  claim are_distinct(@given)

pub data RepeatedColumnName { name: Text }
pub data RepeatedValueName { column: Int, name: Text }
pub data UnknownName { name: Text }

pub RepeatedColumnName is Shown {
  fn text(self) -> Text { "two columns are named \"{@name}\"" }
}

pub RepeatedValueName is Shown {
  fn text(self) -> Text { "column {@column} has two values named \"{@name}\"" }
}

pub UnknownName is Shown {
  fn text(self) -> Text { "the name \"{@name}\" is unknown" }
}

// The columns as they were given, or none at all if there are no names.
pub spec fn Names.columns(self) -> [NamedColumn] { @given }

// Whether it has a name for each of these columns and their values, or else no names at all.
pub spec fn Names.fits(self, value_counts: [ValueCount]) -> Bool {
  @lists.all().is_empty()
    or @given.size == value_counts.size
      and every at, column in @given { column.values.size == value_counts[at] }
}

// Whether no two columns have one name, and nor do two values of one column.
pub spec fn are_distinct(columns: [NamedColumn]) -> Bool {
  has_no_repeat(column_names(columns)) and every column in columns { has_no_repeat(column.values) }
}

pub spec fn column_names(columns: [NamedColumn]) -> [Text] { columns.map(column => column.name) }

pub spec fn has_no_repeat(names: [Text]) -> Bool { names.all_distinct(name => name) }

// Whether this is the first of the names that repeats an earlier one.
pub spec fn repeats_first(name: Str, names: [Text]) -> Bool {
  any at in 0..names.size { names[at] == name and is_first_repeat(at, names) }
}

// Whether it names the first value that repeats another, and no column's name is repeated.
pub spec fn is_first_repeated_value(refusal: RepeatedValueName, columns: [NamedColumn]) -> Bool {
  has_no_repeat(column_names(columns))
    and 0 <= refusal.column < columns.size
    and (every column in columns[..refusal.column] { has_no_repeat(column.values) })
    and repeats_first(refusal.name, columns[refusal.column].values)
}

spec fn is_first_repeat(at: Int, names: [Text]) -> Bool {
  0 <= at < names.size and names[..at].has(names[at]) and has_no_repeat(names[..at])
}

// The bytes that a tree takes for these names.
pub spec fn name_bytes(columns: [NamedColumn]) -> Int {
  list_bytes(column_names(columns)) + columns.sum(column => list_bytes(column.values))
}

spec fn has_lists_for(lists: [[Text]], columns: [NamedColumn]) -> Bool {
  lists.size == 1 + columns.size
    and lists[0] == column_names(columns)
    and every at, column in columns { lists[1 + at] == column.values }
}

pub fn Names.empty() -> Names {
  claim result.columns().is_empty() and result.bytes() == 0

  Names { lists: NameLists(), given: proof_only([]) }
}

pub fn Names.new(columns: [NamedColumn]) -> Names fails RepeatedColumnName | RepeatedValueName {
  claim succeeds == are_distinct(columns)
  claim if succeeds {
    result.columns() == columns and result.bytes() == name_bytes(columns)
  }

  claim if fails RepeatedColumnName(refusal) { repeats_first(refusal.name, column_names(columns)) }
  claim if fails RepeatedValueName(refusal) { is_first_repeated_value(refusal, columns) }

  names = columns.map(column => column.name)
  if first_repeat(names) is some(at) { fail RepeatedColumnName { name: names[at] } }

  var lists = NameLists()
  lists.add(names)
  for number, column in columns {
    invariant lists.all().size == 1 + number and lists.all()[0] == names
    invariant every at in 0..number {
      lists.all()[1 + at] == columns[at].values and has_no_repeat(columns[at].values)
    }

    invariant lists.bytes()
      == list_bytes(names) + columns[..number].sum(earlier => list_bytes(earlier.values))

    if first_repeat(column.values) is some(at) {
      fail RepeatedValueName { column: number, name: column.values[at] }
    }

    lists.add(column.values)
  }

  Names { lists, given: proof_only(columns) }
}

pub fn Names.bytes(self) -> Size { @lists.bytes() }

// These four leave it to the tree to refuse an unknown number, since it has to without names too.
pub fn Names.column_name(self, column: Int) -> Str? { @name_in(0, column) }
pub fn Names.column_number(self, name: Str) -> Int { @number_in(0, name) }
pub fn Names.value_name(self, column: Int, value: Int) -> Str? { @name_in(1 + column, value) }
pub fn Names.value_number(self, column: Int, name: Str) -> Int { @number_in(1 + column, name) }

fn Names.name_in(self, list: Int, number: Int) -> Str? {
  if @lists.is_empty() { none } else { @lists.name(list, number) }
}

fn Names.number_in(self, list: Int, name: Str) -> Int {
  if @lists.is_empty() { fail UnknownName { name } }
  @lists.number(list, name) else fail UnknownName { name }
}

// The place of the first name that repeats an earlier one.
fn first_repeat(names: [Text]) -> Int? {
  claim if result is some(at) { is_first_repeat(at, names) }
  claim (result is none) == has_no_repeat(names)

  var seen = Set<Text>()
  for at, name in names {
    invariant has_no_repeat(names[..at])
    invariant every other: Text { seen.has(other) == names[..at].has(other) }

    if not seen.add(name) { return at }
  }

  none
}
