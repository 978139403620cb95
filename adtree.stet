// An all-dimensions tree, which answers counting questions about categorical records.
//
// It stores counts for combinations of values in one packed array. Each branch leaves out a
// column's commonest value, whose count is worked out by subtraction, and a combination that few
// records have keeps a list of them instead of more branches. The counts for up to four columns
// are also laid out as a cube, which answers most questions without a walk.

pub module

import ./src/budget { choose, cube_allowance, least_bytes, tree_bytes }
import ./src/builder
import ./src/categories { category_of }
import ./src/conditions as questions {
  are_valid, filters_count_the_same, in_tree_order, meets, none_meets_the_impossible,
  to_distinct_filters, to_filters,
}
import ./src/cross_tab { are_columns, grouped_size, table_size, tabulate, tabulate_groups }
import ./src/cube { Cube, bytes_per_column }
import ./src/cube_builder { CountedCube }
import ./src/cube_shape { Shape }
import ./src/headings {
  column_of, has_overlap, is_known_heading, is_overlap_in, place_count, place_in,
}
import ./src/layout as layouts { Layout, record_bits }
import ./src/names { Names, column_names }
import ./src/nodes { Node, Nodes }
import ./src/record_list { padding }
import ./src/records { is_record, names_of }
import ./src/root { Root }
import ./src/scan { Filter, blank_filter }
import ./src/sets {
  are_valid_sets, count_from_cube, meets_sets, sieves_keep_those_that_meet, to_sieves,
}
import ./src/sieve { lands }

pub type CellLimit = cross_tab.CellLimit
pub type Choice = sets.Choice
pub type Condition = questions.Condition
pub type CrossTab = cross_tab.CrossTab
pub type Group = headings.Group
pub type GroupMember = headings.GroupMember
pub type Heading = headings.Heading
pub type Member = sets.Member
pub type NamedColumn = names.NamedColumn
pub type Records = records.Records
pub type RecordCount = records.RecordCount
pub type SetCondition = sets.SetCondition
pub type ValueCount = categories.ValueCount

// What the package's calls can fail with.
pub type BudgetTooSmall = budget.BudgetTooSmall
pub type OverlappingGroups = headings.OverlappingGroups
pub type RepeatedColumnName = names.RepeatedColumnName
pub type RepeatedValueName = names.RepeatedValueName
pub type TooManyCells = cross_tab.TooManyCells
pub type TooManyRecords = records.TooManyRecords
pub type UnknownColumn = layouts.UnknownColumn
pub type UnknownName = names.UnknownName
pub type UnknownValue = categories.UnknownValue
pub type WrongLength = records.WrongLength

pub const default_list_size = budget.default_list_size

// This is 1 GiB of cells. A few columns too many would otherwise take all of a machine's memory.
pub const default_max_cells = 1 << 27

// A count with up to this many conditions doesn't use the heap.
const few_conditions = 8

// A tree holds all that it needs, so its Records can be dropped, and it never changes.
pub type Tree {
  layout: Layout,
  cube: Cube,
  // The cube's entries, and then the nodes.
  words: List<u64>,
  names: Names,
  pub readonly record_count: RecordCount,
  // The most records that a list may hold, as the builder chose it.
  pub readonly list_size: Size,
  source_rows: ProofOnly<[[Int?]]>,
}
  claim @names.fits(@layout.values_per_column())

// How many values each column has.
pub spec fn Tree.values_per_column(self) -> [ValueCount] { @layout.values_per_column() }

// The names that its records were started with, which is no columns at all if they had none.
pub spec fn Tree.named_columns(self) -> [NamedColumn] { @names.columns() }

// The records that it was built from.
pub spec fn Tree.rows(self) -> [[Int?]] { @source_rows }

// Whether its array holds what it should for these records. Its answers are proved right if it
// does. That `Tree.new` makes it so is tested, by this same definition.
pub spec fn Tree.stores(self, added: [[Int?]]) -> Bool {
  @record_count == added.size
    and (every record in added { is_record(record, @values_per_column()) })
    and @nodes().stores(added.map(record => @layout.row_of(record)))
}

spec fn Tree.is_direct(self, count: Int, conditions: [Condition]) -> Bool {
  if @stores(@rows()) { count == @rows().count(record => meets(record, conditions)) }
}

// Builds a tree of at most `budget_bytes`, with any names. If it wouldn't fit with lists of
// `list_size` records, the builder tries longer lists and then shorter ones, and takes the first
// size that fits. With the default size, it begins with longer lists if shorter ones look too
// large. After the first size, it may pass over one that would only just fit. It always passes
// over one that would spend megabytes on columns whose values are nearly all unused.
pub fn Tree.new(source: Records, budget_bytes: Int, list_size: Size = default_list_size) -> Tree
    fails BudgetTooSmall {
  claim if succeeds { result.bytes() <= budget_bytes }
  claim if fails BudgetTooSmall(refusal) { budget_bytes < refusal.needed <= plain_bytes(source) }
  claim if budget_bytes >= plain_bytes(source) { succeeds }
  claim succeeds == (least_budget(source, list_size) <= budget_bytes)
  claim if fails BudgetTooSmall(refusal) {
    refusal.budget == budget_bytes and refusal.needed == least_budget(source, list_size)
  }

  claim if succeeds {
    result.values_per_column() == source.values_per_column()
      and result.named_columns() == source.named_columns()
      and result.rows() == source.rows()
      and result.record_count == source.size
  }

  layout = Layout(source)
  root = Root(layout, source)
  name_bytes = names_of(source).bytes()
  allowance = cube_allowance(root, budget_bytes, name_bytes)
  counted = CountedCube(root, Shape(layout.columns, source.size, allowance))
  plan = choose(root, list_size, budget_bytes, counted.cube.bytes() + name_bytes)

  nodes_start = counted.cube.word_count
  var words = List.filled(nodes_start + plan.word_count + padding, u64(0))
  cube = counted.write(edit words[..nodes_start])
  builder.write(root, plan, edit words[nodes_start..][..plan.word_count])
  Tree {
    layout,
    cube,
    words,
    names: names_of(source),
    record_count: source.size,
    list_size: plan.list_size,
    source_rows: proof_only(source.rows()),
  }
}

// Room for all the records as one list, and for their names. It's worked out apart from the
// builder, so that a builder that asked for too much wouldn't be proved.
pub spec fn plain_bytes(source: Records) -> Int {
  value_counts = source.values_per_column()
  8 * source.size.ceil_div(64) * record_bits(value_counts)
    + 48 * value_counts.size
    + 56
    + names_of(source).bytes()
}

// The smallest tree that the builder finds. It doesn't depend on the budget, so the size that a
// refusal names is accepted, and a byte less isn't.
pub spec fn least_budget(source: Records, list_size: Size) -> Int {
  layout = Layout(source)
  least_bytes(Root(layout, source), list_size) + names_of(source).bytes()
}

// The memory that the tree holds: its array, its descriptions of the columns, and its names.
pub fn Tree.bytes(self) -> Int {
  // The builder uses `tree_bytes` too, so a slip there would otherwise leave its claims true.
  claim result
    == 8 * @words.size + 48 * @layout.columns.size + 20 * @cube.columns.size + @names.bytes()

  tree_bytes(@words.size - padding, @layout.columns.size)
    + bytes_per_column * @cube.columns.size
    + @names.bytes()
}

// A column's name, or none if the records were started without names.
pub fn Tree.column_name(self, column: Int) -> Str? fails UnknownColumn {
  claim succeeds == (0 <= column < @values_per_column().size)
  claim if succeeds { (result is none) == @named_columns().is_empty() }
  claim if succeeds and result is some(name) { name == @named_columns()[column].name }

  _ = @layout.position(column)
  @names.column_name(column)
}

// The column that has exactly this name.
pub fn Tree.column_number(self, name: Str) -> Int fails UnknownName {
  claim succeeds == any column in @named_columns() { column.name == name }
  claim if succeeds {
    0 <= result < @named_columns().size and @named_columns()[result].name == name
  }

  claim if fails UnknownName(refusal) { refusal.name == name }

  @names.column_number(name)
}

// A value's name, or none if the records were started without names.
pub fn Tree.value_name(self, column: Int, value: Int) -> Str? fails UnknownColumn | UnknownValue {
  spec known = @values_per_column()

  claim succeeds == (0 <= column < known.size and 0 <= value < known[column])
  claim if succeeds { (result is none) == @named_columns().is_empty() }
  claim if succeeds and result is some(name) { name == @named_columns()[column].values[value] }

  _ = category_of(column, value, @layout.columns[@layout.position(column)].value_count)
  @names.value_name(column, value)
}

// The column's value that has exactly this name.
pub fn Tree.value_number(self, column: Int, name: Str) -> Int fails UnknownColumn | UnknownName {
  spec named = @named_columns()

  claim succeeds
    == (0 <= column < named.size and any other in named[column].values { other == name })
  claim if succeeds { named[column].values.get(result) == name }
  claim (fails UnknownColumn(_)) == not (0 <= column < @values_per_column().size)
  claim if fails UnknownName(refusal) { refusal.name == name }

  _ = @layout.position(column)
  @names.value_number(column, name)
}

// The number of records that meet every condition.
pub simd fn Tree.count(self, conditions: [Condition]) -> Int fails UnknownColumn | UnknownValue {
  claim succeeds == are_valid(conditions, @values_per_column())
  claim if succeeds and @stores(@rows()) {
    result == @rows().count(record => meets(record, conditions))
  }

  usual: Int? = match conditions.size {
    1 => @count_usual<1>(conditions)
    2 => @count_usual<2>(conditions)
    3 => @count_usual<3>(conditions)
    4 => @count_usual<4>(conditions)
    else => none
  }

  usual else @count_any(conditions)
}

inline fn Tree.count_usual<n>(self, conditions: [Condition]) -> Int? {
  claim if succeeds and result is some(count) { @is_direct(count, conditions) }
  claim never allocates

  filters = try to_distinct_filters<n>(conditions, @layout)
  proof if @stores(@rows()) {
    filters_count_the_same(@rows(), @layout, conditions, filters)
  }

  @nodes().count(@root(), filters)
}

fn Tree.count_any(self, conditions: [Condition]) -> Int {
  if conditions.size <= few_conditions {
    var on_stack = [blank_filter; few_conditions]
    return @count_using(conditions, edit on_stack)
  }

  var on_heap = List.filled(conditions.size, blank_filter)
  @count_using(in_tree_order(conditions, @layout), edit on_heap)
}

inline fn Tree.count_using(self, conditions: [Condition], edit filters: [Filter]) -> Int {
  claim if succeeds { @is_direct(result, conditions) }
  claim never allocates

  size = to_filters(conditions, @layout, edit filters) else {
    // No record has a category that the tree leaves out, or two in one column.
    proof if @stores(@rows()) { none_meets_the_impossible(@rows(), @layout, conditions) }
    return 0
  }

  proof if @stores(@rows()) {
    filters_count_the_same(@rows(), @layout, conditions, filters[..size])
  }

  @nodes().count(@root(), filters[..size])
}

// The same as `count`, but a condition may name a set, or all but a set.
pub simd fn Tree.count_where(self, conditions: [SetCondition]) -> Int
    fails UnknownColumn | UnknownValue {
  claim succeeds == are_valid_sets(conditions, @values_per_column())
  claim if succeeds and @stores(@rows()) {
    result == @rows().count(record => meets_sets(record, conditions))
  }

  usual: Int? = match conditions.size {
    1 => count_from_cube<1>(conditions, @layout, @cube, @words, @source_rows)
    2 => count_from_cube<2>(conditions, @layout, @cube, @words, @source_rows)
    3 => count_from_cube<3>(conditions, @layout, @cube, @words, @source_rows)
    4 => count_from_cube<4>(conditions, @layout, @cube, @words, @source_rows)
    else => none
  }

  usual else @count_sifted(conditions)
}

fn Tree.count_sifted(self, conditions: [SetCondition]) -> Int {
  claim succeeds == are_valid_sets(conditions, @values_per_column())
  claim if succeeds and @stores(@rows()) {
    result == @rows().count(record => meets_sets(record, conditions))
  }

  sieves = to_sieves(conditions, @layout)
  proof if @stores(@rows()) {
    prove every record in @rows() {
      lands(@layout.row_of(record), sieves, 0) == meets_sets(record, conditions)
    } by {
      sieves_keep_those_that_meet(record, sieves, conditions, @layout)
    }
  }

  @nodes().sift(@root(), sieves, 1)[0]
}

// Counts the records that meet the `given` conditions, by their values in `columns`.
pub fn Tree.cross_tab(
  self,
  columns: [Int],
  given: [Condition] = [],
  max_cells: CellLimit = default_max_cells,
) -> CrossTab fails UnknownColumn | UnknownValue | TooManyCells {
  spec is_valid =
    are_columns(columns, @values_per_column()) and are_valid(given, @values_per_column())

  claim succeeds == (is_valid and table_size(columns, @values_per_column()) <= max_cells)
  claim if fails TooManyCells(_) { is_valid }
  claim if succeeds {
    result.columns == columns
      and result.values_per_column() == columns.map(column => @values_per_column()[column])
      and result.cells.size == table_size(columns, @values_per_column())
  }

  claim if succeeds and @stores(@rows()) { result.is_direct(@rows(), given) }

  tabulate(@nodes(), @root(), @layout, @source_rows, columns, given, max_cells)
}

// The same as `cross_tab`, but a column may be grouped, and a condition may name a set.
pub fn Tree.cross_tab_where(
  self,
  columns: [Heading],
  given: [SetCondition] = [],
  max_cells: CellLimit = default_max_cells,
) -> CrossTab fails UnknownColumn | UnknownValue | OverlappingGroups | TooManyCells {
  spec known = @values_per_column()
  spec is_valid =
    (every heading in columns { is_known_heading(heading, known) }) and are_valid_sets(given, known)
  spec overlaps = any heading in columns { has_overlap(heading, known) }

  claim succeeds == (is_valid and not overlaps and grouped_size(columns, known) <= max_cells)
  claim if fails OverlappingGroups(refusal) {
    is_valid and any heading in columns { is_overlap_in(refusal, heading) }
  }

  claim if fails TooManyCells(_) { is_valid and not overlaps }
  claim if succeeds {
    result.columns == columns.map(heading => column_of(heading))
      and result.place_counts == columns.map(heading => place_count(heading, known))
      and result.cells.size == grouped_size(columns, known)
  }

  claim if succeeds and @stores(@rows()) { result.is_direct_by(@rows(), columns, given) }

  tabulate_groups(@nodes(), @root(), @layout, @source_rows, columns, given, max_cells)
}

// A column's name and its number lead back to each other. That `column_number` never refuses a
// column's name is its own claim.
pub proof fn a_column_and_its_name_agree(tree: Tree, column: Int, name: Str) {
  claim if tree.column_number(name) returns number { tree.column_name(number) == name }
  claim if tree.column_name(column) returns found and tree.column_number(name) returns number {
    (found == name) == (number == column)
  }

  named = tree.named_columns()
  prove every i in 0..named.size { column_names(named)[i] == named[i].name }
}

// So do a value's name and its number.
pub proof fn a_value_and_its_name_agree(tree: Tree, column: Int, value: Int, name: Str) {
  claim if tree.value_number(column, name) returns number {
    tree.value_name(column, number) == name
  }

  claim if tree.value_name(column, value) returns found
      and tree.value_number(column, name) returns number {
    (found == name) == (number == value)
  }
}

// A set and all but that set split any question's records between them.
pub proof fn a_set_and_the_rest_split_the_records(
  tree: Tree,
  others: [SetCondition],
  inside: [SetCondition],
  outside: [SetCondition],
  column: Int,
  members: List<Member>,
) {
  require tree.stores(tree.rows()), are_valid_sets(inside, tree.values_per_column())
  require inside == others + [(column, :any_of(members))],
    outside == others + [(column, :all_but(members))]
  claim if tree.count_where(inside) returns a
      and tree.count_where(outside) returns b
      and tree.count_where(others) returns both {
    a + b == both
  }

  prove every record in tree.rows() {
    Int(meets_sets(record, inside)) + Int(meets_sets(record, outside))
      == Int(meets_sets(record, others))
  }
}

// However its columns are grouped, a table's cells add up to the count of what it was given.
pub proof fn grouping_keeps_the_total(tree: Tree, columns: [Heading], given: [SetCondition]) {
  require tree.stores(tree.rows())
  claim if tree.cross_tab_where(columns, given) returns found
      and tree.count_where(given) returns count {
    found.cells.sum() == count
  }
}

// However a column is grouped, its missing place has just the records that lack a value.
pub proof fn missing_is_never_grouped(record: [Int?], heading: Heading) {
  require 0 <= column_of(heading) < record.size
  claim (place_in(record, heading) is none) == (record[column_of(heading)] is none)
}

fn Tree.nodes(self) -> Nodes {
  Nodes {
    words: @words,
    cube: @cube,
    columns: @layout.columns,
    list_size: @list_size,
    rows: proof_only(@source_rows.map(record => @layout.row_of(record))),
  }
}

fn Tree.root(self) -> Node {
  Node { start: @cube.word_count, size: @record_count, depth: 0, path: proof_only([]) }
}
