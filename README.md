# adtree
A Stet package that answers counting questions about categorical records, for programs that ask millions of them.

It builds an all-dimensions tree (Moore and Lee, 1998): counts for combinations of values, in one packed array. Each branch omits a column's commonest value and recovers its count by subtraction. A combination that few records have keeps a list of them instead, and the builder adjusts the list size to meet your memory budget.

The array begins with a cube: the counts for combinations of up to four columns, laid out so that most short questions need no walk. It leaves out each column's commonest value too.

## Using it
Add it with `stet add DIR stats/adtree`, where DIR is this folder.

```stet
import stats/adtree { Records, Tree }

const smokes = 0  // Columns and values are numbered from 0.
const cough = 1

fn main() {
  var records = Records.new([2, 3])  // `smokes` has two values, and `cough` has three.
  records.add([1, 2])
  records.add([0, 0])
  records.add([none, 2])  // This one didn't say whether they smoke.
  records.add([1, 2])

  tree = Tree.new(records, budget_bytes: 1_000_000)
  Console.print("{tree.count([(smokes, 1), (cough, 2)])}")  // 2
  Console.print("{tree.count([(smokes, none)])}")  // 1

  coughers = tree.cross_tab([smokes], given: [(cough, 2)])
  Console.print("{coughers.cells} of {coughers.total}")  // [0, 2, 1] of 3
}
```

demo/main.stet goes on to test which traits go together. Run it with `stet build demo/main.stet -o tmp/demo && tmp/demo`.

| Call | What it does |
|-|-|
| `Records.new(value_counts)` | Starts a set of records, given how many values each column has. |
| `Records.named(columns)` | The same, given each column's name and its values' names, as below. |
| `records.add(values)` | Adds a record, with `none` for a missing value. |
| `Tree.new(records, budget_bytes, list_size = 512)` | Builds a tree, or fails with `BudgetTooSmall { budget, needed }`. The records can then be dropped. |
| `tree.count(conditions)` | Counts the records that have every `(column, value)`. `none` asks for a missing value. To allow any value, leave the column out. |
| `tree.cross_tab(columns, given = [], max_cells = 1 << 27)` | Counts the records that meet `given`, for each combination of the columns' values. |
| `tree.count_where(conditions)`, `tree.cross_tab_where(columns, given = [], max_cells = 1 << 27)` | The same, with sets and groups of values, as below. |
| `table.count(values)`, `.cells`, `.total`, `.place_counts` | Read a cross-tabulation. In `cells` the last column changes fastest, and each column ends with its missing category. `place_counts` says how many places each column has before that. |
| `tree.column_name(column)`, `.column_number(name)`, `.value_name(column, value)`, `.value_number(column, name)` | Give a name for a number, or a number for a name. |
| `tree.bytes()`, `.list_size`, `.record_count` | Say what was built. |

Bad input fails with `UnknownColumn`, `UnknownValue`, `UnknownName`, `RepeatedColumnName`, `RepeatedValueName`, `WrongLength`, `OverlappingGroups`, `TooManyCells` or `TooManyRecords`. The format allows 2^32 - 1 records, as many values in a column, and 32 GiB for a tree that has branches.

## Names
Start the records with names, and the tree keeps them, so that no list of labels can fall out of step with it. Records are still added, and questions asked, by number.

```stet
import stats/adtree { NamedColumn, Records, Tree }

fn main() {
  var records = Records.named([
    NamedColumn { name: "smokes", values: ["no", "yes"] },
    NamedColumn { name: "cough", values: ["never", "some", "daily"] },
  ])

  records.add([1, 2])
  records.add([none, 2])
  tree = Tree.new(records, budget_bytes: 1_000_000)

  cough = tree.column_number("cough")  // 1
  daily = tree.value_number(cough, "daily")  // 2
  Console.print("{tree.count([(cough, daily)])}")  // 2
  if tree.value_name(cough, 0) is some(name) { Console.print(name) }  // never
}
```

A name is any text, even an empty one, and is matched byte for byte. An unknown one is refused with `UnknownName { name }`. A tree that was started without names gives `none` for a column's or a value's name, and knows no names.

`Records.named` refuses two columns with one name with `RepeatedColumnName { name }`, and then two values of one column with `RepeatedValueName { column, name }`. Each gives the first name that repeats an earlier one. Different columns may use the same names for values.

Names count toward the budget and `tree.bytes()`. Each takes its bytes of UTF-8 and 16 more, and there are 8 for each column and 8 for the whole. Finding one is a binary search, which takes about 0.25 µs among 100,000 (test/names.sh).

## Sets and groups
With the first example's tree:

```stet
any_cough = tree.count_where([(smokes, :only(1)), (cough, :any_of([:range(1, 2)]))])  // 2

found = tree.cross_tab_where(
  [:plain(smokes), :grouped(cough, [[:value(0)], [:range(1, 2)]])],
  given: [(smokes, :all_but([:missing]))],
)
Console.print("{found.cells} of {found.total}")  // [1, 0, 0, 0, 2, 0, 0, 0, 0] of 3
Console.print("{found.count([1, 1])} of {any_cough}")  // 2 of 2
```

A condition is a column and one of these. A record has to meet every condition, also when several name one column.

| Choice | What it matches |
|-|-|
| `:only(value)` | That value, or a missing one for `none`. |
| `:any_of(set)` | Any of a list of `:value(n)`, `:range(first, last)` and `:missing`. Their order, repeats and overlaps change nothing. |
| `:all_but(set)` | Just the records that `:any_of(set)` doesn't, so it includes missing unless the set names it. |

A range includes both ends, is empty if the first is above the last, and never includes missing. Both ends have to be values of the column, even if it's empty.

A table's column is `:plain(column)` or `:grouped(column, groups)`, where a group is a list of values and ranges. A grouped column has a place for each group, in order. Then comes one for the other values, only if the column has a value that's in no group, and then missing. `table.count` takes each place's number, from 0, or `none` for missing. A column may be named twice, and `max_cells` applies to the grouped table. Two groups of one list that share a value are refused with `OverlappingGroups { column, value }`, which names the least one.

## The budget
The budget covers the finished tree, with its cube, its lists and any names, but not the allocator's rounding of its four allocations, or eight with names. The cube takes at most half of what the budget has beyond the names and one list of all the records, so it never causes a refusal. With less room, it covers fewer columns or shorter combinations.

If the rest wouldn't fit, the builder doubles `list_size` until one list holds every record, then tries halving it, and takes the first size that fits. With the default size, it begins at the first double that looks as if it will fit, or be no larger than one list, and leaves the shorter ones for last. If none fits, `needed` is the least budget that the same call accepts. That tree is often just one list, which every question has to scan, so give it more if you can.

Measuring a size can take as long as building its tree. So the builder first probes a large one, by following a few random paths down it, and passes it over if it's clearly too large. After the first size, that may include a tree that would take over two thirds of the room, or of the smallest tree so far. A `list_size` other than the default is always tried first, and is used if it fits and keeps to the limit on unused values below: the chance that probes wrongly reject it is under one in a trillion, however the columns are related. The probes are the same each time, so the same call gives the same tree.

`needed` isn't always the least that any list size could meet, since the sizes between those aren't tried, and the search ends once no other size could save a sixteenth of the tree. So another `list_size` may meet a budget that was refused.

A budget with room for one list is always accepted. That's 56 bytes, 48 for each column, and for each record the bits that it takes to write each column's number of values, with the records rounded up to a multiple of 64. Any names take their bytes on top of that.

The builder uses all cores. Trying sizes can still take most of its time, so pass an earlier tree's `list_size` when you rebuild from similar records.

The budget doesn't cover what the builder holds while it works:
- A few bit-packed copies of the records, and some more on each core.
- The cube's counts before they're packed, at 4 bytes each, and as much again while they're added up.
- A few copies of the root's slots, at 16 bytes for each value that some record has.
- On each core, 8 bytes for each value of the column that it's counting. That only matters for columns with millions of values and at least a tenth as many records, where it can come to twice the budget, or twice one list of the records if that's more.

### Values that no record has
A branch has 8 bytes for each value of each column that it covers, whether or not a record has it. So there's one limit besides the budget:

**For columns in which under a tenth of the values occur, a tree spends at most 4 MiB on the unused ones, or as much as one list takes if that's more.** A list size that would spend more is passed over, even if you asked for it. A missing value counts as one of the column's if some record has it.

For 5,000 records with columns of 100,000,000, 3 and 2 values and a budget of 1,000 MB, the tree is one list of 19 KB, and the peak is under 15 MB (bench/wide.stet). Every question that the cube can't answer has to scan that list, so number only the values that occur if you can.

## Speed
Lists are stored by bit planes, and scanned up to 2,048 records at a time. These times are from an AMD EPYC with four cores and AVX-512, for a million records and a budget of 256 MB. Each question uses one core.

bench/search.stet times a whole search, with two million counts of 1 to 4 conditions, and 200,000 tables of 2 or 3 columns with up to 2 conditions. The peak includes the benchmark's own data and its `Records`.

| Records | Add | Build | Counts | Tables | Total | Tree | Peak |
|-|-:|-:|-:|-:|-:|-:|-:|
| `survey`: 30 related columns of 2 to 6 values | 0.05 s | 0.14 s | 0.17 s | 0.55 s | 0.91 s | 166 MB | 256 MB |
| `basket`: 300 rare yes-or-no columns | 0.14 s | 0.08 s | 0.19 s | 0.07 s | 0.48 s | 74 MB | 196 MB |

To repeat a row, run `stet build bench/search.stet -o tmp/search && tmp/search survey`.

bench/main.stet times each size of question, with a million counts of each. A vectorized direct count takes 150 to 350 µs.

| Records | Tree | List size | Build | Count of 2, 3 and 4 columns (µs) | Table of 2 columns (µs) |
|-|-:|-:|-:|-|-:|
| `coins`: 20 even yes-or-no columns | 20 MB | 512 | 0.6 s | 0.02, 0.03, 0.05 | 0.12 |
| `basket` | 74 MB | 512 | 0.1 s | 0.02, 0.04, 0.14 | 0.12 |
| `survey` | 157 MB | 65,536 | 0.15 s | 0.02, 0.03, 0.21 | 0.21 |
| `codes`: 8 columns of up to 40,000 values (50 in the tables) | 18 MB | 512 | 0.07 s | 1.9, 4.3, 7.3 | 0.6 |

To repeat a row, run `stet build bench/main.stet -o tmp/bench && tmp/bench coins 1000000 256 1000000`.

A question that the cube can't answer walks the tree. The cube has no column with over 512 categories, and there's none for 1,024 records or fewer. In a walk, each commonest value in a question multiplies its work, so one that names dozens of them may read most of the tree.

A cross-tabulation has 8 bytes for each cell, and takes about twice that while it's made. The default `max_cells` allows 1 GiB of cells.

### Sets and groups
A question reads the tree about once at most, however many values it covers, and reads a range from the cube as it does a single value. These times are from bench/sets.stet, for a million records. To repeat them, run `sh test/sets.sh`.

| Records | Question | Tree | Time | As one list |
|-|-|-:|-:|-:|
| 30 columns of 5 values | All but missing in all 30 | 143 MB | 0.2 ms | 0.5 ms |
| | 0 to 3 in all 30 | | 1.6 ms | 0.5 ms |
| | A table of 3 columns in 2 groups each, among those who answered all 30 | | 0.2 ms | 0.6 ms |
| | A table of 10 columns in 2 groups each | | 23 ms | 32 ms |
| 3 columns of 1,000 values | A table in 4 groups each | 28 MB | 20 ms | 2 ms |
| | A table in 100 groups each | | 75 ms | 70 ms |
| | Every other value in all 3 | | 13 ms | 12 ms |

For the 30 columns, those are budgets of 256 MB and 16 MB. Short questions of the larger tree take:

| Question | Single counts | At once (µs) | Adding up single counts (µs) |
|-|-:|-:|-:|
| A set of 1, and a value | 1 | 0.032 | 0.017 |
| A range of 2, and a value | 2 | 0.035 | 0.034 |
| 2 separate values, and a value | 2 | 0.051 | 0.035 |
| A range of 3, and a value | 3 | 0.040 | 0.051 |
| 3 ranges of 3 | 27 | 0.11 | 0.76 |
| 4 sets of 2 separate values, beyond the cube | 16 | 17 | 60 |
| A range of 2 and 4 values, beyond the cube | 2 | 27 | 35 |
| A table of 2 grouped columns | 36 | 0.46 | 0.60 |

So the very smallest questions are slower than their single counts. Reading a question's sets takes about 0.02 µs for a count that the cube can answer, with up to four conditions of up to eight members, and a few tenths of a µs for any other count or a table. Use `count` and `cross_tab` where there are only single values and plain columns.

A question's memory follows its own length and its table's cells. A plain column of `cross_tab_where` takes 25 bytes more for each of its values, so one that fills the default `max_cells` peaks at 4.3 GB, or 6.6 GB with some conditions. A set of thousands of separate ranges is searched for each record of a list, which slows down once it outgrows the cache: 5 million ranges take 14 s for 10 million records.

### What can still be slow
These times are from four slower cores than those above, and varied up to twofold between runs.

- **A tree with many branches of many records,** since each is counted from its own copy of them. 10 million records of 20 yes-or-no columns make a tree of only 17 MB, but it takes 7 s to build, and 4 s to name its size in a refusal. Columns that repeat one another are worse: if each of 10 such columns is there three times, the refusal takes 13 s.
- **A tree that only just fails to fit,** since probes can't rule it out and it has to be measured. Related columns make the probes less sure, so several sizes may be. Refusing 10 million records takes about 2 s for 30 unrelated yes-or-no columns, 4 to 10 s for 21, and 10 s for 30 that each usually follow the one before.
- **A large table that's given a commonest value,** since it reads the records of all the column's other values, and subtracts them. For 100 million cells, given the commonest of 200 values in 2 million records, that's about 1 s more than for another value. For 1,000 values and 10 million records it's 2 to 5 s. With sets, it can take three or four times as long if the question's other columns have more combinations of values than the table has cells, or than 64 for each record.
- **A short count that names the commonest value of a column with very many values in use,** for the same reason. It may be slower than a direct count. With a million records, and a column of a million values that's missing in 70% of them, a count of that missing value and two other conditions takes 7 ms, and a direct one under 1 ms.

## What's proved
These hold for calls that don't panic. The package isn't proved free of panics, and most indexes and sums are checked as it runs. Nothing is proved about speed, or about the memory that a build or a table takes while it's made.

**Answers. The code that reads a tree is proved, and the code that builds one is only tested.** `Tree.stores` defines what a tree has to hold for its records. If the tree was built to hold that:
- Every count equals a direct count of the records that were added.
- So does a cross-tabulation's total, and the cell that `table.count` gives for any values. The cells are in the order described above.
- A missing value only matches a missing value.
- The same holds with sets and groups: each count, total and cell is a direct count, by the rules above.
- The counts for a set and for all but that set add up to the count without either.
- However its columns are grouped, a table's cells add up to the count of what it was given, and a column's missing place has just the records that lack a value there.

Those proofs cover checking, sorting and joining the conditions and groups, finding the cube's entries, recovering the commonest value by subtraction, walking the tree and scanning its lists.

The rules below don't depend on `Tree.stores`.

**The budget**
- A tree's `bytes()`, which includes its names, is never over its budget. That `bytes()` is the memory that the tree really holds is only tested.
- With the same records and `list_size`, a budget is accepted exactly if it's at least the size that a refusal names.
- That size is never more than room for one list and any names, as given above, so such a budget is always accepted. Another list size may take less. That the builder makes branches and a cube when there's room, and not just one list, is only tested.

**Names**
- `Records.named` is refused exactly if two columns, or two values of one column, have the same name. The refusal gives the first name that repeats, with columns before values.
- A tree gives each column and value the name that it was started with, or none if there were no names. Asking for a name is refused exactly if the column's or the value's number is unknown.
- Looking up a name is refused exactly if it wasn't given to a column, or to a value of that column. Otherwise a name and its number lead back to each other. `UnknownName` gives the name that was asked for.

**Refusals**
- A record is accepted exactly if it has a known or missing value for each column, and there are fewer than 2^32 - 1 records already. A refusal changes nothing.
- A count is refused exactly if it names an unknown column or value. So is a cross-tabulation, which is also refused if it has over `max_cells` cells. `table.count` is refused exactly if it isn't given a known or missing value for each column.
- The same goes for sets and groups, wherever in them the unknown value is. A grouped table is also refused if two groups of one list share a value, and `OverlappingGroups` names such a column and its least shared value. The limit is on the grouped table's cells.
- For a bad record or an unknown number, it's proved that the call is refused. Which error it gives, and which column or value that names, is only tested. That goes for names' numbers too.

**The rest**
- A cross-tabulation's total is the sum of its cells, and a grouped one has the numbers of places described above.
- From a column's counts, a branch and the cube each pick one value to leave out, and no other value is commoner. That those counts are right, and that nothing is stored for that value, is only tested.
- The recursive walks that build and read the tree end, and the one that counts single values doesn't allocate.

The claims that callers rely on are in adtree.stet, src/records.stet and src/cross_tab.stet. src/sets.stet, src/headings.stet and src/cross_tab_groups.stet define what sets and groups mean, and src/names.stet what a repeated name is. Most lemmas are in src/proofs/.

## What's only tested
- The trees that `Tree.new` builds meet `Tree.stores`. That covers packing the records, selecting each child's, and counting and writing the cube. It's checked in full, by the definition that the proofs use, for over a hundred trees of up to about 1,200 records, with various columns, list sizes and budgets.
- Answers are also compared with direct counts: on random records, list sizes and budgets, on every question about small tables, and in an optimized build. There it's 200,000 records of four kinds, and all 2.2 million questions of each of the benchmark's two searches on a million records (test/search.sh).
- Some drawn tables of millions of cells, and questions of 150,000 conditions, asked with single values and with sets, take at most 20 times as long as a direct count, plus half a second (test/large_questions.sh). No claim is about time.
- Sets and groups are compared with direct counts on random questions, list sizes and budgets (tests/), and on a million records in an optimized build (test/sets.sh). There a long question may take 5 times as long as a direct count, plus 0.2 s. The short questions' times and a question's memory were only measured.
- Names change no count or cell. The proofs of answers hold with names too, but that the builder isn't upset by them is tested, on random records and budgets (tests/names.tests).
- Looking up 100,000 names takes under half a second (test/names.sh).
- A `list_size` that fits is used, even with no room to spare, and the probes' estimates average a tree's real size. The chance of a wrong rejection follows from that by an argument in src/probe.stet, which isn't proved.
- Some drawn builds and refusals of up to 3 million records, or thousands of columns, take at most 4 times as long as adding the records and building the tree that's chosen, plus a second (test/large_builds.sh). Some larger ones have fixed limits (test/waits.sh).
- Each branch stores nothing for its commonest value, and the cube has no entry for a column's.
- The cube takes at most half of the spare budget, and gives way to the lists when that's tight.
- `bytes()` agrees with the runtime's own estimate of a tree's memory.
- The limit on unused values holds, for the root and the branches under it.
- The builder's plan doesn't grow with a column's unused values. The peaks above were measured by hand.
