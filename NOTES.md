# Notes
## Open questions
None.

## Rules that must always hold
1. Every count equals a direct count of the records, with sets too, whatever the budget and the list size.
2. A cross-tabulation's cells add up to its total, and each cell is a direct count too. Grouping never changes the total.
3. A missing value is its own category. It's never dropped, never counted as a value, and never in a range or a group.
4. A finished tree, with any names that it keeps, never takes more memory than its budget.
5. A budget that's too small is refused with the size needed: the same call accepts that size, and not a byte less. Another list size might take less.
6. The tree stores no count and no subtree for a branch's commonest value, and the cube has no entry for a column's.
7. A record or a question with an unknown column or value is refused, and changes nothing. That includes either end of a range, even an empty one.
8. A set and all but that set split any question's records between them, with none lost or counted twice.
9. A question takes at worst about one reading of the tree, however many values it covers. Its memory follows its own length and its table's cells, never the ungrouped table's.
10. A name and its number always lead back to each other.
11. Names change no count or cell.
12. A list size other than the default is used if it fits, unless its tree would spend more on unused values than README.md allows. No budget lifts that limit.

## Other rules
- Repeating a condition changes nothing. Two values for one column match no record, so they count 0.
- A column that's named twice in a cross-tabulation fills its diagonal. One that's also in `given` keeps all its cells, with 0 for the other values.
- A count with no conditions is the number of records. A cross-tabulation of no columns has one cell.
- There may be no records or no columns. A column may have no values, and is then always missing.
- A larger budget may give a larger tree with the same list size, since the cube grows with it. Passing `list_size: 512` is the same as leaving it out.
- If a question has several bad conditions, its refusal names the first. In a set or a list of groups, it names the first unknown value as they're written, and a range's first end before its last.
- A table with several faults is refused for an unknown column or value in its columns, then for one in `given`, then for the first column whose groups share a value, and only then for its size.
- One group may repeat a value or overlap itself. An empty range shares no value with anything.
- A column's number of places doesn't count missing, which has no number. A plain column's places are its values.
- A place that a table doesn't have is refused as an `UnknownValue` of that column.
- Columns with about 2^32 values between them can't have a branch, so their tree is one list, whatever the budget.
- The very shortest questions about sets may be slower than adding up their single counts, by the small fixed cost of reading the sets. The owner has accepted that.
- A short count may be slower than a direct one if it names the commonest value of a column with very many values in use. The owner has accepted that.
- If several columns repeat a value's name, the refusal is for the first of those columns.
- A lookup checks its column's number first, and then the value's number or name. That holds for a tree without names too.
- A missing value has no name, so a value that's named "missing" or "" is an ordinary one.
- A budget of 0 or less is refused like any other that's too small.
- A `value_counts` entry, `list_size` or `max_cells` outside its type's range is the caller's bug, and panics. Test a number from outside first, as with `ValueCount.of`.
