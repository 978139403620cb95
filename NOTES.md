# Notes
## Open questions
- **What does the memory budget cover?** SPEC.md doesn't say. Here it's all that the finished tree holds on the heap, its cube and its record lists included, so the caller can drop the records afterward. It doesn't cover the allocator's rounding, the builder's working memory, or a cross-tabulation's.
- **Which size is "the size needed"?** Here it's the least budget that the same call accepts. The builder tries list sizes by doubling and halving, so a size between two of those might give a smaller tree.
- **May the array hold more than branches and lists?** SPEC.md names only those. For speed, it also begins with a cube of counts for up to four columns, which repeats what the top of the tree knows. The cube omits the value that's commonest among all the records, where a branch omits its own commonest.

## Rules that must always hold
1. Every count equals a direct count of the records, whatever the budget and the list size.
2. A cross-tabulation's cells add up to its total, and each cell is a direct count too.
3. A missing value is its own category. It's never dropped, and never counted as a value.
4. A tree never takes more memory than its budget.
5. A budget that's too small is refused with the size needed: that size is accepted, and a byte less isn't.
6. The tree stores no count and no subtree for a branch's commonest value, and the cube has no entry for a column's.
7. A record or a question with an unknown column or value is refused, and changes nothing.

## Other rules
- Repeating a condition changes nothing. Two values for one column match no record, so they count 0.
- A column that's named twice in a cross-tabulation fills its diagonal. One that's also in `given` keeps all its cells, with 0 for the other values.
- A count with no conditions is the number of records. A cross-tabulation of no columns has one cell.
- There may be no records or no columns. A column may have no values, and is then always missing.
- A larger budget may give a larger tree with the same list size, since the cube grows with it. Passing `list_size: 512` is the same as leaving it out.
- A budget of 0 or less is refused like any other that's too small.
- A `value_counts` entry, `list_size` or `max_cells` outside its type's range is the caller's bug, and panics. Test a number from outside first, as with `ValueCount.of`.
