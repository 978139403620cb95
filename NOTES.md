# Notes
## Open questions
- **What does the memory budget cover?** SPEC.md doesn't say. Here it's all that the finished tree holds on the heap, its cube and its record lists included, so the caller can drop the records afterward. It doesn't cover the allocator's rounding, the builder's working memory, or a cross-tabulation's.
- **Which size is "the size needed"?** Here it's the least budget that the same call accepts. The builder tries list sizes by doubling and halving, so it refuses some budgets that a size between two of those would meet. That happened for 40 of 400 random sets of records. At worst it asked for 30,168 bytes where `list_size: 602` takes 25,288. The alternative is to try every size, which would make refusals slower still.
- **How long may a refusal take?** SPEC.md doesn't say. To name its size, the builder measures about 20 trees, which takes up to 2 s for the benchmarks' million records. If many columns have only a few distinct records, the time grows nearly with the square of their number: 64 records of 300 columns take 4 s when they're repeated to 250,000, and 45 s at a million. A budget that's accepted can be as slow, if many sizes are tried first. The alternative is to give up early and name room for one list, which is always enough, but can be thousands of times more than the tree needs.
- **May the array hold more than branches and lists?** SPEC.md names only those. For speed, it also begins with a cube of counts for up to four columns, which repeats what the top of the tree knows. The cube omits the value that's commonest among all the records, where a branch omits its own commonest.

## Rules that must always hold
1. Every count equals a direct count of the records, whatever the budget and the list size.
2. A cross-tabulation's cells add up to its total, and each cell is a direct count too.
3. A missing value is its own category. It's never dropped, and never counted as a value.
4. A tree never takes more memory than its budget.
5. A budget that's too small is refused with the size needed: that size is accepted, and a byte less isn't.
6. The tree stores no count and no subtree for a branch's commonest value, and the cube has no entry for a column's.
7. A record or a question with an unknown column or value is refused, and changes nothing.

## Other rules
- Repeating a condition changes nothing. Two values for one column match no record, so they count 0.
- A column that's named twice in a cross-tabulation fills its diagonal. One that's also in `given` keeps all its cells, with 0 for the other values.
- A count with no conditions is the number of records. A cross-tabulation of no columns has one cell.
- There may be no records or no columns. A column may have no values, and is then always missing.
- A larger budget may give a larger tree with the same list size, since the cube grows with it. Passing `list_size: 512` is the same as leaving it out.
- If a question has several bad conditions, its refusal names the first.
- Columns with about 2^32 values between them can't have a branch, so their tree is one list, whatever the budget.
- A budget of 0 or less is refused like any other that's too small.
- A `value_counts` entry, `list_size` or `max_cells` outside its type's range is the caller's bug, and panics. Test a number from outside first, as with `ValueCount.of`.
