# Reviews
## 2027-01-09, at 6ca23d8
I found no wrong answer and no panic. There are two bugs, both of time. All times are from optimized builds on four cores.

### Bugs
**1. Building a tree of thousands of ordinary columns takes minutes, where under a second would do.**

The input is shaped like genotypes: columns of 3 values, each drawn evenly and independently, with none missing.

```stet
var rng = random.new(1), records = Records.new(List.filled(20_000, ValueCount(3)))
for _ in 0..5000 { records.add(List.filled_by(20_000, _ => some(rng.below(3)))) }
tree = Tree.new(records, budget_bytes: 1_000_000_000)
```

It should take seconds at most. The budget is ample, and the tree that comes back is one list. Passing the number of records as `list_size` gives a tree with the same `bytes()` and `list_size` at once.

| Columns | Records | Tree | Default `list_size` | `list_size` of all the records |
|-:|-:|-:|-:|-:|
| 10,000 | 5,000 | 13 MB | 15 s | |
| 20,000 | 5,000 | 27 MB | 67 s | 0.07 s |
| 40,000 | 5,000 | 53 MB | stopped after 330 s | 0.17 s |
| 3,000 | 200,000 | 150 MB | 218 s | 0.30 s |

A budget of 100 MB hardly helps: the second row takes 58 s. Refusing a budget of 1 MB is slower still, at 86 s for the first row's records. README.md warns of slow builds, but its case is many columns with only a few distinct records, and here every record is different.

**2. A large table takes up to minutes when it's given a wide column's commonest value, with the default list size.**

The input has eight columns of 9 values and a ninth, wider one, each drawn evenly with `random.new(1)`, a record at a time. The budget is 2,000 MB. The question is `tree.cross_tab([0, 1, 2, 3, 4, 5, 6, 7], given: [(8, v)])`, whose 100 million cells are within the default `max_cells`.

It should take about as long for the commonest `v` as for any other, plus one reading of the tree (NOTES.md, rule 9). The cells are right, but the times are these:

| Records | Ninth column's values | Tree | Commonest `v` | The next `v` | Direct count | `cross_tab_where`, commonest `v` |
|-:|-:|-:|-:|-:|-:|-:|
| 2 million | 200 | 111 MB | 23 s (`v` is 191) | 1.8 s | 0.1 s | 4.5 s |
| 10 million | 1,000 | 379 MB | 126 s (`v` is 5) | 2.2 s | 0.2 s | 25 s |

So `cross_tab_where`, with plain columns and `:only(v)`, is slow here too. It takes 0.5 s or less for the next `v`.

With `list_size: 0`, few records are enough. For 50,000 records with four columns of 100 values and a fifth of 200, the table of the four takes 51 s given the fifth's commonest value (147), and 2 s given the next. `cross_tab_where` gives the same cells in 0.5 s.

### Known gaps, for the owner to decide
- **Is a minute acceptable for a refusal?** README.md says that 64 distinct records of 300 columns, repeated to a million, take 45 s. I saw 55 s. A caller who passes a budget of 0 to learn the size needed pays that, and can't limit it.
- **Must "the size needed" be the least for any list size?** README.md says that it may not be, by up to 19% in its trials. So a budget can be refused although another `list_size` would meet it. I saw that once in 600 sets of records, by 8 bytes in 1,184.

### What I tried
- About 7,400 drawn trees, each with 100 counts and tables, plain and with sets and groups, against a direct count of my own. They had up to 300 columns and 300,000 records, columns of 0 to 2^32 - 1 values, and sizes around each block's edge. The columns were sorted, copied, sparse or all missing, and some records were refused along the way. List sizes ran from 0 to 20,000, and budgets from the size needed to 200 MB. Some trees had names.
- README.md's three examples, from a new program that used `stet add`. They print what it says.
- Names that are empty, hold a NUL or a newline, differ only in Unicode form, or are 1 MB long. A million names with a long shared prefix, and in descending order. No columns at all. Adding records after a build, and building again. `bytes()` agreed with the runtime's estimate for 34 MB of names.
- One argument changed at a time, to compare times, which found both bugs.
- Each statement under "What's proved" in README.md, against its claims. None was false. I reworded a few that could mislead, in the next commit.

I didn't try more than 10 million records, or a tree near the format's 32 GiB.
