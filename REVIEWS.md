# Reviews
## 2027-01-09, again, at 31b2269
I found no wrong answer and no panic. There are three more bugs: two of time, and a small one of memory. The code hasn't changed since the review below, so its two bugs are still open. Times are from optimized builds on four cores, and varied up to twofold between runs.

### Bugs
The first two use 30 yes-or-no columns, drawn evenly and independently, with none missing.

```stet
var rng = random.new(1), records = Records.new(List.filled(30, ValueCount(2)))
for _ in 0..size { records.add(List.filled_by(30, _ => some(rng.below(2)))) }
```

**1. Refusing a budget for 10 million ordinary records takes minutes, where accepting one takes a second.**

The call is `Tree.new(records, budget_bytes)`, with the default list size. A refusal should take seconds, since it's how SPEC.md has a caller learn the size needed. That size is right, and here it's just the size of one list.

| `size` | Budget | Result | Time |
|-:|-:|-|-:|
| 1 million | 0 | Refused, needs 3,751,496 | 4.5 s |
| 3 million | 0 | Refused, needs 11,251,496 | 24 s |
| 10 million | 0 | Refused, needs 37,501,496 | 164 s |
| 10 million | 37,000,000 | The same | 104 s |
| 10 million | 38,000,000 | Accepted | 1 s |

With 24 columns and 10 million records, a refusal takes 198 s. README.md warns of slow refusals, and the review below lists that as a gap. But their slow case is hundreds of columns with a few distinct records. Here there are few columns, nearly every record is different, and the time grows faster than the records do.

**2. Passing a small `list_size` makes a build take minutes, for the same tree that the default gives in a second.**

The call is `Tree.new(records, 2_000_000_000, list_size)`, with a `size` of 1 million. It should take about as long as the default does, since the builder ends up at the same list size or nearly. Every row gives a tree of 1,107,650,184 bytes.

| `list_size` passed | The tree's `list_size` | Time |
|-:|-:|-:|
| 512, the default | 65,536 | 0.5 to 1 s |
| 1,024 | 65,536 | 26 s |
| 500 | 64,000 | 49 s |
| 256 | 65,536 | 73 s |
| 64 | 65,536 | 162 s |

For 100 such columns, 2 million records and 1,000 MB, a `list_size` of 1,024 takes 73 s and the default 6 s. README.md says that trying sizes can take most of a build's time, but not that asking for 500 in place of 512 can cost 50 times as much.

**3. A condition can make a large `cross_tab_where` take half as much memory again as README.md says.**

The input is 5,000 records of `Records.new([134_217_727, 3])`, drawn evenly, with a budget of 1 MB. README.md says that a plain column which fills the default `max_cells` peaks at 4.3 GB, and `tree.cross_tab_where([:plain(0)])` does. With `given: [(0, :all_but([:value(0)]))]` it peaks at 6.6 GB. So it does with two conditions on column 1, though not with one.

### A known gap, for the owner to decide
**May a short count be slower than a direct one?** Take a million records, with a column of a million values that's missing in 70% of them, and three more of 2, 3 and 4 values. With an ample budget, `tree.count([(0, none), (1, 0), (2, 0)])` takes 7 ms. A direct count takes 0.6 to 1 ms, and a tree that's one list 0.1 ms. `:all_but([:missing])` on that column, with one other condition, is as slow. So a million such questions would take two hours. NOTES.md's rule 9 allows it, but README.md suggests that it takes dozens of commonest values to read most of the tree, and here one does.

### What I tried
All of it was from a new program that used `stet add`.
- The format's limits. With 2^32 - 1 records, one more is refused, and the counts and tables that I asked for were right, from branches and from one list. So were those of an 18 GB tree, with a column of 2.3 billion values.
- About 25 trees of up to 10 million records and 1,000 columns, each with 40 counts and tables, by both kinds of call, against a direct count. Most had related columns: one-hot, cumulative, noisy copies, a few repeated records, and surveys with skipped sections or people who stop early.
- Tables of up to 134 million cells and 27 columns, and tables given up to 186 commonest values. `cross_tab` and `cross_tab_where` agreed, and none took over 13 s.
- Names for a million columns, and for 2,000 columns of 2,000 values, each looked up both ways.
- Building 32 trees at once from the same records, and asking them from all cores. One core alone, valgrind's processor, which has no AVX-512, and a caller's own `stet run` and `stet test`.
- The least and greatest Int as a budget, a column, a value and a range's end.
- The budget, the list size and the number of records changed one at a time, which found the first two bugs.

As the issue asked, I didn't check what README.md calls proved. I didn't try an ARM processor.

## 2027-01-09, at 6ca23d8
I found no wrong answer and no panic. There are two bugs, both of time. All times are from optimized builds on four cores.

### Bugs
**1. Building a tree of thousands of ordinary columns takes minutes, where under a second would do.**

The input is shaped like genotypes: columns of 3 values, each drawn evenly and independently, with none missing.

```stet
var rng = random.new(1), records = Records.new(List.filled(20_000, ValueCount(3)))
for _ in 0..5000 { records.add(List.filled_by(20_000, _ => some(rng.below(3)))) }
tree = Tree.new(records, budget_bytes: 1_000_000_000)
```

It should take seconds at most. The budget is ample, and the tree that comes back is one list. Passing the number of records as `list_size` gives a tree with the same `bytes()` and `list_size` at once.

| Columns | Records | Tree | Default `list_size` | `list_size` of all the records |
|-:|-:|-:|-:|-:|
| 10,000 | 5,000 | 13 MB | 15 s | |
| 20,000 | 5,000 | 27 MB | 67 s | 0.07 s |
| 40,000 | 5,000 | 53 MB | stopped after 330 s | 0.17 s |
| 3,000 | 200,000 | 150 MB | 218 s | 0.30 s |

A budget of 100 MB hardly helps: the second row takes 58 s. Refusing a budget of 1 MB is slower still, at 86 s for the first row's records. README.md warns of slow builds, but its case is many columns with only a few distinct records, and here every record is different.

**2. A large table takes up to minutes when it's given a wide column's commonest value, with the default list size.**

The input has eight columns of 9 values and a ninth, wider one, each drawn evenly with `random.new(1)`, a record at a time. The budget is 2,000 MB. The question is `tree.cross_tab([0, 1, 2, 3, 4, 5, 6, 7], given: [(8, v)])`, whose 100 million cells are within the default `max_cells`.

It should take about as long for the commonest `v` as for any other, plus one reading of the tree (NOTES.md, rule 9). The cells are right, but the times are these:

| Records | Ninth column's values | Tree | Commonest `v` | The next `v` | Direct count | `cross_tab_where`, commonest `v` |
|-:|-:|-:|-:|-:|-:|-:|
| 2 million | 200 | 111 MB | 23 s (`v` is 191) | 1.8 s | 0.1 s | 4.5 s |
| 10 million | 1,000 | 379 MB | 126 s (`v` is 5) | 2.2 s | 0.2 s | 25 s |

So `cross_tab_where`, with plain columns and `:only(v)`, is slow here too. It takes 0.5 s or less for the next `v`.

With `list_size: 0`, few records are enough. For 50,000 records with four columns of 100 values and a fifth of 200, the table of the four takes 51 s given the fifth's commonest value (147), and 2 s given the next. `cross_tab_where` gives the same cells in 0.5 s.

### Known gaps, for the owner to decide
- **Is a minute acceptable for a refusal?** README.md says that 64 distinct records of 300 columns, repeated to a million, take 45 s. I saw 55 s. A caller who passes a budget of 0 to learn the size needed pays that, and can't limit it.
- **Must "the size needed" be the least for any list size?** README.md says that it may not be, by up to 19% in its trials. So a budget can be refused although another `list_size` would meet it. I saw that once in 600 sets of records, by 8 bytes in 1,184.

### What I tried
- About 7,400 drawn trees, each with 100 counts and tables, plain and with sets and groups, against a direct count of my own. They had up to 300 columns and 300,000 records, columns of 0 to 2^32 - 1 values, and sizes around each block's edge. The columns were sorted, copied, sparse or all missing, and some records were refused along the way. List sizes ran from 0 to 20,000, and budgets from the size needed to 200 MB. Some trees had names.
- README.md's three examples, from a new program that used `stet add`. They print what it says.
- Names that are empty, hold a NUL or a newline, differ only in Unicode form, or are 1 MB long. A million names with a long shared prefix, and in descending order. No columns at all. Adding records after a build, and building again. `bytes()` agreed with the runtime's estimate for 34 MB of names.
- One argument changed at a time, to compare times, which found both bugs.
- Each statement under "What's proved" in README.md, against its claims. None was false. I reworded a few that could mislead, in the next commit.

I didn't try more than 10 million records, or a tree near the format's 32 GiB.
