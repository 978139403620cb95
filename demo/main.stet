// A program that uses the package. It asks which traits go together in a made-up health survey.
import adtree { BudgetTooSmall, Choice, CrossTab, Heading, Records, Tree, ValueCount }
import random

data Trait { name: Text, labels: List<Text> }

// The package knows columns and values by their numbers, which are their places in these lists.
const traits: List<Trait> = [
  Trait { name: "smokes", labels: ["no", "yes"] },
  Trait { name: "cough", labels: ["never", "some", "daily"] },
  Trait { name: "region", labels: ["north", "south", "east", "west"] },
]

const smokes = 0
const cough = 1
const region = 2

fn survey() -> Records {
  var records = Records.new(traits.map(each => ValueCount(each.labels.size))), rng = random.new(7)
  for _ in 0..100_000 {
    is_smoker = rng.chance(0.2)
    coughing = if rng.chance(if is_smoker { 0.6 } else { 0.1 }) { 1 + rng.below(2) } else { 0 }
    admitted: Int? = if rng.chance(0.05) { none } else { Int(is_smoker) }
    records.add([admitted, coughing, rng.below(4)])
  }

  records
}

// Pearson's statistic for a table of two columns. It's large if they go together.
fn chi_squared(pairs: CrossTab) -> F64 {
  rows = pairs.cells.chunks(pairs.place_counts[1] + 1).list()
  var statistic = 0.0
  for row in rows {
    for at, found in row {
      expected = F64(row.sum()) * F64(rows.sum(other => other[at])) / F64(pairs.total)
      if expected > 0.0 { statistic += (F64(found) - expected).powi(2) / expected }
    }
  }

  statistic
}

fn print_table(pairs: CrossTab, row_labels: [Text], column_labels: [Text]) {
  (down, across) = (row_labels + ["missing"], column_labels + ["missing"])
  print_row("", across)
  for at, label in down {
    print_row(label, pairs.cells.chunk(at, across.size).map(count => "{count}"))
  }
}

fn print_row(label: Str, entries: [Text]) {
  Console.print(label.pad_end(8) + entries.map(entry => entry.pad_start(8)).join(""))
}

fn main() {
  records = survey()
  tree = Tree.new(records, budget_bytes: 100) catch BudgetTooSmall(refusal) {
    Console.print("Refused: {refusal}")
    Tree.new(records, budget_bytes: refusal.needed)
  }

  Console.print("{tree.record_count} records are counted in {tree.bytes()} bytes")
  Console.print("{tree.count([(smokes, 1), (cough, 2)])} smokers cough daily")
  Console.print("{tree.count([(smokes, none)])} people didn't say whether they smoke")

  coughing = tree.count_where([(smokes, :only(1)), (cough, :any_of([:range(1, 2)]))])
  Console.print("{coughing} smokers cough sometimes or daily")

  Console.print("\nSmoking by cough, in the north:")
  in_north = tree.cross_tab([smokes, cough], given: [(region, 0)])
  print_table(in_north, traits[smokes].labels, traits[cough].labels)

  Console.print("\nChi-squared:")
  for first in 0..traits.size {
    for second in first + 1..traits.size {
      statistic = chi_squared(tree.cross_tab([first, second]))
      Console.print("{traits[first].name} and {traits[second].name}: {statistic.to_fixed(1)}")
    }
  }

  answered: Choice = :all_but([:missing])
  ever_coughs: Heading = :grouped(cough, [[:value(0)], [:range(1, 2)]])
  grouped = tree.cross_tab_where([:plain(smokes), ever_coughs], given: [
    (smokes, answered),
    (cough, answered),
  ])
  Console.print("\nSmoking by any cough, among the {grouped.total} who answered both:")
  print_table(grouped, traits[smokes].labels, ["never", "ever"])
  Console.print("Chi-squared: {chi_squared(grouped).to_fixed(1)}")
}
