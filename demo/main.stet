// A program that uses the package. It asks which traits go together in a made-up health survey.
import adtree { BudgetTooSmall, Choice, CrossTab, Heading, NamedColumn, Records, Tree }
import random

fn survey() -> Records {
  var records = Records.named([
    NamedColumn { name: "smokes", values: ["no", "yes"] },
    NamedColumn { name: "cough", values: ["never", "some", "daily"] },
    NamedColumn { name: "region", values: ["north", "south", "east", "west"] },
  ])

  var rng = random.new(7)
  for _ in 0..100_000 {
    is_smoker = rng.chance(0.2)
    coughing = if rng.chance(if is_smoker { 0.6 } else { 0.1 }) { 1 + rng.below(2) } else { 0 }
    admitted: Int? = if rng.chance(0.05) { none } else { Int(is_smoker) }
    records.add([admitted, coughing, rng.below(4)])
  }

  records
}

// Pearson's statistic for a table of two columns. It's large if they go together.
fn chi_squared(pairs: CrossTab) -> F64 {
  rows = pairs.cells.chunks(pairs.place_counts[1] + 1).list()
  var statistic = 0.0
  for row in rows {
    for at, found in row {
      expected = F64(row.sum()) * F64(rows.sum(other => other[at])) / F64(pairs.total)
      if expected > 0.0 { statistic += (F64(found) - expected).powi(2) / expected }
    }
  }

  statistic
}

fn column_label(tree: Tree, column: Int) -> Text {
  tree.column_name(column) else panic("the survey has names")
}

// The names of the values along one side of a table. Its column has to be a plain one.
fn value_labels(tree: Tree, pairs: CrossTab, side: Int) -> List<Text> {
  List.filled_by(pairs.place_counts[side], value => {
    Text(tree.value_name(pairs.columns[side], value) else panic("the survey has names"))
  })
}

fn print_table(pairs: CrossTab, row_labels: [Text], column_labels: [Text]) {
  (down, across) = (row_labels + ["missing"], column_labels + ["missing"])
  print_row("", across)
  for at, label in down {
    print_row(label, pairs.cells.chunk(at, across.size).map(count => "{count}"))
  }
}

fn print_row(label: Str, entries: [Text]) {
  Console.print(label.pad_end(8) + entries.map(entry => entry.pad_start(8)).join(""))
}

fn main() {
  records = survey()
  tree = Tree.new(records, budget_bytes: 100) catch BudgetTooSmall(refusal) {
    Console.print("Refused: {refusal}")
    Tree.new(records, budget_bytes: refusal.needed)
  }

  smokes = tree.column_number("smokes")
  cough = tree.column_number("cough")
  region = tree.column_number("region")
  yes = tree.value_number(smokes, "yes")
  never_coughs = tree.value_number(cough, "never")
  (sometimes, daily) = (tree.value_number(cough, "some"), tree.value_number(cough, "daily"))

  Console.print("{tree.record_count} records are counted in {tree.bytes()} bytes")
  Console.print("{tree.count([(smokes, yes), (cough, daily)])} smokers cough daily")
  Console.print("{tree.count([(smokes, none)])} people didn't say whether they smoke")

  coughing = tree.count_where([(smokes, :only(yes)), (cough, :any_of([:range(sometimes, daily)]))])
  Console.print("{coughing} smokers cough sometimes or daily")

  Console.print("\nSmoking by cough, in the north:")
  in_north = tree.cross_tab([smokes, cough], given: [(region, tree.value_number(region, "north"))])
  print_table(in_north, value_labels(tree, in_north, 0), value_labels(tree, in_north, 1))

  Console.print("\nChi-squared:")
  traits = [smokes, cough, region]
  for at, first in traits {
    for second in traits[at + 1..] {
      statistic = chi_squared(tree.cross_tab([first, second]))
      pair = "{column_label(tree, first)} and {column_label(tree, second)}"
      Console.print("{pair}: {statistic.to_fixed(1)}")
    }
  }

  answered: Choice = :all_but([:missing])
  ever_coughs: Heading = :grouped(cough, [[:value(never_coughs)], [:range(sometimes, daily)]])
  grouped = tree.cross_tab_where([:plain(smokes), ever_coughs], given: [
    (smokes, answered),
    (cough, answered),
  ])
  Console.print("\nSmoking by any cough, among the {grouped.total} who answered both:")
  print_table(grouped, value_labels(tree, grouped, 0), ["never", "ever"])
  Console.print("Chi-squared: {chi_squared(grouped).to_fixed(1)}")
}
