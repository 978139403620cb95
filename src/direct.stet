// What a direct count is. Nothing here is built: the claims compare the tree's answers with it.
//
// A row is one record's categories, in the tree's order.
import ./layout { Column }
import ./scan { Filter }

pub spec fn category_in(row: [Int], position: Int) -> Int { row.get(position) else -1 }

pub spec fn passes(row: [Int], filters: [Filter]) -> Bool {
  every filter in filters { category_in(row, filter.position) == filter.category }
}

pub spec fn direct_count(rows: [[Int]], filters: [Filter]) -> Int {
  rows.count(row => passes(row, filters))
}

// The rows that have this category at this position.
pub spec fn having(rows: [[Int]], position: Int, category: Int) -> [[Int]] {
  rows.filter(row => category_in(row, position) == category)
}

// Whether the tree stores every category that the rows have.
pub spec fn fit(rows: [[Int]], columns: [Column]) -> Bool {
  every row in rows {
    every position, column in columns { 0 <= category_in(row, position) < column.category_count }
  }
}
