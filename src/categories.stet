// How a column's values are numbered inside the package, and what callers hear of a bad one.

// How many values a column has. The values are the numbers below it.
pub type ValueCount = Int where 0 <= it < 1 << 32

// A value, or the number after a column's last value, which stands for a missing one.
pub type Category = Int where 0 <= it < 1 << 32

pub data UnknownValue { column: Int, value: Int }

pub UnknownValue is Shown {
  fn text(self) -> Text { "column {@column} has no value {@value}" }
}

pub fn category_of(column: Int, value: Int?, value_count: ValueCount) -> Category {
  claim fails == (value is some(n) and not (0 <= n < value_count))
  claim if succeeds {
    result <= value_count and (result == value_count) == (value is none)
  }

  claim if succeeds and value is some(n) { result == n }

  n = value else return value_count
  if n < 0 or n >= value_count { fail UnknownValue { column, value: n } }
  n
}
