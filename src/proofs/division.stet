// Facts about dividing, for the proofs that take a cell's number apart.

pub proof fn divides_as(number: Int, quotient: Int, divisor: Int, remainder: Int) {
  require quotient >= 0, 0 <= remainder < divisor, number == quotient * divisor + remainder
  claim number / divisor == quotient and number % divisor == remainder
}

pub proof fn divides_twice(number: Int, a: Int, b: Int) {
  require number >= 0, a > 0, b > 0
  claim number / (a * b) == number / a / b
  claim number % (a * b) % a == number % a and number % (a * b) / a == number / a % b
}
