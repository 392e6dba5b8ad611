// The exact numbers that a quote is made of.

pub type Cny = Decimal(6)  // The exporter's own currency, which all costs are in.
pub type Kg = Decimal(3)
pub type Percent = Decimal(2)

pub type Count = Int where it >= 1
pub type Cost = Cny where it >= 0
pub type Weight = Kg where it > 0
pub type Share = Percent where 0 <= it < 100

// A figure doesn't fit in 64 bits. Every sum and product of input is checked, so that such an order
// is refused and never mispriced.
pub data TooLarge {}

pub fn times(a: Int, b: Int) -> Int {
  claim succeeds == (Int.min_value() <= a * b <= Int.max_value())
  claim if succeeds { result == a * b }

  a.checked_mul(b) else fail TooLarge {}
}

pub fn plus(a: Int, b: Int) -> Int {
  claim succeeds == (Int.min_value() <= a + b <= Int.max_value())
  claim if succeeds { result == a + b }

  a.checked_add(b) else fail TooLarge {}
}

// Returns the least multiple of `step` that is at least `n`.
pub fn rounded_up(n: Int, step: Count) -> Int {
  claim if succeeds { result % step == 0 and n <= result < n + step }

  times(n.ceil_div(step), step)
}
