import ./samples { plain }

expect judge(plain, 1000, 0.05).is_accepted
expect not judge(plain, 1000, 0.0499).is_accepted
expect not judge(plain, 1001, 0.05).is_accepted
expect judge(plain, 1001, 0.05).lowest.price == 0.0686
expect judge(plain, 1000, 0.05001) fails Unprintable {}

test "the lowest price is our quote for the buyer's quantity, whatever they offer" {
  lowest = judge(plain, 1001, each(0.0001, 0.0685, 0.0686, 9)).lowest
  expect (lowest.quantity, lowest.price, lowest.total) == (1001, 0.0686, 68.67)
}

fn suggested(quantity: Count, price: Price) -> List<Int> {
  judge(plain, quantity, price).suggestions.map(deal => deal.quantity)
}

test "an accepted offer needs no suggestions" { expect suggested(1000, 0.05).is_empty() }

test "both sides are searched, in round numbers and in whole cartons" {
  // With two cartons, a piece brings 0.28 CNY and costs 0.02, so it takes 1,400 to cover 364 CNY.
  expect suggested(1001, 0.05) == [1000, 1400, 2000]
}

test "a cheaper band can be what makes a price acceptable" {
  // Nine full cartons cost 0.1413 CNY a piece, and this price brings 0.112. The tenth carton
  // halves the freight rate, and it opens at 9,001.
  expect suggested(5000, 0.02) == [9010, 10_000]
}

test "a price below the cost of a piece has no suggestions" {
  expect suggested(each(1, 5000, 100_000_000_000), 0.003).is_empty()
}

test "the search goes as far as ten times the quantity" {
  expect suggested(100, 0.05) == [1000]
  expect suggested(99, 0.05).is_empty()
}

expect [999, 1000, 52_345].map(quantity => round_step(quantity, 1)) == [1, 10, 100]
expect [143_999, 144_000].map(quantity => round_step(quantity, 144)) == [144, 1440]
expect multiples_around(40, 20).0 == [20]
expect multiples_around(41, 2).0.last() == 6
