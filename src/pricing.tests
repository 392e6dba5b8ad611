import ./samples { plain }

test "a price that earns exactly the minimum is quoted" {
  deal = plain.quote(1000)
  expect (deal.cost, deal.price, deal.total) == (280, 0.05, 50)
  expect plain.margin(deal, 7) == 15
  expect not plain.accepts(plain.deal(1000, 0.0499))
}

test "one more piece pays for another carton" {
  // 384.02 CNY takes 68.575 dollars, and 0.0685 comes to only 68.57.
  deal = plain.quote(1001)
  expect (deal.cost, deal.price, deal.total) == (384.02, 0.0686, 68.67)
}

test "fewer decimals raise the price" {
  coarse = Terms { ..plain, invoicing: Invoicing { ..plain.invoicing, price_places: 2 } }
  expect coarse.quote(1001).price == 0.07
}

test "a margin is rounded down, even below zero" {
  // These are 20.333...% and -38.333...%.
  expect plain.margin(plain.deal(1000, 0.05), 7.5) == 20.33
  expect plain.margin(plain.deal(1000, 0.03), 7) == -38.34
}

test "a total that rounds to nothing has no margin, and is refused" {
  deal = plain.deal(1, 0.0001)
  expect plain.margin(deal, 7) is none
  expect not plain.accepts(deal)
}

test "a trillion pieces are priced, and an order past 64 bits is refused" {
  expect plain.quote(1_000_000_000_000).price == 0.0133
  expect plain.quote(1_000_000_000_000_000) fails TooLarge {}
}

test "a sum of costs, or a total, that's past 64 bits is refused" {
  expect Terms { ..plain, order_cost: Cny.units(Int.max_value()) }.quote(1) fails TooLarge {}

  worthless = Rates { worst: 0.00000001, best: 7 }
  expect Terms { ..plain, order_cost: 1_000_000, rates: worthless }.quote(1) fails TooLarge {}
}
