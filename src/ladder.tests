import ./samples { dearer_from, plain, whole_dollars }

// Returns the first and the worst quantity, and the count, for the lowest rung.
fn lowest_collapse(terms: Terms, quantities: [Count]) -> (Int, Int, Int)? {
  collapse = try build(terms, quantities)[0].collapse
  (collapse.first.quantity, collapse.worst.quantity, collapse.count)
}

expect build(plain, [30, 10, 30, 20]).map(rung => rung.quote.quantity) == [10, 20, 30]
expect build(plain, []).is_empty()

test "the piece that opens a carton collapses the margin" {
  // By the third carton, there are enough pieces to share the order's cost.
  expect lowest_collapse(plain, [1000, 9000]) == (1001, 1001, 1)
}

test "a price is tried on the next rung, and no further" {
  expect lowest_collapse(plain, [999, 1000]) is none
  expect lowest_collapse(plain, [1000, 1001]) == (1001, 1001, 1)
  expect lowest_collapse(plain, [1000, 1002]) == (1001, 1001, 1)
}

test "the top rung is tried on up to twice its cartons" {
  no_order_cost = Terms { ..plain, order_cost: 0 }
  expect lowest_collapse(no_order_cost, [3000]) == (3001, 3001, 3)
}

test "a rung at the limit is still tried on up to twice its cartons" {
  // Only the two millionth carton reaches the dearer band.
  dearer = dearer_from(20_000_000)
  expect lowest_collapse(dearer, [1_000_000_000]) == (1_999_999_001, 1_999_999_001, 1)
}

test "too many cartons are refused before a smaller rung is found too large" {
  dear = Terms { ..plain, piece_cost: 9_000_000_000_000 }
  expect build(dear, [10]) fails numbers.TooLarge {}
  expect build(dear, [10, 1_000_000_001]) fails TooManyCartons { largest: 1_000_000_001 }
}

test "a dearer band makes a later carton the worst" {
  dearer = dearer_from(50)
  expect lowest_collapse(dearer, [1000, 7000]) == (1001, 4001, 4)

  // 4,001 pieces cost 1,756.02 CNY, which takes 313.575 dollars.
  expect build(dearer, [1000, 7000])[0].collapse?.needs.price == 0.0784
}

test "a total that's rounded down can make a later collapse need more than the worst one" {
  terms = Terms { ..plain, order_cost: 0, invoicing: whole_dollars }
  expect lowest_collapse(terms, [20_000])?.1 == 20_001
  expect terms.quote(20_001).price == 0.0137

  // 21,001 pieces cost 1,608.02 CNY, which takes 288 whole dollars, and 0.0137 comes to only 287.
  expect build(terms, [20_000])[0].collapse?.needs.price == 0.0138
}
