import ./freight { Carton }
import ./numbers { TooLarge }
import ./samples { dearer_from, plain, whole_dollars }

test "both ends of a range count" {
  expect lowest_price(plain, 1000, 1000, 1) == 0.05
  expect lowest_price(plain, 1000, 1001, 1) == 0.0686
  expect lowest_price(plain, 1001, 9000, 1) == 0.0686
}

test "whole cartons leave out the pieces between them" {
  expect lowest_price(plain, 1, 9000, 1000) == 0.05
  expect lowest_price(plain, 1001, 1999, 1000) is none
}

test "a total that's rounded down can make a later piece of a carton need the most" {
  terms = Terms { ..plain, invoicing: whole_dollars }

  // 720 pieces take exactly 49 dollars, and 721 take 50.
  expect terms.quote(720).price == 0.0681
  expect lowest_price(terms, 720, 1000, 1) == 0.0694
}

// A list tries every piece, so its quantities are kept small here. test/run.sh has the largest.
type FewPieces = Int where 1 <= it <= 60

test "on any terms, a range's price is the highest of its quotes" (
  terms: Terms,
  from: FewPieces,
  more: FewPieces,
) {
  unit = each(1, 7)
  covered = List.filled_by(more + 1, at => from + at).filter(quantity => quantity % unit == 0)
  highest = covered.map(quantity => terms.quote(quantity).price).max() catch TooLarge {} { return }
  if highest is some(price) {
    _ = terms.deal(from + more, price) catch TooLarge {} { return }
  }

  expect lowest_price(terms, from, from + more, unit) == highest
}

fn spans(terms: Terms, quantities: [Count]) -> List<(Int, Int)> {
  build(terms, quantities).map(row => (row.from, row.to))
}

fn packed(pieces: Count) -> Terms { Terms { ..plain, carton: Carton { ..plain.carton, pieces } } }

expect spans(plain, [2500, 10, 2500, 20]) == [(10, 19), (20, 2499), (2500, 6000)]
expect build(plain, []).is_empty()

test "a dearer band in the last carton raises every row above it, and they're joined" {
  dearer = dearer_from(60)

  // 5,001 pieces cost 2,080.02 CNY, and 6,000 cost 2,100.
  expect build(dearer, [1000, 2000, 3000])
    == [Row { from: 1000, to: 6000, any_quantity: 0.0743, whole_cartons: 0.0625 }]
}

test "rows that share just one price stay apart" {
  expect build(plain, [500, 1000, 1001]).map(row => (row.any_quantity, row.whole_cartons))
    == [(0.0965, none), (0.0686, 0.05), (0.0686, 0.0361)]

  // The first row fills no carton, so it doesn't show the price that it shares with the second.
  expect prices_from(plain, 500, none, 4000).whole_cartons == 0.05
}

test "a list may end right at either limit" {
  expect list_end(plain, 50_000_000) == 100_000_000
  expect list_end(plain, 50_000_001) fails TooLong {}
  expect list_end(packed(3), 3_000_000) == 6_000_000
  expect list_end(packed(3), 3_000_001) fails TooLong {}
  expect list_end(packed(50_000_000), 1) == 100_000_000
  expect list_end(packed(50_000_001), 1) fails TooLong {}
}

test "a list whose end is past 64 bits is too long, and isn't priced" {
  expect build(packed(each(1, 1000, Int.max_value())), [1, Int.max_value()]) fails TooLong {}
}

test "a list is too large if its first price can't be totaled at its end" {
  // One piece takes about 179 million dollars.
  dear = Terms { ..plain, order_cost: 1_000_000_000 }
  expect spans(dear, [1, 25_000]) == [(1, 24_999), (25_000, 50_000)]
  expect build(dear, [1, 26_000]) fails TooLarge {}
  expect spans(dear, [2, 26_000]) == [(2, 25_999), (26_000, 52_000)]
}
