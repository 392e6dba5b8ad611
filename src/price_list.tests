import ./invoice { Invoicing }
import ./numbers { TooLarge }
import ./samples { plain }

test "both ends of a range count" {
  expect lowest_price(plain, 1000, 1000, 1) == 0.05
  expect lowest_price(plain, 1000, 1001, 1) == 0.0686
  expect lowest_price(plain, 1001, 9000, 1) == 0.0686
}

test "whole cartons leave out the pieces between them" {
  expect lowest_price(plain, 1, 9000, 1000) == 0.05
  expect lowest_price(plain, 1001, 1999, 1000) is none
}

test "a total that's rounded down can make a later piece of a carton need the most" {
  whole_dollars = Invoicing { ..plain.invoicing, total_places: 0, rounding: :down }
  terms = Terms { ..plain, invoicing: whole_dollars }

  // 720 pieces take exactly 49 dollars, and 721 take 50.
  expect terms.quote(720).price == 0.0681
  expect lowest_price(terms, 720, 1000, 1) == 0.0694
}

// A list tries every piece, so its quantities are kept small here. test/run.sh has the largest.
type FewPieces = Int where 1 <= it <= 60

test "on any terms, a range's price is the highest of its quotes" (
  terms: Terms,
  from: FewPieces,
  more: FewPieces,
) {
  unit = each(1, 7)
  covered = List.filled_by(more + 1, at => from + at).filter(quantity => quantity % unit == 0)
  highest = covered.map(quantity => terms.quote(quantity).price).max() catch TooLarge {} { return }
  if highest is some(price) {
    _ = terms.deal(from + more, price) catch TooLarge {} { return }
  }

  expect lowest_price(terms, from, from + more, unit) == highest
}
