// Takes a discount off a list's prices for an order at the fair, and checks that they still earn
// the sheet's minimum margin.
import ./invoice { Invoicing, Money, Price, Total }
import ./numbers { Count, Share }
import ./offer
import ./price_list { Prices, Row, are_lowest, is_covered, is_lowest }
import ./pricing { Terms, hundred_percent }

part proofs/fair_prices

// From this quantity up, a price at the fair is below the lowest that earns the minimum margin.
pub data TooDeep { from: Count, fair: Total, lowest: Price }

// Whether `fair` is the highest printable amount that's at most the price less the discount.
spec fn is_discounted(invoicing: Invoicing, fair: Total, price: Price, discount: Share) -> Bool {
  tick = invoice.tick(invoicing.price_places)
  exact = price.units * (10_000 - discount.units)
  fair.units % tick == 0 and fair.units * 10_000 <= exact < (fair.units + tick) * 10_000
}

// Returns the price at the fair. It may round down to 0.
pub fn discounted(invoicing: Invoicing, price: Price, discount: Share) -> Total {
  claim is_discounted(invoicing, result, price, discount)
  claim result <= price

  tick = invoice.tick(invoicing.price_places)
  units = price.units.mul_div(hundred_percent - discount.units, hundred_percent, :floor) else never
  Money.units(units / tick * tick)
}

// Whether the amount is at least the lowest price that holds on these quantities.
spec fn is_at_least_lowest(terms: Terms, amount: Total, from: Int, end: Int, unit: Count) -> Bool {
  opaque

  any lowest: Price {
    is_lowest(terms, lowest, from, end, unit) and amount >= lowest
  }
}

// Whether every price that the rows show still holds to the end of the list after the discount.
pub spec fn keeps_margin(terms: Terms, rows: [Row], discount: Share) -> Bool {
  every row in rows {
    end = rows[rows.size - 1].to
    fair = discounted(terms.invoicing, row.any_quantity, discount)
    is_at_least_lowest(terms, fair, row.from, end, 1)
      and if row.whole_cartons is some(price) {
        in_cartons = discounted(terms.invoicing, price, discount)
        is_at_least_lowest(terms, in_cartons, row.from, end, terms.carton.pieces)
      }
  }
}

fn check_price(terms: Terms, from: Count, price: Price, discount: Share, lowest: Price) {
  claim fails == (discounted(terms.invoicing, price, discount) < lowest)

  fair = discounted(terms.invoicing, price, discount)
  if fair < lowest { fail TooDeep { from, fair, lowest } }
}

// Fails if a price at the fair would miss the minimum margin. `terms` are the sheet's own, and not
// those that the rows were priced for.
pub fn check_discount(terms: Terms, rows: [Row], discount: Share) {
  proved require price_list.are_consecutive(rows)
  claim if succeeds { keeps_margin(terms, rows, discount) }
  claim if fails TooDeep(_) { not keeps_margin(terms, rows, discount) }

  end = rows.last()?.to else return
  var later: Prices? = none
  for at, row in reverse rows {
    invariant if later is some(next) { next.from == rows[at].from and are_lowest(terms, next, end) }

    lowest = price_list.prices_from(terms, row.from, later, end)
    proof comparing_with_lowest_decides(terms, lowest, end)
    check_price(terms, row.from, row.any_quantity, discount, lowest.any_quantity)
    if row.whole_cartons is some(price) {
      check_price(terms, row.from, price, discount, lowest.whole_cartons)
    }

    later = lowest
  }
}

// We never turn down a buyer who orders at the fair, and never go below the minimum margin for one.
pub proof fn fair_price_is_accepted(
  terms: Terms,
  price: Price,
  discount: Share,
  from: Int,
  end: Int,
  unit: Count,
  quantity: Count,
) {
  spec fair = discounted(terms.invoicing, price, discount)

  require is_at_least_lowest(terms, fair, from, end, unit), is_covered(quantity, from, end, unit)

  claim fair > 0 and terms.invoicing.can_print(fair) and terms.is_enough_for(fair, quantity)
  claim if offer.judge(terms, quantity, fair) returns verdict { verdict.is_accepted }
}
