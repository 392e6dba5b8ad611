// Works out a list for a buyer, whose prices hold from a quantity up.
import ./invoice { Price }
import ./numbers { Count, rounded_up }
import ./pricing { Deal, Terms }

// Whether a column that sells multiples of `unit` covers this quantity in `from..=to`.
spec fn is_covered(quantity: Int, from: Int, to: Int, unit: Count) -> Bool {
  from <= quantity <= to and quantity % unit == 0
}

// Whether the price earns the margin on every covered quantity, and is our quote for one of them,
// so that no lower printable price does.
spec fn is_lowest(terms: Terms, price: Price, from: Int, to: Int, unit: Count) -> Bool {
  opaque

  (every quantity: Int {
    if is_covered(quantity, from, to, unit) { terms.is_enough_for(price, quantity) }
  })
    and any quote: Deal {
      is_covered(quote.quantity, from, to, unit) and terms.is_quote(quote) and quote.price == price
    }
}

// Returns the lowest printable price that earns the margin on every multiple of `unit` in
// `from..=to`, or none if there's no such quantity. Each one is tried, since the total's rounding
// can leave any of them short.
fn lowest_price(terms: Terms, from: Count, to: Count, unit: Count) -> Price? {
  claim if succeeds { (result is none) == (to / unit * unit < from) }
  claim if succeeds and result is some(price) { is_lowest(terms, price, from, to, unit) }

  first = rounded_up(from, unit)
  if first > to { return none }
  var deal = terms.quote(first)
  while deal.quantity <= to - unit {
    deal = terms.with_quantity(deal, deal.quantity + unit)
    if not terms.accepts(deal) { deal = terms.quote(deal.quantity) }
  }

  deal.price
}
