// Why a price that's raised as each quantity is tried is the lowest for them all.
part of price_list

// As `run_between`, for rows that are still last first.
spec fn run_back_between(rows: [Row], first: Int, end: Int) -> Bool {
  rows.size > 0
    and rows[0].to == end
    and rows[rows.size - 1].from == first
    and (every row in rows { first <= row.from <= row.to <= end })
    and every at in 1..rows.size { rows[at].to + 1 == rows[at - 1].from }
}

proof fn no_multiple_between(from: Int, to: Int, unit: Count) {
  require (from - 1) % unit == 0 or (to + 1) % unit == 0, to - from + 1 < unit, from > 0
  claim covers_none(from, to, unit)
}

proof fn quote_is_lowest(terms: Terms, quote: Deal, from: Int, unit: Count) {
  require terms.is_quote(quote), is_covered(quote.quantity, from, quote.quantity, unit)
  require covers_none(from, quote.quantity - 1, unit)
  claim is_lowest(terms, quote.price, from, quote.quantity, unit)

  pricing.price_is_enough(terms, quote)
}

// If the price so far falls short on the next quantity, our quote for that one is higher.
proof fn one_more_quantity(terms: Terms, next: Deal, enough: Deal, from: Count, unit: Count) {
  spec previous = next.quantity - unit

  require is_lowest(terms, next.price, from, previous, unit),
    is_covered(previous, from, previous, unit)
  require terms.adds_up(next), enough.quantity == next.quantity
  require if terms.earns_enough(next) { enough == next } else { terms.is_quote(enough) }

  claim is_lowest(terms, enough.price, from, next.quantity, unit)
  claim next.quantity % unit == 0

  no_multiple_between(previous + 1, next.quantity - 1, unit)
  pricing.price_is_enough(terms, enough)
  prove enough.price >= next.price
}

proof fn ranges_join(
  terms: Terms,
  own: Price?,
  later: Price,
  from: Int,
  to: Int,
  end: Int,
  unit: Count,
) {
  require from <= to <= end, is_lowest(terms, later, to + 1, end, unit)
  require if own is some(price) {
    is_lowest(terms, price, from, to, unit)
  } else {
    covers_none(from, to, unit)
  }

  claim is_lowest(terms, max(own else later, later), from, end, unit)
}

proof fn order_is_ignored(terms: Terms, rows: [Row], these: [Count], those: [Count], end: Int) {
  require are_priced_for(terms, rows, these, end)
  require every quantity: Count { these.has(quantity) == those.has(quantity) }
  claim are_priced_for(terms, rows, those, end)
}

proof fn one_row_holds(rows: [Row], first: Int, end: Int, quantity: Int, size: Int) {
  require run_between(rows, first, end), first <= quantity, 1 <= size <= rows.size
  claim rows_holding(rows[..size], quantity) == Int(quantity <= rows[size - 1].to)

  if size > 1 { one_row_holds(rows, first, end, quantity, size - 1) }
}

// Each of the two earns the margin on the quantity that the other is our quote for.
pub proof fn lowest_is_unique(terms: Terms, a: Price, b: Price, from: Int, to: Int, unit: Count) {
  require is_lowest(terms, a, from, to, unit), is_lowest(terms, b, from, to, unit)
  claim a == b

  prove every quote: Deal, price: Price {
    if terms.is_quote(quote)
        and terms.invoicing.can_print(price)
        and terms.is_enough_for(price, quote.quantity) {
      price >= quote.price
    }
  } by {
    pricing.quote_is_least(terms, quote, price)
  }
}
