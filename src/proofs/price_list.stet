// Why a price that's raised as each quantity is tried is the lowest for them all, and why joined
// rows keep the right prices and quantities.
part of price_list

// As `run_between`, for rows that are still last first.
spec fn run_back_between(rows: [Row], first: Int, end: Int) -> Bool {
  rows.size > 0
    and rows[0].to == end
    and rows[rows.size - 1].from == first
    and (every row in rows { first <= row.from <= row.to <= end })
    and every at in 1..rows.size { rows[at].to + 1 == rows[at - 1].from }
}

proof fn no_multiple_between(from: Int, to: Int, unit: Count) {
  require (from - 1) % unit == 0 or (to + 1) % unit == 0, to - from + 1 < unit, from > 0
  claim covers_none(from, to, unit)
}

proof fn quote_is_lowest(terms: Terms, quote: Deal, from: Int, unit: Count) {
  require terms.is_quote(quote), is_covered(quote.quantity, from, quote.quantity, unit)
  require covers_none(from, quote.quantity - 1, unit)
  claim is_lowest(terms, quote.price, from, quote.quantity, unit)

  pricing.price_is_enough(terms, quote)
}

// If the price so far falls short on the next quantity, our quote for that one is higher.
proof fn one_more_quantity(terms: Terms, next: Deal, enough: Deal, from: Count, unit: Count) {
  spec previous = next.quantity - unit

  require is_lowest(terms, next.price, from, previous, unit),
    is_covered(previous, from, previous, unit)
  require terms.adds_up(next), enough.quantity == next.quantity
  require if terms.earns_enough(next) { enough == next } else { terms.is_quote(enough) }

  claim is_lowest(terms, enough.price, from, next.quantity, unit)
  claim next.quantity % unit == 0

  no_multiple_between(previous + 1, next.quantity - 1, unit)
  pricing.price_is_enough(terms, enough)
  prove enough.price >= next.price
}

// Prices that hold from an earlier quantity are no lower, so if they differ, they're dearer.
proof fn new_row_is_dearer(terms: Terms, below: Row, next: Prices, prices: Prices, end: Int) {
  require are_lowest(terms, prices, end), are_lowest(terms, next, end), shows(terms, below, next)
  require prices.from < next.from, not are_same(prices, next)
  claim every row: Row {
    if shows(terms, row, prices) { is_cheaper(terms, below, row, end) }
  }

  wider_is_no_lower(terms, prices.from, next.from, end, 1)
  wider_is_no_lower(terms, prices.from, next.from, end, terms.carton.pieces)
}

// A row that takes the place of one with the same prices is as dear as that one was, and has the
// lowest prices for its quantities too.
proof fn joined_row_stands_in(terms: Terms, replaced: Row, next: Prices, prices: Prices, end: Int) {
  require are_lowest(terms, prices, end), are_lowest(terms, next, end), shows(terms, replaced, next)
  require are_same(prices, next)
  claim every below: Row, row: Row {
    if is_cheaper(terms, below, replaced, end) and shows(terms, row, prices) {
      is_cheaper(terms, below, row, end)
    }
  }

  claim if replaced.whole_cartons is none {
    every from in replaced.from..=replaced.to {
      is_lowest(terms, prices.whole_cartons, from, end, terms.carton.pieces)
    }
  }

  lowest_is_unique(terms, next.from, end, terms.carton.pieces)
}

proof fn order_is_ignored(terms: Terms, rows: [Row], these: [Count], those: [Count], end: Int) {
  require are_priced_for(terms, rows, these, end)
  require every quantity: Count { these.has(quantity) == those.has(quantity) }
  claim are_priced_for(terms, rows, those, end)
}

proof fn one_row_holds(rows: [Row], first: Int, end: Int, quantity: Int, size: Int) {
  require run_between(rows, first, end), first <= quantity, 1 <= size <= rows.size
  claim rows_holding(rows[..size], quantity) == Int(quantity <= rows[size - 1].to)

  if size > 1 { one_row_holds(rows, first, end, quantity, size - 1) }
}

// The price for the wider range earns the margin on the quantity that the other is our quote for.
proof fn wider_is_no_lower(terms: Terms, wide_from: Int, from: Int, to: Int, unit: Count) {
  require wide_from <= from
  claim every wide: Price, narrow: Price {
    if is_lowest(terms, wide, wide_from, to, unit) and is_lowest(terms, narrow, from, to, unit) {
      wide >= narrow
    }
  }

  prove every quote: Deal, price: Price {
    if terms.is_quote(quote)
        and terms.invoicing.can_print(price)
        and terms.is_enough_for(price, quote.quantity) {
      price >= quote.price
    }
  } by {
    pricing.quote_is_least(terms, quote, price)
  }
}

pub proof fn lowest_is_unique(terms: Terms, from: Int, to: Int, unit: Count) {
  claim every a: Price, b: Price {
    if is_lowest(terms, a, from, to, unit) and is_lowest(terms, b, from, to, unit) { a == b }
  }

  wider_is_no_lower(terms, from, from, to, unit)
}
