// Works out a list for a buyer, whose prices hold from a quantity up.
import ./invoice { Price }
import ./numbers { Count, rounded_up }
import ./pricing { Deal, Terms }

// Both prices hold from `from` to the end of the list, which is a whole number of cartons. So a row
// has a price for whole cartons even if none of its own quantities fills them.
pub data Row { from: Count, to: Count, any_quantity: Price, whole_cartons: Price }

// The furthest that a list may end.
pub const max_pieces = 100_000_000
pub const max_cartons = 2_000_000

pub data TooLong {}

// Whether a column that sells multiples of `unit` covers this quantity in `from..=to`.
spec fn is_covered(quantity: Int, from: Int, to: Int, unit: Count) -> Bool {
  from <= quantity <= to and quantity % unit == 0
}

// Whether the price earns the margin on every covered quantity, and is our quote for one of them,
// so that no lower printable price does.
spec fn is_lowest(terms: Terms, price: Price, from: Int, to: Int, unit: Count) -> Bool {
  opaque

  (every quantity: Int {
    if is_covered(quantity, from, to, unit) { terms.is_enough_for(price, quantity) }
  })
    and any quote: Deal {
      is_covered(quote.quantity, from, to, unit) and terms.is_quote(quote) and quote.price == price
    }
}

// Returns the lowest printable price that earns the margin on every multiple of `unit` in
// `from..=to`, or none if there's no such quantity. Each one is tried, since the total's rounding
// can leave any of them short.
fn lowest_price(terms: Terms, from: Count, to: Count, unit: Count) -> Price? {
  claim if succeeds { (result is none) == (to / unit * unit < from) }
  claim if succeeds and result is some(price) { is_lowest(terms, price, from, to, unit) }

  first = rounded_up(from, unit)
  if first > to { return none }
  var deal = terms.quote(first)
  while deal.quantity <= to - unit {
    deal = terms.with_quantity(deal, deal.quantity + unit)
    if not terms.accepts(deal) { deal = terms.quote(deal.quantity) }
  }

  deal.price
}

// Twice the cartons that this quantity needs, all full.
spec fn end_for(terms: Terms, largest: Int) -> Int {
  2 * largest.ceil_div(terms.carton.pieces) * terms.carton.pieces
}

spec fn is_over_limit(terms: Terms, end: Int) -> Bool {
  end > 100_000_000 or end > 2_000_000 * terms.carton.pieces
}

fn list_end(terms: Terms, largest: Count) -> Count {
  claim fails == is_over_limit(terms, end_for(terms, largest))
  claim if succeeds { result == end_for(terms, largest) }

  cartons = largest.ceil_div(terms.carton.pieces)
  if cartons > max_cartons / 2 or terms.carton.pieces > max_pieces / 2 / cartons { fail TooLong {} }
  2 * cartons * terms.carton.pieces
}

// Prices a row for its own quantities, and for those of the rows from `next` on.
fn price_row(terms: Terms, from: Count, to: Count, next: Row?) -> Row {
  Row {
    from,
    to,
    any_quantity: price_onward(terms, from, to, 1, next?.any_quantity),
    whole_cartons: price_onward(terms, from, to, terms.carton.pieces, next?.whole_cartons),
  }
}

// `later` is the column's price for the quantities after `to`, unless the list ends there.
fn price_onward(terms: Terms, from: Count, to: Count, unit: Count, later: Price?) -> Price {
  own = lowest_price(terms, from, to, unit)
    else return later else panic("a list ends with a whole carton")
  if later is some(price) { max(own, price) } else { own }
}

fn has_same_prices(a: Row, b: Row) -> Bool {
  a.any_quantity == b.any_quantity and a.whole_cartons == b.whole_cartons
}

// Works up from the end of the list, so that each quantity is only tried once.
fn price_rows(terms: Terms, starts: [Count], end: Count) -> List<Row> {
  var rows = List<Row>()
  for from in reverse starts {
    next = rows.last()
    to = if next is some(later) { later.from - 1 } else { end }
    row = price_row(terms, from, to, next)
    if next is some(later) and has_same_prices(row, later) {
      rows[rows.size - 1].from = from
    } else {
      rows.push(row)
    }
  }

  rows.reversed()
}

// Returns the rows for these quantities, smallest first.
pub fn build(terms: Terms, quantities: [Count]) -> List<Row> {
  largest = quantities.max() else return []
  end = list_end(terms, largest)
  var starts = quantities.sorted()
  starts.dedup()
  rows = price_rows(terms, starts, end)

  // The buyer may keep the highest price to the end, and `offer` has to be able to total that.
  _ = terms.deal(end, rows[0].any_quantity)
  rows
}
