// Works out a list for a buyer, whose prices hold from a quantity up.
import ./invoice { Price }
import ./numbers { Count, rounded_up }
import ./offer
import ./pricing { Deal, Terms, only_raises_margin }

part proofs/price_list

// Each column's lowest price that holds from this quantity to the end of the list. A list ends with
// a whole carton, so both columns always have one.
pub data Prices { from: Count, any_quantity: Price, whole_cartons: Price }

// A row shows its price for whole cartons only if one of its own quantities fills them.
pub data Row { from: Count, to: Count, any_quantity: Price, whole_cartons: Price? }

// The furthest that a list may end.
pub const max_pieces = 100_000_000
pub const max_cartons = 2_000_000

pub data TooLong {}

// Whether a column that sells multiples of `unit` covers this quantity in `from..=to`.
pub spec fn is_covered(quantity: Int, from: Int, to: Int, unit: Count) -> Bool {
  from <= quantity <= to and quantity % unit == 0
}

spec fn covers_none(from: Int, to: Int, unit: Count) -> Bool {
  every quantity: Int { not is_covered(quantity, from, to, unit) }
}

fn has_multiple(from: Count, to: Count, unit: Count) -> Bool {
  claim result == not covers_none(from, to, unit)

  last = to / unit * unit
  prove is_covered(last, from, to, unit) == (last >= from)
  last >= from
}

// Whether the price earns the margin on every covered quantity, and is our quote for one of them,
// so that no lower printable price does.
pub spec fn is_lowest(terms: Terms, price: Price, from: Int, to: Int, unit: Count) -> Bool {
  opaque

  (every quantity: Int {
    if is_covered(quantity, from, to, unit) { terms.is_enough_for(price, quantity) }
  })
    and any quote: Deal {
      is_covered(quote.quantity, from, to, unit) and terms.is_quote(quote) and quote.price == price
    }
}

// Returns the lowest printable price that earns the margin on every multiple of `unit` in
// `from..=to`, or none if there's no such quantity. Each one is tried, since the total's rounding
// can leave any of them short.
fn lowest_price(terms: Terms, from: Count, to: Count, unit: Count) -> Price? {
  claim if succeeds and result is none { covers_none(from, to, unit) }
  claim if succeeds and result is some(price) { is_lowest(terms, price, from, to, unit) }

  first = rounded_up(from, unit)
  if first > to { return none }
  var deal = terms.quote(first)
  proof quote_is_lowest(terms, deal, from, unit)
  while deal.quantity <= to - unit {
    invariant terms.adds_up(deal) and is_covered(deal.quantity, from, to, unit)
    invariant is_lowest(terms, deal.price, from, deal.quantity, unit)

    next = terms.with_quantity(deal, deal.quantity + unit)
    enough = if terms.accepts(next) { next } else { terms.quote(next.quantity) }
    proof one_more_quantity(terms, next, enough, from, unit)
    deal = enough
  }

  deal.price
}

// Twice the cartons that this quantity needs, all full.
spec fn end_for(terms: Terms, largest: Int) -> Int {
  2 * largest.ceil_div(terms.carton.pieces) * terms.carton.pieces
}

spec fn is_over_limit(terms: Terms, end: Int) -> Bool {
  end > 100_000_000 or end > 2_000_000 * terms.carton.pieces
}

fn list_end(terms: Terms, largest: Count) -> Count {
  claim fails == is_over_limit(terms, end_for(terms, largest))
  claim if succeeds { result == end_for(terms, largest) }

  cartons = largest.ceil_div(terms.carton.pieces)
  if cartons > max_cartons / 2 or terms.carton.pieces > max_pieces / 2 / cartons { fail TooLong {} }
  2 * cartons * terms.carton.pieces
}

// `later` is the column's price for the quantities after `to`, unless the list ends there.
fn price_onward(
  terms: Terms,
  from: Count,
  to: Count,
  end: Count,
  unit: Count,
  later: Price?,
) -> Price {
  proved require from <= to <= end
  proved require if later is some(price) {
    is_lowest(terms, price, to + 1, end, unit)
  } else {
    to == end
  }

  claim if succeeds { is_lowest(terms, result, from, end, unit) }

  own = lowest_price(terms, from, to, unit)
  price = later else return own else panic("a list ends with a whole carton")
  max(own else price, price)
}

pub spec fn are_lowest(terms: Terms, prices: Prices, end: Int) -> Bool {
  is_lowest(terms, prices.any_quantity, prices.from, end, 1)
    and is_lowest(terms, prices.whole_cartons, prices.from, end, terms.carton.pieces)
}

// Given the prices from a `later` quantity, this only has to try the quantities below that one.
pub fn prices_from(terms: Terms, from: Count, later: Prices?, end: Count) -> Prices {
  proved require from <= end
  proved require if later is some(next) { from < next.from <= end and are_lowest(terms, next, end) }
  claim if succeeds { result.from == from and are_lowest(terms, result, end) }

  to = if later is some(next) { next.from - 1 } else { end }
  Prices {
    from,
    any_quantity: price_onward(terms, from, to, end, 1, later?.any_quantity),
    whole_cartons: price_onward(terms, from, to, end, terms.carton.pieces, later?.whole_cartons),
  }
}

// Whether the row starts where these prices do, and shows each one that it has a quantity for.
spec fn shows(terms: Terms, row: Row, prices: Prices) -> Bool {
  row.from == prices.from
    and row.any_quantity == prices.any_quantity
    and if covers_none(row.from, row.to, terms.carton.pieces) {
      row.whole_cartons is none
    } else {
      row.whole_cartons == prices.whole_cartons
    }
}

fn make_row(terms: Terms, prices: Prices, to: Count) -> Row {
  claim result.to == to and shows(terms, result, prices)

  Prices { from, any_quantity, whole_cartons } = prices
  fills_cartons = has_multiple(from, to, terms.carton.pieces)
  Row { from, to, any_quantity, whole_cartons: if fills_cartons { whole_cartons } else { none } }
}

// Whether each row ends one piece before the next starts, and they run from `first` to `end`.
spec fn run_between(rows: [Row], first: Int, end: Int) -> Bool {
  rows.size > 0
    and rows[0].from == first
    and rows[rows.size - 1].to == end
    and (every row in rows { first <= row.from <= row.to <= end })
    and every at in 1..rows.size { rows[at - 1].to + 1 == rows[at].from }
}

pub spec fn are_consecutive(rows: [Row]) -> Bool {
  rows.is_empty() or run_between(rows, rows[0].from, rows[rows.size - 1].to)
}

spec fn rows_holding(rows: [Row], quantity: Int) -> Int {
  rows.count(row => row.from <= quantity <= row.to)
}

// Whether the prices that the row shows are the lowest that hold from this quantity to the end.
spec fn has_prices_for(terms: Terms, row: Row, from: Int, end: Int) -> Bool {
  is_lowest(terms, row.any_quantity, from, end, 1)
    and if row.whole_cartons is some(price) {
      is_lowest(terms, price, from, end, terms.carton.pieces)
    }
}

// Whether every row starts at one of the quantities, and has the lowest prices for each of those
// that it holds. So rows are only joined if they have the same prices.
spec fn are_priced_for(terms: Terms, rows: [Row], quantities: [Count], end: Int) -> Bool {
  every row in rows {
    quantities.has(row.from)
      and (row.whole_cartons is none) == covers_none(row.from, row.to, terms.carton.pieces)
      and has_prices_for(terms, row, row.from, end)
      and every quantity in quantities {
        if row.from <= quantity <= row.to { has_prices_for(terms, row, quantity, end) }
      }
  }
}

// Whether `row` is lower than `above` in one column, and no higher in the other. A price for whole
// cartons counts even where it isn't shown.
spec fn is_cheaper(terms: Terms, row: Row, above: Row, end: Int) -> Bool {
  opaque

  any low: Prices, high: Prices {
    shows(terms, row, low)
      and shows(terms, above, high)
      and are_lowest(terms, low, end)
      and are_lowest(terms, high, end)
      and low.any_quantity <= high.any_quantity
      and low.whole_cartons <= high.whole_cartons
      and (low.any_quantity < high.any_quantity or low.whole_cartons < high.whole_cartons)
  }
}

spec fn prices_fall(terms: Terms, rows: [Row], end: Int) -> Bool {
  every at in 1..rows.size { is_cheaper(terms, rows[at], rows[at - 1], end) }
}

fn are_same(a: Prices, b: Prices) -> Bool {
  a.any_quantity == b.any_quantity and a.whole_cartons == b.whole_cartons
}

// Works up from the end of the list, so that each quantity is only tried once.
fn price_rows(terms: Terms, starts: [Count], end: Count) -> List<Row> {
  proved require starts.size > 0, every start in starts { start <= end }
  proved require every at in 0..starts.size, earlier in 0..at { starts[earlier] < starts[at] }
  claim if succeeds { run_between(result, starts[0], end) }
  claim if succeeds { are_priced_for(terms, result, starts, end) }
  claim if succeeds { prices_fall(terms, result, end) }

  var rows = List<Row>(), later: Prices? = none
  for at, from in reverse starts {
    invariant rows.is_empty() == (at == starts.size) and rows.is_empty() == (later is none)
    invariant if at < starts.size { run_back_between(rows, starts[at], end) }
    invariant if later is some(next) {
      are_lowest(terms, next, end) and shows(terms, rows[rows.size - 1], next)
    }

    invariant are_priced_for(terms, rows, starts, end)
    invariant every done in 1..rows.size { is_cheaper(terms, rows[done - 1], rows[done], end) }

    prices = prices_from(terms, from, later, end)
    if later is some(next) {
      if are_same(prices, next) {
        proof joined_row_stands_in(terms, rows[rows.size - 1], next, prices, end)
        _ = rows.pop()  // The new row takes its place and its quantities.
      } else {
        // This is why prices fall down the list.
        proof new_row_is_dearer(terms, rows[rows.size - 1], next, prices, end)
      }
    }

    to = if rows.last() is some(below) { below.from - 1 } else { end }
    rows.push(make_row(terms, prices, to))
    later = prices
  }

  rows.reversed()
}

// Returns the rows for these quantities, smallest first.
pub fn build(terms: Terms, quantities: [Count]) -> List<Row> {
  spec last = end_for(terms, quantities.max() else 0)
  claim (fails TooLong) == is_over_limit(terms, last)
  claim before Terms.quote(_, _) { not is_over_limit(terms, last) }
  claim if succeeds and quantities.min() is some(smallest) { run_between(result, smallest, last) }
  claim if succeeds and quantities.min() is some(smallest) {
    every quantity in smallest..=last { rows_holding(result, quantity) == 1 }
  }

  claim if succeeds { are_priced_for(terms, result, quantities, last) }
  claim if succeeds { prices_fall(terms, result, last) }

  largest = quantities.max() else return []
  end = list_end(terms, largest)
  var starts = quantities.sorted()
  starts.dedup()
  prove every quantity: Count { starts.has(quantity) == quantities.has(quantity) }
  rows = price_rows(terms, starts, end)
  proof order_is_ignored(terms, rows, starts, quantities, end)
  prove every quantity in starts[0]..=end { rows_holding(rows, quantity) == 1 } by {
    one_row_holds(rows, starts[0], end, quantity, rows.size)
  }

  // The buyer may keep the highest price to the end, and `offer` has to be able to total that.
  _ = terms.deal(end, rows[0].any_quantity)
  rows
}

// We never turn down a buyer who orders from the list, whatever margin it was priced for.
pub proof fn listed_price_is_accepted(
  terms: Terms,
  raised: Terms,
  price: Price,
  from: Int,
  end: Int,
  unit: Count,
  quantity: Count,
) {
  require only_raises_margin(raised, terms), is_lowest(raised, price, from, end, unit)
  require is_covered(quantity, from, end, unit)
  claim terms.invoicing.can_print(price)
  claim if offer.judge(terms, quantity, price) returns verdict { verdict.is_accepted }

  prove raised.is_enough_for(price, quantity)
  prove terms.is_enough_for(price, quantity)
}
