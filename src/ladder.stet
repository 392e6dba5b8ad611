// Quotes a list of quantities, and finds where those prices stop earning the margin.
import ./invoice { Price }
import ./numbers { Count, plus, times }
import ./pricing { Deal, Percent, Terms }

// The orders at a rung's price that fall short because their last piece opens another carton.
// `first` is the smallest of them, and `worst` is the smallest one with the lowest margin.
data Shortfalls { first: Deal, worst: Deal, count: Count }

// A rung's shortfalls, along with `needs`, which is our quote for the worst one's quantity.
pub data Collapse { first: Deal, worst: Deal, count: Count, needs: Deal }

pub data Rung { quote: Deal, collapse: Collapse? }

spec fn falls_short(terms: Terms, deal: Deal, price: Price) -> Bool {
  deal.price == price and terms.adds_up(deal) and not terms.earns_enough(deal)
}

fn worst_margin(terms: Terms, deal: Deal) -> Percent {
  terms.margin(deal, terms.rates.worst) else panic("more pieces than a quote's can't total nothing")
}

// Tries the quote's price on the first piece of each later carton, up to a quantity of `last`.
fn find_shortfalls(terms: Terms, quote: Deal, last: Count) -> Shortfalls? {
  claim if succeeds and result is some(short) {
    falls_short(terms, short.first, quote.price) and falls_short(terms, short.worst, quote.price)
  }

  var found: Shortfalls? = none
  for full_cartons in quote.shipment.cartons..last.ceil_div(terms.carton.pieces) {
    deal = terms.deal(full_cartons * terms.carton.pieces + 1, quote.price)
    if terms.accepts(deal) { continue }
    if edit found is some(short) {
      short.count += 1
      if worst_margin(terms, deal) < worst_margin(terms, short.worst) { short.worst = deal }
    } else {
      found = Shortfalls { first: deal, worst: deal, count: 1 }
    }
  }

  found
}

// Whether the rung's collapse is right for its quote.
spec fn has_right_collapse(terms: Terms, rung: Rung) -> Bool {
  opaque

  collapse = rung.collapse else return true
  falls_short(terms, collapse.first, rung.quote.price)
    and falls_short(terms, collapse.worst, rung.quote.price)
    and collapse.needs.quantity == collapse.worst.quantity
    and terms.is_quote(collapse.needs)
}

fn make_rung(terms: Terms, quote: Deal, last: Count) -> Rung {
  claim if succeeds { result.quote == quote and has_right_collapse(terms, result) }

  Shortfalls { first, worst, count } = find_shortfalls(terms, quote, last)
    else return Rung { quote, collapse: none }
  Rung { quote, collapse: Collapse { first, worst, count, needs: terms.quote(worst.quantity) } }
}

// The top rung has no next one to stop at, so it's tried on up to twice its cartons.
fn top_reach(terms: Terms, quote: Deal) -> Count {
  times(times(quote.shipment.cartons, 2), terms.carton.pieces)
}

// Returns a quote for each different quantity, smallest first.
fn quote_each(terms: Terms, quantities: [Count]) -> List<Deal> {
  claim if succeeds {
    every quote in result { quantities.has(quote.quantity) and terms.is_quote(quote) }
  }

  claim if succeeds {
    every quantity in quantities {
      any quote in result { quote.quantity == quantity }
    }
  }

  claim if succeeds {
    every at in 1..result.size { result[at - 1].quantity < result[at].quantity }
  }

  var sorted = quantities.sorted()
  sorted.dedup()
  var quotes = List<Deal>()
  for at, quantity in sorted {
    invariant quotes.size == at and every done in 0..at { quotes[done].quantity == sorted[done] }
    invariant every quote in quotes { terms.is_quote(quote) }

    quotes.push(terms.quote(quantity))
  }

  quotes
}

// Returns a rung for each different quantity, smallest first. Buyers read a ladder's price as good
// until the next rung, so that's how far each one is tried.
pub fn build(terms: Terms, quantities: [Count]) -> List<Rung> {
  claim if succeeds {
    every rung in result {
      quantities.has(rung.quote.quantity) and terms.is_quote(rung.quote)
    }
  }

  claim if succeeds {
    every quantity in quantities {
      any rung in result { rung.quote.quantity == quantity }
    }
  }

  claim if succeeds {
    every at in 1..result.size { result[at - 1].quote.quantity < result[at].quote.quantity }
  }

  claim if succeeds {
    every rung in result { has_right_collapse(terms, rung) }
  }

  // Quoting comes first, so that an order that's too large is refused before a long search.
  quotes = quote_each(terms, quantities)
  var rungs = List<Rung>()
  for at, quote in quotes {
    invariant rungs.size == at and every done in 0..at { rungs[done].quote == quotes[done] }
    invariant every rung in rungs { has_right_collapse(terms, rung) }

    last = if quotes.get(at + 1) is some(next) {
      next.quantity - 1
    } else {
      top_reach(terms, quote)
    }

    rungs.push(make_rung(terms, quote, last))
  }

  rungs
}
