// Quotes a list of quantities, and finds where those prices stop earning the margin.
import ./invoice { Price }
import ./numbers { Count, plus, times }
import ./pricing { Deal, Percent, Terms }

// The orders at a rung's price that fall short because their last piece opens another carton.
// `first` is the smallest of them, and `worst` is the smallest one with the lowest margin.
pub data Collapse { first: Deal, worst: Deal, count: Count }

pub data Rung { quote: Deal, collapse: Collapse? }

spec fn falls_short(terms: Terms, deal: Deal, price: Price) -> Bool {
  deal.price == price and terms.adds_up(deal) and not terms.earns_enough(deal)
}

fn worst_margin(terms: Terms, deal: Deal) -> Percent {
  terms.margin(deal, terms.rates.worst) else panic("more pieces than a quote's can't total nothing")
}

// Tries the quote's price on the first piece of each later carton, up to a quantity of `last`.
fn find_collapse(terms: Terms, quote: Deal, last: Count) -> Collapse? {
  claim if succeeds and result is some(collapse) {
    falls_short(terms, collapse.first, quote.price)
      and falls_short(terms, collapse.worst, quote.price)
  }

  var found: Collapse? = none
  for full_cartons in quote.shipment.cartons..last.ceil_div(terms.carton.pieces) {
    deal = terms.deal(full_cartons * terms.carton.pieces + 1, quote.price)
    if terms.accepts(deal) { continue }
    if edit found is some(collapse) {
      collapse.count += 1
      if worst_margin(terms, deal) < worst_margin(terms, collapse.worst) { collapse.worst = deal }
    } else {
      found = Collapse { first: deal, worst: deal, count: 1 }
    }
  }

  found
}

// The top rung has no next one to stop at, so it's tried on up to twice its cartons.
fn top_reach(terms: Terms, quote: Deal) -> Count {
  times(times(quote.shipment.cartons, 2), terms.carton.pieces)
}

// Returns a quote for each different quantity, smallest first.
fn quote_each(terms: Terms, quantities: [Count]) -> List<Deal> {
  claim if succeeds {
    every quote in result { quantities.has(quote.quantity) and terms.is_quote(quote) }
  }

  claim if succeeds {
    every quantity in quantities {
      any quote in result { quote.quantity == quantity }
    }
  }

  claim if succeeds {
    every at in 1..result.size { result[at - 1].quantity < result[at].quantity }
  }

  var sorted = quantities.sorted()
  sorted.dedup()
  var quotes = List<Deal>()
  for at, quantity in sorted {
    invariant quotes.size == at and every done in 0..at { quotes[done].quantity == sorted[done] }
    invariant every quote in quotes { terms.is_quote(quote) }

    quotes.push(terms.quote(quantity))
  }

  quotes
}

// Returns a rung for each different quantity, smallest first. Buyers read a ladder's price as good
// until the next rung, so that's how far each one is tried.
pub fn build(terms: Terms, quantities: [Count]) -> List<Rung> {
  claim if succeeds {
    every rung in result {
      quantities.has(rung.quote.quantity) and terms.is_quote(rung.quote)
    }
  }

  claim if succeeds {
    every quantity in quantities {
      any rung in result { rung.quote.quantity == quantity }
    }
  }

  claim if succeeds {
    every at in 1..result.size { result[at - 1].quote.quantity < result[at].quote.quantity }
  }

  // Quoting comes first, so that an order that's too large is refused before a long search.
  quotes = quote_each(terms, quantities)
  var rungs = List<Rung>()
  for at, quote in quotes {
    invariant rungs.size == at and every done in 0..at { rungs[done].quote == quotes[done] }

    last = if quotes.get(at + 1) is some(next) {
      next.quantity - 1
    } else {
      top_reach(terms, quote)
    }

    rungs.push(Rung { quote, collapse: find_collapse(terms, quote, last) })
  }

  rungs
}
