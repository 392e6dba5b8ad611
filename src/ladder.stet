// Quotes a list of quantities, and finds where those prices stop earning the margin.
//
// A collapse is an order that keeps a rung's price, opens another carton with its last piece, and
// misses the margin. What we promise about collapses is counted in pieces, as the user sees them,
// but the search for them counts in full cartons.
import ./invoice { Price }
import ./numbers { Count, Percent, times }
import ./pricing { Deal, Terms }

part proofs/ladder

// A rung's collapses. `first` is the smallest, and `worst` is the smallest with the lowest margin.
// `needs` is the highest of our quotes for them, so its price earns the margin on them all. It may
// not be the worst one's, since margins are compared as they're shown, and totals are rounded.
pub data Collapse { first: Deal, worst: Deal, count: Count, needs: Deal }

pub data Rung { quote: Deal, collapse: Collapse? }

pub const max_cartons = 1_000_000  // The most that one of a ladder's quantities may need.

// Cartons are tried one by one while the buyer waits, so no search may go further than this. It's
// twice `max_cartons`, which is how far the top rung reaches. The figure is spelled out, so that
// raising that limit fails a proof.
const max_cartons_tried = 2_000_000

pub data TooManyCartons { largest: Count }

// Whether any of the quantities is more than a million cartons can hold.
spec fn is_over_limit(terms: Terms, quantities: [Count]) -> Bool {
  any quantity in quantities { quantity > 1_000_000 * terms.carton.pieces }
}

spec fn misses_margin(terms: Terms, deal: Deal, price: Price) -> Bool {
  opaque

  deal.price == price and terms.adds_up(deal) and not terms.earns_enough(deal)
}

// Whether the deal is one piece more than this many full cartons, and misses the margin at
// this price.
spec fn is_collapse_after_cartons(
  terms: Terms,
  deal: Deal,
  price: Price,
  full_cartons: Int,
) -> Bool {
  opaque

  deal.quantity == full_cartons * terms.carton.pieces + 1 and misses_margin(terms, deal, price)
}

// Whether the price misses the margin at the first piece after this many full cartons.
spec fn has_collapse_after_cartons(terms: Terms, price: Price, full_cartons: Int) -> Bool {
  opaque

  any deal: Deal { is_collapse_after_cartons(terms, deal, price, full_cartons) }
}

// Whether the seller should be warned of this deal: it's a collapse at the quote's price, for a
// larger order of up to `last` pieces.
spec fn is_collapse_within_pieces(terms: Terms, quote: Deal, last: Int, deal: Deal) -> Bool {
  quote.quantity < deal.quantity <= last
    and (deal.quantity - 1) % terms.carton.pieces == 0
    and misses_margin(terms, deal, quote.price)
}

spec fn collapse_count(terms: Terms, quote: Deal, last: Int) -> Int {
  range_list(quote.shipment.cartons, last.ceil_div(terms.carton.pieces))
    .count(full_cartons => has_collapse_after_cartons(terms, quote.price, full_cartons))
}

// Whether `a` has a lower margin than `b`, or has the same one and is no larger.
spec fn is_as_bad(terms: Terms, a: Deal, b: Deal) -> Bool {
  gap = terms.margin_units(b, terms.rates.worst) - terms.margin_units(a, terms.rates.worst)
  gap > 0 or (gap == 0 and a.shipment.cartons <= b.shipment.cartons)
}

// Whether the rung tells of every collapse up to a quantity of `last`, and of nothing else.
spec fn has_right_collapse(terms: Terms, rung: Rung, last: Int) -> Bool {
  opaque

  quote = rung.quote
  Collapse { first, worst, count, needs } = rung.collapse
    else return every deal: Deal { not is_collapse_within_pieces(terms, quote, last, deal) }
  is_collapse_within_pieces(terms, quote, last, first)
    and is_collapse_within_pieces(terms, quote, last, worst)
    and count == collapse_count(terms, quote, last)
    and terms.is_quote(needs)
    and (any deal: Deal {
      is_collapse_within_pieces(terms, quote, last, deal) and deal.quantity == needs.quantity
    })
    and every deal: Deal {
      if is_collapse_within_pieces(terms, quote, last, deal) {
        first.quantity <= deal.quantity
          and is_as_bad(terms, worst, deal)
          and terms.is_enough_for(needs.price, deal.quantity)
      }
    }
}

fn worst_margin(terms: Terms, deal: Deal) -> Percent {
  claim if succeeds { result.units == terms.margin_units(deal, terms.rates.worst) }

  terms.margin(deal, terms.rates.worst) else panic("more pieces than a quote's can't total nothing")
}

// Tries the price on the first piece after this many full cartons.
fn collapse_after_cartons(terms: Terms, price: Price, full_cartons: Count) -> Deal? {
  proved require full_cartons < max_cartons_tried
  claim if succeeds {
    (result is not none) == has_collapse_after_cartons(terms, price, full_cartons)
  }

  claim if succeeds and result is some(deal) {
    is_collapse_after_cartons(terms, deal, price, full_cartons)
  }

  claim if succeeds {
    every other: Deal {
      if is_collapse_after_cartons(terms, other, price, full_cartons) { result == other }
    }
  }

  deal = terms.deal(full_cartons * terms.carton.pieces + 1, price)
  prove is_collapse_after_cartons(terms, deal, price, full_cartons) == not terms.earns_enough(deal)
  prove every other: Deal {
    if is_collapse_after_cartons(terms, other, price, full_cartons) { other == deal }
  } by {
    pricing.deal_is_unique(terms, deal, other)
  }

  if terms.accepts(deal) { none } else { deal }
}

// Tries the price on the first piece after each number of full cartons in `from..to`.
fn find_collapse(terms: Terms, price: Price, from: Count, to: Count) -> Collapse? {
  proved require to <= max_cartons_tried
  claim if succeeds { sums_up(terms, result, price, from, to) }

  var found: Collapse? = none
  for full_cartons in from..to {
    // What has been found so far accounts for every carton that has been tried.
    invariant sums_up(terms, found, price, from, full_cartons)

    deal = collapse_after_cartons(terms, price, full_cartons) else continue
    proof collapse_opens_a_carton(terms, deal, price, full_cartons)
    needs = terms.quote(deal.quantity)
    proof pricing.price_is_enough(terms, needs)
    if edit found is some(so_far) {
      so_far.count += 1
      if worst_margin(terms, deal) < worst_margin(terms, so_far.worst) { so_far.worst = deal }
      if needs.price > so_far.needs.price { so_far.needs = needs }
    } else {
      found = Collapse { first: deal, worst: deal, count: 1, needs }
    }
  }

  found
}

fn make_rung(terms: Terms, quote: Deal, last: Count) -> Rung {
  proved require terms.adds_up(quote), last <= max_cartons_tried * terms.carton.pieces
  claim if succeeds {
    result.quote == quote and has_right_collapse(terms, result, last)
  }

  from = quote.shipment.cartons
  to = last.ceil_div(terms.carton.pieces)

  // Counting in cartons, as the search does, finds the same collapses as counting in pieces.
  prove every deal: Deal {
    is_collapse_within_pieces(terms, quote, last, deal)
      == is_collapse_within_cartons(terms, deal, quote.price, from, to)
  }

  prove every deal: Deal {
    if is_collapse_within_pieces(terms, quote, last, deal) {
      deal.quantity == (deal.shipment.cartons - 1) * terms.carton.pieces + 1
    }
  }

  Rung { quote, collapse: find_collapse(terms, quote.price, from, to) }
}

// The top rung has no next one to stop at, so it's tried on up to twice its cartons.
fn top_reach(terms: Terms, quote: Deal) -> Count {
  claim if succeeds and terms.adds_up(quote) and quote.quantity <= 1_000_000 * terms.carton.pieces {
    result <= max_cartons_tried * terms.carton.pieces
  }

  times(times(quote.shipment.cartons, 2), terms.carton.pieces)
}

fn check_cartons(terms: Terms, quantities: [Count]) {
  claim fails == is_over_limit(terms, quantities)

  if quantities.max() is some(largest) and largest.ceil_div(terms.carton.pieces) > max_cartons {
    fail TooManyCartons { largest }
  }
}

// Returns a quote for each different quantity, smallest first.
fn quote_each(terms: Terms, quantities: [Count]) -> List<Deal> {
  claim if succeeds {
    every quote in result { quantities.has(quote.quantity) and terms.is_quote(quote) }
  }

  claim if succeeds {
    every quantity in quantities {
      any quote in result { quote.quantity == quantity }
    }
  }

  claim if succeeds {
    every at in 1..result.size { result[at - 1].quantity < result[at].quantity }
  }

  var sorted = quantities.sorted()
  sorted.dedup()
  var quotes = List<Deal>()
  for at, quantity in sorted {
    invariant quotes.size == at and every done in 0..at { quotes[done].quantity == sorted[done] }

    quotes.push(terms.quote(quantity))
  }

  quotes
}

// Returns a rung for each different quantity, smallest first. Buyers read a ladder's price as good
// until the next rung, so each one is tried up to and including that rung.
pub fn build(terms: Terms, quantities: [Count]) -> List<Rung> {
  claim (fails TooManyCartons) == is_over_limit(terms, quantities)
  claim if fails TooManyCartons { largest } {
    quantities.has(largest) and every quantity in quantities { quantity <= largest }
  }

  claim before Terms.quote(_, _) { not is_over_limit(terms, quantities) }
  claim if succeeds {
    every rung in result {
      quantities.has(rung.quote.quantity) and terms.is_quote(rung.quote)
    }
  }

  claim if succeeds {
    every quantity in quantities {
      any rung in result { rung.quote.quantity == quantity }
    }
  }

  claim if succeeds {
    every at in 1..result.size { result[at - 1].quote.quantity < result[at].quote.quantity }
  }

  claim if succeeds {
    every at in 1..result.size {
      has_right_collapse(terms, result[at - 1], result[at].quote.quantity)
    }
  }

  claim if succeeds and result.last() is some(top) {
    has_right_collapse(terms, top, 2 * top.quote.shipment.cartons * terms.carton.pieces)
  }

  check_cartons(terms, quantities)

  // Quoting comes first, so that an order that's too large is refused before a long search.
  quotes = quote_each(terms, quantities)
  var rungs = List<Rung>()
  for at, quote in quotes {
    invariant rungs.size == at and every done in 0..at { rungs[done].quote == quotes[done] }
    invariant every done in 0..min(at, quotes.size - 1) {
      has_right_collapse(terms, rungs[done], quotes[done + 1].quantity)
    }

    invariant if at == quotes.size and rungs.last() is some(top) {
      has_right_collapse(terms, top, 2 * top.quote.shipment.cartons * terms.carton.pieces)
    }

    last = if quotes.get(at + 1) is some(next) { next.quantity } else { top_reach(terms, quote) }
    rungs.push(make_rung(terms, quote, last))
  }

  rungs
}
