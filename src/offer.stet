// Judges a buyer's counteroffer, and looks for nearby quantities that would make it acceptable.
import ./invoice { Price }
import ./numbers { Count, times }
import ./pricing { Deal, Terms }

// A quantity is nearby if it's within this factor of the buyer's.
const nearby_factor = 10

// `lowest` is our own quote for the same quantity. Only a refused offer has suggestions.
pub data Verdict { offer: Deal, is_accepted: Bool, lowest: Deal, suggestions: List<Deal> }

// The price has more decimals than an invoice can show, so no total could be made from it.
pub data Unprintable {}

// Returns the least and the greatest nearby quantity.
pub fn nearby(quantity: Count) -> (Count, Count) {
  (quantity.ceil_div(nearby_factor), times(quantity, nearby_factor))
}

// Returns `unit` times the power of ten that counts the quantity in three digits. That keeps
// suggestions round, and a search under 10,000 steps however large the order is.
fn round_step(quantity: Count, unit: Count) -> Count {
  var step = unit
  while quantity / step >= 1000 { step *= 10 }
  step
}

spec fn is_acceptable(terms: Terms, deal: Deal, price: Price) -> Bool {
  deal.price == price and terms.adds_up(deal) and terms.earns_enough(deal)
}

// The margin jumps at every carton, weight step and band, so no quantity can be skipped.
fn first_acceptable(terms: Terms, price: Price, quantities: [Count]) -> Deal? {
  claim if succeeds and result is some(deal) { is_acceptable(terms, deal, price) }

  for quantity in quantities {
    deal = terms.deal(quantity, price)
    if terms.accepts(deal) { return deal }
  }

  none
}

// Returns the nearby multiples of `step` below the quantity and those above it, nearest first.
fn multiples_around(quantity: Count, step: Count) -> (List<Count>, List<Count>) {
  (least, greatest) = nearby(quantity)
  var below = List<Count>(), above = List<Count>()
  for n in reverse least.ceil_div(step)..quantity.ceil_div(step) { below.push(n * step) }
  for n in quantity / step + 1..=greatest / step { above.push(n * step) }
  (below, above)
}

// Returns the nearest acceptable quantity on each side, in round numbers of pieces and again in
// whole cartons, smallest first.
fn suggest(terms: Terms, quantity: Count, price: Price) -> List<Deal> {
  claim if succeeds {
    every deal in result { is_acceptable(terms, deal, price) }
  }

  var found = List<Deal>()
  for unit in [1, terms.carton.pieces] {
    (below, above) = multiples_around(quantity, round_step(quantity, unit))
    if first_acceptable(terms, price, below) is some(deal) { found.push_unique(deal) }
    if first_acceptable(terms, price, above) is some(deal) { found.push_unique(deal) }
  }

  found.sorted_by(deal => deal.quantity)
}

pub fn judge(terms: Terms, quantity: Count, price: Price) -> Verdict {
  claim if not terms.invoicing.can_print(price) { fails Unprintable }
  claim if succeeds {
    result.offer.quantity == quantity
      and result.offer.price == price
      and terms.adds_up(result.offer)
  }

  claim if succeeds { result.is_accepted == terms.earns_enough(result.offer) }
  claim if succeeds {
    every deal in result.suggestions { is_acceptable(terms, deal, price) }
  }

  claim if succeeds {
    result.lowest.quantity == quantity and terms.is_quote(result.lowest)
  }

  // We never turn down our own price or a better one, and never take less.
  claim if succeeds { result.is_accepted == (price >= result.lowest.price) }

  if not terms.invoicing.can_print(price) { fail Unprintable {} }
  offer = terms.deal(quantity, price)
  is_accepted = terms.accepts(offer)
  suggestions = if is_accepted { List<Deal>() } else { suggest(terms, quantity, price) }
  Verdict { offer, is_accepted, lowest: terms.quote(quantity), suggestions }
}
