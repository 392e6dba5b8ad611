// Judges a buyer's counteroffer, and looks for nearby quantities that would make it acceptable.
import ./invoice { Price }
import ./numbers { Count, times }
import ./pricing { Deal, Terms }

// A quantity is nearby if it's within this factor of the buyer's.
const nearby_factor = 10

// `lowest` is our own quote for the same quantity. Only a refused offer has suggestions.
pub data Verdict { offer: Deal, is_accepted: Bool, lowest: Deal, suggestions: List<Deal> }

// The price has more decimals than an invoice can show, so no total could be made from it.
pub data Unprintable {}

// Returns the least and the greatest nearby quantity.
pub fn nearby(quantity: Count) -> (Count, Count) {
  (quantity.ceil_div(nearby_factor), times(quantity, nearby_factor))
}

// `unit` times the least power of ten that counts the quantity in three digits.
spec fn step_for(quantity: Int, unit: Int) -> Int {
  decreases max(quantity - unit, 0)
  claim result >= unit

  if unit < 1 or quantity < 1000 * unit { unit } else { step_for(quantity, 10 * unit) }
}

// The step keeps suggestions round, and a search under 10,000 steps however large the order is.
fn round_step(quantity: Count, unit: Count) -> Count {
  claim result == step_for(quantity, unit)

  var step = unit
  while quantity / step >= 1000 { step *= 10 }
  step
}

spec fn is_acceptable(terms: Terms, deal: Deal, price: Price) -> Bool {
  opaque

  deal.price == price and terms.adds_up(deal) and terms.earns_enough(deal)
}

// Whether `other` is another quantity, from a tenth of this one to ten times it.
spec fn is_nearby(other: Int, quantity: Int) -> Bool {
  other != quantity and quantity <= 10 * other and other <= 10 * quantity
}

// Whether `deals` has the nearest acceptable multiple of `step` on each side that has one nearby.
spec fn has_nearest(terms: Terms, deals: [Deal], quantity: Int, price: Price, step: Int) -> Bool {
  opaque

  step >= 1 and every other: Deal {
    if is_acceptable(terms, other, price)
        and is_nearby(other.quantity, quantity)
        and other.quantity % step == 0 {
      any deal in deals {
        deal.quantity % step == 0
          and (other.quantity <= deal.quantity < quantity
            or quantity < deal.quantity <= other.quantity)
      }
    }
  }
}

fn acceptable_deal(terms: Terms, quantity: Count, price: Price) -> Deal? {
  claim if succeeds and result is some(deal) {
    deal.quantity == quantity and is_acceptable(terms, deal, price)
  }

  claim if succeeds and result is none {
    every other: Deal {
      if is_acceptable(terms, other, price) { other.quantity != quantity }
    }
  }

  deal = terms.deal(quantity, price)
  prove every other: Deal {
    if is_acceptable(terms, other, price) and other.quantity == quantity { other == deal }
  } by {
    pricing.deal_is_unique(terms, deal, other)
  }

  if terms.accepts(deal) { deal } else { none }
}

// The margin jumps at every carton, weight step and band, so no quantity can be skipped.
fn first_acceptable(terms: Terms, price: Price, quantities: [Count]) -> Deal? {
  claim if succeeds and result is some(deal) {
    quantities.has(deal.quantity) and is_acceptable(terms, deal, price)
  }

  claim if succeeds {
    every other: Deal {
      if is_acceptable(terms, other, price) and quantities.find(other.quantity) is some(at) {
        result is some(deal) and quantities[..at + 1].has(deal.quantity)
      }
    }
  }

  for quantity in quantities {
    if acceptable_deal(terms, quantity, price) is some(deal) { return deal }
  }

  none
}

// Returns the multiples of `step` from `least` to `greatest`, smallest first.
fn multiples(step: Count, least: Count, greatest: Int) -> List<Count> {
  require greatest >= 0
  claim every n in result { least <= n <= greatest and n % step == 0 }
  claim every n: Count {
    if least <= n <= greatest and n % step == 0 { result.has(n) }
  }

  claim every i in 0..result.size, j in 0..result.size {
    if i <= j { result[i] <= result[j] }
  }

  first = least.ceil_div(step)
  var found = List<Count>()
  for n in first..=greatest / step { found.push(n * step) }
  prove every n: Count {
    if least <= n <= greatest and n % step == 0 {
      0 <= n / step - first < found.size and found[n / step - first] == n
    }
  }

  found
}

// Returns the nearby multiples of `step` below the quantity and those above it, nearest first.
fn multiples_around(quantity: Count, step: Count) -> (List<Count>, List<Count>) {
  (least, greatest) = nearby(quantity)
  (multiples(step, least, quantity - 1).reversed(), multiples(step, quantity + 1, greatest))
}

// Returns the nearest acceptable multiple of `step` on each side of the quantity.
fn nearest(terms: Terms, quantity: Count, price: Price, step: Count) -> List<Deal> {
  claim if succeeds { has_nearest(terms, result, quantity, price, step) }
  claim if succeeds {
    every deal in result {
      is_acceptable(terms, deal, price) and is_nearby(deal.quantity, quantity)
    }
  }

  (below, above) = multiples_around(quantity, step)
  prove every other: Deal {
    if is_nearby(other.quantity, quantity) and other.quantity % step == 0 {
      if other.quantity < quantity { below.has(other.quantity) } else { above.has(other.quantity) }
    }
  }

  var found = List<Deal>()
  if first_acceptable(terms, price, below) is some(deal) { found.push(deal) }
  if first_acceptable(terms, price, above) is some(deal) { found.push(deal) }
  found
}

// Returns the nearest acceptable quantity on each side, in round numbers of pieces and again in
// whole cartons, smallest first.
fn suggest(terms: Terms, quantity: Count, price: Price) -> List<Deal> {
  claim if succeeds {
    every deal in result {
      is_acceptable(terms, deal, price) and is_nearby(deal.quantity, quantity)
    }
  }

  claim if succeeds {
    has_nearest(terms, result, quantity, price, step_for(quantity, 1))
      and has_nearest(terms, result, quantity, price, step_for(quantity, terms.carton.pieces))
  }

  in_pieces = nearest(terms, quantity, price, round_step(quantity, 1))
  in_cartons = nearest(terms, quantity, price, round_step(quantity, terms.carton.pieces))
  merged(in_pieces, in_cartons)
}

// Returns the deals that are in either list, smallest first.
fn merged(these: [Deal], those: [Deal]) -> List<Deal> {
  claim every deal in result { these.has(deal) or those.has(deal) }
  claim every deal in these { result.has(deal) }
  claim every deal in those { result.has(deal) }

  (these + those.filter(deal => not these.has(deal))).sorted_by(deal => deal.quantity)
}

pub fn judge(terms: Terms, quantity: Count, price: Price) -> Verdict {
  claim if not terms.invoicing.can_print(price) { fails Unprintable }
  claim if succeeds {
    result.offer.quantity == quantity
      and result.offer.price == price
      and terms.adds_up(result.offer)
  }

  claim if succeeds { result.is_accepted == terms.earns_enough(result.offer) }
  claim if succeeds {
    every deal in result.suggestions {
      is_acceptable(terms, deal, price) and is_nearby(deal.quantity, quantity)
    }
  }

  claim if succeeds and not result.is_accepted {
    every unit in [1, terms.carton.pieces] {
      has_nearest(terms, result.suggestions, quantity, price, step_for(quantity, unit))
    }
  }

  claim if succeeds {
    result.lowest.quantity == quantity and terms.is_quote(result.lowest)
  }

  // We never turn down our own price or a better one, and never take less.
  claim if succeeds { result.is_accepted == (price >= result.lowest.price) }

  if not terms.invoicing.can_print(price) { fail Unprintable {} }
  offer = terms.deal(quantity, price)
  is_accepted = terms.accepts(offer)
  suggestions = if is_accepted { List<Deal>() } else { suggest(terms, quantity, price) }
  Verdict { offer, is_accepted, lowest: terms.quote(quantity), suggestions }
}
