// Judges a buyer's counteroffer.
import ./invoice { Price }
import ./numbers { Count }
import ./pricing { Deal, Terms }

// `lowest` is our own quote for the same quantity.
pub data Verdict { offer: Deal, is_accepted: Bool, lowest: Deal }

// The price has more decimals than an invoice can show, so no total could be made from it.
pub data Unprintable {}

pub fn judge(terms: Terms, quantity: Count, price: Price) -> Verdict {
  claim if not terms.invoicing.can_print(price) { fails Unprintable }
  claim if succeeds {
    result.offer.quantity == quantity
      and result.offer.price == price
      and terms.adds_up(result.offer)
  }

  claim if succeeds { result.is_accepted == terms.earns_enough(result.offer) }

  // We never turn down our own price or a better one, and never take less.
  claim if succeeds { result.is_accepted == (price >= result.lowest.price) }

  if not terms.invoicing.can_print(price) { fail Unprintable {} }
  offer = terms.deal(quantity, price)
  Verdict { offer, is_accepted: terms.accepts(offer), lowest: terms.quote(quantity) }
}
