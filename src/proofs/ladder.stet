// Why the ladder's search, which counts in cartons, finds every collapse.
part of ladder

proof fn collapse_opens_a_carton(terms: Terms, deal: Deal, price: Price, full_cartons: Int) {
  require is_collapse_after_cartons(terms, deal, price, full_cartons)
  claim deal.shipment.cartons == full_cartons + 1
}

spec fn is_collapse_within_cartons(
  terms: Terms,
  deal: Deal,
  price: Price,
  from: Int,
  to: Int,
) -> Bool {
  from < deal.shipment.cartons <= to
    and is_collapse_after_cartons(terms, deal, price, deal.shipment.cartons - 1)
}

// Whether `found` sums up the collapses after each number of full cartons in `from..to`.
spec fn sums_up(terms: Terms, found: Collapse?, price: Price, from: Int, to: Int) -> Bool {
  total = range_list(from, to)
    .count(full_cartons => has_collapse_after_cartons(terms, price, full_cartons))
  Collapse { first, worst, count, needs } = found
    else return total == 0
      and every deal: Deal { not is_collapse_within_cartons(terms, deal, price, from, to) }
  is_collapse_within_cartons(terms, first, price, from, to)
    and is_collapse_within_cartons(terms, worst, price, from, to)
    and count == total
    and terms.is_quote(needs)
    and (any deal: Deal {
      is_collapse_within_cartons(terms, deal, price, from, to) and deal.quantity == needs.quantity
    })
    and every deal: Deal {
      if is_collapse_within_cartons(terms, deal, price, from, to) {
        first.shipment.cartons <= deal.shipment.cartons
          and is_as_bad(terms, worst, deal)
          and terms.is_enough_for(needs.price, deal.quantity)
      }
    }
}
