// Why the ladder's search, which counts in cartons, finds every collapse.
part of ladder

proof fn shortfall_opens_a_carton(terms: Terms, deal: Deal, price: Price, full_cartons: Int) {
  require is_shortfall(terms, deal, price, full_cartons)
  claim deal.shipment.cartons == full_cartons + 1
}

spec fn is_shortfall_in(terms: Terms, deal: Deal, price: Price, from: Int, to: Int) -> Bool {
  from < deal.shipment.cartons <= to and is_shortfall(terms, deal, price, deal.shipment.cartons - 1)
}

// Whether `found` sums up the shortfalls after each number of full cartons in `from..to`.
spec fn sums_up(terms: Terms, found: Collapse?, price: Price, from: Int, to: Int) -> Bool {
  total = range_list(from, to).count(full_cartons => collapses_after(terms, price, full_cartons))
  Collapse { first, worst, count, needs } = found
    else return total == 0
      and every deal: Deal { not is_shortfall_in(terms, deal, price, from, to) }
  is_shortfall_in(terms, first, price, from, to)
    and is_shortfall_in(terms, worst, price, from, to)
    and count == total
    and terms.is_quote(needs)
    and (any deal: Deal {
      is_shortfall_in(terms, deal, price, from, to) and deal.quantity == needs.quantity
    })
    and every deal: Deal {
      if is_shortfall_in(terms, deal, price, from, to) {
        first.shipment.cartons <= deal.shipment.cartons
          and is_as_bad(terms, worst, deal)
          and terms.is_enough_for(needs.price, deal.quantity)
      }
    }
}
