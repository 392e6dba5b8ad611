// Why a price at the fair only has to be compared with the lowest price that was found for it.
part of fair_prices

proof fn comparing_with_lowest_decides(terms: Terms, lowest: Row, end: Int) {
  require has_prices_for(terms, lowest, lowest.from, end)
  claim every amount: Total {
    is_at_least_lowest(terms, amount, lowest.from, end, 1) == (amount >= lowest.any_quantity)
  }

  claim every amount: Total {
    is_at_least_lowest(terms, amount, lowest.from, end, terms.carton.pieces)
      == (amount >= lowest.whole_cartons)
  }

  prove every a: Price, b: Price, unit: Count {
    if is_lowest(terms, a, lowest.from, end, unit) and is_lowest(terms, b, lowest.from, end, unit) {
      a == b
    }
  } by {
    price_list.lowest_is_unique(terms, a, b, lowest.from, end, unit)
  }
}
