// Why a price at the fair only has to be compared with the lowest price that was found for it.
part of fair_prices

proof fn comparing_with_lowest_decides(terms: Terms, lowest: Prices, end: Int) {
  require are_lowest(terms, lowest, end)
  claim every amount: Total {
    is_at_least_lowest(terms, amount, lowest.from, end, 1) == (amount >= lowest.any_quantity)
  }

  claim every amount: Total {
    is_at_least_lowest(terms, amount, lowest.from, end, terms.carton.pieces)
      == (amount >= lowest.whole_cartons)
  }

  price_list.lowest_is_unique(terms, lowest.from, end, 1)
  price_list.lowest_is_unique(terms, lowest.from, end, terms.carton.pieces)
}
