// Quotes a list of quantities.
import ./numbers { Count }
import ./pricing { Deal, Terms }

// Returns a quote for each different quantity, smallest first.
pub fn quotes(terms: Terms, quantities: [Count]) -> List<Deal> {
  var rungs = quantities.sorted()
  rungs.dedup()
  rungs.map(quantity => terms.quote(quantity))
}
