import ./ladder { build }
import ./numbers { Count, TooLarge }
import ./pricing { Terms }

test percent_text {
  0       => "0.00%"
  -0.01   => "-0.01%"
  -1234.5 => "-1,234.50%"
}

test cny_text {
  0          => "0.00"
  0.000001   => "0.01"
  999.990001 => "1,000.00"
}

// A ladder tries every carton, so its quantities are kept small here. test/run.sh has a large one.
type FewPieces = Int where 1 <= it <= 300

test "any terms give a ladder or are too large, and never panic" (
  terms: Terms,
  a: FewPieces,
  b: FewPieces,
) {
  sheet = Sheet { item: "Snap", currency: "USD", terms, ladder: [a, b] }
  text = ladder(sheet, build(terms, sheet.ladder)) catch TooLarge {} { return }
  expect text.contains("Each price is for its exact quantity.")
}

test "on any terms, our quote is accepted and one tick less is refused" (
  terms: Terms,
  quantity: Count,
) {
  sheet = Sheet { item: "Snap", currency: "USD", terms, ladder: [] }
  ours = terms.quote(quantity) catch TooLarge {} { return }
  (ticks_less, answer) = each((0, "ACCEPT"), (1, "REFUSE"))
  less = Money.units(ticks_less * invoice.tick(terms.invoicing.price_places))
  price = invoice.Price.of(ours.price - less) else return
  text = counteroffer(sheet, offer.judge(terms, quantity, price)) catch TooLarge {} { return }
  expect text.contains("{answer} {quantity.with_commas()} at ")
}
