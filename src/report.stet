// Puts deals into words and tables.
import printf
import unicode
import ./figures { shows }
import ./invoice
import ./ladder { Rung }
import ./numbers { Cost }
import ./offer { Verdict }
import ./pricing { Deal, Percent, Rate }
import ./sheet { Sheet }

fn rate_text(rate: Rate) -> Text { rate.text().without_trailing_zeros() }

// Rounded up to a fen, so that a cost never looks lower than it is.
fn cny_text(amount: Cost) -> Text { figures.written(amount.units.ceil_div(10_000), 2) }

fn price_text(sheet: Sheet, deal: Deal) -> Text {
  invoice.printed(deal.price, sheet.terms.invoicing.price_places)
}

spec fn shows_percent(text: [u8], units: Int) -> Bool {
  opaque

  start = Int(units < 0)
  text.size > start
    and (units >= 0 or text[0] == '-')
    and text.last() == '%'
    and shows(text[start..text.size - 1], units.abs(), 2)
}

fn percent_text(percent: Percent) -> Text {
  claim shows_percent(result.bytes, percent.units)

  digits = figures.written(percent.units.abs(), Percent.places)
  if percent < 0 { "-{digits}%" } else { "{digits}%" }
}

fn margin_text(sheet: Sheet, deal: Deal, rate: Rate) -> Text {
  // A margin never looks better on the screen than it is.
  spec shown = sheet.terms.margin_units(deal, rate)
  claim if succeeds and deal.total > 0 {
    shows_percent(result.bytes, shown)
      and sheet.terms.leaves(shown, deal.total.units, rate.units, deal.cost.units)
  }

  margin = sheet.terms.margin(deal, rate) else return "n/a"
  percent_text(margin)
}

fn heading(sheet: Sheet) -> Text {
  currency = printf.replace_control_chars(sheet.currency)
  "{printf.replace_control_chars(sheet.item)}, in {currency} a piece\n"
    + "The minimum margin is {sheet.terms.shares.min_margin}% at the worst rate, "
    + "{rate_text(sheet.terms.rates.worst)} CNY to the {currency}.\n"
}

fn aligned(rows: [List<Text>]) -> Text {
  unicode.format_table(rows, List.filled(rows[0].size, unicode.Align.right))
}

fn deal_table(sheet: Sheet, deals: [Deal]) -> Text {
  rates = sheet.terms.rates
  var rows: List<List<Text>> = [
    [
      "Quantity",
      "Cartons",
      "Charged kg",
      "Freight CNY",
      "Cost CNY",
      "Price",
      "Total",
      "Margin",
      "At {rate_text(rates.best)}",
    ],
  ]
  for deal in deals {
    rows.push([
      deal.quantity.with_commas(),
      deal.shipment.cartons.with_commas(),
      deal.shipment.chargeable.text().without_trailing_zeros().with_commas(),
      cny_text(deal.shipment.freight),
      cny_text(deal.cost),
      price_text(sheet, deal),
      invoice.printed(deal.total, sheet.terms.invoicing.total_places),
      margin_text(sheet, deal, rates.worst),
      margin_text(sheet, deal, rates.best),
    ])
  }

  aligned(rows)
}

fn collapse_table(sheet: Sheet, rungs: [Rung]) -> Text {
  worst_rate = sheet.terms.rates.worst
  var rows: List<List<Text>> = [
    ["Price", "Quoted for", "First at", "Margin", "Worst at", "Margin", "Needs", "Collapses"],
  ]
  for rung in rungs {
    collapse = rung.collapse else continue
    rows.push([
      price_text(sheet, rung.quote),
      rung.quote.quantity.with_commas(),
      collapse.first.quantity.with_commas(),
      margin_text(sheet, collapse.first, worst_rate),
      collapse.worst.quantity.with_commas(),
      margin_text(sheet, collapse.worst, worst_rate),
      price_text(sheet, collapse.needs),
      collapse.count.with_commas(),
    ])
  }

  aligned(rows)
}

pub fn ladder(sheet: Sheet, rungs: [Rung]) -> Text {
  collapses = if rungs.all(rung => rung.collapse is none) {
    "Opening another carton doesn't collapse the margin at any of them.\n"
  } else {
    "If the buyer keeps a price and orders more, the margin collapses as another carton opens:\n\n"
      + collapse_table(sheet, rungs)
  }

  "{heading(sheet)}\n{deal_table(sheet, rungs.map(rung => rung.quote))}\n"
    + "Each price is for its exact quantity.\n{collapses}"
}

fn suggestions(sheet: Sheet, verdict: Verdict) -> Text {
  if verdict.is_accepted { return "" }
  if not verdict.suggestions.is_empty() {
    return "\nThat price is acceptable at these nearby quantities:\n\n"
      + deal_table(sheet, verdict.suggestions)
  }

  (least, greatest) = offer.nearby(verdict.offer.quantity)
  "\nNo round quantity from {least.with_commas()} to {greatest.with_commas()} makes that price "
    + "acceptable.\n"
}

pub fn counteroffer(sheet: Sheet, verdict: Verdict) -> Text {
  quantity = verdict.offer.quantity.with_commas()
  answer = if verdict.is_accepted { "ACCEPT" } else { "REFUSE" }
  "{heading(sheet)}\n{answer} {quantity} at {price_text(sheet, verdict.offer)}. "
    + "The lowest price for that quantity is {price_text(sheet, verdict.lowest)}.\n\n"
    + deal_table(sheet, [verdict.offer])
    + suggestions(sheet, verdict)
}
