// Puts deals into words and tables.
import printf
import unicode
import ./fair_prices
import ./figures { shows }
import ./invoice { Invoicing, Money, Places, Price }
import ./ladder { Collapse, Rung }
import ./numbers { Cost, Percent, Share }
import ./offer { Verdict }
import ./price_list { Row }
import ./pricing { Deal, Rate }
import ./sheet { Sheet }

fn rate_text(rate: Rate) -> Text { rate.text().without_trailing_zeros() }

// Rounded up to a fen, so that a cost never looks lower than it is.
fn cny_text(amount: Cost) -> Text { figures.written(amount.units.ceil_div(10_000), 2) }

// Whether the cell has all of the amount's digits within this many decimals.
spec fn shows_money(cell: Text, amount: Money, places: Places) -> Bool {
  tick = invoice.tick(places)
  amount.units % tick == 0 and shows(cell.bytes, amount.units / tick, places)
}

spec fn shows_price(cell: Text, sheet: Sheet, deal: Deal) -> Bool {
  shows_money(cell, deal.price, sheet.terms.invoicing.price_places)
}

fn price_text(sheet: Sheet, deal: Deal) -> Text {
  claim shows_price(result, sheet, deal)

  invoice.printed(deal.price, sheet.terms.invoicing.price_places)
}

spec fn shows_percent(text: [u8], units: Int) -> Bool {
  opaque

  start = Int(units < 0)
  text.size > start
    and (units >= 0 or text[0] == '-')
    and text.last() == '%'
    and shows(text[start..text.size - 1], units.abs(), 2)
}

fn percent_text(percent: Percent) -> Text {
  claim shows_percent(result.bytes, percent.units)

  digits = figures.written(percent.units.abs(), Percent.places)
  if percent < 0 { "-{digits}%" } else { "{digits}%" }
}

// A margin never looks better on the screen than it is.
spec fn shows_margin(cell: Text, sheet: Sheet, deal: Deal, rate: Rate) -> Bool {
  opaque

  if deal.total == 0 { return cell == "n/a" }
  shown = sheet.terms.margin_units(deal, rate)
  shows_percent(cell.bytes, shown)
    and sheet.terms.leaves(shown, deal.total.units, rate.units, deal.cost.units)
}

fn margin_text(sheet: Sheet, deal: Deal, rate: Rate) -> Text {
  claim if succeeds { shows_margin(result, sheet, deal, rate) }

  margin = sheet.terms.margin(deal, rate) else return "n/a"
  percent_text(margin)
}

fn currency_text(sheet: Sheet) -> Text { printf.replace_control_chars(sheet.currency) }

fn title(sheet: Sheet) -> Text {
  "{printf.replace_control_chars(sheet.item)}, in {currency_text(sheet)} a piece\n"
}

fn heading(sheet: Sheet) -> Text {
  title(sheet)
    + "The minimum margin is {sheet.terms.shares.min_margin}% at the worst rate, "
    + "{rate_text(sheet.terms.rates.worst)} CNY to the {currency_text(sheet)}.\n"
}

fn tabulate(headings: [Text], take rows: List<List<Text>>) -> Text {
  rows.insert(0, headings)
  unicode.format_table(rows, List.filled(headings.size, unicode.Align.right))
}

fn deal_row(sheet: Sheet, deal: Deal) -> List<Text> {
  claim if succeeds {
    result is [quantity, _, _, _, _, price, total, at_worst, at_best]
      and quantity.bytes == decimal_with_commas(deal.quantity)
      and shows_price(price, sheet, deal)
      and shows_money(total, deal.total, sheet.terms.invoicing.total_places)
      and shows_margin(at_worst, sheet, deal, sheet.terms.rates.worst)
      and shows_margin(at_best, sheet, deal, sheet.terms.rates.best)
  }

  [
    deal.quantity.with_commas(),
    deal.shipment.cartons.with_commas(),
    deal.shipment.chargeable.text().without_trailing_zeros().with_commas(),
    cny_text(deal.shipment.freight),
    cny_text(deal.cost),
    price_text(sheet, deal),
    invoice.printed(deal.total, sheet.terms.invoicing.total_places),
    margin_text(sheet, deal, sheet.terms.rates.worst),
    margin_text(sheet, deal, sheet.terms.rates.best),
  ]
}

fn deal_table(sheet: Sheet, deals: [Deal]) -> Text {
  headings: List<Text> = [
    "Quantity",
    "Cartons",
    "Charged kg",
    "Freight CNY",
    "Cost CNY",
    "Price",
    "Total",
    "Margin",
    "At {rate_text(sheet.terms.rates.best)}",
  ]
  tabulate(headings, deals.map(deal => deal_row(sheet, deal)))
}

const collapse_headings: List<Text> = [
  "Price", "Quoted for", "First at", "Margin", "Worst at", "Margin", "Needs", "Collapses",
]

fn collapse_row(sheet: Sheet, quote: Deal, collapse: Collapse) -> List<Text> {
  claim if succeeds {
    result is [price, quoted_for, first_at, first_margin, worst_at, worst_margin, needs, _]
      and shows_price(price, sheet, quote)
      and quoted_for.bytes == decimal_with_commas(quote.quantity)
      and first_at.bytes == decimal_with_commas(collapse.first.quantity)
      and shows_margin(first_margin, sheet, collapse.first, sheet.terms.rates.worst)
      and worst_at.bytes == decimal_with_commas(collapse.worst.quantity)
      and shows_margin(worst_margin, sheet, collapse.worst, sheet.terms.rates.worst)
      and shows_price(needs, sheet, collapse.needs)
  }

  [
    price_text(sheet, quote),
    quote.quantity.with_commas(),
    collapse.first.quantity.with_commas(),
    margin_text(sheet, collapse.first, sheet.terms.rates.worst),
    collapse.worst.quantity.with_commas(),
    margin_text(sheet, collapse.worst, sheet.terms.rates.worst),
    price_text(sheet, collapse.needs),
    collapse.count.with_commas(),
  ]
}

fn collapse_table(sheet: Sheet, rungs: [Rung]) -> Text {
  var rows = List<List<Text>>()
  for rung in rungs {
    if rung.collapse is some(collapse) { rows.push(collapse_row(sheet, rung.quote, collapse)) }
  }

  tabulate(collapse_headings, rows)
}

const all_clear = "Each was tried up to the next rung, and the top one up to twice its cartons.\n"
  + "Opening another carton doesn't collapse the margin at any of them.\n"

fn collapses(sheet: Sheet, rungs: [Rung]) -> Text {
  claim if succeeds {
    (result == all_clear) == every rung in rungs { rung.collapse is none }
  }

  if rungs.all(rung => rung.collapse is none) { return all_clear }
  "If the buyer keeps a price and orders more, the margin collapses as another carton opens:\n\n"
    + collapse_table(sheet, rungs)
}

pub fn ladder(sheet: Sheet, rungs: [Rung]) -> Text {
  "{heading(sheet)}\n{deal_table(sheet, rungs.map(rung => rung.quote))}\n"
    + "Each price is for its exact quantity.\n{collapses(sheet, rungs)}"
}

fn suggestions(sheet: Sheet, verdict: Verdict) -> Text {
  if verdict.is_accepted { return "" }
  if not verdict.suggestions.is_empty() {
    return "\nThat price is acceptable at these nearby quantities:\n\n"
      + deal_table(sheet, verdict.suggestions)
  }

  (least, greatest) = offer.nearby(verdict.offer.quantity)
  "\nNo round quantity from {least.with_commas()} to {greatest.with_commas()} makes that price "
    + "acceptable.\n"
}

pub fn counteroffer(sheet: Sheet, verdict: Verdict) -> Text {
  quantity = verdict.offer.quantity.with_commas()
  answer = if verdict.is_accepted { "ACCEPT" } else { "REFUSE" }
  "{heading(sheet)}\n{answer} {quantity} at {price_text(sheet, verdict.offer)}. "
    + "The lowest price for that quantity is {price_text(sheet, verdict.lowest)}.\n\n"
    + deal_table(sheet, [verdict.offer])
    + suggestions(sheet, verdict)
}

spec fn shows_listed(cell: Text, invoicing: Invoicing, listed: Price?) -> Bool {
  price = listed else return cell == "-"
  shows_money(cell, price, invoicing.price_places)
}

fn listed_text(invoicing: Invoicing, listed: Price?) -> Text {
  claim shows_listed(result, invoicing, listed)

  price = listed else return "-"
  invoice.printed(price, invoicing.price_places)
}

spec fn shows_fair(cell: Text, invoicing: Invoicing, listed: Price?, discount: Share) -> Bool {
  price = listed else return cell == "-"
  shows_money(cell, fair_prices.discounted(invoicing, price, discount), invoicing.price_places)
}

fn fair_text(invoicing: Invoicing, listed: Price?, discount: Share) -> Text {
  claim shows_fair(result, invoicing, listed, discount)

  price = listed else return "-"
  invoice.printed(fair_prices.discounted(invoicing, price, discount), invoicing.price_places)
}

const list_headings: List<Text> = ["From", "To", "Any quantity", "Whole cartons"]

fn list_row(invoicing: Invoicing, row: Row) -> List<Text> {
  claim result is [from, to, any_quantity, whole_cartons]
    and from.bytes == decimal_with_commas(row.from)
    and to.bytes == decimal_with_commas(row.to)
    and shows_listed(any_quantity, invoicing, row.any_quantity)
    and shows_listed(whole_cartons, invoicing, row.whole_cartons)

  [
    row.from.with_commas(),
    row.to.with_commas(),
    listed_text(invoicing, row.any_quantity),
    listed_text(invoicing, row.whole_cartons),
  ]
}

const fair_headings: List<Text> = [
  "From", "To", "Any quantity", "At the fair", "Whole cartons", "At the fair",
]

// A list's row, with the price at the fair to the right of each price.
fn fair_row(invoicing: Invoicing, row: Row, discount: Share) -> List<Text> {
  claim result is [from, to, any_quantity, any_at_fair, whole_cartons, whole_at_fair]
    and list_row(invoicing, row) == [from, to, any_quantity, whole_cartons]
    and shows_fair(any_at_fair, invoicing, row.any_quantity, discount)
    and shows_fair(whole_at_fair, invoicing, row.whole_cartons, discount)

  [from, to, any_quantity, whole_cartons] = list_row(invoicing, row) else never
  any_at_fair = fair_text(invoicing, row.any_quantity, discount)
  whole_at_fair = fair_text(invoicing, row.whole_cartons, discount)
  [from, to, any_quantity, any_at_fair, whole_cartons, whole_at_fair]
}

fn list_table(invoicing: Invoicing, rows: [Row], discount: Share?) -> Text {
  percent = discount else return tabulate(list_headings, rows.map(row => list_row(invoicing, row)))
  tabulate(fair_headings, rows.map(row => fair_row(invoicing, row, percent)))
}

fn fair_line(discount: Share?) -> Text {
  percent = discount else return ""
  "Order at the fair for {percent.text().without_trailing_zeros()}% off.\n"
}

// This is handed to the buyer, so it mustn't show our costs, shares or exchange rates.
pub fn list(sheet: Sheet, rows: [Row], discount: Share?) -> Text {
  invoicing = sheet.terms.invoicing
  decimals = invoicing.total_places.with_noun("decimal", "decimals")
  title(sheet)
    + "Packed {sheet.terms.carton.pieces.with_commas()} to a carton. Prices include freight.\n\n"
    + "{list_table(invoicing, rows, discount)}\n{fair_line(discount)}"
    + "Totals are rounded {invoicing.rounding.word} to {decimals}. "
    + "For other quantities, please ask.\n"
}
