// Every way in which a command's input can be bad, and what the user is told about it.
import io
import ./fair_prices { TooDeep }
import ./figures
import ./invoice { Invoicing, printed }
import ./ladder
import ./numbers { Count, Share }
import ./price_list
import ./pricing { Terms }
import ./sheet { Mistake }

pub type BadInput =
  | unreadable(io.Error)
  | sheet(file: Text, Mistake)
  | quantity(typed: Text)
  | price(typed: Text, Invoicing)
  | share(option: Text, typed: Text)
  | margin_too_low(min_margin: Share)
  | margin_too_high
  | discount_too_deep(TooDeep, Terms)
  | too_many_cartons(largest: Count)
  | list_too_long
  | order_too_large

pub fn BadInput.message(self) -> Text {
  match self {
    :unreadable(error) => "{error}"
    :sheet(file, mistake) => sheet_message(file, mistake)
    :quantity(typed) => "a quantity must be a whole number above 0, not \"{typed}\""
    :price(typed, invoicing) => "{price_rule(typed, invoicing)}, not \"{typed}\""
    :share(option, typed) => "{option} must be {figures.share_form}, not \"{typed}\""
    :margin_too_low(min_margin) => "--margin can't be below the sheet's min-margin of {min_margin}%"
    :margin_too_high => "commission and --margin must add up to less than 100%"
    :discount_too_deep(refusal, terms) => discount_message(refusal, terms)
    :too_many_cartons(largest) =>
      "{largest.with_commas()} pieces is too large for a ladder, which takes up to "
        + "{ladder.max_cartons.with_commas()} cartons. Put spaces between quantities."
    :list_too_long => "this list would end past {price_list.max_pieces.with_commas()} pieces or "
      + "{price_list.max_cartons.with_commas()} cartons. "
      + "A list ends at twice the cartons that its largest quantity needs."
    :order_too_large => "this order's figures are too large to work out exactly"
  }
}

fn sheet_message(file: Str, mistake: Mistake) -> Text {
  line = mistake.line else return "{file}: {mistake.message}"
  "{file}:{line}: {mistake.message}"
}

fn price_rule(typed: Str, invoicing: Invoicing) -> Text {
  decimals = invoicing.price_places.with_noun("decimal", "decimals")
  if not typed.has(',') {
    return "the price must be a number above 0 with up to {decimals}"
  }

  "a comma can't stand for the point. Write the price without commas, or exactly as it's "
    + "printed, with {decimals}, as in {printed(1234, invoicing.price_places)}"
}

fn discount_message(refusal: TooDeep, terms: Terms) -> Text {
  places = terms.invoicing.price_places
  "--discount gives a price of {printed(refusal.fair, places)} from "
    + "{refusal.from.with_commas()} pieces, but the sheet's min-margin of "
    + "{terms.shares.min_margin}% needs {printed(refusal.lowest, places)}. "
    + "Lower --discount or raise --margin."
}
