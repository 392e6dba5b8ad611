// quote-guard: reads the command line and a cost sheet, and prints a report.
import cli
import io
import system
import ./fair_prices { TooDeep }
import ./figures
import ./invoice { Money }
import ./ladder { TooManyCartons }
import ./numbers { Count, TooLarge }
import ./offer { Unprintable }
import ./price_list { TooLong }
import ./pricing { Share, Shares, Terms }
import ./report
import ./sheet { Mistake, Sheet }

// Prices tiny goods so that cartons, freight and rounding don't eat the margin.
type Command =
  | ladder(sheet: cli.File, quantity: List<Text>)  // price these quantities, or else the sheet's
  // judge a counteroffer; exits with 1 if refused
  | offer(sheet: cli.File, quantity: Text, price: Text)
  | list(sheet: cli.File, quantity: List<Text>, ListOptions)  // print a price list for a buyer

data ListOptions {
  margin: Text?,    // price for this margin, such as 25%, in place of min-margin
  discount: Text?,  // also show prices at the fair, with this much off, such as 5%
}

Command is cli.Cli

ListOptions is cli.Cli {
  margin as "--margin PERCENT", discount as "--discount PERCENT"
}

const exit_refused: u8 = 1
const exit_bad_input: u8 = 2
const exit_output_lost: u8 = 3

data BadInput { message: Text }
data Answer { text: Text, exit_code: u8 = 0 }

fn read_sheet(file: cli.File) -> Sheet {
  sheet.parse(io.read_text(file.path())) catch Mistake { line, message } {
    place = if line is some(number) { "{file}:{number}" } else { "{file}" }
    fail BadInput { message: "{place}: {message}" }
  }
}

fn read_quantity(text: Str) -> Count {
  claim if succeeds { figures.spells_count(text.bytes, result) }

  figures.parse_count(text)
    else fail BadInput { message: "a quantity must be a whole number above 0, not \"{text}\"" }
}

fn bad_price(costs: Sheet, text: Str) -> BadInput {
  places = costs.terms.invoicing.price_places
  decimals = places.with_noun("decimal", "decimals")
  rule = if text.has(',') {
    "a comma can't stand for the point. Write the price without commas, or exactly as it's "
      + "printed, with {decimals}, as in {invoice.printed(1234, places)}"
  } else {
    "the price must be a number above 0 with up to {decimals}"
  }

  BadInput { message: "{rule}, not \"{text}\"" }
}

// Whether these are the quantities as they were typed, or the sheet's own if none was.
spec fn are_asked_for(counts: [Count], costs: Sheet, asked: [Text]) -> Bool {
  if asked.is_empty() { return counts == costs.ladder }
  counts.size == asked.size
    and every at, text in asked { figures.spells_count(text.bytes, counts[at]) }
}

fn read_quantities(costs: Sheet, asked: [Text]) -> List<Count> {
  if asked.is_empty() { costs.ladder } else { asked.map(read_quantity) }
}

fn run_ladder(costs: Sheet, asked: [Text]) -> Answer {
  // The ladder is built on this sheet, for the quantities as they were typed.
  claim before ladder.build(terms, counts) {
    terms == costs.terms and are_asked_for(counts, costs, asked)
  }

  claim if succeeds {
    any ladder.build(_, _) returned rungs { report.ladder(costs, rungs) returned result.text }
  }

  claim (fails TooManyCartons) == (ladder.build failed TooManyCartons { .. })

  quantities = read_quantities(costs, asked)
  Answer { text: report.ladder(costs, ladder.build(costs.terms, quantities)) }
}

fn run_offer(costs: Sheet, quantity: Count, price_text: Str) -> Answer {
  // The report and the exit code come from the verdict on this sheet, for the price as it was
  // typed.
  claim if succeeds {
    any offer.judge(terms, count, offered) returned judged {
      terms == costs.terms
        and count == quantity
        and figures.shows(price_text.bytes, offered.units, Money.places)
        and terms.invoicing.parse_price(price_text) == offered
        and report.counteroffer(costs, judged) returned result.text
        and result.exit_code == if terms.earns_enough(judged.offer) { 0 } else { 1 }
    }
  }

  price = costs.terms.invoicing.parse_price(price_text) else fail bad_price(costs, price_text)
  verdict = offer.judge(costs.terms, quantity, price) catch Unprintable {} {
    fail bad_price(costs, price_text)
  }

  Answer {
    text: report.counteroffer(costs, verdict),
    exit_code: if verdict.is_accepted { 0 } else { exit_refused },
  }
}

fn read_share(option: Str, text: Str) -> Share {
  sheet.parse_share(text)
    else fail BadInput { message: "{option} must be {sheet.share_form}, not \"{text}\"" }
}

// Returns the terms with the margin from `--margin` as their minimum.
fn with_margin(terms: Terms, text: Str) -> Terms {
  claim succeeds
    == (sheet.parse_share(text) is some(asked)
      and asked >= terms.shares.min_margin
      and asked + terms.shares.commission < 100)

  Shares { commission, min_margin } = terms.shares
  margin = read_share("--margin", text)
  if margin < min_margin {
    fail BadInput { message: "--margin can't be below the sheet's min-margin of {min_margin}%" }
  }

  if commission + margin >= 100 {
    fail BadInput { message: "commission and --margin must add up to less than 100%" }
  }

  Terms { ..terms, shares: Shares { commission, min_margin: margin } }
}

fn too_deep(terms: Terms, refusal: TooDeep) -> BadInput {
  places = terms.invoicing.price_places
  BadInput {
    message: "--discount gives a price of {invoice.printed(refusal.fair, places)} from "
      + "{refusal.from.with_commas()} pieces, but the sheet's min-margin of "
      + "{terms.shares.min_margin}% needs {invoice.printed(refusal.lowest, places)}. "
      + "Lower --discount or raise --margin.",
  }
}

fn run_list(costs: Sheet, asked: [Text], margin: Text?, discount: Text?) -> Answer {
  // The list is built on this sheet, for the quantities and the margin as they were typed.
  claim before price_list.build(listed, counts) {
    are_asked_for(counts, costs, asked)
      and price_list.only_raises_margin(listed, costs.terms)
      and if margin is some(text) {
        sheet.spells_share(text.bytes, listed.shares.min_margin)
      } else {
        listed == costs.terms
      }
  }

  claim if succeeds {
    any price_list.build(_, _) returned rows { report.list(costs, rows, _) returned result.text }
  }

  // Prices at the fair are for the discount as it was typed, and keep the sheet's own margin.
  claim before report.list(_, rows, shown) {
    if discount is some(text) {
      shown is some(share)
        and sheet.spells_share(text.bytes, share)
        and fair_prices.keeps_margin(costs.terms, rows, share)
    } else {
      shown is none
    }
  }

  claim before fair_prices.check_discount(checked, _, _) { checked == costs.terms }
  claim (fails TooLong) == (price_list.build failed TooLong {})

  quantities = read_quantities(costs, asked)
  terms = if margin is some(text) { with_margin(costs.terms, text) } else { costs.terms }
  off: Share? = if discount is some(text) { read_share("--discount", text) } else { none }
  rows = price_list.build(terms, quantities)
  if off is some(share) {
    fair_prices.check_discount(costs.terms, rows, share) catch TooDeep(refusal) {
      fail too_deep(costs.terms, refusal)
    }
  }

  Answer { text: report.list(costs, rows, off) }
}

fn run(command: Command) -> Answer {
  match command {
    :ladder(file, quantities) => run_ladder(read_sheet(file), quantities)
    :offer(file, quantity, price) => run_offer(read_sheet(file), read_quantity(quantity), price)
    :list(file, quantities, options) =>
      run_list(read_sheet(file), quantities, options.margin, options.discount)
  }
}

fn complain(exit_code: u8, message: Str) -> u8 {
  io.report(exit_code, "quote-guard: {system.unquoted_line(message)}")
}

// All standard output goes through here, so that losing any of it has the same exit code.
fn print(answer: Answer) -> u8 {
  io.with_stdout(add => add(answer.text)) catch e {
    return complain(exit_output_lost, "the output is incomplete: {e}")
  }

  answer.exit_code
}

fn main() -> u8 {
  command = cli.read<Command>("quote-guard", prints_help: false) catch e {
    if e.reason is not :help { return cli.report(e) }
    return print(Answer { text: e.help.map(line => "{line}\n").join("") })
  }

  answer = run(command) catch e {
    return complain(exit_bad_input, match e {
      BadInput(bad) => bad.message
      io.Error(unreadable) => "{unreadable}"
      TooManyCartons(refusal) =>
        "{refusal.largest.with_commas()} pieces is too large for a ladder, which takes up to "
          + "{ladder.max_cartons.with_commas()} cartons. Put spaces between quantities."
      TooLong(_) => "this list would end past {price_list.max_pieces.with_commas()} pieces or "
        + "{price_list.max_cartons.with_commas()} cartons. "
        + "A list ends at twice the cartons that its largest quantity needs."
      TooLarge(_) => "this order's figures are too large to work out exactly"
    })
  }

  print(answer)
}
