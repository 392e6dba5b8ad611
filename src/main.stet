// quote-guard: reads the command line and a cost sheet, and prints a report.
import cli
import io
import system
import ./bad_input { BadInput }
import ./fair_prices { TooDeep }
import ./figures
import ./invoice { Money }
import ./ladder { TooManyCartons }
import ./numbers { Count, TooLarge }
import ./offer { Unprintable }
import ./price_list { TooLong }
import ./pricing { Share, Shares, Terms }
import ./report
import ./sheet { Sheet, spells_share }

// Prices tiny goods so that cartons, freight and rounding don't eat the margin.
type Command =
  | ladder(sheet: cli.File, quantity: List<Text>)  // price these quantities, or else the sheet's
  // judge a counteroffer; exits with 1 if refused
  | offer(sheet: cli.File, quantity: Text, price: Text)
  | list(sheet: cli.File, quantity: List<Text>, ListOptions)  // print a price list for a buyer

data ListOptions {
  margin: Text?,    // price for this margin, such as 25%, in place of min-margin
  discount: Text?,  // also show prices at the fair, with this much off, such as 5%
}

Command is cli.Cli

ListOptions is cli.Cli {
  margin as "--margin PERCENT", discount as "--discount PERCENT"
}

const exit_refused: u8 = 1
const exit_bad_input: u8 = 2
const exit_output_lost: u8 = 3

data Answer { text: Text, exit_code: u8 = 0 }

fn read_sheet(file: cli.File) -> Sheet {
  text = io.read_text(file.path()) catch error { fail BadInput.unreadable(error) }
  sheet.parse(text) catch mistake { fail BadInput.sheet("{file}", mistake) }
}

fn read_quantity(text: Str) -> Count {
  claim if succeeds { figures.spells_count(text.bytes, result) }

  figures.parse_count(text) else fail BadInput.quantity(text)
}

// Whether these are the quantities as they were typed, or the sheet's own if none was.
spec fn are_asked_for(counts: [Count], sheet: Sheet, asked: [Text]) -> Bool {
  if asked.is_empty() { return counts == sheet.ladder }
  counts.size == asked.size
    and every at, text in asked { figures.spells_count(text.bytes, counts[at]) }
}

fn read_quantities(sheet: Sheet, asked: [Text]) -> List<Count> {
  if asked.is_empty() { sheet.ladder } else { asked.map(read_quantity) }
}

fn run_ladder(sheet: Sheet, asked: [Text]) -> Answer {
  // The ladder is built on this sheet, for the quantities as they were typed.
  claim before ladder.build(terms, counts) {
    terms == sheet.terms and are_asked_for(counts, sheet, asked)
  }

  claim if succeeds {
    any ladder.build(_, _) returned rungs { report.ladder(sheet, rungs) returned result.text }
  }

  claim (fails BadInput.too_many_cartons(_)) == (ladder.build failed TooManyCartons { .. })

  quantities = read_quantities(sheet, asked)
  rungs = ladder.build(sheet.terms, quantities) catch TooManyCartons { largest } {
    fail BadInput.too_many_cartons(largest)
  }

  Answer { text: report.ladder(sheet, rungs) }
}

fn run_offer(sheet: Sheet, quantity: Count, price_text: Str) -> Answer {
  // The report and the exit code come from the verdict on this sheet, for the price as it was
  // typed.
  claim if succeeds {
    any offer.judge(terms, count, offered) returned judged {
      terms == sheet.terms
        and count == quantity
        and figures.shows(price_text.bytes, offered.units, Money.places)
        and terms.invoicing.parse_price(price_text) == offered
        and report.counteroffer(sheet, judged) returned result.text
        and result.exit_code == if terms.earns_enough(judged.offer) { 0 } else { 1 }
    }
  }

  invoicing = sheet.terms.invoicing
  price = invoicing.parse_price(price_text) else fail BadInput.price(price_text, invoicing)
  verdict = offer.judge(sheet.terms, quantity, price) catch Unprintable {} {
    fail BadInput.price(price_text, invoicing)
  }

  Answer {
    text: report.counteroffer(sheet, verdict),
    exit_code: if verdict.is_accepted { 0 } else { exit_refused },
  }
}

fn read_share(option: Str, text: Str) -> Share {
  sheet.parse_share(text) else fail BadInput.share(option, text)
}

// Returns the terms with the margin from `--margin` as their minimum.
fn with_margin(terms: Terms, text: Str) -> Terms {
  claim succeeds
    == (sheet.parse_share(text) is some(asked)
      and asked >= terms.shares.min_margin
      and asked + terms.shares.commission < 100)

  Shares { commission, min_margin } = terms.shares
  margin = read_share("--margin", text)
  if margin < min_margin { fail BadInput.margin_too_low(min_margin) }
  if commission + margin >= 100 { fail BadInput.margin_too_high }
  Terms { ..terms, shares: Shares { commission, min_margin: margin } }
}

fn run_list(sheet: Sheet, asked: [Text], margin: Text?, discount: Text?) -> Answer {
  // The list is built on this sheet, for the quantities and the margin as they were typed.
  claim before price_list.build(listed, counts) {
    are_asked_for(counts, sheet, asked)
      and price_list.only_raises_margin(listed, sheet.terms)
      and if margin is some(text) {
        spells_share(text.bytes, listed.shares.min_margin)
      } else {
        listed == sheet.terms
      }
  }

  claim if succeeds {
    any price_list.build(_, _) returned rows { report.list(sheet, rows, _) returned result.text }
  }

  // Prices at the fair are for the discount as it was typed, and keep the sheet's own margin.
  claim before report.list(_, rows, shown) {
    if discount is some(text) {
      shown is some(share)
        and spells_share(text.bytes, share)
        and fair_prices.keeps_margin(sheet.terms, rows, share)
    } else {
      shown is none
    }
  }

  claim before fair_prices.check_discount(checked, _, _) { checked == sheet.terms }
  claim (fails BadInput.list_too_long) == (price_list.build failed TooLong {})

  quantities = read_quantities(sheet, asked)
  terms = if margin is some(text) { with_margin(sheet.terms, text) } else { sheet.terms }
  off: Share? = if discount is some(text) { read_share("--discount", text) } else { none }
  rows = price_list.build(terms, quantities) catch TooLong {} { fail BadInput.list_too_long }
  if off is some(share) {
    fair_prices.check_discount(sheet.terms, rows, share) catch TooDeep(refusal) {
      fail BadInput.discount_too_deep(refusal, sheet.terms)
    }
  }

  Answer { text: report.list(sheet, rows, off) }
}

fn dispatch(command: Command) -> Answer {
  match command {
    :ladder(file, quantities) => run_ladder(read_sheet(file), quantities)
    :offer(file, quantity, price) => run_offer(read_sheet(file), read_quantity(quantity), price)
    :list(file, quantities, options) =>
      run_list(read_sheet(file), quantities, options.margin, options.discount)
  }
}

// Any sum or product in any command may be too large.
fn run(command: Command) -> Answer {
  dispatch(command) catch TooLarge {} { fail BadInput.order_too_large }
}

fn complain(exit_code: u8, message: Str) -> u8 {
  io.report(exit_code, "quote-guard: {system.unquoted_line(message)}")
}

// All standard output goes through here, so that losing any of it has the same exit code.
fn print(answer: Answer) -> u8 {
  io.with_stdout(add => add(answer.text)) catch e {
    return complain(exit_output_lost, "the output is incomplete: {e}")
  }

  answer.exit_code
}

fn main() -> u8 {
  command = cli.read<Command>("quote-guard", prints_help: false) catch e {
    if e.reason is not :help { return cli.report(e) }
    return print(Answer { text: e.help.map(line => "{line}\n").join("") })
  }

  answer = run(command) catch bad { return complain(exit_bad_input, bad.message()) }
  print(answer)
}
