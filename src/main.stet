// quote-guard: reads the command line and a cost sheet, and prints a report.
import cli
import io
import system
import ./arguments { are_asked_for }
import ./bad_input { BadInput }
import ./fair_prices { TooDeep }
import ./figures
import ./invoice { Money }
import ./ladder { TooManyCartons }
import ./numbers { Count, Share, TooLarge }
import ./offer { Unprintable }
import ./price_list { Row, TooLong }
import ./pricing { Terms }
import ./report
import ./sheet { Sheet }

// Prices tiny goods so that cartons, freight and rounding don't eat the margin.
type Command =
  | ladder(sheet: cli.File, quantity: List<Text>)  // price these quantities, or else the sheet's
  // judge a counteroffer; exits with 1 if refused
  | offer(sheet: cli.File, quantity: Text, price: Text)
  | list(sheet: cli.File, quantity: List<Text>, ListOptions)  // print a price list for a buyer

data ListOptions {
  margin: Text?,    // price for this margin, such as 25%, in place of min-margin
  discount: Text?,  // also show prices at the fair, with this much off, such as 5%
}

Command is cli.Cli

ListOptions is cli.Cli {
  margin as "--margin PERCENT", discount as "--discount PERCENT"
}

const exit_refused: u8 = 1
const exit_bad_input: u8 = 2
const exit_output_lost: u8 = 3

data Answer { text: Text, exit_code: u8 = 0 }

fn read_sheet(file: cli.File) -> Sheet {
  text = io.read_text(file.path()) catch error { fail BadInput.unreadable(error) }
  sheet.parse(text) catch mistake { fail BadInput.sheet("{file}", mistake) }
}

fn run_ladder(sheet: Sheet, asked: [Text]) -> Answer {
  // The ladder is built on this sheet, for the quantities as they were typed.
  claim before ladder.build(terms, counts) {
    terms == sheet.terms and are_asked_for(counts, sheet, asked)
  }

  claim if succeeds {
    any ladder.build(_, _) returned rungs { report.ladder(sheet, rungs) returned result.text }
  }

  claim (fails BadInput.too_many_cartons(_)) == (ladder.build failed TooManyCartons { .. })

  quantities = arguments.read_quantities(sheet, asked)
  rungs = ladder.build(sheet.terms, quantities) catch TooManyCartons { largest } {
    fail BadInput.too_many_cartons(largest)
  }

  Answer { text: report.ladder(sheet, rungs) }
}

fn run_offer(sheet: Sheet, quantity: Count, price_text: Str) -> Answer {
  // The report and the exit code come from the verdict on this sheet, for the price as it was
  // typed.
  claim if succeeds {
    any offer.judge(terms, count, offered) returned judged {
      terms == sheet.terms
        and count == quantity
        and figures.shows(price_text.bytes, offered.units, Money.places)
        and terms.invoicing.parse_price(price_text) == offered
        and report.counteroffer(sheet, judged) returned result.text
        and result.exit_code == if terms.earns_enough(judged.offer) { 0 } else { 1 }
    }
  }

  invoicing = sheet.terms.invoicing
  price = invoicing.parse_price(price_text) else fail BadInput.price(price_text, invoicing)
  verdict = offer.judge(sheet.terms, quantity, price) catch Unprintable {} {
    fail BadInput.price(price_text, invoicing)
  }

  Answer {
    text: report.counteroffer(sheet, verdict),
    exit_code: if verdict.is_accepted { 0 } else { exit_refused },
  }
}

fn run_list(sheet: Sheet, asked: [Text], options: ListOptions) -> Answer {
  // The list is built on this sheet, for the quantities and the margin as they were typed.
  claim before price_list.build(listed, counts) {
    are_asked_for(counts, sheet, asked)
      and arguments.have_typed_margin(listed, sheet.terms, options.margin)
  }

  claim if succeeds {
    any price_list.build(_, _) returned rows { report.list(sheet, rows, _) returned result.text }
  }

  // Prices at the fair are for the discount as it was typed, and keep the sheet's own margin.
  claim before report.list(_, rows, discount) {
    arguments.is_typed_discount(discount, options.discount)
      and if discount is some(percent) { fair_prices.keeps_margin(sheet.terms, rows, percent) }
  }

  claim before fair_prices.check_discount(checked, _, _) { checked == sheet.terms }
  claim (fails BadInput.list_too_long) == (price_list.build failed TooLong {})

  quantities = arguments.read_quantities(sheet, asked)
  terms = arguments.read_margin(sheet.terms, options.margin)
  discount = arguments.read_discount(options.discount)
  rows = price_list.build(terms, quantities) catch TooLong {} { fail BadInput.list_too_long }
  refuse_if_too_deep(sheet.terms, rows, discount)
  Answer { text: report.list(sheet, rows, discount) }
}

fn refuse_if_too_deep(terms: Terms, rows: [Row], discount: Share?) {
  proved require price_list.are_consecutive(rows)

  percent = discount else return
  fair_prices.check_discount(terms, rows, percent) catch TooDeep(refusal) {
    fail BadInput.discount_too_deep(refusal, terms)
  }
}

fn dispatch(command: Command) -> Answer {
  match command {
    :ladder(file, quantities) => run_ladder(read_sheet(file), quantities)
    :offer(file, quantity, price) =>
      run_offer(read_sheet(file), arguments.read_quantity(quantity), price)
    :list(file, quantities, options) => run_list(read_sheet(file), quantities, options)
  }
}

// Any sum or product in any command may be too large.
fn run(command: Command) -> Answer {
  dispatch(command) catch TooLarge {} { fail BadInput.order_too_large }
}

fn complain(exit_code: u8, message: Str) -> u8 {
  io.report(exit_code, "quote-guard: {system.unquoted_line(message)}")
}

// All standard output goes through here, so that losing any of it has the same exit code.
fn print(answer: Answer) -> u8 {
  io.with_stdout(add => add(answer.text)) catch e {
    return complain(exit_output_lost, "the output is incomplete: {e}")
  }

  answer.exit_code
}

fn main() -> u8 {
  command = cli.read<Command>("quote-guard", prints_help: false) catch e {
    if e.reason is not :help { return cli.report(e) }
    return print(Answer { text: e.help.map(line => "{line}\n").join("") })
  }

  answer = run(command) catch bad { return complain(exit_bad_input, bad.message()) }
  print(answer)
}
