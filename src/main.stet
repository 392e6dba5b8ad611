// quote-guard: reads the command line and a cost sheet, and prints a report.
import cli
import io
import system
import ./ladder
import ./numbers { Count, TooLarge }
import ./report
import ./sheet { Mistake, Sheet }

// Prices tiny goods so that cartons, freight and rounding don't eat the margin.
type Command =
  | ladder(sheet: cli.File, quantity: List<Text>)  // price these quantities, or else the sheet's

Command is cli.Cli

const exit_bad_input: u8 = 2
const exit_output_lost: u8 = 3

data BadInput { message: Text }

fn read_sheet(file: cli.File) -> Sheet {
  sheet.parse(io.read_text(file.path())) catch Mistake { line, message } {
    place = if line is some(number) { "{file}:{number}" } else { "{file}" }
    fail BadInput { message: "{place}: {message}" }
  }
}

fn read_quantity(text: Str) -> Count {
  sheet.parse_count(text)
    else fail BadInput { message: "a quantity must be a whole number above 0, not \"{text}\"" }
}

fn run_ladder(costs: Sheet, asked: [Text]) -> Text {
  quantities = if asked.is_empty() { copy costs.ladder } else { asked.map(read_quantity) }
  report.ladder(costs, ladder.build(costs.terms, quantities))
}

fn run(command: Command) -> Text {
  match command {
    :ladder(file, quantities) => run_ladder(read_sheet(file), quantities)
  }
}

fn complain(exit_code: u8, message: Str) -> u8 {
  io.report(exit_code, "quote-guard: {system.unquoted_line(message)}")
}

fn main() -> u8 {
  command = cli.read<Command>("quote-guard") catch e { return cli.report(e) }
  text = run(command) catch e {
    return complain(exit_bad_input, match e {
      BadInput(bad) => bad.message
      io.Error(unreadable) => "{unreadable}"
      TooLarge(_) => "this order's figures are too large to work out exactly"
    })
  }

  io.with_stdout(add => add(text)) catch e {
    return complain(exit_output_lost, "the output is incomplete: {e}")
  }

  0
}
