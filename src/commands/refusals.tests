// What the program is expected to answer to bad input. The words are spelled out here, and not
// taken from the code.
import server/scenarios { CommandResult }

pub fn refusal(message: Str) -> CommandResult {
  CommandResult { exit_code: 2, stderr: "quote-guard: {message}\n" }
}

pub fn bad_band(place: Str) -> CommandResult {
  refusal(
    "{place}: freight-band must be a first kg and CNY a kg, with up to 3 decimals, "
      + `and then any flat charge, as in "freight-band = 71 22" or "freight-band = 0 30 flat 90"`
  )
}

pub fn bad_rates(place: Str) -> CommandResult {
  refusal(
    "{place}: exchange-rates must be one or two rates above 0, with up to 8 decimals, "
      + "as in 6.90 7.30. A rate is for one unit, not 100, and can't be above 50"
  )
}

pub fn note_in_name(place: Str, setting: Str) -> CommandResult {
  refusal("{place}: {setting} has a # with no digit next to it, but a comment needs its own line")
}

pub fn bad_quantity(typed: Str) -> CommandResult {
  refusal("a quantity must be a whole number above 0, not \"{typed}\"")
}

pub fn bad_share(option: Str, typed: Str) -> CommandResult {
  refusal("{option} must be from 0% to 99.99%, with its % sign, not \"{typed}\"")
}

pub fn too_many_cartons(quantity: Str) -> CommandResult {
  refusal(
    "{quantity} pieces is too large for a ladder, which takes up to 1,000,000 cartons. "
      + "Put spaces between quantities."
  )
}

pub fn too_long() -> CommandResult {
  refusal(
    "this list would end past 100,000,000 pieces or 2,000,000 cartons. "
      + "A list ends at twice the cartons that its largest quantity needs."
  )
}

pub fn too_deep(from: Str, fair: Str, lowest: Str) -> CommandResult {
  refusal(
    "--discount gives a price of {fair} from {from} pieces, but the sheet's min-margin of "
      + "15.00% needs {lowest}. Lower --discount or raise --margin."
  )
}

pub fn too_large() -> CommandResult {
  refusal("this order's figures are too large to work out exactly")
}
