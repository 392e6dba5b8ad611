// Runs the commands on sheets that have slips or unusual names.
import server/scenarios { CommandResult, run_command, write_file }
import ../main { with_tool }
import ../samples { buttons, buttons_with, with_lines, zippers }
import ./refusals

test "a band in neither form is bad input for every command" with scenarios {
  band = each("1 000 27.5", "10 30 90", "10 30 flat", "10 30 flat 90 5")
  command = each("ladder slip 20000", "offer slip 20000 0.0087", "list slip")
  with_tool(() => {
    write_file("slip", buttons() + "freight-band = {band}\n")
    expect run_command(command) == refusals.bad_band("slip:32")
  })
}

test "a rate above 50 is bad input for every command" with scenarios {
  rates = each("690 730", "690", "50.00000001 6.90", "6.90 50.00000001", "690000000000000")
  command = each("ladder bank", "offer bank 20000 0.0101", "list bank 20000")
  with_tool(() => {
    write_file("bank", buttons_with("exchange-rates = {rates}"))
    expect run_command(command) == refusals.bad_rates("bank:25")
  })
}

test "a note after a name is bad input for every command" with scenarios {
  (line, setting, name) = each((1, "item", "shirt button"), (2, "currency", "USD"))
  command = each("list noted 20000", "ladder noted", "offer noted 20000 0.0101")
  with_tool(() => {
    write_file("noted", buttons_with("{setting} = {name}  # costs us 0.0235"))
    expect run_command(command) == refusals.note_in_name("noted:{line}", setting)
  })
}

test "a name whose every # touches a digit is printed whole" with scenarios {
  expected = """
    5# nylon zipper, color #580, in EUR a piece
    Packed 5,000 to a carton. Prices include freight.

      From      To  Any quantity  Whole cartons
     5,000  19,999         0.088          0.068
    20,000  40,000         0.052          0.049

    Totals are rounded down to 0 decimals. For other quantities, please ask.

    """
  changes = ["item = 5# nylon zipper, color #580", "exchange-rates = 7.55 50"]
  with_tool(() => {
    write_file("sized", with_lines(zippers(), changes))
    expect run_command("list sized 5000 20000") == CommandResult { stdout: expected }
  })
}

test "a sheet's names can't send commands to the terminal" with scenarios {
  command = each("ladder odd", "list odd 100")
  names = ["item = 18L \u{1b}[2J shirt button", "currency = \u{1b}[2J"]
  with_tool(() => {
    write_file("odd", with_lines(buttons(), names))
    result = run_command(command)
    expect result.exit_code == 0 and not result.stdout.contains("\u{1b}")
  })
}
