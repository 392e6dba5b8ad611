// These tests run the real main on a simulated machine, and cover what all of its commands share.
// The tests of each command are in src/commands/.
import server/scenarios { CommandResult, run_command, start_command, write_file }
import ./commands/refusals { refusal }
import ./samples { buttons, buttons_with, zippers }

// The machine has the two example sheets, as `buttons` and `zippers`.
pub fn with_tool(scene: fn()) {
  scenarios.run(
    main,
    autostart: false,
    files: [("buttons", buttons()), ("zippers", zippers())],
    scene,
  )
}

test "the program's help, and a command's" with scenarios {
  program = """
    usage: quote-guard COMMAND
    Prices tiny goods so that cartons, freight and rounding don't eat the margin.
      ladder SHEET [QUANTITY...]  price these quantities, or else the sheet's
      offer SHEET QUANTITY PRICE  judge a counteroffer; exits with 1 if refused
      list SHEET [QUANTITY...]    print a price list for a buyer
      -h, --help

    """
  list = """
    usage: quote-guard list [options] SHEET [QUANTITY...]
    print a price list for a buyer
      --margin PERCENT    price for this margin, such as 25%, in place of min-margin
      --discount PERCENT  also show prices at the fair, with this much off, such as 5%
      -h, --help

    """
  with_tool(() => {
    expect run_command("--help") == CommandResult { stdout: program }
    expect run_command("list --help") == CommandResult { stdout: list }
  })
}

test "only a list takes a margin or a discount" with scenarios {
  option = each("--margin", "--discount")
  command = each("ladder buttons 20000", "offer buttons 20000 0.011")
  with_tool(() => {
    expect run_command("{command} {option} 25%") == refusal("unknown option {option} (see --help)")
  })
}

test "an option that's typed twice takes its last value" with scenarios {
  with_tool(() => {
    result =
      run_command("list buttons 20000 --margin 20% --discount 50% --margin 25% --discount 5%")
    expect result.exit_code == 0
    expect result == run_command("list buttons 20000 --margin 25% --discount 5%")
  })
}

test "bad input prints no prices, and exits with 2" with scenarios {
  with_tool(() => {
    write_file("typo", buttons_with("commission = 3"))
    expect run_command("ladder typo")
      == refusal("typo:21: commission must be from 0% to 99.99%, with its % sign")
    write_file("empty", "")
    expect run_command("ladder empty")
      == refusal("empty: item is missing: give the name of the goods")
    expect run_command("ladder x") == refusal(`"x": no such file or folder`)
    expect run_command("ladder buttons 10 0") == refusals.bad_quantity("0")
    write_file("huge", buttons_with("carton-pieces = 9223372036854775807"))
    expect run_command("ladder huge 10 9223372036854775807") == refusals.too_large()
  })
}

test "of several mistakes, the one that's met first is reported" with scenarios {
  (command, start) = each(
    ("ladder missing 0", `"missing": no such file`),
    ("ladder buttons 30,000,000,000 0", "a quantity must be"),
    ("offer missing 0 cheap", `"missing": no such file`),
    ("offer buttons 0 cheap", "a quantity must be"),
    ("offer buttons 9223372036854775807 0.01015", "the price must be"),
    ("list missing 0 --discount 5 --margin 10", `"missing": no such file`),
    ("list buttons 60,000,000 0 --discount 5 --margin 10", "a quantity must be"),
    ("list buttons 60,000,000 --discount 5 --margin 10", "--margin must be"),
    ("list buttons 60,000,000 --discount 5 --margin 10%", "--margin can't be below"),
    ("list buttons 60,000,000 --discount 5 --margin 97%", "commission and --margin"),
    ("list buttons 60,000,000 --discount 5", "--discount must be"),
    ("list buttons 60,000,000 --discount 5%", "this list would end past"),
  )
  with_tool(() => {
    result = run_command(command)
    expect result.exit_code == 2 and result.stdout == ""
    expect result.stderr.starts_with("quote-guard: {start}")
  })
}

test "a reader that goes away ends the tool with 141" with scenarios {
  with_tool(() => {
    process = start_command("ladder buttons")
    process.close_output()
    expect process.wait_for_exit(1m) == 141
  })
}
