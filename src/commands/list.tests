// Runs `quote-guard list`, with no discount.
import server/scenarios { CommandResult, run_command, write_file }
import ../main { with_tool }
import ../samples { buttons, buttons_in_dong, buttons_with }
import ./refusals { refusal }

test "a price list" with scenarios {
  expected = """
    18L resin shirt button, in USD a piece
    Packed 20,000 to a carton. Prices include freight.

      From       To  Any quantity  Whole cartons
    10,000   19,999        0.0160              -
    20,000   49,999        0.0143         0.0101
    50,000  120,000        0.0100         0.0090

    Totals are rounded half-up to 2 decimals. For other quantities, please ask.

    """
  with_tool(() => {
    expect run_command("list buttons 10000 20000 50000") == CommandResult { stdout: expected }
  })
}

test "a list of the sheet's own quantities" with scenarios {
  expected = """
    18L resin shirt button, in USD a piece
    Packed 20,000 to a carton. Prices include freight.

         From         To  Any quantity  Whole cartons
       10,000     19,999        0.0160              -
       20,000     49,999        0.0143         0.0101
       50,000     79,999        0.0100         0.0090
       80,000    199,999        0.0088         0.0079
      200,000    999,999        0.0074         0.0071
    1,000,000  2,000,000        0.0071         0.0070

    Totals are rounded half-up to 2 decimals. For other quantities, please ask.

    """
  with_tool(() => {
    expect run_command("list buttons") == CommandResult { stdout: expected }
  })
}

test "a list's quantities are sorted, and every piece counts" with scenarios {
  expected = """
    #3 nylon zipper, 18 cm, in EUR a piece
    Packed 5,000 to a carton. Prices include freight.

      From      To  Any quantity  Whole cartons
     2,000   5,999         0.124          0.068
     6,000  19,999         0.079          0.059
    20,000  40,000         0.052          0.049

    Totals are rounded down to 0 decimals. For other quantities, please ask.

    """
  with_tool(() => {
    expect run_command("offer zippers 6000 0.078").exit_code == 0
    expect run_command("offer zippers 6012 0.078").exit_code == 1
    expect run_command("list zippers 6000 20,000 6,000 2000") == CommandResult { stdout: expected }
  })
}

test "a list joins rows that have the same prices" with scenarios {
  expected = """
    18L resin shirt button, in USD a piece
    Packed 20,000 to a carton. Prices include freight.

      From       To  Any quantity  Whole cartons
    20,000   49,999        0.0143         0.0103
    50,000  400,000        0.0108         0.0103

    Totals are rounded half-up to 2 decimals. For other quantities, please ask.

    """
  with_tool(() => {
    write_file("dearer", buttons() + "freight-band = 150 60\n")
    expect run_command("list dearer 20000 50000 80000 200000") == CommandResult { stdout: expected }
  })
}

test "a list with whole prices, a row of one quantity and totals to 1 decimal" with scenarios {
  expected = """
    18L resin shirt button, in VND a piece
    Packed 20,000 to a carton. Prices include freight.

      From      To  Any quantity  Whole cartons
     1,000  19,999         3,019              -
    20,000  20,000           351            249
    20,001  80,000           351            227

    Totals are rounded half-even to 1 decimal. For other quantities, please ask.

    """
  with_tool(() => {
    write_file("dong", buttons_in_dong())
    expect run_command("list dong 1000 20000 20001") == CommandResult { stdout: expected }
    expect run_command("list dong 1000 20000 20001 --margin 15%")
      == CommandResult { stdout: expected }
  })
}

test "a list with room to bargain" with scenarios {
  expected = """
    18L resin shirt button, in USD a piece
    Packed 20,000 to a carton. Prices include freight.

      From       To  Any quantity  Whole cartons
    10,000   19,999        0.0183              -
    20,000   49,999        0.0162         0.0115
    50,000  120,000        0.0113         0.0102

    Totals are rounded half-up to 2 decimals. For other quantities, please ask.

    """
  with_tool(() => {
    expect run_command("list buttons 10000 20000 50000 --margin 25%")
      == CommandResult { stdout: expected }
  })
}

test "a list's margin is written as on a sheet" with scenarios {
  margin = each("25", "0.25", "", "%", "-25%", "+25%", "2e1%", "25.001%", "25,5%", "100%")
  with_tool(() => {
    expect run_command("list buttons 20000 --margin={margin}")
      == refusals.bad_share("--margin", margin)
  })
}

test "a list's margin is at least the minimum, and leaves something for the costs" with scenarios {
  with_tool(() => {
    expect run_command("list buttons 20000 --margin 14.99%")
      == refusal("--margin can't be below the sheet's min-margin of 15.00%")
    expect run_command("list buttons 20000 --margin 96.99%").exit_code == 0
    expect run_command("list buttons 20000 --margin 97%")
      == refusal("commission and --margin must add up to less than 100%")
  })
}

test "a list is refused past either limit, or for a bad quantity" with scenarios {
  with_tool(() => {
    expect run_command("list buttons 20000 50,000,001") == refusals.too_long()
    write_file("singles", buttons_with("carton-pieces = 1"))
    expect run_command("list singles 1,000,001") == refusals.too_long()
    expect run_command("list buttons 10 0") == refusals.bad_quantity("0")
  })
}

test "a list's limits are on the sheet's quantities only when those are listed" with scenarios {
  with_tool(() => {
    write_file("long", buttons_with("ladder = 50,000,001 20,000"))
    expect run_command("list long") == refusals.too_long()
    result = run_command("list long 20000")
    expect result.exit_code == 0 and result == run_command("list buttons 20000")
  })
}

test "a list isn't printed if an offer at one of its prices would be too large" with scenarios {
  with_tool(() => {
    write_file("dong", buttons_in_dong())
    expect run_command("list dong 1").stdout.contains("2,916,044")
    expect run_command("offer dong 4,000,000 2916044") == refusals.too_large()
    expect run_command("list dong 1 2,000,000") == refusals.too_large()
  })
}
