// Runs `quote-guard list --discount`.
import server/scenarios { CommandResult, run_command, write_file }
import ../main { with_tool }
import ../samples { buttons_in_dong }
import ./refusals

test "a list with prices at the fair" with scenarios {
  expected = """
    18L resin shirt button, in USD a piece
    Packed 20,000 to a carton. Prices include freight.

      From       To  Any quantity  At the fair  Whole cartons  At the fair
    10,000   19,999        0.0183       0.0173              -            -
    20,000   49,999        0.0162       0.0153         0.0115       0.0109
    50,000  120,000        0.0113       0.0107         0.0102       0.0096

    Order at the fair for 5% off.
    Totals are rounded half-up to 2 decimals. For other quantities, please ask.

    """
  with_tool(() => {
    expect run_command("list buttons 10000 20000 50000 --margin 25% --discount 5%")
      == CommandResult { stdout: expected }
  })
}

test "a discount is shown without its trailing zeros" with scenarios {
  expected = """
    #3 nylon zipper, 18 cm, in EUR a piece
    Packed 5,000 to a carton. Prices include freight.

       From       To  Any quantity  At the fair  Whole cartons  At the fair
      5,000   11,999         0.112        0.109          0.086        0.083
     12,000   19,999         0.080        0.078          0.072        0.070
     20,000   99,999         0.067        0.065          0.062        0.060
    100,000  200,000         0.056        0.054          0.055        0.053

    Order at the fair for 2.5% off.
    Totals are rounded down to 0 decimals. For other quantities, please ask.

    """
  with_tool(() => {
    expect run_command("list zippers --discount 2.50% --margin 30%")
      == CommandResult { stdout: expected }
  })
}

test "a discount on whole prices" with scenarios {
  expected = """
    18L resin shirt button, in VND a piece
    Packed 20,000 to a carton. Prices include freight.

      From      To  Any quantity  At the fair  Whole cartons  At the fair
     1,000  19,999         4,343        3,908              -            -
    20,000  20,000           504          453            357          321
    20,001  80,000           504          453            326          293

    Order at the fair for 10% off.
    Totals are rounded half-even to 1 decimal. For other quantities, please ask.

    """
  with_tool(() => {
    write_file("dong", buttons_in_dong())
    expect run_command("list dong 1000 20000 20001 --margin 40% --discount 10%")
      == CommandResult { stdout: expected }
  })
}

test "rows aren't joined for having the same prices at the fair" with scenarios {
  expected = """
    18L resin shirt button, in USD a piece
    Packed 20,000 to a carton. Prices include freight.

         From          To  Any quantity  At the fair  Whole cartons  At the fair
      200,000     999,999        0.0091       0.0087         0.0087       0.0083
    1,000,000   4,999,999        0.0086       0.0082         0.0086       0.0082
    5,000,000  10,000,000        0.0086       0.0082         0.0085       0.0082

    Order at the fair for 3.5% off.
    Totals are rounded half-up to 2 decimals. For other quantities, please ask.

    """
  with_tool(() => {
    expect run_command(
      "list buttons 200,000 1,000,000 2,000,000 5,000,000 --margin 30% --discount 3.5%"
    ) == CommandResult { stdout: expected }
  })
}

test "a discount of 0% still has its columns and its line" with scenarios {
  expected = """
    18L resin shirt button, in USD a piece
    Packed 20,000 to a carton. Prices include freight.

      From       To  Any quantity  At the fair  Whole cartons  At the fair
    20,000   79,999        0.0152       0.0152         0.0108       0.0108
    80,000  160,000        0.0093       0.0093         0.0085       0.0085

    Order at the fair for 0% off.
    Totals are rounded half-up to 2 decimals. For other quantities, please ask.

    """
  with_tool(() => {
    expect run_command("list buttons 20000 80000 --margin 20% --discount 0%")
      == CommandResult { stdout: expected }
  })
}

test "a discount is written as a margin is" with scenarios {
  discount = each("5", "2.125%", "0.05", "", "%", "-5%", "+5%", "1e1%", "2,5%", "100%")
  with_tool(() => {
    expect run_command("list buttons 20000 --margin 25% --discount={discount}")
      == refusals.bad_share("--discount", discount)
  })
}

test "a list isn't printed if we'd refuse an order at one of its prices at the fair"
    with scenarios {
  with_tool(() => {
    expect run_command("offer buttons 50000 0.0095").exit_code == 1
    expect run_command("list buttons 10000 20000 50000 --discount 5%")
      == refusals.too_deep("50,000", "0.0095", "0.0100")
    expect run_command("list buttons 20000 --margin 25% --discount 99.99%")
      == refusals.too_deep("20,000", "0.0000", "0.0143")
    expect run_command("list buttons 20000 --discount 0%").exit_code == 0
  })
}

test "a price at the fair may be our very lowest" with scenarios {
  expected = """
    18L resin shirt button, in USD a piece
    Packed 20,000 to a carton. Prices include freight.

      From      To  Any quantity  At the fair  Whole cartons  At the fair
    20,000  40,000        0.0162       0.0143         0.0115       0.0101

    Order at the fair for 11.72% off.
    Totals are rounded half-up to 2 decimals. For other quantities, please ask.

    """
  overridden = each("", "--discount 50% ")
  with_tool(() => {
    expect run_command("list buttons 20000 {overridden}--margin 25% --discount 11.72%")
      == CommandResult { stdout: expected }
    expect run_command("list buttons 20000 --margin 25% --discount 11.73%")
      == refusals.too_deep("20,000", "0.0142", "0.0143")
  })
}
