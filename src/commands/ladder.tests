// Runs `quote-guard ladder`.
import server/scenarios { CommandResult, run_command, write_file }
import ../main { with_tool }
import ../samples { buttons_with, with_lines, without_setting, zippers }
import ./refusals

test "the sheet's ladder" with scenarios {
  expected = """
    18L resin shirt button, in USD a piece
    The minimum margin is 15.00% at the worst rate, 6.9 CNY to the USD.

     Quantity  Cartons  Charged kg  Freight CNY   Cost CNY   Price     Total  Margin  At 7.3
       10,000        1        11.5       483.00     904.50  0.0160    160.00  15.07%  19.55%
       20,000        1        11.5       483.00   1,139.50  0.0101    202.00  15.24%  19.72%
       50,000        3          34     1,428.00   2,802.50  0.0100    500.00  15.76%  20.21%
       80,000        4          45     1,485.00   3,571.00  0.0079    632.00  15.11%  19.59%
      200,000       10         112     3,080.00   8,025.00  0.0071  1,420.00  15.09%  19.58%
    1,000,000       50         560    15,400.00  39,405.00  0.0070  7,000.00  15.41%  19.88%

    Each price is for its exact quantity.
    If the buyer keeps a price and orders more, the margin collapses as another carton opens:

     Price  Quoted for   First at   Margin   Worst at   Margin   Needs  Collapses
    0.0101      20,000     20,001  -18.37%     20,001  -18.37%  0.0143          2
    0.0079      80,000     80,001    6.63%     80,001    6.63%  0.0088          4
    0.0071     200,000    200,001   11.80%    200,001   11.80%  0.0074         17
    0.0070   1,000,000  1,000,001   14.74%  1,000,001   14.74%  0.0071         16

    """
  with_tool(() => {
    expect run_command("ladder buttons") == CommandResult { stdout: expected }
  })
}

test "a ladder by sea, with a minimum charge, a fixed rate and totals rounded up" with scenarios {
  expected = """
    #3 nylon zipper, 18 cm, in EUR a piece
    The minimum margin is 12.00% at the worst rate, 7.8 CNY to the EUR.

    Quantity  Cartons  Charged kg  Freight CNY   Cost CNY   Price  Total  Margin  At 7.8
       5,000        1         200       710.00   2,098.00  0.0649    325  12.23%  12.23%
      50,000       10       1,100       755.00  10,585.00  0.0328  1,640  12.25%  12.25%
     250,000       50       5,200     1,976.00  49,326.00  0.0305  7,625  12.06%  12.06%

    Each price is for its exact quantity.
    If the buyer keeps a price and orders more, the margin collapses as another carton opens:

     Price  Quoted for  First at  Margin  Worst at  Margin   Needs  Collapses
    0.0649       5,000     5,001  11.91%     5,001  11.91%  0.0650          1
    0.0328      50,000    50,001  11.88%    50,001  11.88%  0.0329          1
    0.0305     250,000   250,001  11.99%   250,001  11.99%  0.0306          1

    """
  changes = [
    "cm3-per-kg = 1000",
    "weight-step-kg = 100",
    "freight-minimum = 710",
    "exchange-rates = 7.8",
    "price-decimals = 4",
    "total-rounding = up",
    "ladder = 250,000 5,000 50,000 5000",
  ]
  bands = "freight-band = 3000 0.38\nfreight-band = 0 0.45 flat 260\n"
  with_tool(() => {
    write_file("sea", without_setting(with_lines(zippers(), changes), "freight-band") + bands)
    expect run_command("ladder sea") == CommandResult { stdout: expected }
  })
}

test "a flat charge is paid in its own band, and no other" with scenarios {
  expected = """
    #3 nylon zipper, 18 cm, in EUR a piece
    The minimum margin is 12.00% at the worst rate, 7.55 CNY to the EUR.

    Quantity  Cartons  Charged kg  Freight CNY  Cost CNY  Price  Total  Margin  At 8.1
       5,000        1          21       720.00  2,108.00  0.068    340  12.88%  18.45%
      20,000        4          83     1,826.00  6,028.00  0.049    980  13.52%  19.06%

    Each price is for its exact quantity.
    If the buyer keeps a price and orders more, the margin collapses as another carton opens:

    Price  Quoted for  First at   Margin  Worst at   Margin  Needs  Collapses
    0.068       5,000     5,001  -11.99%     5,001  -11.99%  0.088          2
    0.049      20,000    20,001    7.17%    20,001    7.17%  0.052          3

    """
  with_tool(() => {
    expect run_command("ladder zippers 5000 20000") == CommandResult { stdout: expected }
  })
}

test "quantities on the command line replace the sheet's, sorted and without repeats"
    with scenarios {
  with_tool(() => {
    write_file("short", buttons_with("ladder = 5 7000"))
    expect run_command("ladder buttons 7,000 5 7000") == run_command("ladder short")
    expect run_command("ladder short").exit_code == 0
  })
}

test "commas between thousands still make one quantity" with scenarios {
  with_tool(() => {
    result = run_command("ladder buttons 100,200,300")
    expect result.exit_code == 0 and result == run_command("ladder buttons 100200300")
  })
}

test "a ladder with no collapse says so" with scenarios {
  with_tool(() => {
    expect run_command("ladder buttons 100").stdout
      .ends_with("Opening another carton doesn't collapse the margin at any of them.\n")
  })
}

test "the all-clear says how far the prices were tried" with scenarios {
  all_clear = """
    Each was tried up to the next rung, and the top one up to twice its cartons.
    Opening another carton doesn't collapse the margin at any of them.

    """
  with_tool(() => {
    expect run_command("ladder buttons 10000 20001").stdout.ends_with(all_clear)
    expect not run_command("ladder buttons 20000 20002").stdout.contains("doesn't collapse")
  })
}

test "a collapse right at the next rung gets no all-clear" with scenarios {
  expected = """
    18L resin shirt button, in USD a piece
    The minimum margin is 15.00% at the worst rate, 6.9 CNY to the USD.

    Quantity  Cartons  Charged kg  Freight CNY  Cost CNY   Price   Total  Margin  At 7.3
      20,000        1        11.5       483.00  1,139.50  0.0101  202.00  15.24%  19.72%
      20,001        2        22.5       945.00  1,608.03  0.0143  286.01  15.51%  19.98%

    Each price is for its exact quantity.
    If the buyer keeps a price and orders more, the margin collapses as another carton opens:

     Price  Quoted for  First at   Margin  Worst at   Margin   Needs  Collapses
    0.0101      20,000    20,001  -18.37%    20,001  -18.37%  0.0143          1

    """
  with_tool(() => {
    expect run_command("ladder buttons 20000 20001") == CommandResult { stdout: expected }
  })
}

test "a collapse at the next rung is counted with those before it" with scenarios {
  expected = """
    #3 nylon zipper, 18 cm, in EUR a piece
    The minimum margin is 12.00% at the worst rate, 7.55 CNY to the EUR.

    Quantity  Cartons  Charged kg  Freight CNY  Cost CNY  Price  Total  Margin  At 8.1
       5,000        1          21       720.00  2,108.00  0.068    340  12.88%  18.45%
      20,000        4          83     1,826.00  6,028.00  0.049    980  13.52%  19.06%
      25,001        6         125     2,750.00  7,898.19  0.051  1,275  12.95%  18.52%

    Each price is for its exact quantity.
    If the buyer keeps a price and orders more, the margin collapses as another carton opens:

    Price  Quoted for  First at   Margin  Worst at   Margin  Needs  Collapses
    0.068       5,000     5,001  -11.99%     5,001  -11.99%  0.088          2
    0.049      20,000    20,001    7.17%    20,001    7.17%  0.052          2

    """
  with_tool(() => {
    expect run_command("ladder zippers 5000 20000 25001") == CommandResult { stdout: expected }
  })
}

test "the price under Needs holds at a collapse whose margin only looks the same" with scenarios {
  // 1,280,001 and 1,300,001 pieces both show 14.50%, but only the first can take 0.007001.
  with_tool(() => {
    write_file("fine", buttons_with("price-decimals = 6"))
    expect run_command("offer fine 1300001 0.007001").exit_code == 1
    expect run_command("ladder fine 1280000").stdout
      .ends_with("1,280,001  14.50%  0.007002         64\n")
  })
}

test "a ladder is refused for a quantity of over a million cartons" with scenarios {
  quantity = each("20,000,000,001", "100,200,300,400,500", "9,223,372,036,854,775,807")
  with_tool(() => {
    expect run_command("ladder buttons {quantity}") == refusals.too_many_cartons(quantity)
  })
}

test "the refusal names the largest quantity, wherever it's typed" with scenarios {
  with_tool(() => {
    expect run_command("ladder buttons 30000000000 50000000000 40000000000 10")
      == refusals.too_many_cartons("50,000,000,000")
  })
}

test "the limit is on the sheet's ladder only when that's priced, and never on an offer"
    with scenarios {
  at_the_limit = """
    18L resin shirt button, in USD a piece
    The minimum margin is 15.00% at the worst rate, 6.9 CNY to the USD.

          Quantity    Cartons  Charged kg     Freight CNY        Cost CNY   Price           Total  Margin  At 7.3
    20,000,000,000  1,000,000  11,200,000  308,000,000.00  784,500,180.00  0.0070  140,000,000.00  15.78%  20.23%

    Each price is for its exact quantity.
    Each was tried up to the next rung, and the top one up to twice its cartons.
    Opening another carton doesn't collapse the margin at any of them.

    """
  accepted = """
    18L resin shirt button, in USD a piece
    The minimum margin is 15.00% at the worst rate, 6.9 CNY to the USD.

    ACCEPT 20,000,000,001 at 0.0070. The lowest price for that quantity is 0.0070.

          Quantity    Cartons    Charged kg     Freight CNY        Cost CNY   Price           Total  Margin  At 7.3
    20,000,000,001  1,000,001  11,200,011.5  308,000,316.25  784,500,502.78  0.0070  140,000,000.01  15.78%  20.23%

    """
  with_tool(() => {
    write_file("long", buttons_with("ladder = 20,000,000,001 20,000"))
    expect run_command("ladder long") == refusals.too_many_cartons("20,000,000,001")
    expect run_command("ladder long 20,000,000,000") == CommandResult { stdout: at_the_limit }
    expect run_command("offer long 20,000,000,001 0.0070") == CommandResult { stdout: accepted }
  })
}
