// These tests run the real main on a simulated machine.
import server/scenarios { CommandResult, run_command, start_command, write_file }
import ./commands/refusals { refusal }
import ./samples { buttons, buttons_in_dong, buttons_with, with_lines, without_setting, zippers }

fn with_tool(scene: fn()) {
  scenarios.run(
    main,
    autostart: false,
    files: [("buttons", buttons()), ("zippers", zippers())],
    scene,
  )
}

test "the sheet's ladder" with scenarios {
  expected = """
    18L resin shirt button, in USD a piece
    The minimum margin is 15.00% at the worst rate, 6.9 CNY to the USD.

     Quantity  Cartons  Charged kg  Freight CNY   Cost CNY   Price     Total  Margin  At 7.3
       10,000        1        11.5       483.00     904.50  0.0160    160.00  15.07%  19.55%
       20,000        1        11.5       483.00   1,139.50  0.0101    202.00  15.24%  19.72%
       50,000        3          34     1,428.00   2,802.50  0.0100    500.00  15.76%  20.21%
       80,000        4          45     1,485.00   3,571.00  0.0079    632.00  15.11%  19.59%
      200,000       10         112     3,080.00   8,025.00  0.0071  1,420.00  15.09%  19.58%
    1,000,000       50         560    15,400.00  39,405.00  0.0070  7,000.00  15.41%  19.88%

    Each price is for its exact quantity.
    If the buyer keeps a price and orders more, the margin collapses as another carton opens:

     Price  Quoted for   First at   Margin   Worst at   Margin   Needs  Collapses
    0.0101      20,000     20,001  -18.37%     20,001  -18.37%  0.0143          2
    0.0079      80,000     80,001    6.63%     80,001    6.63%  0.0088          4
    0.0071     200,000    200,001   11.80%    200,001   11.80%  0.0074         17
    0.0070   1,000,000  1,000,001   14.74%  1,000,001   14.74%  0.0071         16

    """
  with_tool(() => {
    expect run_command("ladder buttons") == CommandResult { stdout: expected }
  })
}

test "quantities on the command line replace the sheet's, sorted and without repeats"
    with scenarios {
  with_tool(() => {
    write_file("short", buttons_with("ladder = 5 7000"))
    expect run_command("ladder buttons 7,000 5 7000") == run_command("ladder short")
    expect run_command("ladder short").exit_code == 0
  })
}

test "a ladder with no collapse says so" with scenarios {
  with_tool(() => {
    expect run_command("ladder buttons 100").stdout
      .ends_with("Opening another carton doesn't collapse the margin at any of them.\n")
  })
}

test "the all-clear says how far the prices were tried" with scenarios {
  all_clear = """
    Each was tried up to the next rung, and the top one up to twice its cartons.
    Opening another carton doesn't collapse the margin at any of them.

    """
  with_tool(() => {
    expect run_command("ladder buttons 10000 20001").stdout.ends_with(all_clear)
    expect not run_command("ladder buttons 20000 20002").stdout.contains("doesn't collapse")
  })
}

test "a collapse right at the next rung gets no all-clear" with scenarios {
  expected = """
    18L resin shirt button, in USD a piece
    The minimum margin is 15.00% at the worst rate, 6.9 CNY to the USD.

    Quantity  Cartons  Charged kg  Freight CNY  Cost CNY   Price   Total  Margin  At 7.3
      20,000        1        11.5       483.00  1,139.50  0.0101  202.00  15.24%  19.72%
      20,001        2        22.5       945.00  1,608.03  0.0143  286.01  15.51%  19.98%

    Each price is for its exact quantity.
    If the buyer keeps a price and orders more, the margin collapses as another carton opens:

     Price  Quoted for  First at   Margin  Worst at   Margin   Needs  Collapses
    0.0101      20,000    20,001  -18.37%    20,001  -18.37%  0.0143          1

    """
  with_tool(() => {
    expect run_command("ladder buttons 20000 20001") == CommandResult { stdout: expected }
  })
}

test "a collapse at the next rung is counted with those before it" with scenarios {
  expected = """
    #3 nylon zipper, 18 cm, in EUR a piece
    The minimum margin is 12.00% at the worst rate, 7.55 CNY to the EUR.

    Quantity  Cartons  Charged kg  Freight CNY  Cost CNY  Price  Total  Margin  At 8.1
       5,000        1          21       720.00  2,108.00  0.068    340  12.88%  18.45%
      20,000        4          83     1,826.00  6,028.00  0.049    980  13.52%  19.06%
      25,001        6         125     2,750.00  7,898.19  0.051  1,275  12.95%  18.52%

    Each price is for its exact quantity.
    If the buyer keeps a price and orders more, the margin collapses as another carton opens:

    Price  Quoted for  First at   Margin  Worst at   Margin  Needs  Collapses
    0.068       5,000     5,001  -11.99%     5,001  -11.99%  0.088          2
    0.049      20,000    20,001    7.17%    20,001    7.17%  0.052          2

    """
  with_tool(() => {
    expect run_command("ladder zippers 5000 20000 25001") == CommandResult { stdout: expected }
  })
}

test "the price under Needs holds at a collapse whose margin only looks the same" with scenarios {
  // 1,280,001 and 1,300,001 pieces both show 14.50%, but only the first can take 0.007001.
  with_tool(() => {
    write_file("fine", buttons_with("price-decimals = 6"))
    expect run_command("offer fine 1300001 0.007001").exit_code == 1
    expect run_command("ladder fine 1280000").stdout
      .ends_with("1,280,001  14.50%  0.007002         64\n")
  })
}

test "a ladder by sea, with a minimum charge, a fixed rate and totals rounded up" with scenarios {
  expected = """
    #3 nylon zipper, 18 cm, in EUR a piece
    The minimum margin is 12.00% at the worst rate, 7.8 CNY to the EUR.

    Quantity  Cartons  Charged kg  Freight CNY   Cost CNY   Price  Total  Margin  At 7.8
       5,000        1         200       710.00   2,098.00  0.0649    325  12.23%  12.23%
      50,000       10       1,100       755.00  10,585.00  0.0328  1,640  12.25%  12.25%
     250,000       50       5,200     1,976.00  49,326.00  0.0305  7,625  12.06%  12.06%

    Each price is for its exact quantity.
    If the buyer keeps a price and orders more, the margin collapses as another carton opens:

     Price  Quoted for  First at  Margin  Worst at  Margin   Needs  Collapses
    0.0649       5,000     5,001  11.91%     5,001  11.91%  0.0650          1
    0.0328      50,000    50,001  11.88%    50,001  11.88%  0.0329          1
    0.0305     250,000   250,001  11.99%   250,001  11.99%  0.0306          1

    """
  changes = [
    "cm3-per-kg = 1000",
    "weight-step-kg = 100",
    "freight-minimum = 710",
    "exchange-rates = 7.8",
    "price-decimals = 4",
    "total-rounding = up",
    "ladder = 250,000 5,000 50,000 5000",
  ]
  bands = "freight-band = 3000 0.38\nfreight-band = 0 0.45 flat 260\n"
  with_tool(() => {
    write_file("sea", without_setting(with_lines(zippers(), changes), "freight-band") + bands)
    expect run_command("ladder sea") == CommandResult { stdout: expected }
  })
}

test "an offer that earns the margin is accepted" with scenarios {
  expected = """
    18L resin shirt button, in USD a piece
    The minimum margin is 15.00% at the worst rate, 6.9 CNY to the USD.

    ACCEPT 20,000 at 0.0110. The lowest price for that quantity is 0.0101.

    Quantity  Cartons  Charged kg  Freight CNY  Cost CNY   Price   Total  Margin  At 7.3
      20,000        1        11.5       483.00  1,139.50  0.0110  220.00  21.93%  26.04%

    """
  with_tool(() => {
    expect run_command("offer buttons 20000 0.011") == CommandResult { stdout: expected }
  })
}

test "an offer may end in extra zeros, and its total is rounded the agreed way" with scenarios {
  expected = """
    18L resin shirt button, in USD a piece
    The minimum margin is 15.00% at the worst rate, 6.9 CNY to the USD.

    ACCEPT 19,950 at 0.0103. The lowest price for that quantity is 0.0101.

    Quantity  Cartons  Charged kg  Freight CNY  Cost CNY   Price   Total  Margin  At 7.3
      19,950        1        11.5       483.00  1,138.33  0.0103  205.48  16.71%  21.11%

    """
  changes = ["exchange-rates = 7.30 6.90", "total-rounding = half-even"]
  with_tool(() => {
    write_file("even", with_lines(buttons(), changes))
    expect run_command("offer even 19,950 0.010300") == CommandResult { stdout: expected }
  })
}

test "an offer that doesn't is refused, and exits with 1" with scenarios {
  with_tool(() => {
    result = run_command("offer buttons 20001 0.011")
    expect result.exit_code == 1
    expect result.stdout.contains(
      "REFUSE 20,001 at 0.0110. The lowest price for that quantity is 0.0143."
    )
    expect run_command("offer buttons 1 0.0001").stdout.contains("0.0001   0.00     n/a     n/a")
  })
}

test "a refused offer comes with nearby quantities, or says that there are none" with scenarios {
  suggestions = """
    That price is acceptable at these nearby quantities:

    Quantity  Cartons  Charged kg  Freight CNY  Cost CNY   Price   Total  Margin  At 7.3
      20,000        1        11.5       483.00  1,139.50  0.0102  204.00  16.04%  20.48%
      33,300        2        22.5       945.00  1,920.55  0.0102  339.66  15.05%  19.54%
      40,000        2        22.5       945.00  2,078.00  0.0102  408.00  23.18%  27.23%

    """
  with_tool(() => {
    expect run_command("offer buttons 25000 0.0102").stdout.ends_with(suggestions)
    expect run_command("offer buttons 25000 0.005").stdout
      .ends_with("No round quantity from 2,500 to 250,000 makes that price acceptable.\n")
  })
}

test "a shipment isn't declared heavier to reach a cheaper band" with scenarios {
  expected = """
    #3 nylon zipper, 18 cm, in EUR a piece
    The minimum margin is 12.00% at the worst rate, 7.55 CNY to the EUR.

    REFUSE 15,000 at 0.053. The lowest price for that quantity is 0.056.

    Quantity  Cartons  Charged kg  Freight CNY  Cost CNY  Price  Total  Margin  At 8.1
      15,000        3          63     1,980.00  5,244.00  0.053    795   7.63%  13.56%

    That price is acceptable at these nearby quantities:

    Quantity  Cartons  Charged kg  Freight CNY  Cost CNY  Price  Total  Margin  At 8.1
      15,900        4          83     1,826.00  5,265.40  0.053    842  12.17%  17.79%
      20,000        4          83     1,826.00  6,028.00  0.053  1,060  19.67%  24.79%

    """
  with_tool(() => {
    expect run_command("offer zippers 15000 0.053")
      == CommandResult { exit_code: 1, stdout: expected }
  })
}

test "an offer whose total rounds to 0 is refused, and has no margin" with scenarios {
  expected = """
    #3 nylon zipper, 18 cm, in EUR a piece
    The minimum margin is 12.00% at the worst rate, 7.55 CNY to the EUR.

    REFUSE 19 at 0.050. The lowest price for that quantity is 9.948.

    Quantity  Cartons  Charged kg  Freight CNY  Cost CNY  Price  Total  Margin  At 8.1
          19        1          21       720.00  1,181.54  0.050      0     n/a     n/a

    No round quantity from 2 to 190 makes that price acceptable.

    """
  with_tool(() => {
    expect run_command("offer zippers 19 .05") == CommandResult { exit_code: 1, stdout: expected }
  })
}

test "a price that can't be printed isn't judged" with scenarios {
  price = each("0.01105", "0.01015", "0", "-1", "cheap", "1e-2", "1E-2", "+0.01")
  with_tool(() => {
    expect run_command("offer buttons 20000 {price}")
      == refusal("the price must be a number above 0 with up to 4 decimals, not \"{price}\"")
  })
}

test "a sheet's names can't send commands to the terminal" with scenarios {
  command = each("ladder odd", "list odd 100")
  names = ["item = 18L \u{1b}[2J shirt button", "currency = \u{1b}[2J"]
  with_tool(() => {
    write_file("odd", with_lines(buttons(), names))
    result = run_command(command)
    expect result.exit_code == 0 and not result.stdout.contains("\u{1b}")
  })
}

test "bad input prints no prices, and exits with 2" with scenarios {
  with_tool(() => {
    write_file("typo", buttons_with("commission = 3"))
    expect run_command("ladder typo")
      == refusal("typo:21: commission must be from 0% to 99.99%, with its % sign")
    write_file("empty", "")
    expect run_command("ladder empty")
      == refusal("empty: item is missing: give the name of the goods")
    expect run_command("ladder x") == refusal(`"x": no such file or folder`)
    expect run_command("ladder buttons 10 0") == refusals.bad_quantity("0")
    write_file("huge", buttons_with("carton-pieces = 9223372036854775807"))
    expect run_command("ladder huge 10 9223372036854775807") == refusals.too_large()
  })
}

test "a flat charge is paid in its own band, and no other" with scenarios {
  expected = """
    #3 nylon zipper, 18 cm, in EUR a piece
    The minimum margin is 12.00% at the worst rate, 7.55 CNY to the EUR.

    Quantity  Cartons  Charged kg  Freight CNY  Cost CNY  Price  Total  Margin  At 8.1
       5,000        1          21       720.00  2,108.00  0.068    340  12.88%  18.45%
      20,000        4          83     1,826.00  6,028.00  0.049    980  13.52%  19.06%

    Each price is for its exact quantity.
    If the buyer keeps a price and orders more, the margin collapses as another carton opens:

    Price  Quoted for  First at   Margin  Worst at   Margin  Needs  Collapses
    0.068       5,000     5,001  -11.99%     5,001  -11.99%  0.088          2
    0.049      20,000    20,001    7.17%    20,001    7.17%  0.052          3

    """
  with_tool(() => {
    expect run_command("ladder zippers 5000 20000") == CommandResult { stdout: expected }
  })
}

test "a band in neither form is bad input for every command" with scenarios {
  band = each("1 000 27.5", "10 30 90", "10 30 flat", "10 30 flat 90 5")
  command = each("ladder slip 20000", "offer slip 20000 0.0087", "list slip")
  with_tool(() => {
    write_file("slip", buttons() + "freight-band = {band}\n")
    expect run_command(command) == refusals.bad_band("slip:32")
  })
}

test "a rate above 50 is bad input for every command" with scenarios {
  rates = each("690 730", "690", "50.00000001 6.90", "6.90 50.00000001", "690000000000000")
  command = each("ladder bank", "offer bank 20000 0.0101", "list bank 20000")
  with_tool(() => {
    write_file("bank", buttons_with("exchange-rates = {rates}"))
    expect run_command(command) == refusals.bad_rates("bank:25")
  })
}

test "a note after a name is bad input for every command" with scenarios {
  (line, setting, name) = each((1, "item", "shirt button"), (2, "currency", "USD"))
  command = each("list noted 20000", "ladder noted", "offer noted 20000 0.0101")
  with_tool(() => {
    write_file("noted", buttons_with("{setting} = {name}  # costs us 0.0235"))
    expect run_command(command) == refusals.note_in_name("noted:{line}", setting)
  })
}

test "a name whose every # touches a digit is printed whole" with scenarios {
  expected = """
    5# nylon zipper, color #580, in EUR a piece
    Packed 5,000 to a carton. Prices include freight.

      From      To  Any quantity  Whole cartons
     5,000  19,999         0.088          0.068
    20,000  40,000         0.052          0.049

    Totals are rounded down to 0 decimals. For other quantities, please ask.

    """
  changes = ["item = 5# nylon zipper, color #580", "exchange-rates = 7.55 50"]
  with_tool(() => {
    write_file("sized", with_lines(zippers(), changes))
    expect run_command("list sized 5000 20000") == CommandResult { stdout: expected }
  })
}

test "a ladder is refused for a quantity of over a million cartons" with scenarios {
  quantity = each("20,000,000,001", "100,200,300,400,500", "9,223,372,036,854,775,807")
  with_tool(() => {
    expect run_command("ladder buttons {quantity}") == refusals.too_many_cartons(quantity)
  })
}

test "the refusal names the largest quantity, wherever it's typed" with scenarios {
  with_tool(() => {
    expect run_command("ladder buttons 30000000000 50000000000 40000000000 10")
      == refusals.too_many_cartons("50,000,000,000")
  })
}

test "commas between thousands still make one quantity" with scenarios {
  with_tool(() => {
    result = run_command("ladder buttons 100,200,300")
    expect result.exit_code == 0 and result == run_command("ladder buttons 100200300")
  })
}

test "the limit is on the sheet's ladder only when that's priced, and never on an offer"
    with scenarios {
  at_the_limit = """
    18L resin shirt button, in USD a piece
    The minimum margin is 15.00% at the worst rate, 6.9 CNY to the USD.

          Quantity    Cartons  Charged kg     Freight CNY        Cost CNY   Price           Total  Margin  At 7.3
    20,000,000,000  1,000,000  11,200,000  308,000,000.00  784,500,180.00  0.0070  140,000,000.00  15.78%  20.23%

    Each price is for its exact quantity.
    Each was tried up to the next rung, and the top one up to twice its cartons.
    Opening another carton doesn't collapse the margin at any of them.

    """
  accepted = """
    18L resin shirt button, in USD a piece
    The minimum margin is 15.00% at the worst rate, 6.9 CNY to the USD.

    ACCEPT 20,000,000,001 at 0.0070. The lowest price for that quantity is 0.0070.

          Quantity    Cartons    Charged kg     Freight CNY        Cost CNY   Price           Total  Margin  At 7.3
    20,000,000,001  1,000,001  11,200,011.5  308,000,316.25  784,500,502.78  0.0070  140,000,000.01  15.78%  20.23%

    """
  with_tool(() => {
    write_file("long", buttons_with("ladder = 20,000,000,001 20,000"))
    expect run_command("ladder long") == refusals.too_many_cartons("20,000,000,001")
    expect run_command("ladder long 20,000,000,000") == CommandResult { stdout: at_the_limit }
    expect run_command("offer long 20,000,000,001 0.0070") == CommandResult { stdout: accepted }
  })
}

test "a price list" with scenarios {
  expected = """
    18L resin shirt button, in USD a piece
    Packed 20,000 to a carton. Prices include freight.

      From       To  Any quantity  Whole cartons
    10,000   19,999        0.0160              -
    20,000   49,999        0.0143         0.0101
    50,000  120,000        0.0100         0.0090

    Totals are rounded half-up to 2 decimals. For other quantities, please ask.

    """
  with_tool(() => {
    expect run_command("list buttons 10000 20000 50000") == CommandResult { stdout: expected }
  })
}

test "a list of the sheet's own quantities" with scenarios {
  expected = """
    18L resin shirt button, in USD a piece
    Packed 20,000 to a carton. Prices include freight.

         From         To  Any quantity  Whole cartons
       10,000     19,999        0.0160              -
       20,000     49,999        0.0143         0.0101
       50,000     79,999        0.0100         0.0090
       80,000    199,999        0.0088         0.0079
      200,000    999,999        0.0074         0.0071
    1,000,000  2,000,000        0.0071         0.0070

    Totals are rounded half-up to 2 decimals. For other quantities, please ask.

    """
  with_tool(() => {
    expect run_command("list buttons") == CommandResult { stdout: expected }
  })
}

test "a list's quantities are sorted, and every piece counts" with scenarios {
  expected = """
    #3 nylon zipper, 18 cm, in EUR a piece
    Packed 5,000 to a carton. Prices include freight.

      From      To  Any quantity  Whole cartons
     2,000   5,999         0.124          0.068
     6,000  19,999         0.079          0.059
    20,000  40,000         0.052          0.049

    Totals are rounded down to 0 decimals. For other quantities, please ask.

    """
  with_tool(() => {
    expect run_command("offer zippers 6000 0.078").exit_code == 0
    expect run_command("offer zippers 6012 0.078").exit_code == 1
    expect run_command("list zippers 6000 20,000 6,000 2000") == CommandResult { stdout: expected }
  })
}

test "a list joins rows that have the same prices" with scenarios {
  expected = """
    18L resin shirt button, in USD a piece
    Packed 20,000 to a carton. Prices include freight.

      From       To  Any quantity  Whole cartons
    20,000   49,999        0.0143         0.0103
    50,000  400,000        0.0108         0.0103

    Totals are rounded half-up to 2 decimals. For other quantities, please ask.

    """
  with_tool(() => {
    write_file("dearer", buttons() + "freight-band = 150 60\n")
    expect run_command("list dearer 20000 50000 80000 200000") == CommandResult { stdout: expected }
  })
}

test "a list with whole prices, a row of one quantity and totals to 1 decimal" with scenarios {
  expected = """
    18L resin shirt button, in VND a piece
    Packed 20,000 to a carton. Prices include freight.

      From      To  Any quantity  Whole cartons
     1,000  19,999         3,019              -
    20,000  20,000           351            249
    20,001  80,000           351            227

    Totals are rounded half-even to 1 decimal. For other quantities, please ask.

    """
  with_tool(() => {
    write_file("dong", buttons_in_dong())
    expect run_command("list dong 1000 20000 20001") == CommandResult { stdout: expected }
    expect run_command("list dong 1000 20000 20001 --margin 15%")
      == CommandResult { stdout: expected }
  })
}

test "a list isn't printed if an offer at one of its prices would be too large" with scenarios {
  with_tool(() => {
    write_file("dong", buttons_in_dong())
    expect run_command("list dong 1").stdout.contains("2,916,044")
    expect run_command("offer dong 4,000,000 2916044") == refusals.too_large()
    expect run_command("list dong 1 2,000,000") == refusals.too_large()
  })
}

test "a price can be typed with its commas, as it's printed" with scenarios {
  expected = """
    18L resin shirt button, in VND a piece
    The minimum margin is 15.00% at the worst rate, 0.00028 CNY to the VND.

    ACCEPT 1,000 at 3,019. The lowest price for that quantity is 3,019.

    Quantity  Cartons  Charged kg  Freight CNY  Cost CNY  Price      Total  Margin  At 0.0003
       1,000        1        11.5       483.00    693.00  3,019  3,019,000  15.01%     20.48%

    """
  with_tool(() => {
    write_file("dong", with_lines(buttons_in_dong(), ["total-decimals = 0"]))
    expect run_command("offer dong 1000 3,019") == CommandResult { stdout: expected }

    write_file("cents", with_lines(buttons_in_dong(), ["price-decimals = 2"]))
    refused = run_command("offer cents 1000 3,018.25")
    expect refused.exit_code == 1 and refused == run_command("offer cents 1000 3018.25")
  })
}

test "any other comma in a price is bad input" with scenarios {
  (places, form, prices) = each(
    (0, "0 decimals, as in 1,234", "3,019. 3,019.0 30,19 03,019 0,053 ,019 3019, 1234,567 0,000"),
    (2, "2 decimals, as in 1,234.00", "3,018 3,018.2 3,018.250 3,018.251 3.018,25 3018,25"),
    (3, "3 decimals, as in 1,234.000", "0,053 1,250 1,250.00 0.05,3 , a,b -1,250.000"),
    (4, "4 decimals, as in 1,234.0000", "0,011 1,000"),
  )
  with_tool(() => {
    write_file("sheet", buttons_with("price-decimals = {places}"))
    for price in prices.words() {
      expect run_command("offer sheet 15000 {price}") == refusal(
        "a comma can't stand for the point. Write the price without commas, or exactly as it's "
          + "printed, with {form}, not \"{price}\""
      )
    }
  })
}

test "a list is refused past either limit, or for a bad quantity" with scenarios {
  with_tool(() => {
    expect run_command("list buttons 20000 50,000,001") == refusals.too_long()
    write_file("singles", buttons_with("carton-pieces = 1"))
    expect run_command("list singles 1,000,001") == refusals.too_long()
    expect run_command("list buttons 10 0") == refusals.bad_quantity("0")
  })
}

test "a list's limits are on the sheet's quantities only when those are listed" with scenarios {
  with_tool(() => {
    write_file("long", buttons_with("ladder = 50,000,001 20,000"))
    expect run_command("list long") == refusals.too_long()
    result = run_command("list long 20000")
    expect result.exit_code == 0 and result == run_command("list buttons 20000")
  })
}

test "a list with room to bargain" with scenarios {
  expected = """
    18L resin shirt button, in USD a piece
    Packed 20,000 to a carton. Prices include freight.

      From       To  Any quantity  Whole cartons
    10,000   19,999        0.0183              -
    20,000   49,999        0.0162         0.0115
    50,000  120,000        0.0113         0.0102

    Totals are rounded half-up to 2 decimals. For other quantities, please ask.

    """
  with_tool(() => {
    expect run_command("list buttons 10000 20000 50000 --margin 25%")
      == CommandResult { stdout: expected }
  })
}

test "a list's margin is written as on a sheet" with scenarios {
  margin = each("25", "0.25", "", "%", "-25%", "+25%", "2e1%", "25.001%", "25,5%", "100%")
  with_tool(() => {
    expect run_command("list buttons 20000 --margin={margin}")
      == refusals.bad_share("--margin", margin)
  })
}

test "a list's margin is at least the minimum, and leaves something for the costs" with scenarios {
  with_tool(() => {
    expect run_command("list buttons 20000 --margin 14.99%")
      == refusal("--margin can't be below the sheet's min-margin of 15.00%")
    expect run_command("list buttons 20000 --margin 96.99%").exit_code == 0
    expect run_command("list buttons 20000 --margin 97%")
      == refusal("commission and --margin must add up to less than 100%")
  })
}

test "a list with prices at the fair" with scenarios {
  expected = """
    18L resin shirt button, in USD a piece
    Packed 20,000 to a carton. Prices include freight.

      From       To  Any quantity  At the fair  Whole cartons  At the fair
    10,000   19,999        0.0183       0.0173              -            -
    20,000   49,999        0.0162       0.0153         0.0115       0.0109
    50,000  120,000        0.0113       0.0107         0.0102       0.0096

    Order at the fair for 5% off.
    Totals are rounded half-up to 2 decimals. For other quantities, please ask.

    """
  with_tool(() => {
    expect run_command("list buttons 10000 20000 50000 --margin 25% --discount 5%")
      == CommandResult { stdout: expected }
  })
}

test "a discount is shown without its trailing zeros" with scenarios {
  expected = """
    #3 nylon zipper, 18 cm, in EUR a piece
    Packed 5,000 to a carton. Prices include freight.

       From       To  Any quantity  At the fair  Whole cartons  At the fair
      5,000   11,999         0.112        0.109          0.086        0.083
     12,000   19,999         0.080        0.078          0.072        0.070
     20,000   99,999         0.067        0.065          0.062        0.060
    100,000  200,000         0.056        0.054          0.055        0.053

    Order at the fair for 2.5% off.
    Totals are rounded down to 0 decimals. For other quantities, please ask.

    """
  with_tool(() => {
    expect run_command("list zippers --discount 2.50% --margin 30%")
      == CommandResult { stdout: expected }
  })
}

test "a discount on whole prices" with scenarios {
  expected = """
    18L resin shirt button, in VND a piece
    Packed 20,000 to a carton. Prices include freight.

      From      To  Any quantity  At the fair  Whole cartons  At the fair
     1,000  19,999         4,343        3,908              -            -
    20,000  20,000           504          453            357          321
    20,001  80,000           504          453            326          293

    Order at the fair for 10% off.
    Totals are rounded half-even to 1 decimal. For other quantities, please ask.

    """
  with_tool(() => {
    write_file("dong", buttons_in_dong())
    expect run_command("list dong 1000 20000 20001 --margin 40% --discount 10%")
      == CommandResult { stdout: expected }
  })
}

test "rows aren't joined for having the same prices at the fair" with scenarios {
  expected = """
    18L resin shirt button, in USD a piece
    Packed 20,000 to a carton. Prices include freight.

         From          To  Any quantity  At the fair  Whole cartons  At the fair
      200,000     999,999        0.0091       0.0087         0.0087       0.0083
    1,000,000   4,999,999        0.0086       0.0082         0.0086       0.0082
    5,000,000  10,000,000        0.0086       0.0082         0.0085       0.0082

    Order at the fair for 3.5% off.
    Totals are rounded half-up to 2 decimals. For other quantities, please ask.

    """
  with_tool(() => {
    expect run_command(
      "list buttons 200,000 1,000,000 2,000,000 5,000,000 --margin 30% --discount 3.5%"
    ) == CommandResult { stdout: expected }
  })
}

test "a discount of 0% still has its columns and its line" with scenarios {
  expected = """
    18L resin shirt button, in USD a piece
    Packed 20,000 to a carton. Prices include freight.

      From       To  Any quantity  At the fair  Whole cartons  At the fair
    20,000   79,999        0.0152       0.0152         0.0108       0.0108
    80,000  160,000        0.0093       0.0093         0.0085       0.0085

    Order at the fair for 0% off.
    Totals are rounded half-up to 2 decimals. For other quantities, please ask.

    """
  with_tool(() => {
    expect run_command("list buttons 20000 80000 --margin 20% --discount 0%")
      == CommandResult { stdout: expected }
  })
}

test "a discount is written as a margin is" with scenarios {
  discount = each("5", "2.125%", "0.05", "", "%", "-5%", "+5%", "1e1%", "2,5%", "100%")
  with_tool(() => {
    expect run_command("list buttons 20000 --margin 25% --discount={discount}")
      == refusals.bad_share("--discount", discount)
  })
}

test "a list isn't printed if we'd refuse an order at one of its prices at the fair"
    with scenarios {
  with_tool(() => {
    expect run_command("offer buttons 50000 0.0095").exit_code == 1
    expect run_command("list buttons 10000 20000 50000 --discount 5%")
      == refusals.too_deep("50,000", "0.0095", "0.0100")
    expect run_command("list buttons 20000 --margin 25% --discount 99.99%")
      == refusals.too_deep("20,000", "0.0000", "0.0143")
    expect run_command("list buttons 20000 --discount 0%").exit_code == 0
  })
}

test "a price at the fair may be our very lowest" with scenarios {
  expected = """
    18L resin shirt button, in USD a piece
    Packed 20,000 to a carton. Prices include freight.

      From      To  Any quantity  At the fair  Whole cartons  At the fair
    20,000  40,000        0.0162       0.0143         0.0115       0.0101

    Order at the fair for 11.72% off.
    Totals are rounded half-up to 2 decimals. For other quantities, please ask.

    """
  overridden = each("", "--discount 50% ")
  with_tool(() => {
    expect run_command("list buttons 20000 {overridden}--margin 25% --discount 11.72%")
      == CommandResult { stdout: expected }
    expect run_command("list buttons 20000 --margin 25% --discount 11.73%")
      == refusals.too_deep("20,000", "0.0142", "0.0143")
  })
}

test "an option that's typed twice takes its last value" with scenarios {
  with_tool(() => {
    result =
      run_command("list buttons 20000 --margin 20% --discount 50% --margin 25% --discount 5%")
    expect result.exit_code == 0
    expect result == run_command("list buttons 20000 --margin 25% --discount 5%")
  })
}

test "only a list takes a margin or a discount" with scenarios {
  option = each("--margin", "--discount")
  command = each("ladder buttons 20000", "offer buttons 20000 0.011")
  with_tool(() => {
    expect run_command("{command} {option} 25%") == refusal("unknown option {option} (see --help)")
  })
}

test "of several mistakes, the one that's met first is reported" with scenarios {
  (command, start) = each(
    ("ladder missing 0", `"missing": no such file`),
    ("ladder buttons 30,000,000,000 0", "a quantity must be"),
    ("offer missing 0 cheap", `"missing": no such file`),
    ("offer buttons 0 cheap", "a quantity must be"),
    ("offer buttons 9223372036854775807 0.01015", "the price must be"),
    ("list missing 0 --discount 5 --margin 10", `"missing": no such file`),
    ("list buttons 60,000,000 0 --discount 5 --margin 10", "a quantity must be"),
    ("list buttons 60,000,000 --discount 5 --margin 10", "--margin must be"),
    ("list buttons 60,000,000 --discount 5 --margin 10%", "--margin can't be below"),
    ("list buttons 60,000,000 --discount 5 --margin 97%", "commission and --margin"),
    ("list buttons 60,000,000 --discount 5", "--discount must be"),
    ("list buttons 60,000,000 --discount 5%", "this list would end past"),
  )
  with_tool(() => {
    result = run_command(command)
    expect result.exit_code == 2 and result.stdout == ""
    expect result.stderr.starts_with("quote-guard: {start}")
  })
}

test "the program's help, and a command's" with scenarios {
  program = """
    usage: quote-guard COMMAND
    Prices tiny goods so that cartons, freight and rounding don't eat the margin.
      ladder SHEET [QUANTITY...]  price these quantities, or else the sheet's
      offer SHEET QUANTITY PRICE  judge a counteroffer; exits with 1 if refused
      list SHEET [QUANTITY...]    print a price list for a buyer
      -h, --help

    """
  list = """
    usage: quote-guard list [options] SHEET [QUANTITY...]
    print a price list for a buyer
      --margin PERCENT    price for this margin, such as 25%, in place of min-margin
      --discount PERCENT  also show prices at the fair, with this much off, such as 5%
      -h, --help

    """
  with_tool(() => {
    expect run_command("--help") == CommandResult { stdout: program }
    expect run_command("list --help") == CommandResult { stdout: list }
  })
}

test "a reader that goes away ends the tool with 141" with scenarios {
  with_tool(() => {
    process = start_command("ladder buttons")
    process.close_output()
    expect process.wait_for_exit(1m) == 141
  })
}
