// Runs `quote-guard offer`.
import server/scenarios { CommandResult, run_command, write_file }
import ../main { with_tool }
import ../samples { buttons, buttons_in_dong, buttons_with, with_lines }
import ./refusals { refusal }

test "an offer that earns the margin is accepted" with scenarios {
  expected = """
    18L resin shirt button, in USD a piece
    The minimum margin is 15.00% at the worst rate, 6.9 CNY to the USD.

    ACCEPT 20,000 at 0.0110. The lowest price for that quantity is 0.0101.

    Quantity  Cartons  Charged kg  Freight CNY  Cost CNY   Price   Total  Margin  At 7.3
      20,000        1        11.5       483.00  1,139.50  0.0110  220.00  21.93%  26.04%

    """
  with_tool(() => {
    expect run_command("offer buttons 20000 0.011") == CommandResult { stdout: expected }
  })
}

test "an offer that doesn't is refused, and exits with 1" with scenarios {
  with_tool(() => {
    result = run_command("offer buttons 20001 0.011")
    expect result.exit_code == 1
    expect result.stdout.contains(
      "REFUSE 20,001 at 0.0110. The lowest price for that quantity is 0.0143."
    )
    expect run_command("offer buttons 1 0.0001").stdout.contains("0.0001   0.00     n/a     n/a")
  })
}

test "an offer whose total rounds to 0 is refused, and has no margin" with scenarios {
  expected = """
    #3 nylon zipper, 18 cm, in EUR a piece
    The minimum margin is 12.00% at the worst rate, 7.55 CNY to the EUR.

    REFUSE 19 at 0.050. The lowest price for that quantity is 9.948.

    Quantity  Cartons  Charged kg  Freight CNY  Cost CNY  Price  Total  Margin  At 8.1
          19        1          21       720.00  1,181.54  0.050      0     n/a     n/a

    No round quantity from 2 to 190 makes that price acceptable.

    """
  with_tool(() => {
    expect run_command("offer zippers 19 .05") == CommandResult { exit_code: 1, stdout: expected }
  })
}

test "a refused offer comes with nearby quantities, or says that there are none" with scenarios {
  suggestions = """
    That price is acceptable at these nearby quantities:

    Quantity  Cartons  Charged kg  Freight CNY  Cost CNY   Price   Total  Margin  At 7.3
      20,000        1        11.5       483.00  1,139.50  0.0102  204.00  16.04%  20.48%
      33,300        2        22.5       945.00  1,920.55  0.0102  339.66  15.05%  19.54%
      40,000        2        22.5       945.00  2,078.00  0.0102  408.00  23.18%  27.23%

    """
  with_tool(() => {
    expect run_command("offer buttons 25000 0.0102").stdout.ends_with(suggestions)
    expect run_command("offer buttons 25000 0.005").stdout
      .ends_with("No round quantity from 2,500 to 250,000 makes that price acceptable.\n")
  })
}

test "a shipment isn't declared heavier to reach a cheaper band" with scenarios {
  expected = """
    #3 nylon zipper, 18 cm, in EUR a piece
    The minimum margin is 12.00% at the worst rate, 7.55 CNY to the EUR.

    REFUSE 15,000 at 0.053. The lowest price for that quantity is 0.056.

    Quantity  Cartons  Charged kg  Freight CNY  Cost CNY  Price  Total  Margin  At 8.1
      15,000        3          63     1,980.00  5,244.00  0.053    795   7.63%  13.56%

    That price is acceptable at these nearby quantities:

    Quantity  Cartons  Charged kg  Freight CNY  Cost CNY  Price  Total  Margin  At 8.1
      15,900        4          83     1,826.00  5,265.40  0.053    842  12.17%  17.79%
      20,000        4          83     1,826.00  6,028.00  0.053  1,060  19.67%  24.79%

    """
  with_tool(() => {
    expect run_command("offer zippers 15000 0.053")
      == CommandResult { exit_code: 1, stdout: expected }
  })
}

test "an offer may end in extra zeros, and its total is rounded the agreed way" with scenarios {
  expected = """
    18L resin shirt button, in USD a piece
    The minimum margin is 15.00% at the worst rate, 6.9 CNY to the USD.

    ACCEPT 19,950 at 0.0103. The lowest price for that quantity is 0.0101.

    Quantity  Cartons  Charged kg  Freight CNY  Cost CNY   Price   Total  Margin  At 7.3
      19,950        1        11.5       483.00  1,138.33  0.0103  205.48  16.71%  21.11%

    """
  changes = ["exchange-rates = 7.30 6.90", "total-rounding = half-even"]
  with_tool(() => {
    write_file("even", with_lines(buttons(), changes))
    expect run_command("offer even 19,950 0.010300") == CommandResult { stdout: expected }
  })
}

test "a price that can't be printed isn't judged" with scenarios {
  price = each("0.01105", "0.01015", "0", "-1", "cheap", "1e-2", "1E-2", "+0.01")
  with_tool(() => {
    expect run_command("offer buttons 20000 {price}")
      == refusal("the price must be a number above 0 with up to 4 decimals, not \"{price}\"")
  })
}

test "a price can be typed with its commas, as it's printed" with scenarios {
  expected = """
    18L resin shirt button, in VND a piece
    The minimum margin is 15.00% at the worst rate, 0.00028 CNY to the VND.

    ACCEPT 1,000 at 3,019. The lowest price for that quantity is 3,019.

    Quantity  Cartons  Charged kg  Freight CNY  Cost CNY  Price      Total  Margin  At 0.0003
       1,000        1        11.5       483.00    693.00  3,019  3,019,000  15.01%     20.48%

    """
  with_tool(() => {
    write_file("dong", with_lines(buttons_in_dong(), ["total-decimals = 0"]))
    expect run_command("offer dong 1000 3,019") == CommandResult { stdout: expected }

    write_file("cents", with_lines(buttons_in_dong(), ["price-decimals = 2"]))
    refused = run_command("offer cents 1000 3,018.25")
    expect refused.exit_code == 1 and refused == run_command("offer cents 1000 3018.25")
  })
}

test "any other comma in a price is bad input" with scenarios {
  (places, form, prices) = each(
    (0, "0 decimals, as in 1,234", "3,019. 3,019.0 30,19 03,019 0,053 ,019 3019, 1234,567 0,000"),
    (2, "2 decimals, as in 1,234.00", "3,018 3,018.2 3,018.250 3,018.251 3.018,25 3018,25"),
    (3, "3 decimals, as in 1,234.000", "0,053 1,250 1,250.00 0.05,3 , a,b -1,250.000"),
    (4, "4 decimals, as in 1,234.0000", "0,011 1,000"),
  )
  with_tool(() => {
    write_file("sheet", buttons_with("price-decimals = {places}"))
    for price in prices.words() {
      expect run_command("offer sheet 15000 {price}") == refusal(
        "a comma can't stand for the point. Write the price without commas, or exactly as it's "
          + "printed, with {form}, not \"{price}\""
      )
    }
  })
}
