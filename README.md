# quote-guard

quote-guard helps a Chinese exporter price tiny goods, such as buttons and zippers, at a trade fair.
When a piece sells for a cent, one more piece can open another carton, whose freight wipes out the
profit. So the program rounds an order up to whole cartons and chargeable weight, and finds the
lowest price that your invoice can print and that keeps your margin at the worst exchange rate. It
also judges counteroffers, and prints price lists for buyers.

## Your first quote

You describe a product in a *cost sheet*, which is a text file with its costs, carton, freight
rates, commission, minimum margin and range of exchange rates. There's one for shirt buttons in
[examples/buttons.quote](examples/buttons.quote).

Build the program with `stet build -o tmp/quote-guard`. Then ask it for a *ladder*, which is a table
of prices for several quantities. Each quantity with its price is a *rung*.

    $ tmp/quote-guard ladder examples/buttons.quote 20000 80000
    18L resin shirt button, in USD a piece
    The minimum margin is 15.00% at the worst rate, 6.9 CNY to the USD.

    Quantity  Cartons  Charged kg  Freight CNY  Cost CNY   Price   Total  Margin  At 7.3
      20,000        1        11.5       483.00  1,139.50  0.0101  202.00  15.24%  19.72%
      80,000        4          45     1,485.00  3,571.00  0.0079  632.00  15.11%  19.59%

    Each price is for its exact quantity.
    If the buyer keeps a price and orders more, the margin collapses as another carton opens:

     Price  Quoted for  First at   Margin  Worst at   Margin   Needs  Collapses
    0.0101      20,000    20,001  -18.37%    20,001  -18.37%  0.0143          2
    0.0079      80,000    80,001    6.63%    80,001    6.63%  0.0088          4

The first table says that you can sell 20,000 buttons at 0.0101 dollars each. `Margin` is what you
earn at the worst exchange rate, and `At 7.3` is what you earn at the best.

The second table warns of *collapses*, which are larger orders that open another carton and miss
your margin at a rung's price. Here, 20,001 buttons at 0.0101 would lose money. Each price is tried
on the first piece of every later carton, up to and including the next rung, or for the top rung up
to twice its cartons. The table gives the first and the worst collapse, the lowest price that earns
the margin on all of them (`Needs`), and how many there are.

Put spaces between the quantities, or leave them out to use the ones in the sheet.

## Judging a counteroffer

Give `offer` the buyer's quantity and price.

    $ tmp/quote-guard offer examples/buttons.quote 25000 0.0102
    18L resin shirt button, in USD a piece
    The minimum margin is 15.00% at the worst rate, 6.9 CNY to the USD.

    REFUSE 25,000 at 0.0102. The lowest price for that quantity is 0.0122.

    Quantity  Cartons  Charged kg  Freight CNY  Cost CNY   Price   Total  Margin  At 7.3
      25,000        2        22.5       945.00  1,725.50  0.0102  255.00  -1.07%   4.30%

    That price is acceptable at these nearby quantities:

    Quantity  Cartons  Charged kg  Freight CNY  Cost CNY   Price   Total  Margin  At 7.3
      20,000        1        11.5       483.00  1,139.50  0.0102  204.00  16.04%  20.48%
      33,300        2        22.5       945.00  1,920.55  0.0102  339.66  15.05%  19.54%
      40,000        2        22.5       945.00  2,078.00  0.0102  408.00  23.18%  27.23%

When it refuses, it suggests the nearest acceptable quantity on each side, as a round number of
pieces and again in whole cartons. It looks from a tenth of the buyer's quantity to ten times it.

## Printing a price list for a buyer

A list shows none of your costs, and its prices hold from a quantity up.

    $ tmp/quote-guard list examples/buttons.quote 10000 20000 50000
    18L resin shirt button, in USD a piece
    Packed 20,000 to a carton. Prices include freight.

      From       To  Any quantity  Whole cartons
    10,000   19,999        0.0160              -
    20,000   49,999        0.0143         0.0101
    50,000  120,000        0.0100         0.0090

    Totals are rounded half-up to 2 decimals. For other quantities, please ask.

Each quantity starts a row, and the list ends at twice the cartons that the largest needs, all full.
`Any quantity` is the lowest price that earns the margin on every number of pieces from the row's
`From` to the end of the whole list, so a buyer who orders more can keep it. `Whole cartons` is the
same, for just the quantities that fill their cartons. Neighboring rows with the same two prices are
joined, and then a row with no whole-carton quantity of its own shows `-`.

To leave room to bargain, price the list for a higher margin with `--margin`. To offer some of that
room to buyers who order at the fair, add `--discount`.

    $ tmp/quote-guard list examples/buttons.quote 10000 20000 50000 --margin 25% --discount 5%
    18L resin shirt button, in USD a piece
    Packed 20,000 to a carton. Prices include freight.

      From       To  Any quantity  At the fair  Whole cartons  At the fair
    10,000   19,999        0.0183       0.0173              -            -
    20,000   49,999        0.0162       0.0153         0.0115       0.0109
    50,000  120,000        0.0113       0.0107         0.0102       0.0096

    Order at the fair for 5% off.
    Totals are rounded half-up to 2 decimals. For other quantities, please ask.

A price under `At the fair` is the one to its left less the discount, rounded down. It still has to
earn the sheet's minimum margin, or the list is refused with the lowest price that would do. So any
discount above 0% needs a `--margin` that leaves room for it.

## Writing a cost sheet

Copy [buttons.quote](examples/buttons.quote) or [zippers.quote](examples/zippers.quote), and save it
as UTF-8. Each line is `name = value`, or a comment that starts with `#`. Every setting is required,
so write 0 for a cost that you don't have. Write figures in plain digits, such as `0.0235`.

| Setting | Meaning |
|-|-|
| `item`, `currency` | The name of the goods, and the buyer's currency |
| `piece-cost`, `carton-cost`, `order-cost` | CNY for each piece, for each carton, and once for the order |
| `carton-pieces`, `carton-kg`, `carton-cm` | A full carton's pieces, gross weight, and three sides |
| `cm3-per-kg` | The volumetric divisor, such as 6000 by air, 5000 by courier or 1000 by sea |
| `weight-step-kg` | The greater of gross and volumetric weight is rounded up to a multiple of this |
| `freight-band` | A band's first kg and its CNY a kg on the whole shipment, as in `71 22`. Any flat charge follows the word `flat`, as in `0 30 flat 90`. Repeat it for each band, with one from 0 |
| `freight-minimum` | The least that a shipment costs, in CNY |
| `commission`, `min-margin` | Shares of the invoice total, such as `3%` |
| `exchange-rates` | The lowest and highest CNY for one unit of the buyer's currency, each up to 50 |
| `price-decimals`, `total-decimals` | How many decimals the invoice prints, from 0 to 6 |
| `total-rounding` | `half-up`, `half-even`, `up` or `down` |
| `ladder` | The quantities to price when you give none on the command line |

The margin is `(revenue - commission - costs) / revenue`, where revenue is the rounded invoice total
in CNY. All arithmetic is exact.

## What to watch for

- **A slip that leaves a well-formed sheet can underprice,** with no warning. The program can't tell
  that a carton's sides are in inches, or that the last band was cut short. It reads
  `freight-band = 1 000` as a rate of 0 from 1 kg.
- **An exchange rate is for one unit,** though banks often quote for 100. A rate above 50 is
  refused, but that can't catch the slip in a small currency such as the yen.
- **The buyer sees `item` and `currency`,** so give a comment its own line. A `#` in either is
  refused unless it touches a digit, as in `#3` or `5#`. A note such as `#0.0235` is still printed.
- **A ladder's price is for its exact quantity.** Even with no collapses, it may miss the margin on
  a smaller order, on a carton's later pieces, or past the cartons that were tried. Check another
  quantity with `offer`.
- **A shipment is never declared heavier to reach a cheaper band.** So 15,000 zippers pay 1,980 CNY
  for 63 kg, though 71 kg would cost 1,562.
- **A price at the fair can be more off than the discount says,** since it's rounded down. At 5%
  off, 0.046 becomes 0.043.

## Limits and exit codes

Each quantity in a ladder may need up to 1,000,000 cartons. A list may end at up to 100,000,000
pieces and up to 2,000,000 cartons, and the longest takes about two seconds, or twice that with a
discount. An offer has neither limit. Every command refuses an order with a figure that doesn't fit
in 64 bits, such as a cost or a total of over 9 trillion, which a huge order in dong can reach.

The exit code is 0 for a ladder, a list, an accepted offer or help, 1 for a refused offer, and 2 for
input that's bad or past a limit. It's 3 if the output couldn't be written, or 141 if that's because
a pipe was closed. [NOTES.md](NOTES.md) has the finer rules, such as where commas may go.

## What's proved

`stet prove` shows that these hold whenever the program gives an answer.

- **Input is read as it's written.** A sheet's terms are exactly what its lines say, with no setting
  ignored or made up, and no rate above 50. A typed quantity, price, margin or discount is the
  number that its digits spell. Any printed price above 0 can be typed into `offer` as it's shown.
- **Freight and totals are right.** Freight is for the fewest cartons that hold the order, as if all
  were full, at the first weight step that covers their weight and volume, in that weight's band. A
  total is the price times the quantity, under the agreed rounding.
- **A quoted price keeps your margin** on its quantity at every rate in the stated range, and never
  loses money. It's the lowest printable price that does.
- **A ladder has one rung for each quantity, and misses no collapse** on the pieces that it tries.
  The first, the worst, the count and `Needs` are right.
- **A counteroffer is accepted exactly when it earns the margin** at the worst rate. Every suggested
  quantity earns it too, and the nearest round ones within reach that do are among them.
- **A listed price is the lowest that earns the list's margin** on every quantity in its column,
  from its row to the end of the list. Every quantity in the list is in exactly one row, prices
  never rise down the list, and rows are joined or show `-` just as described above.
- **A price at the fair is the listed one less the discount, rounded down,** and earns the sheet's
  minimum margin on the same quantities. A discount is only found too deep if a price wouldn't.
  `offer` never turns down either price on those quantities.
- **The limits on a ladder's cartons and a list's length refuse exactly what's past them.**
- **A table's quantities, prices, totals and margins are the ones that were worked out,** with
  margins rounded down to 0.01%.

It's also proved that a single everyday quantity can always be priced: up to 100 million pieces, at
least 100 to a carton, in a currency that's worth at least 1 CNY, which leaves out the yen and the
dong. The other bounds are wide, and are on `everyday_orders_are_quoted` in src/pricing.stet.

## What's only tested

`stet test --scripts` checks the rest. It includes test/model.py, which runs the built program on
random sheets, and compares its answers with a separate model in exact fractions.

- **The program answers when it should.** It accepts well-written input and a discount that isn't
  too deep, refuses nothing as too large without need, finishes a list in time, and doesn't crash.
- **It makes its other refusals.** Those are for two bands at one weight, a line break hidden inside
  a line, a note in a name, and a list that covers an order too large for `offer`.
- **The report is put together properly.** That covers which rows go under which headings, handing
  the discount to each row, the cells for cartons, weight, freight, cost and the count of collapses,
  the commas and trailing zeros in amounts, and the sentences, even the one with `ACCEPT` or
  `REFUSE`.
- **A list gives away nothing about your costs,** and mentions the fair only with `--discount`.
- **The suggestions are in order,** and are no more than the nearest ones.
- **The command works from the outside.** It splits the command line, reads the file, knows the
  settings' names, hands all of that to the proved code, words its messages, writes the answer and
  exits with the right code.
