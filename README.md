# quote-guard

Prices tiny goods, such as buttons and zippers, for export. It rounds an order up to whole cartons
and chargeable weight, and finds the lowest printable price that keeps your margin at the worst
exchange rate. It shows where that margin collapses, judges counteroffers, and prints price lists.

Build it with `stet build -o tmp/quote-guard`.

## A quantity ladder

    $ tmp/quote-guard ladder examples/buttons.quote 20000 80000
    18L resin shirt button, in USD a piece
    The minimum margin is 15.00% at the worst rate, 6.9 CNY to the USD.

    Quantity  Cartons  Charged kg  Freight CNY  Cost CNY   Price   Total  Margin  At 7.3
      20,000        1        11.5       483.00  1,139.50  0.0101  202.00  15.24%  19.72%
      80,000        4          45     1,485.00  3,571.00  0.0079  632.00  15.11%  19.59%

    Each price is for its exact quantity.
    If the buyer keeps a price and orders more, the margin collapses as another carton opens:

     Price  Quoted for  First at   Margin  Worst at   Margin   Needs  Collapses
    0.0101      20,000    20,001  -18.37%    20,001  -18.37%  0.0143          2
    0.0079      80,000    80,001    6.63%    80,001    6.63%  0.0088          4

With no quantities, it uses the sheet's own ladder. `Margin` is at the worst rate, and `At 7.3` is
at the best. The second table tries each price on the first piece of every later carton, up to and
including the next rung, or for the top rung up to twice its cartons. It gives the first and the
worst quantity that fall below the minimum, the lowest price that earns it on all of them, and how
many there are.

Put spaces between quantities. Commas only go between thousands, so `100,200,300` is one quantity.
Each may need up to 1,000,000 cartons, a part-filled one included, and if any needs more, the whole
ladder is bad input. The sheet's own ladder has the same limit when it's the one being priced. An
offer has no such limit.

## A counteroffer

    $ tmp/quote-guard offer examples/buttons.quote 25000 0.0102
    18L resin shirt button, in USD a piece
    The minimum margin is 15.00% at the worst rate, 6.9 CNY to the USD.

    REFUSE 25,000 at 0.0102. The lowest price for that quantity is 0.0122.

    Quantity  Cartons  Charged kg  Freight CNY  Cost CNY   Price   Total  Margin  At 7.3
      25,000        2        22.5       945.00  1,725.50  0.0102  255.00  -1.07%   4.30%

    That price is acceptable at these nearby quantities:

    Quantity  Cartons  Charged kg  Freight CNY  Cost CNY   Price   Total  Margin  At 7.3
      20,000        1        11.5       483.00  1,139.50  0.0102  204.00  16.04%  20.48%
      33,300        2        22.5       945.00  1,920.55  0.0102  339.66  15.05%  19.54%
      40,000        2        22.5       945.00  2,078.00  0.0102  408.00  23.18%  27.23%

It suggests the nearest acceptable quantity on each side, as a round number of pieces and again in
whole cartons, from a tenth of the buyer's quantity to ten times it. Both are counted in three
digits, so an order of 1,000 cartons or more is tried in steps of ten cartons or more.

A price may have commas only if it's written exactly as it would be printed for that sheet, with all
of its decimals: `3,019` for none, or `3,018.25` for two. Any other comma is bad input, since some
buyers write one for the point. So with three decimals, `0,053` and `1,250` are both refused.

## A price list for a buyer

    $ tmp/quote-guard list examples/buttons.quote 10000 20000 50000
    18L resin shirt button, in USD a piece
    Packed 20,000 to a carton. Prices include freight.

      From       To  Any quantity  Whole cartons
    10,000   19,999        0.0160              -
    20,000   49,999        0.0143         0.0101
    50,000  120,000        0.0100         0.0090

    Totals are rounded half-up to 2 decimals. For other quantities, please ask.

A list shows none of your costs, and its prices hold from a quantity up. Quantities are read as for
a ladder. Each starts a row, and the list ends at twice the cartons that the largest needs, all full.

`Any quantity` is the lowest printable price that earns the margin on every number of pieces from
the row's `From` to the end of the whole list, so a buyer who orders more can keep it.
`Whole cartons` is the same, for just the quantities that fill their cartons. Neighboring rows with
the same two prices are joined, and then a row with no whole-carton quantity of its own shows `-`.

To leave room to bargain, add `--margin 25%`, which prices the list for that margin in place of
`min-margin`. It needs its % sign, can't be below `min-margin`, and has to add up to less than 100%
with the commission.

A list may end at up to 100,000,000 pieces and up to 2,000,000 cartons, and is bad input past
either. The longest takes about two seconds, or twice that with a discount.

## A discount at the fair

    $ tmp/quote-guard list examples/buttons.quote 10000 20000 50000 --margin 25% --discount 5%
    18L resin shirt button, in USD a piece
    Packed 20,000 to a carton. Prices include freight.

      From       To  Any quantity  At the fair  Whole cartons  At the fair
    10,000   19,999        0.0183       0.0173              -            -
    20,000   49,999        0.0162       0.0153         0.0115       0.0109
    50,000  120,000        0.0113       0.0107         0.0102       0.0096

    Order at the fair for 5% off.
    Totals are rounded half-up to 2 decimals. For other quantities, please ask.

A price under `At the fair` is the one to its left less the discount, rounded down to the sheet's
price decimals, and is for the same quantities. The rows and the other prices are as they'd be
without the option. Only `list` takes it, and it is written as a margin is, from 0% to 99.99%.

A price at the fair still has to earn `min-margin`. If one wouldn't, the list is bad input, and the
message gives that price and the lowest that would do. Without `--margin`, a list's prices are
already the lowest, so any discount above 0% needs a `--margin` that leaves room for it.

## Exit codes

The exit code is 0 for a ladder, a list, an accepted offer or help, 1 for a refused offer, 2 for bad
input, and 3 if the output couldn't be written, or 141 if that's because a pipe was closed.

## The cost sheet

Copy [buttons.quote](examples/buttons.quote) or [zippers.quote](examples/zippers.quote), and save it
as UTF-8. Each line is `name = value`, or a comment that starts with `#`. Every setting is required,
so write 0 for a cost that you don't have. Write figures in plain digits, such as `0.0235`, with no
sign or exponent, both here and on the command line.

| Setting | Meaning |
|-|-|
| `item`, `currency` | The name of the goods, and the buyer's currency |
| `piece-cost`, `carton-cost`, `order-cost` | CNY for each piece, for each carton, and once for the order |
| `carton-pieces`, `carton-kg`, `carton-cm` | A full carton's pieces, gross weight, and three sides |
| `cm3-per-kg` | The volumetric divisor, such as 6000 by air, 5000 by courier or 1000 by sea |
| `weight-step-kg` | The greater of gross and volumetric weight is rounded up to a multiple of this |
| `freight-band` | A band's first kg and its CNY a kg on the whole shipment, as in `71 22`. Any flat charge follows the word `flat`, as in `0 30 flat 90`. Repeat it for each band, with one from 0 |
| `freight-minimum` | The least that a shipment costs, in CNY |
| `commission`, `min-margin` | Shares of the invoice total, such as `3%` |
| `exchange-rates` | The lowest and highest CNY for one unit of the buyer's currency, each up to 50 |
| `price-decimals`, `total-decimals` | How many decimals the invoice prints, from 0 to 6 |
| `total-rounding` | `half-up`, `half-even`, `up` or `down` |
| `ladder` | The quantities to quote |

A comment needs its own line. The buyer sees `item` and `currency`, so every `#` in them needs a
digit from 0 to 9 directly before or after it, as in `#3` or `5#`, and any other is bad input. A
note such as `#0.0235` still gets through, and is printed with the name.

A rate is for one unit, but banks often quote for 100, so a sheet with either rate above 50 is bad
input. That can't catch the slip in a small currency such as the yen, where 100 units are worth less
than 50 CNY.

A band has just those two forms. Three bare figures are refused, since they may be a slip such as
`1 000 27.5`, so add the word `flat` to an older sheet that has a flat charge.

The margin is `(revenue - commission - costs) / revenue`, where revenue is the rounded invoice total
in CNY. All arithmetic is exact. An order with a figure that doesn't fit in 64 bits, such as a cost
over 9 trillion CNY, is refused. A ladder tries five to twenty million cartons a second.

## What's proved

These hold whenever the program gives an answer.

**Reading**
- A sheet's terms are exactly what its lines say. Each figure goes to its own setting, digit for
  digit. No line is ignored but blanks and comments, and no setting or freight band is made up.
- A band has a flat charge only where its line says `flat`, and it's exactly the figure written
  there. A sheet with a band in any other form than the two above is refused.
- A sheet with a rate above 50 is refused.
- A quantity or a price on the command line is read as the number that its digits spell.
- Any price above 0, written as the program prints it for that sheet, is read by `offer` as that
  same number. A price with commas in any other form is refused.

**Prices.** We quote a price on each rung, under `Needs`, and as an offer's lowest price.
- Each is printable, earns the minimum margin for its quantity at every rate in the stated range,
  and never loses money. No lower printable price earns that margin at the worst rate.
- A total is the price times the quantity, under the agreed rounding.
- Freight is for the fewest cartons that hold the order, as if all were full. It's charged at the
  first weight step that covers their weight and their volume, in the band for that weight.

**Ladders**
- Once its quantities are read, a ladder is refused for its cartons exactly when one that it's to
  price needs more than 1,000,000. Nothing is priced first, and the refusal is for the largest.
- No price is tried on more than 2,000,000 cartons.
- There's one rung for each different quantity that was asked for, smallest first, and no other.
- No collapse at the first piece of a carton is missed, up to and including the next rung, or for
  the top rung up to twice its cartons. The first and the count are right. The worst is the smallest
  one with the lowest margin, as it's shown. The all-clear is given exactly when there are none.
- `Needs` is the lowest printable price that earns the margin at every one of those collapses.
- Nothing is promised beyond that reach, or about a carton's later pieces or a smaller order.

**Counteroffers**
- One is accepted exactly when it earns the minimum margin at the worst rate, which is exactly when
  it's at or above our own price.
- Every suggested quantity is nearby, and earns that margin at the buyer's price.
- After a refusal, the nearest acceptable round quantity on each side is suggested, in pieces and
  in whole cartons, if there's one nearby. Quantities that aren't round aren't tried.

**Price lists,** before any discount
- Every listed price is printable, and earns the list's margin at the worst rate on every quantity
  that its column covers, from its row's `From` to the end of the list. No lower printable price
  earns it on them all. `offer` never turns down a listed price on one of those quantities.
- Every quantity from the smallest asked for to the end of the list is in exactly one row, and each
  row starts at one that was asked for.
- Prices never rise down the list, and neighboring rows are joined exactly when both of their
  prices are the same.
- The list's margin is the sheet's, or else the one typed after `--margin`, which changes no other
  term. Once that's read, it's refused exactly when it's below `min-margin`, or reaches 100% with
  the commission.
- Once its quantities and options are read, a list is refused for its length exactly when it would
  end past either limit. Nothing is priced first.

**Prices at the fair**
- Each is the price to its left less the discount, rounded down. It's printable, above 0, and never
  above that price.
- Each earns the sheet's `min-margin` at the worst rate on every quantity that its column covers,
  from its row's `From` to the end of the list. `offer` never turns it down on one of those.
- A discount is only found too deep if one of those prices would miss `min-margin`.
- The discount plays no part in choosing the rows or the other prices.

**Printing**
- The quantities, prices, total and margins in a table's row spell the figures that were worked out
  for it. A margin is the true one, rounded down to 0.01%.
- A list's row shows `-` for whole cartons, at the fair too, exactly when none of its quantities
  fills its cartons.

It's also proved that an everyday quantity can always be priced: up to 100 million pieces, at least
100 to a carton, in a currency that's worth at least 1 CNY. So it leaves out the yen and the dong.
The other bounds are wide, and are on `everyday_orders_are_quoted` in src/pricing.stet. That's about
one price, and not about the searches of a whole ladder, offer or list.

## What's only tested

- That a well-written sheet or quantity is accepted, that a ladder, an offer or a list isn't refused
  as too large for 64 bits without need, and that the program doesn't crash.
- That a list is refused if an order that it covers would be too large for `offer`.
- That a list is printed when its discount isn't too deep.
- That a list without `--discount` has no columns or line for the fair, and that the line gives the
  right discount when there is one.
- That a list prints nothing about our costs or margin, and how long it takes.
- That the limit on a ladder's cartons doesn't stop an offer, or stop a sheet from being read.
- That a sheet is refused if two freight bands start at the same weight, or if a line has a line
  break inside it. The proofs take a line to end only at LF or CR LF.
- That a name is refused exactly when it has a `#` that touches no digit. Both names are checked for
  one each time that a sheet is read.
- How the settings' names are spelled, and the messages for bad input.
- The outer layer of src/main.stet: splitting the command line, handing the file's text and the
  arguments to the proved code, writing the answer out, and exiting with its code.
- Putting the report together: which rows go in which table and under which headings, handing the
  typed discount to each row, and the sentences around the tables, including the one with `ACCEPT`
  or `REFUSE` and the lowest price.
- The cells for cartons, weight, freight, cost and the number of collapses, and the commas and
  trailing zeros in amounts.
- That there are no more suggestions than the nearest ones, and that they're in order.

test/model.py runs the built program on random sheets, some with round figures and some with every
digit random, and compares the figures and verdicts that it prints with a separate model in exact
fractions. That a price or a total fits its decimals is also checked each time that one is printed.
