# Notes

## Rules that must always hold
1. Every price that we quote or list earns its margin, even at the worst exchange rate, on every
   quantity that it covers, and so `offer` accepts it there. That margin is `min-margin`, or a
   list's `--margin`. A quote covers its exact quantity, a price under `Needs` covers its rung's
   collapses, and a listed price covers its column from its row's `From` to the end of the list.
2. We never ask more than we need to: no lower printable price earns that margin on all of those
   quantities.
3. The total is the printed price times the quantity, rounded the way that we agreed.
4. A part-filled carton pays the freight of a whole one, and weight is never rounded down.
5. A margin never looks better on the screen than it is.
6. A sheet or a figure is read exactly as it's written, or else refused. So a band has a flat charge
   only where its line says `flat`.
7. No answer comes from a sheet with a rate above 50, or whose `item` or `currency` has a `#` that
   touches no digit.
8. Any price that we print can be typed into `offer` as it's shown, and is read as that same number.
   A price with any other comma is refused.
9. A ladder has a rung for each quantity asked for, and misses no collapse at the first piece of a
   carton, up to and including the next rung, or for the top rung up to twice its cartons.
10. A ladder is refused for its cartons exactly when one of the quantities that it's to price needs
    more than 1,000,000.
11. A counteroffer is accepted exactly when it earns the minimum margin, and every quantity that we
    suggest makes the buyer's price acceptable.
12. Every quantity from the smallest asked for to the end of a list is in exactly one row.
13. A list shows no cost, freight charge, commission, margin or exchange rate.
14. A list is refused for its length, before anything is priced, exactly when it would end past
    100,000,000 pieces or 2,000,000 cartons.
15. A price at the fair is the one to its left less the discount, rounded down. It's printable, and
    never above that price. The discount plays no part in choosing the rows or the other prices.
16. In place of rules 1 and 2, a price at the fair has to earn `min-margin`, whatever `--margin`
    says, on every quantity that the price to its left covers. A list is refused for its discount
    exactly when one wouldn't.

## Other rules that a user would notice

### Reading a sheet and the command line
- A sheet's lines end with LF or CR LF. Any other of Unicode's line breaks inside one, such as a
  lone CR, a vertical tab or a form feed, is bad input. That goes for a comment too, where it could
  hide a freight band.
- A figure, on a sheet or the command line, is digits with at most one point, as in `0.5`, `.5` or
  `5.`. A sign or an exponent is bad input. Zeros past the last allowed decimal are ignored. A whole
  number, such as a quantity, can't have a point at all.
- Costs take up to 6 decimals, weights and freight rates 3, lengths 1, percentages 2, exchange rates
  8, and a counteroffer as many as `price-decimals`. A piece has to cost more than 0.
- Besides an offer's price, only quantities, `carton-pieces` and `cm3-per-kg` may have commas, and
  only between thousands. So `100,200,300` is one quantity.
- A price with commas needs all of its decimals, since some buyers write a comma for the point. So
  with three decimals, `0,053` and `1,250` are both refused. Every bad price that has a comma gets
  the message about commas, even if it's also 0 or too large.
- A band's `flat` is in lower case, with white space on both sides, and `flat 0` is allowed. Three
  bare figures are refused, since they may be a slip such as `1 000 27.5`. The message for a band in
  neither form gives the line's number, and shows both forms.
- The digit that a name's `#` touches has to be one of ASCII's 0 to 9.
- The two exchange rates may be in either order, and one alone is a fixed rate.
- A ladder's or a list's quantities are sorted, and repeats are dropped.
- Only `list` takes `--margin` and `--discount`. Each needs its % sign, and one of 100% or more gets
  the message for a badly written one, as a share would on a sheet. An option that's typed twice
  takes its last value.
- `--margin` can't be below `min-margin`, and has to add up to less than 100% with the commission.

### Prices
- Commission is paid on the whole invoice total, freight included, and isn't rounded.
- All costs are in CNY, freight too, so the worst exchange rate is the lowest one. Export tax
  rebates aren't modeled.
- Only the pieces ordered count toward the cost of goods, but a part-filled carton costs a whole
  box.
- A price may rely on its total being rounded up, since the rounded total is what the buyer pays.
- A total that rounds to 0 is refused, and its margin is shown as n/a.
- Freight and cost are shown rounded up to a fen, but prices are worked out from the exact figures.
- A rung's worst collapse is the smallest one with the lowest margin, as it's shown.
- A round quantity is a multiple of the step that counts the buyer's quantity in three digits, such
  as 100 for 52,345 pieces. From 1,000 cartons up, whole cartons are counted in the same way.
- A discount that's too deep is bad input. The message names `--discount`, the last row that it's
  too deep for, its price at the fair, and the lowest price that would do there. A price that rounds
  down to 0 is too deep. The message shows that 0, though it's no price, and `offer` doesn't take
  it.

### Limits
- A sheet's own quantities only count toward a limit when they're the ones being priced. A
  part-filled carton counts as a carton.
- A ladder with too many cartons is refused before anything is priced, and the message names its
  largest quantity. A figure that doesn't fit in 64 bits, over about 9.2 quintillion, isn't read as
  a quantity at all, so it's refused with the message for a badly written one.
- A ladder or an offer is also refused as too large if one of the larger orders that it tries is.
  So an offer whose suggestions are too large to work out is bad input, and gets no verdict.
- A list is refused as too large if any order that it covers is, at any price that's listed for it,
  since `offer` couldn't accept that order.
