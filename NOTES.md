# Notes

## Open questions about the spec
- **What is the margin a share of?** We take it as a share of the invoice total, after commission
  and all costs, and not as a markup on cost. That's the reading that gives the higher price.
- **What is commission paid on?** We take the whole invoice total, freight included. It isn't
  rounded, so an agent who rounds up takes up to one more cent than the margin allows for.
- **Which currency are costs in?** We take them all in CNY, freight too, so the worst exchange rate
  is the lowest one. Export tax rebates aren't modeled.
- **May a shipment be declared heavier to reach a cheaper band?** Some forwarders allow that. We
  assume not, so freight is never underestimated.
- **How near is "nearby"?** We look from a tenth of the buyer's quantity to ten times it.

## Rules that must always hold
1. Every price that we quote earns the minimum margin, even at the worst exchange rate.
2. We never quote more than we need to: no lower printable price earns that margin.
3. The total is the printed price times the quantity, rounded the way that we agreed.
4. A part-filled carton pays the freight of a whole one, and weight is never rounded down.
5. A counteroffer is accepted exactly when it earns the minimum margin.
6. Every quantity that we suggest makes the buyer's price acceptable.
7. A margin never looks better on the screen than it is.
