// What an order costs, what a price earns on it, and the lowest price that earns enough.
import ./freight { Carton, Shipment, Tariff }
import ./invoice { Invoicing, Money, Price, Total }
import ./numbers { Cny, Cost, Count, Percent, Share, TooLarge, plus, times }

// What one unit of the buyer's currency brings in.
pub type CnyPerUnit = Decimal(8)

// A figure above 50 is likely to be a bank's quote for 100 units.
pub type Rate = CnyPerUnit where 0 < it <= 50

pub type PositiveCost = Cny where it > 0

// Costs are in CNY and the buyer pays in another currency, so the lowest rate is the worst.
pub data Rates { worst: Rate, best: Rate } where worst <= best

// Both are shares of the invoice total, and something has to be left to pay the costs with.
pub data Shares { commission: Share, min_margin: Share }
  where commission.units + min_margin.units < hundred_percent

pub fn Shares.checked(commission: Share, min_margin: Share) -> Shares? {
  if commission + min_margin < 100 { Shares { commission, min_margin } } else { none }
}

// 100% in Percent's units, and a rate of 1 in CnyPerUnit's.
pub const hundred_percent = 10_000
const par = 100_000_000

claim hundred_percent == Percent(100).units
  and par == CnyPerUnit(1).units
  and Money(1).units == Cny(1).units

pub data Terms {
  piece_cost: PositiveCost,
  carton_cost: Cost,
  order_cost: Cost,
  carton: Carton,
  tariff: Tariff,
  shares: Shares,
  rates: Rates,
  invoicing: Invoicing,
}

// Whether `raised` is `terms` with the same minimum margin or a higher one, and no other change.
pub spec fn only_raises_margin(raised: Terms, terms: Terms) -> Bool {
  raised == Terms { ..terms, shares: raised.shares }
    and raised.shares.commission == terms.shares.commission
    and raised.shares.min_margin >= terms.shares.min_margin
}

pub type BadMargin = below_minimum | leaves_nothing

// Returns the terms with this margin as their minimum.
pub fn Terms.with_margin(self, margin: Share) -> Terms {
  claim succeeds == (margin >= @shares.min_margin and margin + @shares.commission < 100)
  claim if succeeds {
    only_raises_margin(result, self) and result.shares.min_margin == margin
  }

  if margin < @shares.min_margin { fail BadMargin.below_minimum }
  shares = Shares.checked(@shares.commission, margin) else fail BadMargin.leaves_nothing
  Terms { ..self, shares }
}

// A quantity at a price. Only this module can make one, so its figures always belong together.
pub type Deal {
  pub readonly quantity: Count,
  pub readonly price: Price,
  pub readonly total: Total,
  pub readonly shipment: Shipment,
  pub readonly cost: PositiveCost,
}

Deal is Equal

// Whether, once `total` is changed into CNY and the commission and `cost` are paid from it, at
// least `margin` of it is left. Every number is in its type's units.
pub spec fn Terms.leaves(self, margin: Int, total: Int, rate: Int, cost: Int) -> Bool {
  revenue = total * rate
  profit =
    revenue * hundred_percent - revenue * @shares.commission.units - cost * par * hundred_percent
  profit >= revenue * margin
}

// Whether the deal earns the minimum margin at the worst rate.
pub spec fn Terms.earns_enough(self, deal: Deal) -> Bool {
  @leaves(@shares.min_margin.units, deal.total.units, @rates.worst.units, deal.cost.units)
}

// Whether the deal's cartons, freight, cost and total are right for its quantity and price.
pub spec fn Terms.adds_up(self, deal: Deal) -> Bool {
  freight.is_shipment(deal.shipment, deal.quantity, @carton, @tariff)
    and deal.cost.units
      == @piece_cost.units * deal.quantity
        + @carton_cost.units * deal.shipment.cartons
        + @order_cost.units
        + deal.shipment.freight.units
    and @invoicing.rounds_to(deal.price.units * deal.quantity, deal.total.units)
}

// `adds_up` leaves no freedom: a quantity and a price settle every other figure.
pub proof fn deal_is_unique(terms: Terms, a: Deal, b: Deal) {
  require terms.adds_up(a), terms.adds_up(b), a.quantity == b.quantity, a.price == b.price
  claim a == b

  // The quantity settles the shipment, and so the cost.
  freight.shipment_is_unique(a.shipment, b.shipment, a.quantity, terms.carton, terms.tariff)

  // An amount rounds to only one total.
  invoice.total_is_unique(terms.invoicing, a.price.units * a.quantity, a.total, b.total)
}

// Whether the deal is our quote for its quantity: its price can be printed and earns the minimum
// margin, and no lower printable price comes to a total that does.
pub spec fn Terms.is_quote(self, deal: Deal) -> Bool {
  opaque

  @adds_up(deal)
    and @invoicing.can_print(deal.price)
    and @earns_enough(deal)
    and every lower: Price, total: Total {
      if lower < deal.price
          and @invoicing.can_print(lower)
          and @invoicing.rounds_to(lower.units * deal.quantity, total.units) {
        not @leaves(@shares.min_margin.units, total.units, @rates.worst.units, deal.cost.units)
      }
    }
}

// Whether this price, and any higher one, earns the minimum margin on this quantity.
pub spec fn Terms.is_enough_for(self, price: Price, quantity: Int) -> Bool {
  opaque

  every deal: Deal {
    if deal.quantity == quantity and deal.price >= price and @adds_up(deal) { @earns_enough(deal) }
  }
}

// Raising a price never costs the margin, however the total is rounded.
proof fn higher_price_is_enough(terms: Terms, deal: Deal, higher: Deal) {
  require terms.adds_up(deal), terms.adds_up(higher), terms.earns_enough(deal)
  require higher.quantity == deal.quantity, higher.price >= deal.price
  claim terms.earns_enough(higher)

  freight.shipment_is_unique(
    deal.shipment, higher.shipment, deal.quantity, terms.carton, terms.tariff,
  )
  prove higher.cost == deal.cost
  prove higher.price.units * deal.quantity >= deal.price.units * deal.quantity
  prove higher.total >= deal.total
}

pub proof fn price_is_enough(terms: Terms, enough: Deal) {
  require terms.adds_up(enough), terms.earns_enough(enough)
  claim terms.is_enough_for(enough.price, enough.quantity)

  prove every deal: Deal {
    if deal.quantity == enough.quantity and deal.price >= enough.price and terms.adds_up(deal) {
      terms.earns_enough(deal)
    }
  } by {
    higher_price_is_enough(terms, enough, deal)
  }
}

// No printable price that's enough for a quantity is below our quote for it.
pub proof fn quote_is_least(terms: Terms, quote: Deal, price: Price) {
  require terms.is_quote(quote), terms.invoicing.can_print(price)
  require terms.is_enough_for(price, quote.quantity)
  claim price >= quote.price

  if price < quote.price {
    total = invoice.lower_total(
      terms.invoicing,
      price.units * quote.quantity,
      quote.price.units * quote.quantity,
      quote.total,
    )
    prove terms.adds_up(Deal { ..quote, price, total })
  }
}

fn Terms.cost(self, quantity: Count, shipment: Shipment) -> PositiveCost {
  goods = times(@piece_cost.units, quantity)
  packing = times(@carton_cost.units, shipment.cartons)
  Cny.units(plus(plus(goods, packing), plus(@order_cost.units, shipment.freight.units)))
}

// Solves `total * rate * share == cost`, rounding up. Given the share in Percent's units as the
// divisor, it returns the total in Money's units, and given the total, it returns the share.
fn divide_cost(cost: PositiveCost, rate: Rate, divisor: Count) -> Count {
  claim if succeeds {
    (result - 1) * rate.units * divisor
      < cost.units * par * hundred_percent
      <= result * rate.units * divisor
  }

  exact = (i128(cost.units) * par * hundred_percent).div_round(i128(rate.units) * divisor, :ceiling)
    else never
  Int.of(exact) else fail TooLarge {}
}

// Returns the least total that earns the minimum margin at the worst rate.
fn Terms.needed_total(self, cost: PositiveCost) -> Price {
  claim if succeeds {
    every total: Total {
      (total >= result)
        == @leaves(@shares.min_margin.units, total.units, @rates.worst.units, cost.units)
    }
  }

  left_for_costs = hundred_percent - @shares.commission.units - @shares.min_margin.units
  Money.units(divide_cost(cost, @rates.worst, left_for_costs))
}

pub fn Terms.deal(self, quantity: Count, price: Price) -> Deal {
  claim if succeeds {
    result.quantity == quantity and result.price == price and @adds_up(result)
  }

  shipment = freight.ship(quantity, @carton, @tariff)
  total = @invoicing.total(price, quantity)
  Deal { quantity, price, total, shipment, cost: @cost(quantity, shipment) }
}

// Returns the deal's price on another quantity. It's quicker than `deal` if the cartons are the
// same, since their freight is known.
pub fn Terms.with_quantity(self, deal: Deal, quantity: Count) -> Deal {
  proved require @adds_up(deal)
  claim if succeeds {
    result.quantity == quantity and result.price == deal.price and @adds_up(result)
  }

  if quantity.ceil_div(@carton.pieces) != deal.shipment.cartons {
    return @deal(quantity, deal.price)
  }

  total = @invoicing.total(deal.price, quantity)
  Deal { ..deal, quantity, total, cost: @cost(quantity, deal.shipment) }
}

pub fn Terms.accepts(self, deal: Deal) -> Bool {
  claim if succeeds { result == @earns_enough(deal) }

  deal.total >= @needed_total(deal.cost)
}

// Returns the deal at the lowest printable price that earns the minimum margin.
pub fn Terms.quote(self, quantity: Count) -> Deal {
  claim if succeeds { result.quantity == quantity and @is_quote(result) }

  cost = @cost(quantity, freight.ship(quantity, @carton, @tariff))
  @deal(quantity, @invoicing.lowest_price(@needed_total(cost), quantity))
}

// The margin that `Terms.margin` gives, in Percent's units, for claims that compare two deals.
pub spec fn Terms.margin_units(self, deal: Deal, rate: Rate) -> Int {
  opaque

  cost_share =
    (deal.cost.units * par * hundred_percent).ceil_div(max(rate.units * deal.total.units, 1))
  hundred_percent - @shares.commission.units - cost_share
}

// Returns the deal's margin at this rate, rounded down, or none if its total rounds to nothing.
pub fn Terms.margin(self, deal: Deal, rate: Rate) -> Percent? {
  claim if succeeds { (result is none) == (deal.total == 0) }
  claim if succeeds and result is some(margin) {
    @leaves(margin.units, deal.total.units, rate.units, deal.cost.units)
      and not @leaves(margin.units + 1, deal.total.units, rate.units, deal.cost.units)
  }

  claim if succeeds and result is some(margin) { margin.units == @margin_units(deal, rate) }

  total = try Count.of(deal.total.units)
  Percent.units(hundred_percent - @shares.commission.units - divide_cost(deal.cost, rate, total))
}

// A deal that earns enough never loses money, and keeps its margin, wherever the rate ends up in
// the stated range. That covers every quote, accepted offer and suggestion.
pub proof fn enough_is_safe_at_every_rate(terms: Terms, deal: Deal, rate: Rate) {
  require terms.earns_enough(deal), terms.rates.worst <= rate <= terms.rates.best

  claim deal.total.units * rate.units >= deal.cost.units * par
  claim terms.leaves(0, deal.total.units, rate.units, deal.cost.units)
  claim terms.leaves(terms.shares.min_margin.units, deal.total.units, rate.units, deal.cost.units)
}

// The claims above are about calls that succeed. This one shows that an everyday order is never
// refused as too large. Its bounds aren't limits of the program.
pub proof fn everyday_orders_are_quoted(terms: Terms, quantity: Count) {
  require freight.is_everyday(quantity, terms.carton, terms.tariff), terms.order_cost <= 1_000_000
  require terms.piece_cost <= 1000, terms.carton_cost <= 1000, terms.rates.worst >= 1
  require terms.shares.commission + terms.shares.min_margin <= 80

  claim terms.quote(quantity) succeeds

  freight.everyday_orders_ship(quantity, terms.carton, terms.tariff)
  shipment = freight.ship(quantity, terms.carton, terms.tariff)
  cost = terms.cost(quantity, shipment)
  prove cost <= 700_000_000_000
  left = hundred_percent - terms.shares.commission.units - terms.shares.min_margin.units
  prove terms.rates.worst.units * left >= par * 2000
  needed = terms.needed_total(cost)
  invoice.everyday_totals_fit(terms.invoicing, needed, quantity)
}
