// The buyer's side of a quote: which prices can be printed, and the total that a price comes to.
import ./figures
import ./numbers { Count, plus, rounded_up, times }

pub type Money = Decimal(6)  // An amount in the buyer's currency.
pub type Price = Money where it > 0
pub type Total = Money where it >= 0
pub type Places = Int where 0 <= it <= 6

pub table Rounding | word: Str {
  half_up          | "half-up"
  half_even        | "half-even"
  up               | "up"
  down             | "down"
}

// What has been agreed about the numbers on an invoice.
pub data Invoicing { price_places: Places, total_places: Places, rounding: Rounding }

// The gap between neighboring amounts that have this many decimals, in Money's units.
pub table tick(places: Places) -> Count {
  0    => 1_000_000
  1    => 100_000
  2    => 10_000
  3    => 1000
  4    => 100
  5    => 10
  else => 1
}

claim every places: Places { tick(places) * pow10(places) == Money(1).units }

pub fn Invoicing.can_print(self, price: Price) -> Bool { price.units % tick(@price_places) == 0 }

// The code and its claims share `can_print`, so this says what it means in another way: moving the
// point by the agreed decimals leaves a whole number.
pub proof fn printable_prices_fit_their_decimals(invoicing: Invoicing, price: Price) {
  spec moved = price.units * pow10(invoicing.price_places)
  claim invoicing.can_print(price) == (moved % Money(1).units == 0)
}

// Whether `total` is `amount` under the agreed rounding. Both are in Money's units.
pub spec fn Invoicing.rounds_to(self, amount: Int, total: Int) -> Bool {
  step = tick(@total_places)
  gain = total - amount
  total % step == 0 and match @rounding {
    :half_up => -step < 2 * gain <= step
    :half_even => -step < 2 * gain < step or (2 * gain.abs() == step and total / step % 2 == 0)
    :up => 0 <= gain < step
    :down => -step < gain <= 0
  }
}

pub proof fn total_is_unique(invoicing: Invoicing, amount: Int, a: Total, b: Total) {
  require invoicing.rounds_to(amount, a.units), invoicing.rounds_to(amount, b.units)
  claim a == b
}

// A smaller amount has a total too, since it can't be too large.
pub spec fn lower_total(invoicing: Invoicing, amount: Int, higher: Int, total: Total) -> Total {
  require 0 <= amount <= higher, invoicing.rounds_to(higher, total.units)
  claim invoicing.rounds_to(amount, result.units)

  below = amount / tick(invoicing.total_places) * tick(invoicing.total_places)
  Money.units(
    if invoicing.rounds_to(amount, below) { below } else { below + tick(invoicing.total_places) }
  )
}

// Returns the least amount that rounds to `total`, which is a whole number of ticks.
fn Invoicing.least_amount_for(self, total: Count) -> Int {
  step = tick(@total_places)
  total - match @rounding {
    :half_up => step / 2
    :half_even => if total / step % 2 == 0 { step / 2 } else { (step - 1) / 2 }
    :up => step - 1
    :down => 0
  }
}

pub fn Invoicing.total(self, price: Price, quantity: Count) -> Total {
  claim if succeeds { @rounds_to(price.units * quantity, result.units) }

  amount = times(price.units, quantity)
  step = tick(@total_places)
  ticks = amount / step
  left_over = amount % step
  rounds_up = match @rounding {
    :half_up => 2 * left_over >= step
    :half_even => 2 * left_over > step or (2 * left_over == step and ticks % 2 == 1)
    :up => left_over > 0
    :down => false
  }

  Money.units(times(plus(ticks, Int(rounds_up)), step))
}

// Returns the lowest printable price whose rounded total is at least `needed`.
pub fn Invoicing.lowest_price(self, needed: Price, quantity: Count) -> Price {
  claim if succeeds { @can_print(result) }
  claim if succeeds {
    every price: Price, total: Total {
      if @can_print(price) and @rounds_to(price.units * quantity, total.units) {
        (total >= needed) == (price >= result)
      }
    }
  }

  amount = @least_amount_for(rounded_up(needed.units, tick(@total_places)))
  Money.units(rounded_up(amount.ceil_div(quantity), tick(@price_places)))
}

// Writes an amount with exactly this many decimals. It never drops a digit that isn't 0.
pub fn printed(amount: Total, places: Places) -> Text {
  require amount.units % tick(places) == 0
  claim figures.shows(result.bytes, amount.units / tick(places), places)

  figures.written(amount.units / tick(places), places)
}

// Some buyers write a comma for the point, so 1,250 is only read where it's printed that way.
pub fn Invoicing.parse_price(self, text: Str) -> Price? {
  claim if result is some(price) { figures.shows(text.bytes, price.units, Money.places) }
  claim if result is some(price) and text.has(',') {
    @can_print(price) and text == printed(price, @price_places)
  }

  price = try Price.of(try figures.parse_decimal<Money>(figures.without_commas(text)))
  if not text.has(',') { return price }
  if @can_print(price) and text == printed(price, @price_places) { price } else { none }
}

// Any price that we print can be typed as it's shown, and is read as that same number.
pub proof fn printed_prices_read_back(invoicing: Invoicing, price: Price) {
  require invoicing.can_print(price)
  claim invoicing.parse_price(printed(price, invoicing.price_places)) == price

  places = invoicing.price_places
  text = figures.without_commas(printed(price, places))
  figures.spells_with_more_places(text.bytes, price.units / tick(places), places, Money.places)
  prove price.units / tick(places) * pow10(Money.places - places) == price.units
}

pub proof fn everyday_totals_fit(invoicing: Invoicing, needed: Price, quantity: Count) {
  require needed <= 3_500_000_000_000, quantity <= 100_000_000
  claim invoicing.total(invoicing.lowest_price(needed, quantity), quantity) succeeds

  price = invoicing.lowest_price(needed, quantity)
  prove price.units * quantity <= 4_000_000_000_000_000_000
}
