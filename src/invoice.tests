fn in_cents(rounding: Rounding) -> Invoicing {
  Invoicing { price_places: 4, total_places: 2, rounding }
}

test "a total that ends in half a cent goes the agreed way" {
  // These come to 0.125 and 0.135.
  expect Rounding.all.map(way => in_cents(way).total(0.0025, 50)) == [0.13, 0.12, 0.13, 0.12]
  expect Rounding.all.map(way => in_cents(way).total(0.0027, 50)) == [0.14, 0.14, 0.14, 0.13]
}

expect in_cents(:half_up).total(0.0001, 49) == 0
expect in_cents(:up).total(0.0001, 1) == 0.01
expect in_cents(:down).can_print(0.0063)
expect not in_cents(:down).can_print(0.00625)

test "the lowest price counts on the total's rounding" {
  expect Rounding.all.map(way => in_cents(way).lowest_price(0.13, 50))
    == [0.0025, 0.0026, 0.0025, 0.0026]
}

test "one tick below the lowest price falls short" (invoicing: Invoicing, needed: u32, extra: u16) {
  target = Money.units(Int(needed) + 1)
  quantity = Int(extra) + 1
  price = invoicing.lowest_price(target, quantity)
  expect invoicing.total(price, quantity) >= target
  if Price.of(price - Money.units(tick(invoicing.price_places))) is some(lower) {
    expect invoicing.total(lower, quantity) < target
  }
}

expect printed(0.006, 4) == "0.0060"
expect printed(1200, 0) == "1,200"
expect printed(1234.567891, 6) == "1,234.567891"

test "a printed amount reads back as itself" (ticks: u32, places: Places) {
  amount = Money.units(Int(ticks) * tick(places))
  text = printed(amount, places)
  expect Money.read(text.replace(",", "")) == amount
  expect (text.cut('.').1 else "").size == places
}
