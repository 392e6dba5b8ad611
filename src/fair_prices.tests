import ./price_list { build }
import ./samples { plain }

test "a price at the fair is rounded down, once" {
  expect discounted(plain.invoicing, 0.0183, 5) == 0.0173
  expect discounted(plain.invoicing, 0.02, 5) == 0.019
  expect discounted(plain.invoicing, 0.0183, 0) == 0.0183
  expect discounted(plain.invoicing, 0.0183, 0.01) == 0.0182
  expect discounted(plain.invoicing, 0.0183, 99.99) == 0
  expect discounted(plain.invoicing, 9_000_000_000_000, 2.5) == 8_775_000_000_000
}

test "a discount may reach our lowest price, and go no further" {
  rows = [Row { from: 1000, to: 2000, any_quantity: 0.1, whole_cartons: 0.1 }]
  expect check_discount(plain, rows, 31.4) succeeds
  expect check_discount(plain, rows, 31.41) fails TooDeep {
    from: 1000,
    fair: 0.0685,
    lowest: 0.0686,
  }

  expect check_discount(plain, rows, 99.99) fails TooDeep { from: 1000, fair: 0, lowest: 0.0686 }
}

test "a discount can be too deep for whole cartons alone" {
  rows = [Row { from: 1000, to: 2000, any_quantity: 0.1, whole_cartons: 0.0625 }]
  expect check_discount(plain, rows, 20) succeeds
  expect check_discount(plain, rows, 20.01) fails TooDeep { from: 1000, fair: 0.0499, lowest: 0.05 }
}

test "a list at the minimum margin has no room for a discount" {
  rows = build(plain, [500, 1000, 5000])
  expect check_discount(plain, rows, 0) succeeds
  expect check_discount(plain, rows, 0.01) fails TooDeep { .. }
  expect check_discount(plain, build(plain.with_margin(25), [500, 1000, 5000]), 10) succeeds
}
