type Cents = Decimal(2)

expect parse_decimal<Cents>("12.5") == 12.5
expect parse_decimal<Cents>("012.05") == 12.05
expect parse_decimal<Cents>(".5") == 0.5
expect parse_decimal<Cents>("5.") == 5
expect parse_decimal<Cents>("1.25" + "0".repeat(40)) == 1.25
expect parse_decimal<Cents>("92233720368547758.07") == Cents.units(Int.max_value())

test "only plain digits that fit exactly are a decimal" {
  text = each(
    "",
    ".",
    "1.2.3",
    "1.001",
    "1e-2",
    "+1",
    "-0",
    "1,000",
    " 1",
    "１",
    "92233720368547758.08",
    "92233720368547759",
  )
  expect parse_decimal<Cents>(text) is none
}

test "every short run of digits and points is read as the standard library reads it" {
  var texts: List<Text> = [""]
  for _ in 0..6 {
    texts = texts.flat_map(text => "019.".char_list().map(next => "{text}{next}"))
    for text in texts { expect parse_decimal<Cents>(text) == Cents.read(text) }
  }
}

test "any amount reads back from its text" (amount: Cents) {
  expect parse_decimal<Cents>(amount.text()) == if amount >= 0 { some(amount) } else { none }
}

test "any count reads back, with or without its commas" (count: Count) {
  expect parse_count("{count}") == count and parse_count(count.with_commas()) == count
}

test "a count's commas have to be between all of its thousands" {
  expect parse_count(each("", ",", "0", "20,00", ",200", "200,", "1000,000", "0,200", "2.000"))
    is none
}

test written {
  0, 0           => "0"
  5, 3           => "0.005"
  123_456_700, 2 => "1,234,567.00"
}
