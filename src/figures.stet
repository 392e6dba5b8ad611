// Reads the figures on a sheet or the command line, and writes those in a report.
import ./numbers { Count, Percent, Share }

part proofs/figures

type Exponent = Int where 0 <= it <= 18  // A higher power of ten doesn't fit in an Int.

spec fn is_digits(text: [u8]) -> Bool {
  every c in text { '0' <= c <= '9' }
}

// Whether the text is digits with at most one point, and means exactly `units` of the last of this
// many decimal places.
pub spec fn spells(text: [u8], units: Int, places: Int) -> Bool {
  opaque

  (whole, after) = text.cut('.')
  fraction = after else []
  scale = pow10(fraction.size)
  whole.size + fraction.size > 0
    and is_digits(whole)
    and is_digits(fraction)
    and units * scale
      == (value_of_digits(whole, 10) * scale + value_of_digits(fraction, 10)) * pow10(places)
}

// Either side of a point may be empty, as in .5.
fn parse_side(digits: [u8]) -> Int? {
  claim (result is not none)
    == (is_digits(digits) and value_of_digits(digits, 10) <= Int.max_value())
  claim if result is some(number) { number == value_of_digits(digits, 10) }

  if digits.is_empty() { 0 } else { digits.parse_digits(10) }
}

fn power_of_ten(places: Exponent) -> Count {
  claim result == pow10(places)

  10.pow(places)
}

// Whether these digits after a point mean exactly `units` of the last of this many decimal places.
spec fn spells_fraction(digits: [u8], units: Int, places: Int) -> Bool {
  opaque

  is_digits(digits) and units * pow10(digits.size) == value_of_digits(digits, 10) * pow10(places)
}

// Reads the digits after a point. Only zeros may follow the last place, so nothing is rounded.
fn parse_fraction(digits: [u8], places: Exponent) -> Int? {
  claim if result is some(units) { spells_fraction(digits, units, places) }
  claim every units: Int {
    if units <= Int.max_value() and spells_fraction(digits, units, places) { result == units }
  }

  kept = min(digits.size, places)
  prove every units: Int {
    if spells_fraction(digits, units, places) {
      every c in digits[kept..] { c == '0' }
    }
  } by {
    if digits.size > places {
      pow10_of_sum(digits.size - places, places)
      ends_in_zeros(digits, units, digits.size - places)
    }
  }

  if digits[kept..].any(c => c != '0') { return none }
  proof zeros_scale(digits, kept)
  proof pow10_of_sum(places - kept, digits.size)
  proof pow10_of_sum(digits.size - kept, places)
  (try parse_side(digits[..kept])).checked_mul(power_of_ten(places - kept))
}

fn parse_units(text: [u8], places: Exponent) -> Int? {
  claim if result is some(units) { spells(text, units, places) }
  claim every units: Int {
    if units <= Int.max_value() and spells(text, units, places) { result == units }
  }

  (whole, after) = text.cut('.')
  fraction = after else []
  if whole.is_empty() and fraction.is_empty() { return none }
  units = try (try parse_side(whole)).checked_mul(power_of_ten(places))
  prove every all: Int {
    if spells(text, all, places) { spells_fraction(fraction, all - units, places) }
  }

  units.checked_add(try parse_fraction(fraction, places))
}

// `Decimal.read` would also take a sign or an exponent, and read a slip like 1e2 as 100.
pub fn parse_decimal<D: Decimal>(text: Str) -> D? {
  claim if result is some(value) { spells(text.bytes, value.units, D.places) }
  claim every value: D {
    if spells(text.bytes, value.units, D.places) { result == value }
  }

  D.units(try parse_units(text.bytes, D.places))
}

pub const share_form = "from 0% to 99.99%, with its % sign"

pub spec fn spells_share(value: [u8], share: Share) -> Bool {
  opaque

  value.last() == '%' and spells(value[..value.size - 1].trim(), share.units, 2)
}

// The sign is required, so that 0.15 can't be meant as 15% and read as 0.15%.
pub fn parse_share(text: Str) -> Share? {
  claim if result is some(share) { spells_share(text.bytes, share) }

  Share.of(try parse_decimal<Percent>((try text.strip_suffix("%")).trim()))
}

pub fn without_commas(text: Str) -> Text {
  claim result.bytes == text.bytes.filter(c => c != ',')

  proof replace_drops_commas(text.bytes)
  text.replace(",", "")
}

// Whether the text is the count's digits, either alone or with commas between the thousands.
pub spec fn spells_count(text: [u8], count: Int) -> Bool {
  opaque

  (is_digits(text) and value_of_digits(text, 10) == count) or text == decimal_with_commas(count)
}

// Commas have to be between thousands, so that a slip like 20,00 isn't read as 2000.
pub fn parse_count(text: Str) -> Count? {
  claim if result is some(count) { spells_count(text.bytes, count) }

  count = try Count.of(try without_commas(text).parse_digits(10))
  if text.has(',') and text != count.with_commas() { return none }
  count
}

// Whether the text spells this amount once its commas are left out.
pub spec fn shows(text: [u8], units: Int, places: Int) -> Bool {
  opaque

  spells(text.filter(c => c != ','), units, places)
}

// Writes `units` of the last of this many decimal places, with commas between the thousands.
pub fn written(units: Int, places: Exponent) -> Text {
  require units >= 0
  claim shows(result.bytes, units, places)

  scale = power_of_ten(places)
  (whole, fraction) = (units / scale, units % scale)
  proof decimal_without_commas(whole)
  proof decimal_back(whole)
  if places == 0 { return whole.with_commas() }

  proof padded_digits_read_back(fraction, places)
  proof parts_spell(decimal(whole), zero_padded(fraction, places))
  prove zero_padded(fraction, places).filter(c => c != ',') == zero_padded(fraction, places)
  text = "{whole.with_commas()}.{fraction.zero_pad(places)}"
  prove text.bytes.filter(c => c != ',') == decimal(whole) + ['.'] + zero_padded(fraction, places)
  text
}
