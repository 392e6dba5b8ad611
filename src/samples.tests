// Terms and sheets for the tests of several modules.
import ./freight { Band, BandStart, Carton, Tariff }
import ./invoice { Invoicing }
import ./pricing { Rates, Shares, Terms }

// Round numbers, to check by hand. A carton of 1,000 weighs 10 kg and costs 100 CNY to send, or 50
// CNY from ten cartons up. A dollar of the total leaves 7 * 0.8 = 5.6 CNY to pay the costs with.
pub const plain = Terms {
  piece_cost: 0.02,
  carton_cost: 4,
  order_cost: 156,
  carton: Carton { pieces: 1000, weight: 10, length: 30, width: 20, height: 20 },
  tariff: Tariff {
    cm3_per_kg: 6000,
    weight_step: 1,
    bands: [Band { from: 0, per_kg: 10 }, Band { from: 100, per_kg: 5 }],
    minimum: 0,
  },
  shares: Shares { commission: 5, min_margin: 15 },
  rates: Rates { worst: 7, best: 7.5 },
  invoicing: Invoicing { price_places: 4, total_places: 2, rounding: :half_up },
}

pub const whole_dollars = Invoicing { ..plain.invoicing, total_places: 0, rounding: :down }

// Returns the plain terms, with freight that triples at this weight and never falls.
pub fn dearer_from(weight: BandStart) -> Terms {
  bands = [Band { from: 0, per_kg: 10 }, Band { from: weight, per_kg: 30 }]
  Terms { ..plain, tariff: Tariff { ..plain.tariff, bands } }
}

const buttons_file: [u8] = embed "../examples/buttons.quote"
const zippers_file: [u8] = embed "../examples/zippers.quote"

pub fn buttons() -> Text { buttons_file.utf8_lossy() }
pub fn zippers() -> Text { zippers_file.utf8_lossy() }

// Returns the sheet, with each of these lines in place of the first that has the same name.
pub fn with_lines(take sheet: Text, lines: [Str]) -> Text {
  for line in lines {
    name = line.cut('=').0
    before = sheet.lines().first_where(each => each.starts_with(name)) else panic("no {name}")
    sheet = sheet.replace(before, line)
  }

  sheet
}

pub fn buttons_with(line: Str) -> Text { with_lines(buttons(), [line]) }

pub fn without_setting(sheet: Str, name: Str) -> Text {
  sheet.lines().filter(line => not line.starts_with(name)).join("\n") + "\n"
}

// Prices in dong run into the thousands, and have no decimals.
pub fn buttons_in_dong() -> Text {
  changes = [
    "currency = VND",
    "exchange-rates = 0.00028 0.0003",
    "price-decimals = 0",
    "total-decimals = 1",
    "total-rounding = half-even",
  ]
  with_lines(buttons(), changes)
}
