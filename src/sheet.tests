import unicode
import ./samples { buttons, buttons_with, without_setting, zippers }

fn complaint(text: Str) -> Text {
  _ = parse(text) catch mistake { return "{mistake.line else 0}: {mistake.message}" }
  "none"
}

test "every setting goes to its own place" {
  expect parse(buttons()) == Sheet {
    item: "18L resin shirt button",
    currency: "USD",
    terms: Terms {
      piece_cost: 0.0235,
      carton_cost: 6.5,
      order_cost: 180,
      carton: Carton { pieces: 20_000, weight: 11.2, length: 40, width: 30, height: 25 },
      tariff: Tariff {
        cm3_per_kg: 6000,
        weight_step: 0.5,
        bands: [
          Band { from: 0, per_kg: 42 },
          Band { from: 45, per_kg: 33 },
          Band { from: 100, per_kg: 27.5 },
        ],
        minimum: 320,
      },
      shares: Shares { commission: 3, min_margin: 15 },
      rates: Rates { worst: 6.9, best: 7.3 },
      invoicing: Invoicing { price_places: 4, total_places: 2, rounding: :half_up },
    },
    ladder: [10_000, 20_000, 50_000, 80_000, 200_000, 1_000_000],
  }
}

expect parse("\u{feff}" + buttons().replace("\n", "\r\n")) == parse(buttons())
expect parse(buttons_with("exchange-rates = 7.30 6.90")) == parse(buttons())
expect parse(buttons_with("exchange-rates = 7")).terms.rates == Rates { worst: 7, best: 7 }

expect parse(buttons_with("exchange-rates = 7.55 50")).terms.rates
  == Rates { worst: 7.55, best: 50 }

expect parse(buttons_with("item = #5 尼龙拉链")).item == "#5 尼龙拉链"
expect parse(buttons_with("freight-band = 0 42 flat 15.5")).terms.tariff.bands[0].flat == 15.5
expect parse(buttons_with("freight-band = 0 42\tflat  0")) == parse(buttons())

test "bands may be written in any order" {
  band = each("freight-band = 0 42\n", "freight-band = 45 33\n")
  expect parse(buttons().replace(band, "") + band) == parse(buttons())
}

test "a value that's out of range, or would have to be rounded, is refused" {
  line = each(
    "item =",
    "piece-cost = 0",
    "piece-cost = 0.0000001",
    "carton-cost = -1",
    "order-cost = 1,5",
    "order-cost = 1,800",
    "order-cost = -0",
    "carton-pieces = 0",
    "carton-pieces = 20,00",
    "carton-pieces = 99999999999999999999",
    "carton-kg = 0",
    "carton-cm = 40 30",
    "carton-cm = 40 30 0",
    "cm3-per-kg = 0",
    "weight-step-kg = 0",
    "freight-band = 0",
    "freight-band = 0 -1",
    "freight-band = 0 1 2",
    "freight-band = 0 1 2 3",
    "freight-band = 0 1 flat",
    "freight-band = 0 flat 2",
    "freight-band = 0 1 2 flat",
    "freight-band = 0 1 2 flat 3",
    "freight-band = 0 1 Flat 2",
    "freight-band = 0 1 flat2",
    "freight-band = 0 1flat 2",
    "freight-band = 0 1 flat 2 3",
    "freight-band = 0 1 flat 2 flat 3",
    "freight-band = 0 1 flat -2",
    "freight-band = 0 1 flat 0.0000001",
    "commission = 0.03",
    "commission = -1%",
    "min-margin = 100%",
    "exchange-rates = 0 7",
    "exchange-rates = 6 7 8",
    "price-decimals = 7",
    "total-rounding = nearest",
    "ladder =",
    "ladder = 10 0",
  )

  expect complaint(buttons_with(line)).contains(": {line.cut('=').0}must be ")
}

test "no figure takes an exponent or a sign" {
  figure = each("1e1", "+1")
  line = each(
    "piece-cost = {figure}",
    "carton-cost = {figure}",
    "order-cost = {figure}",
    "carton-pieces = {figure}",
    "carton-kg = {figure}",
    "carton-cm = 40 30 {figure}",
    "cm3-per-kg = {figure}",
    "weight-step-kg = {figure}",
    "freight-band = {figure} 42",
    "freight-band = 0 {figure}",
    "freight-band = 0 42 flat {figure}",
    "freight-minimum = {figure}",
    "commission = {figure}%",
    "min-margin = {figure}%",
    "exchange-rates = 7 {figure}",
    "price-decimals = {figure}",
    "total-decimals = {figure}",
    "ladder = {figure}",
  )

  expect complaint(buttons_with(line)).contains(": {line.cut('=').0}must be ")
}

test "a stray space anywhere in a sheet is refused, or lowers no price" {
  text = each(buttons(), zippers(), buttons_with("exchange-rates = 6.95"))
  meant = parse(text)
  var underpriced = List<Text>()
  for at in 0..text.size {
    slip = "{text[..at]} {text[at..]}"
    typed = parse(slip) catch Mistake { .. } { continue }
    if meant.ladder.any(count => typed.terms.quote(count).price < meant.terms.quote(count).price) {
      underpriced.push(slip.lines()[text[..at].count("\n")])
    }
  }

  expect underpriced == []
}

// Whether the text on each side of some # has no digit at that end.
fn has_note(name: Str) -> Bool {
  sides = name.split('#').list()
  for at in 1..sides.size {
    touching = sides[at - 1].last_bytes(1) + sides[at].first_bytes(1)
    if not touching.bytes.any(c => "0123456789".has(c)) { return true }
  }

  false
}

test "every short name is kept whole, or is refused for a # that touches no digit" {
  (line, word) = each((1, "item"), (2, "currency"))
  var names: List<Text> = [""]
  for _ in 0..4 {
    // In ASCII, / and : are on either side of the digits.
    names = names.flat_map(name => "#09/: ３".char_list().map(next => "{name}{next}"))
    for name in names.filter(name => not name.is_blank()) {
      text = buttons_with("{word} ={name}")
      if has_note(name) {
        expect complaint(text).starts_with("{line}: {word} has a # ")
      } else {
        read = parse(text)
        expect name.trim() == if word == "item" { read.item } else { read.currency }
      }
    }
  }
}

test "no setting can be left out" {
  word = each(Setting.all).word()
  expect complaint(without_setting(buttons(), word)).starts_with("0: {word} is missing")
}

test "mistakes in the sheet as a whole" {
  expect complaint("\nitem") == "2: expected name = value"
  expect complaint("comission = 3%") == `1: there's no setting called "comission"`
  expect complaint("item = a\nitem = b") == "2: item was already set on line 1"
  expect complaint(buttons_with("freight-band = 1 42")) == "0: one freight-band must start at 0 kg"
  expect complaint(buttons_with("freight-band = 45.0 42"))
    == "17: freight-band starts at the same weight as another"
  expect complaint(buttons_with("commission = 85%"))
    == "0: commission and min-margin must add up to less than 100%"
}

test "a comment can't swallow a band that an editor shows on the next line" {
  line_break = each("\u{b}", "\u{c}", "\r", "\u{85}", "\u{2028}", "\u{2029}")
  expect complaint("# Peak season{line_break}freight-band = 10 99\n" + buttons())
    == "1: this line has a line break in it that isn't LF or CR LF"
}

// Unicode's line breaks are all of its white space but the tab and the spaces.
fn ends_a_line(c: Char) -> Bool {
  c.is_space() and c != '\t' and unicode.category(c) != :space_separator
}

// A band on a line of its own has to be read or refused, and any other is just part of the text.
fn is_read_as_shown(before: Str, c: Char) -> Bool {
  entries = Entries.from_text("{before}{c}freight-band = 10 99") catch Mistake { .. } {
    return ends_a_line(c)
  }

  entries.list.any(entry => entry.setting == :freight_band) == ends_a_line(c)
}

test "no character hides a band in the free text of a comment or a name" {
  set_time_limit(120s)
  before = each("# Peak season", "item = Snap")
  var misread = List<Text>()
  for code in 0..=0x10_ffff {
    if Char.of(u32(code)) is some(c) and not is_read_as_shown(before, c) {
      misread.push("U+{code.hex(4)}")
    }
  }

  expect misread == []
}

test "a damaged sheet is read or refused, and never panics" (position: u16, new_byte: u8?) {
  var bytes = buttons().into_bytes()
  at = Int(position) % bytes.size
  if new_byte is some(byte) { bytes[at] = byte } else { bytes.truncate(at) }
  _ = complaint(bytes.utf8_lossy())
}
