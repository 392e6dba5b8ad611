// Reads a cost sheet, which has a line of the form `name = value` for each setting.
import ./figures { parse_count, parse_decimal, parse_share, spells, spells_count, spells_share }
import ./freight { Band, Bands, BandStart, Carton, Cm, CnyPerKg, FreightRate, Length, Tariff }
import ./invoice { Invoicing, Places, Rounding }
import ./numbers { Cny, Cost, Count, Kg, Weight }
import ./pricing { CnyPerUnit, PositiveCost, Rate, Rates, Shares, Terms }

part sheet_meaning

// The buyer sees a name, so it can't hold a private note. A # by a digit is a size, as in #3 or 5#.
pub type Name = Text where not it.is_empty() and every_hash_touches_a_digit(it.bytes)

fn every_hash_touches_a_digit(name: [u8]) -> Bool {
  for at, c in name {
    if c == '#' and not (is_digit_at(name, at - 1) or is_digit_at(name, at + 1)) { return false }
  }

  true
}

fn is_digit_at(text: [u8], at: Int) -> Bool { text.get(at) is some('0'..='9') }

pub data Sheet { item: Name, currency: Name, terms: Terms, ladder: List<Count> }

// `line` is none if the mistake is in the sheet as a whole.
pub data Mistake { line: Int?, message: Text }

const band_forms = "a first kg and CNY a kg, with up to 3 decimals, and then any flat charge, "
  + `as in "freight-band = 71 22" or "freight-band = 0 30 flat 90"`

const rates_form = "one or two rates above 0, with up to 8 decimals, as in 6.90 7.30. "
  + "A rate is for one unit, not 100, and can't be above 50"

table Setting     | expected: Str {
  item            | "the name of the goods"
  currency        | "the buyer's currency, such as USD"
  piece_cost      | "an amount of CNY above 0, with up to 6 decimals"
  carton_cost     | "an amount of CNY from 0 up, with up to 6 decimals"
  order_cost      | "an amount of CNY from 0 up, with up to 6 decimals"
  carton_pieces   | "a whole number above 0"
  carton_kg       | "a weight above 0, with up to 3 decimals"
  carton_cm       | "three lengths above 0, with up to 1 decimal, as in 40 30 25.5"
  cm3_per_kg      | "a whole number above 0, such as 6000"
  weight_step_kg  | "a weight above 0, with up to 3 decimals"
  freight_band    | band_forms
  freight_minimum | "an amount of CNY from 0 up, with up to 6 decimals"
  commission      | figures.share_form
  min_margin      | figures.share_form
  exchange_rates  | rates_form
  price_decimals  | "a whole number from 0 to 6"
  total_decimals  | "a whole number from 0 to 6"
  total_rounding  | "half-up, half-even, up or down"
  ladder          | "one or more quantities above 0, with spaces between them"
}

fn Setting.word(self) -> Text { @name.replace("_", "-") }

type Entry { setting: Setting, line: Int, value: Text }

fn Entry.mistake(self, complaint: Str) -> Mistake {
  Mistake { line: @line, message: "{@setting.word()} {complaint}" }
}

fn Entry.wrong_form(self) -> Mistake { @mistake("must be {@setting.expected}") }

fn Entry.parse<T: Owned>(self, parser: fn(Str) -> T?) -> T {
  parser(@value) else fail @wrong_form()
}

fn Entry.parse_name(self) -> Name {
  if Name.of(@value) is some(name) { return name }
  if @value.is_empty() { fail @wrong_form() }
  fail @mistake("has a # with no digit next to it, but a comment needs its own line")
}

// Some editors start a new line at these, so a band could look set while it's part of a comment.
fn has_odd_line_break(line: Str) -> Bool {
  line.char_list().any(c => c is '\u{b}' | '\u{c}' | '\r' | '\u{85}' | '\u{2028}' | '\u{2029}')
}

type Entries { list: List<Entry> }

// Whether each entry comes from a line, and each line that says anything has an entry.
spec fn are_entries_of(entries: [Entry], lines: [Str]) -> Bool {
  (every entry in entries {
    any line in lines { value_on(line, entry.setting) == entry.value }
  })
    and every line in lines {
      is_blank_or_comment(line)
        or any entry in entries { value_on(line, entry.setting) == entry.value }
    }
}

fn Entries.from_text(text: Str) -> Entries {
  claim if succeeds { are_entries_of(result.list, text.lines()) }

  var list = List<Entry>()
  lines = text.lines()  // This drops the byte-order mark that Notepad may start a file with.
  for index, raw in lines {
    invariant are_entries_of(list, lines[..index])

    line = index + 1
    if has_odd_line_break(raw.trim()) {
      fail Mistake { line, message: "this line has a line break in it that isn't LF or CR LF" }
    }

    // Only a whole line is a comment, since zippers have names like "#5 nylon".
    if raw.is_blank() or raw.trim().starts_with("#") { continue }
    (name, some(value)) = raw.cut('=') else fail Mistake { line, message: "expected name = value" }
    setting = Setting.all.first_where(known => known.word() == name.trim())
      else fail Mistake { line, message: "there's no setting called \"{name.trim()}\"" }
    list.push(Entry { setting, line, value: value.trim() })
  }

  Entries { list }
}

// No setting has a default, since a forgotten cost would come out of the margin.
fn Entries.at_least_one(self, setting: Setting) -> List<Entry> {
  found = @list.filter(entry => entry.setting == setting)
  if found.is_empty() {
    fail Mistake { line: none, message: "{setting.word()} is missing: give {setting.expected}" }
  }

  found
}

fn Entries.only(self, setting: Setting) -> Entry {
  claim if succeeds { result.setting == setting and @list.has(result) }
  claim if succeeds {
    every entry in @list {
      if entry.setting == setting { entry == result }
    }
  }

  found = @at_least_one(setting)
  if found.get(1) is some(again) {
    fail again.mistake("was already set on line {found[0].line}")
  }

  found[0]
}

fn Entries.get<T: Owned>(self, setting: Setting, parser: fn(Str) -> T?) -> T {
  @only(setting).parse(parser)
}

// Whether these are the bands that the entries give, with none added and none lost.
spec fn Entries.has_bands(self, bands: [Band]) -> Bool {
  opaque

  (every band in bands {
    any entry in @list {
      entry.setting == :freight_band and spells_band(entry.value.bytes, band)
    }
  })
    and every entry in @list {
      if entry.setting == :freight_band {
        any band in bands { spells_band(entry.value.bytes, band) }
      }
    }
}

fn Entries.bands(self) -> Bands {
  claim if succeeds { @has_bands(result) }

  var bands = Map<Int, Band>()
  entries = @at_least_one(:freight_band)
  for at, entry in entries {
    invariant every _, band in bands {
      any done in entries { spells_band(done.value.bytes, band) }
    }

    invariant every done in entries[..at] {
      any band in bands.values() { spells_band(done.value.bytes, band) }
    }

    band = entry.parse(parse_band)
    if bands.has(band.from.units) { fail entry.mistake("starts at the same weight as another") }
    bands[band.from.units] = band
  }

  Bands.of(bands.values().sorted_by(band => band.from))
    else fail Mistake { line: none, message: "one freight-band must start at 0 kg" }
}

fn Entries.carton(self) -> Carton {
  pieces = @get(:carton_pieces, parse_count)
  weight = @get(:carton_kg, parse_weight)
  (length, width, height) = @get(:carton_cm, parse_size)
  Carton { pieces, weight, length, width, height }
}

fn Entries.tariff(self) -> Tariff {
  Tariff {
    cm3_per_kg: @get(:cm3_per_kg, parse_count),
    weight_step: @get(:weight_step_kg, parse_weight),
    bands: @bands(),
    minimum: @get(:freight_minimum, parse_cost),
  }
}

fn Entries.shares(self) -> Shares {
  Shares.checked(@get(:commission, parse_share), @get(:min_margin, parse_share)) else fail Mistake {
    line: none,
    message: "commission and min-margin must add up to less than 100%",
  }
}

fn Entries.invoicing(self) -> Invoicing {
  Invoicing {
    price_places: @get(:price_decimals, parse_places),
    total_places: @get(:total_decimals, parse_places),
    rounding: @get(:total_rounding, parse_rounding),
  }
}

fn Entries.sheet(self) -> Sheet {
  claim if succeeds {
    every entry in @list { result.says(entry.setting, entry.value) }
  }

  claim if succeeds {
    every setting: Setting {
      any entry in @list { entry.setting == setting }
    }
  }

  claim if succeeds { @has_bands(result.terms.tariff.bands) }

  Sheet {
    item: @only(:item).parse_name(),
    currency: @only(:currency).parse_name(),
    terms: Terms {
      piece_cost: @get(:piece_cost, value => PositiveCost.of(try parse_decimal<Cny>(value))),
      carton_cost: @get(:carton_cost, parse_cost),
      order_cost: @get(:order_cost, parse_cost),
      carton: @carton(),
      tariff: @tariff(),
      shares: @shares(),
      rates: @get(:exchange_rates, parse_rates),
      invoicing: @invoicing(),
    },
    ladder: @get(:ladder, parse_ladder),
  }
}

pub fn parse(text: Str) -> Sheet {
  // No line is ignored or misread.
  claim if succeeds {
    every line in text.lines() {
      is_blank_or_comment(line) or any setting: Setting {
        value_on(line, setting) is some(value) and result.says(setting, value)
      }
    }
  }

  // No figure and no band is made up.
  claim if succeeds {
    every setting: Setting {
      any line in text.lines() {
        value_on(line, setting) is some(value) and result.says(setting, value)
      }
    }
  }

  claim if succeeds {
    every band in result.terms.tariff.bands {
      any line in text.lines() {
        value_on(line, :freight_band) is some(value) and spells_band(value.bytes, band)
      }
    }
  }

  // No rate is above 50. The type Rate sees to that, and this stops it from being widened.
  claim if succeeds {
    result.terms.rates.worst <= 50 and result.terms.rates.best <= 50
  }

  Entries.from_text(text).sheet()
}

fn parse_cost(text: Str) -> Cost? { Cost.of(try parse_decimal<Cny>(text)) }
fn parse_weight(text: Str) -> Weight? { Weight.of(try parse_decimal<Kg>(text)) }
fn parse_length(text: Str) -> Length? { Length.of(try parse_decimal<Cm>(text)) }
fn parse_rate(text: Str) -> Rate? { Rate.of(try parse_decimal<CnyPerUnit>(text)) }
fn parse_places(text: Str) -> Places? { Places.of(try text.parse_digits(10)) }
fn parse_rounding(text: Str) -> Rounding? { Rounding.all.first_where(way => way.word == text) }

fn parse_words<T: Owned + Equal>(text: Str, parser: fn(Str) -> T?) -> List<T>? {
  claim if result is some(parsed) {
    parsed.size == text.words().list().size
      and every at, word in text.words().list() { parser(word) == parsed[at] }
  }

  var values = List<T>()
  for word in text.words().list() { values.push(try parser(word)) }
  values
}

fn parse_size(text: Str) -> (Length, Length, Length)? {
  claim if result is some(size) { spells_size(text.bytes, size.0, size.1, size.2) }

  [length, width, height] = try parse_words(text, parse_length) else return none
  (length, width, height)
}

fn parse_rates(text: Str) -> Rates? {
  claim if result is some(rates) { spells_rates(text.bytes, rates) }

  match try parse_words(text, parse_rate) {
    [only] => Rates { worst: only, best: only }
    [a, b] => Rates { worst: min(a, b), best: max(a, b) }
    else => none
  }
}

// The word is required, so that a slip like 1 000 27.5 isn't read as a band with a flat charge.
fn parse_band(text: Str) -> Band? {
  claim if result is some(band) { spells_band(text.bytes, band) }

  (from, per_kg, flat) = match text.words().list() {
    [from, per_kg] => (from, per_kg, "0")
    [from, per_kg, "flat", flat] => (from, per_kg, flat)
    else => return none
  }

  Band {
    from: try BandStart.of(try parse_decimal<Kg>(from)),
    per_kg: try FreightRate.of(try parse_decimal<CnyPerKg>(per_kg)),
    flat: try parse_cost(flat),
  }
}

fn parse_ladder(text: Str) -> List<Count>? {
  claim if result is some(ladder) { spells_ladder(text.bytes, ladder) }

  if text.is_empty() { none } else { parse_words(text, parse_count) }
}
