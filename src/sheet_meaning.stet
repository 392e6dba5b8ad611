// What a sheet's text means. The claims on `parse` hold the reader to this.
part of sheet

spec fn is_blank_or_comment(line: Str) -> Bool { line.is_blank() or line.trim().starts_with("#") }

// Returns the value, if this is a `name = value` line for the setting.
spec fn value_on(line: Str, setting: Setting) -> Str? {
  opaque

  (name, some(value)) = line.cut('=') else return none
  if name.trim() == setting.word() { value.trim() } else { none }
}

spec fn spells_size(value: [u8], length: Length, width: Length, height: Length) -> Bool {
  opaque

  [first, second, third] = value.word_list() else return false
  spells(first, length.units, 1)
    and spells(second, width.units, 1)
    and spells(third, height.units, 1)
}

spec fn spells_band(value: [u8], band: Band) -> Bool {
  opaque

  words = value.word_list()
  words.size >= 2
    and spells(words[0], band.from.units, 3)
    and spells(words[1], band.per_kg.units, 3)
    and if words.size == 2 {
      band.flat == 0
    } else {
      words.size == 4 and words[2] == "flat".bytes and spells(words[3], band.flat.units, 6)
    }
}

// The type Rates says that the worst is the lower of the two.
spec fn spells_rates(value: [u8], rates: Rates) -> Bool {
  opaque

  (worst, best) = (rates.worst.units, rates.best.units)
  match value.word_list() {
    [only] => spells(only, worst, 8) and spells(only, best, 8)
    [a, b] =>
      (spells(a, worst, 8) and spells(b, best, 8)) or (spells(b, worst, 8) and spells(a, best, 8))
    else => false
  }
}

spec fn spells_ladder(value: [u8], ladder: [Count]) -> Bool {
  opaque

  words = value.word_list()
  words.size == ladder.size and every at in 0..words.size { spells_count(words[at], ladder[at]) }
}

// Whether the sheet has this value for the setting.
spec fn Sheet.says(self, setting: Setting, value: Str) -> Bool {
  opaque

  text = value.bytes
  Terms { carton, tariff, shares, invoicing, .. } = @terms
  match setting {
    :item => @item == value
    :currency => @currency == value
    :piece_cost => spells(text, @terms.piece_cost.units, 6)
    :carton_cost => spells(text, @terms.carton_cost.units, 6)
    :order_cost => spells(text, @terms.order_cost.units, 6)
    :carton_pieces => spells_count(text, carton.pieces)
    :carton_kg => spells(text, carton.weight.units, 3)
    :carton_cm => spells_size(text, carton.length, carton.width, carton.height)
    :cm3_per_kg => spells_count(text, tariff.cm3_per_kg)
    :weight_step_kg => spells(text, tariff.weight_step.units, 3)
    :freight_band => any band in tariff.bands { spells_band(text, band) }
    :freight_minimum => spells(text, tariff.minimum.units, 6)
    :commission => spells_share(text, shares.commission)
    :min_margin => spells_share(text, shares.min_margin)
    :exchange_rates => spells_rates(text, @terms.rates)
    :price_decimals => value.parse_digits(10) == invoicing.price_places
    :total_decimals => value.parse_digits(10) == invoicing.total_places
    :total_rounding => value == match invoicing.rounding {
      :half_up => "half-up"
      :half_even => "half-even"
      :up => "up"
      :down => "down"
    }
    :ladder => spells_ladder(text, @ladder)
  }
}
