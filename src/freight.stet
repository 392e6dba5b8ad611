// Packs an order into whole cartons, and works out the forwarder's bill for them.
import ./numbers { Cny, Cost, Count, Kg, Weight, plus, rounded_up, times }

pub type Cm = Decimal(1)
pub type Length = Cm where it > 0

// Three places, so that a rate times a weight is exactly a Cny.
pub type CnyPerKg = Decimal(3)
pub type FreightRate = CnyPerKg where it >= 0
pub type BandStart = Kg where it >= 0

// `weight` is the gross weight of a full carton.
pub data Carton { pieces: Count, weight: Weight, length: Length, width: Length, height: Length }

// A shipment of at least `from` pays `flat`, and `per_kg` on all of its weight.
pub data Band { from: BandStart, per_kg: FreightRate, flat: Cost = 0 }

// One starts at 0, so that every weight has a band. They're in order of weight, so that one is
// quick to find however many there are: a price list looks one up for each of its cartons.
pub type Bands = List<Band>
  where it.any(band => band.from == 0) and every at in 1..it.size { it[at - 1].from <= it[at].from }

pub data Tariff {
  cm3_per_kg: Count,  // The volumetric divisor: this much space is charged as one kilogram.
  weight_step: Weight,
  bands: Bands,
  minimum: Cost,
}

pub data Shipment { cartons: Count, chargeable: Weight, freight: Cost }

// Whether a charge for `grams` pays for both the weight and the space of that many full cartons.
pub spec fn covers(grams: Int, cartons: Int, carton: Carton, tariff: Tariff) -> Bool {
  mm3 = carton.length.units * carton.width.units * carton.height.units
  grams >= cartons * carton.weight.units and grams * tariff.cm3_per_kg >= cartons * mm3
}

fn chargeable_weight(cartons: Count, carton: Carton, tariff: Tariff) -> Weight {
  claim if succeeds {
    result.units % tariff.weight_step.units == 0
      and covers(result.units, cartons, carton, tariff)
      and not covers(result.units - tariff.weight_step.units, cartons, carton, tariff)
  }

  gross_grams = times(cartons, carton.weight.units)
  mm3 = times(times(carton.length.units, carton.width.units), carton.height.units)

  // A cm³ for each kilogram is also a mm³ for each gram.
  volume_grams = times(cartons, mm3).ceil_div(tariff.cm3_per_kg)
  Kg.units(rounded_up(max(gross_grams, volume_grams), tariff.weight_step.units))
}

fn Tariff.band_for(self, weight: Weight) -> Band {
  claim @bands.has(result) and result.from <= weight
  claim every band in @bands { band.from <= result.from or band.from > weight }

  @bands[@bands.partition_point(band => band.from <= weight) - 1]
}

// The forwarder's bill for this weight, in Cny's units.
pub spec fn Tariff.bill(self, weight: Weight) -> Int {
  band = @band_for(weight)
  max(band.flat.units + band.per_kg.units * weight.units, @minimum.units)
}

fn Tariff.charge(self, weight: Weight) -> Cost {
  claim if succeeds { result.units == @bill(weight) }

  band = @band_for(weight)
  max(Cny.units(plus(band.flat.units, times(band.per_kg.units, weight.units))), @minimum)
}

// Whether `shipment` is the fewest cartons that hold the order, charged as if all were full, at the
// first weight step that covers them, and billed for that weight.
pub spec fn is_shipment(shipment: Shipment, quantity: Int, carton: Carton, tariff: Tariff) -> Bool {
  grams = shipment.chargeable.units
  (shipment.cartons - 1) * carton.pieces < quantity <= shipment.cartons * carton.pieces
    and grams % tariff.weight_step.units == 0
    and covers(grams, shipment.cartons, carton, tariff)
    and not covers(grams - tariff.weight_step.units, shipment.cartons, carton, tariff)
    and shipment.freight.units == tariff.bill(shipment.chargeable)
}

pub fn ship(quantity: Count, carton: Carton, tariff: Tariff) -> Shipment {
  claim if succeeds { is_shipment(result, quantity, carton, tariff) }

  cartons = quantity.ceil_div(carton.pieces)
  chargeable = chargeable_weight(cartons, carton, tariff)
  Shipment { cartons, chargeable, freight: tariff.charge(chargeable) }
}

pub proof fn shipment_is_unique(
  a: Shipment,
  b: Shipment,
  quantity: Count,
  carton: Carton,
  tariff: Tariff,
) {
  require is_shipment(a, quantity, carton, tariff), is_shipment(b, quantity, carton, tariff)
  claim a == b
}

// Leaving a carton part empty never saves any freight.
pub proof fn part_filled_ships_as_full(part: Count, full: Count, carton: Carton, tariff: Tariff) {
  require full % carton.pieces == 0, full - carton.pieces < part <= full
  claim if ship(full, carton, tariff) returns whole { ship(part, carton, tariff) == whole }
}

// Bounds within which nothing is refused as too large. They aren't limits of the program.
pub spec fn is_everyday(quantity: Int, carton: Carton, tariff: Tariff) -> Bool {
  quantity <= 100_000_000
    and carton.pieces >= 100
    and carton.weight <= 100
    and carton.length <= 100
    and carton.width <= 100
    and carton.height <= 100
    and tariff.cm3_per_kg >= 1000
    and tariff.weight_step <= 1000
    and tariff.minimum <= 1_000_000
    and every band in tariff.bands { band.per_kg <= 500 and band.flat <= 1_000_000 }
}

pub proof fn everyday_orders_ship(quantity: Count, carton: Carton, tariff: Tariff) {
  require is_everyday(quantity, carton, tariff)
  claim ship(quantity, carton, tariff).cartons <= 1_000_000
  claim ship(quantity, carton, tariff).freight <= 510_000_000_000

  cartons = quantity.ceil_div(carton.pieces)
  prove cartons <= 1_000_000
  weight = chargeable_weight(cartons, carton, tariff)
  prove weight <= 1_000_001_000
  prove tariff.band_for(weight).per_kg.units * weight.units <= 500_000 * 1_000_001_000_000
}
