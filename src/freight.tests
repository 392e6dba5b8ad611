import ./numbers { TooLarge }

// Its 30,000 cm³ count as 5 kg, so it's charged by its weight.
const dense = Carton { pieces: 1000, weight: 11.2, length: 40, width: 30, height: 25 }

// Its 100,000 cm³ count as 16.67 kg.
const bulky = Carton { pieces: 1000, weight: 4, length: 50, width: 50, height: 40 }

const air = Tariff {
  cm3_per_kg: 6000,
  weight_step: 0.5,
  bands: [
    Band { from: 0, per_kg: 40, flat: 15 },
    Band { from: 45, per_kg: 30 },
    Band { from: 100, per_kg: 20 },
  ],
  minimum: 100,
}

test "a part-filled carton ships as a whole one" {
  expect ship(each(1, 999, 1000), dense, air)
    == Shipment { cartons: 1, chargeable: 11.5, freight: 475 }
  expect ship(1001, dense, air) == Shipment { cartons: 2, chargeable: 22.5, freight: 915 }
}

test "bulky cartons are charged by volume, which is rounded once for the shipment" {
  expect ship(1000, bulky, air).chargeable == 17
  expect ship(3000, bulky, air).chargeable == 50
}

test "the band is chosen by the rounded weight" {
  expect ship(4000, dense, air) == Shipment { cartons: 4, chargeable: 45, freight: 1350 }
}

test "a band starts at its own weight" {
  expect air.charge(44.999) == 1814.96
  expect air.charge(45) == 1350
  expect air.charge(100) == 2000
}

expect air.charge(0.5) == 100
expect ship(Int.max_value(), dense, air) fails TooLarge {}
