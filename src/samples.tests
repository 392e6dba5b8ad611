// Terms for the tests of several modules.
import ./freight { Band, Carton, Tariff }
import ./invoice { Invoicing }
import ./pricing { Rates, Shares, Terms }

// Round numbers, to check by hand. A carton of 1,000 weighs 10 kg and costs 100 CNY to send, or 50
// CNY from ten cartons up. A dollar of the total leaves 7 * 0.8 = 5.6 CNY to pay the costs with.
pub const plain = Terms {
  piece_cost: 0.02,
  carton_cost: 4,
  order_cost: 156,
  carton: Carton { pieces: 1000, weight: 10, length: 30, width: 20, height: 20 },
  tariff: Tariff {
    cm3_per_kg: 6000,
    weight_step: 1,
    bands: [Band { from: 0, per_kg: 10 }, Band { from: 100, per_kg: 5 }],
    minimum: 0,
  },
  shares: Shares { commission: 5, min_margin: 15 },
  rates: Rates { worst: 7, best: 7.5 },
  invoicing: Invoicing { price_places: 4, total_places: 2, rounding: :half_up },
}
