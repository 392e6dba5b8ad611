item = #3 nylon zipper, 18 cm
currency = EUR

piece-cost = 0.186
carton-cost = 8
order-cost = 450

carton-pieces = 5,000
carton-kg = 16.4
carton-cm = 56 44 42

# Courier. These cartons are bulky, so they're charged by volume. The first band has a flat charge.
cm3-per-kg = 5000
weight-step-kg = 1
freight-band = 0 30 flat 90
freight-band = 71 22
freight-band = 301 18.5
freight-minimum = 0

commission = 5%
min-margin = 12%
exchange-rates = 7.55 8.10

price-decimals = 3
total-decimals = 0
total-rounding = down

ladder = 5,000 12,000 20,000 100,000
