item = 18L resin shirt button
currency = USD

# Costs are in CNY: for each piece, for each carton, and once for the order.
piece-cost = 0.0235
carton-cost = 6.50
order-cost = 180

carton-pieces = 20,000
carton-kg = 11.2
carton-cm = 40 30 25

# Air freight. A band is its first weight in kg, and then its rate in CNY a kg.
cm3-per-kg = 6000
weight-step-kg = 0.5
freight-band = 0 42
freight-band = 45 33
freight-band = 100 27.5
freight-minimum = 320

commission = 3%
min-margin = 15%

# CNY for one USD: the lowest rate, and the highest.
exchange-rates = 6.90 7.30

price-decimals = 4
total-decimals = 2
total-rounding = half-up

ladder = 10,000 20,000 50,000 80,000 200,000 1,000,000
