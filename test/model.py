#!/usr/bin/env python3
"""Compares what the built program prints with a slow model in exact fractions, on random sheets."""
import os
import random
import re
import subprocess
from bisect import bisect_left
from collections import Counter
from copy import copy
from fractions import Fraction as F
from functools import cache
from math import ceil, floor, inf

ROUNDINGS = {"half-up": lambda x: floor(x + F(1, 2)), "half-even": round, "up": ceil, "down": floor}
rng = random.Random(1)
seen = Counter()


def pick(choices):
    return rng.choice(choices.split())


def round_figures():
    """Returns settings and bands from a few round values, which often land right on a boundary."""
    settings = {
        "item": "Snap", "currency": "USD",
        "piece-cost": pick("0.000731 0.02 0.0235 0.85"),
        "carton-cost": pick("0 6.5"), "order-cost": pick("0 0 35.01 180"),
        "carton-pieces": pick("1 144 500 20000"), "carton-kg": pick("0.013 2 11.2"),
        "carton-cm": " ".join(pick("1 10 25.5 40") for _ in range(3)),
        "cm3-per-kg": pick("1000 5000 6000"), "weight-step-kg": pick("0.001 0.5 1 10"),
        "freight-minimum": pick("0 0 320"),
        "commission": pick("0% 3% 12.55%"), "min-margin": pick("0% 15% 40.01%"),
        "exchange-rates": f"{pick('0.0461 6.9 7')} {pick('5 7 7.31234567')}",
        "price-decimals": pick("0 2 3 4 4 5 6"), "total-decimals": pick("0 1 2 2 3 6"),
        "total-rounding": rng.choice(list(ROUNDINGS)),
    }
    starts = ["0"] + rng.sample(["2", "10.5", "45", "100"], rng.randrange(4))
    bands = [(start, pick("0 1.125 27.5 42"), pick("0 0 15")) for start in starts]
    rng.shuffle(bands)
    return settings, bands


def figure(whole_digits, decimals, least=0, most=inf):
    """Returns random digits, up to this many on each side of the point, in any form that's allowed."""
    while True:
        whole = "".join(rng.choices("0123456789", k=rng.randint(0, whole_digits)))
        fraction = "".join(rng.choices("0123456789", k=rng.randint(0, decimals)))
        text = f"{whole}.{fraction}{rng.choice(['', '', '0' * 20])}" if rng.randrange(4) else whole
        if text.strip(".") and least <= F(text) <= most:
            return text


def positive(whole_digits, decimals):
    return figure(whole_digits, decimals, least=F(1, 10**decimals))


def count_text(count):
    return rng.choice([f"{count}", f"{count:,}"])


def band_text(start, per_kg, flat):
    return f"{start} {per_kg} flat {flat}" if flat else f"{start} {per_kg}"


def any_figures():
    """Returns settings and bands in which every digit is random, so that a misread one shows."""
    commission, min_margin = "100", "0"
    while F(commission) + F(min_margin) >= 100:
        commission, min_margin = figure(2, 2), figure(2, 2)

    settings = {
        "item": "Snap #5 = 四合扣", "currency": pick("USD EUR JPY"),
        "piece-cost": positive(1, 6), "carton-cost": figure(2, 6), "order-cost": figure(4, 6),
        "carton-pieces": count_text(rng.randint(1, 10 ** rng.randint(1, 5))),
        "carton-kg": positive(2, 3), "carton-cm": " ".join(positive(2, 1) for _ in range(3)),
        "cm3-per-kg": count_text(rng.randint(1, 10 ** rng.randint(1, 4))),
        "weight-step-kg": positive(1, 3), "freight-minimum": figure(3, 6),
        "commission": f"{commission}%", "min-margin": f"{min_margin}%",
        "exchange-rates": "\t".join(figure(2, 8, least=F(1, 1000), most=50) for _ in range(rng.randint(1, 2))),
        "price-decimals": str(rng.randint(0, 6)), "total-decimals": str(rng.randint(0, 6)),
        "total-rounding": rng.choice(list(ROUNDINGS)),
    }
    starts = {F(start): start for start in ["0"] + [figure(3, 3) for _ in range(rng.randrange(6))]}
    return settings, [(start, figure(2, 3), rng.choice(["", figure(3, 6)])) for start in starts.values()]


def write_sheet(settings, bands, ladder):
    """Writes the file `sheet`, in any order and with any of the spacing that an editor might leave."""
    def gap():
        return rng.choice(["", " ", " \t "])

    pairs = [*settings.items(), ("ladder", " ".join(map(count_text, ladder))),
             *(("freight-band", band_text(*band)) for band in bands)]
    lines = [f"{gap()}{name}{gap()}={gap()}{value}{gap()}" for name, value in pairs]
    lines += [gap(), f"{gap()}# order-cost = 999", "#freight-band = 0.001 999"]
    rng.shuffle(lines)
    with open("sheet", "w", encoding=pick("utf-8 utf-8-sig"), newline=rng.choice(["\n", "\r\n"])) as file:
        file.write("\n".join(lines) + rng.choice(["", "\n"]))


class Sheet:
    """Writes a sheet with these figures and a random ladder, and works out what it should give."""

    def __init__(self, settings, bands):
        self.settings = settings
        self.bands = [(F(start), F(per_kg), F(flat or 0)) for start, per_kg, flat in bands]
        rates = [F(rate) for rate in settings["exchange-rates"].split()]
        self.rates = [min(rates), max(rates)]
        self.pieces = int(self["carton-pieces"])
        self.places = int(settings["price-decimals"])
        self.tick = F(1, 10**self.places)
        self.ladder = [some_quantity(self) for _ in range(3)]
        write_sheet(settings, bands, self.ladder)

    @cache
    def __getitem__(self, name):
        value = self.settings[name].replace(",", "")
        return F(value[:-1]) / 100 if value.endswith("%") else F(value)

    @cache
    def costs(self, quantity):
        cartons = ceil(F(quantity, self.pieces))
        length, width, height = map(F, self.settings["carton-cm"].split())
        kg = cartons * max(self["carton-kg"], length * width * height / self["cm3-per-kg"])
        kg = ceil(kg / self["weight-step-kg"]) * self["weight-step-kg"]
        _, per_kg, flat = max(band for band in self.bands if band[0] <= kg)
        freight = max(flat + per_kg * kg, self["freight-minimum"])
        goods = quantity * self["piece-cost"] + cartons * self["carton-cost"]
        return cartons, kg, freight, goods + self["order-cost"] + freight

    def total(self, quantity, price):
        scale = 10 ** int(self["total-decimals"])
        return F(ROUNDINGS[self.settings["total-rounding"]](quantity * price * scale), scale)

    def margin(self, quantity, price, rate):
        revenue = self.total(quantity, price) * rate
        profit = revenue - revenue * self["commission"] - self.costs(quantity)[3]
        return profit / revenue if revenue else None

    def is_enough(self, quantity, price):
        margins = (self.margin(quantity, price, rate) for rate in self.rates)
        return all(margin is not None and margin >= self["min-margin"] for margin in margins)

    def lowest(self, *quantities):
        """Returns the lowest printable price that's enough for all of these quantities."""
        low, high = 0, 2**50
        while high - low > 1:
            middle = (low + high) // 2
            is_enough = all(self.is_enough(quantity, middle * self.tick) for quantity in quantities)
            low, high = (low, middle) if is_enough else (middle, high)
        return high * self.tick

    def percent(self, quantity, price, rate):
        margin = self.margin(quantity, price, rate)
        return None if margin is None else F(floor(margin * 10000), 100)

    def row(self, quantity, price):
        cartons, kg, freight, cost = self.costs(quantity)
        in_fen = [F(ceil(amount * 100), 100) for amount in (freight, cost)]
        margins = [self.percent(quantity, price, rate) for rate in self.rates]
        return [quantity, cartons, kg, *in_fen, price, self.total(quantity, price), *margins]

    def price_text(self, price):
        whole, part = divmod(int(price / self.tick), 10**self.places)
        return f"{whole:,}.{part:0{self.places}}" if self.places else f"{whole:,}"


def run(*arguments):
    """Returns the exit code, the output, and the rows of numbers in its tables."""
    done = subprocess.run([os.environ["PROGRAM"], *map(str, arguments)], capture_output=True, encoding="utf-8")
    lines = [line.replace(",", "").replace("%", "").split() for line in done.stdout.splitlines()]
    rows = [[None if cell in ("n/a", "-") else F(cell) for cell in line]
            for line in lines if line and line[0][0].isdigit()]
    return done.returncode, done.stdout + done.stderr, rows


def expect(is_right, output, expected):
    assert is_right, f"\n{open('sheet').read()}\n{output}\nexpected {expected}"


def expect_seen(draw, *kinds):
    """Checks that the random sheets have led to just these kinds of case."""
    assert set(seen) == set(kinds), f"the sheets from {draw.__name__} should give {kinds}, but gave {seen}"


def some_quantity(sheet):
    return max(1, rng.randrange(12) * sheet.pieces + rng.choice([0, 1, rng.randrange(sheet.pieces)]))


def check_heading(sheet, output):
    margin, worst, currency, best = re.search(
        r"margin is (\S+)% at the worst rate, (\S+) CNY to the (\w+)\..*Margin +At (\S+)", output, re.S).groups()
    expected = (sheet["min-margin"], sheet.rates, sheet.settings["currency"])
    expect((F(margin) / 100, [F(worst), F(best)], currency) == expected, output, expected)


def check_ladder(sheet, asked):
    rungs = sorted(set(asked or sheet.ladder))
    reaches = rungs[1:] + [2 * sheet.costs(rungs[-1])[0] * sheet.pieces]
    quotes, collapses = [], []
    for quantity, reach in zip(rungs, reaches):
        price = sheet.lowest(quantity)
        quotes.append(sheet.row(quantity, price))
        short = [(n, sheet.percent(n, price, sheet.rates[0])) for n in range(1, reach + 1, sheet.pieces)
                 if n > quantity and not sheet.is_enough(n, price)]
        if short:
            worst = min(short, key=lambda pair: pair[1])
            needs = sheet.lowest(*(n for n, _ in short))
            collapses.append([price, quantity, *short[0], *worst, needs, len(short)])
            seen["worst is first" if worst == short[0] else "worst is later"] += 1
            if short[-1][0] in rungs:
                seen["a collapse at the next rung"] += 1

    code, output, rows = run("ladder", "sheet", *map(count_text, asked))
    expect((code, rows) == (0, quotes + collapses), output, quotes + collapses)
    expect(("doesn't collapse" in output) == (not collapses), output, collapses)
    check_heading(sheet, output)
    if not collapses:
        seen["all clear"] += 1


def check_limit(sheet):
    over = [1_000_000 * sheet.pieces + some_quantity(sheet) for _ in range(rng.randint(1, 2))]
    asked = [*over, some_quantity(sheet)]
    rng.shuffle(asked)
    code, output, _ = run("ladder", "sheet", *map(count_text, asked))
    expected = (f"quote-guard: {max(over):,} pieces is too large for a ladder, which takes up to "
                "1,000,000 cartons. Put spaces between quantities.\n")
    expect((code, output) == (2, expected), output, expected)


def check_refused(settings, bands, name, reason):
    """Checks that no command answers from this sheet, and that each points to the setting's line."""
    write_sheet(settings, bands, [1])
    lines = open("sheet", encoding="utf-8-sig").read().splitlines()
    start = f"quote-guard: sheet:{[line.split('=')[0].strip() for line in lines].index(name) + 1}: {name} "
    for command in ("ladder sheet", "offer sheet 1 1", "list sheet"):
        code, output, _ = run(*command.split())
        expect(code == 2 and output.startswith(start) and reason in output, output, (start, reason))


def check_high_rate(settings, bands):
    high = figure(rng.randint(2, 4), 8, least=50 + F(1, 10**8))
    rates = [high, *settings["exchange-rates"].split()[1:]]
    rng.shuffle(rates)
    check_refused({**settings, "exchange-rates": " ".join(rates)}, bands, "exchange-rates", "one unit, not 100")


def check_note(settings, bands):
    name = pick("item currency")
    note = f"{rng.choice(['', ' ', '2 '])}#{rng.choice(['', ' 0.0235', 'cost', '#3', '３'])}"
    check_refused({**settings, name: settings[name] + note}, bands, name, "a comment needs its own line")


def nearest(sheet, quantity, price):
    found = set()
    for unit in (1, sheet.pieces):
        step = unit * 10 ** max(0, len(str(quantity // unit)) - 3)
        nearby = [n for n in range(step, 10 * quantity + 1, step) if 10 * n >= quantity]
        for side in ([n for n in reversed(nearby) if n < quantity], [n for n in nearby if n > quantity]):
            found.add(next((n for n in side if sheet.is_enough(n, price)), None))
    return sorted(found - {None})


def check_offer(sheet):
    quantity = some_quantity(sheet)
    lowest = sheet.lowest(quantity)
    price = rng.choice([lowest, lowest - sheet.tick, sheet.lowest(some_quantity(sheet))]) or lowest
    is_accepted = sheet.is_enough(quantity, price)
    others = [] if is_accepted else nearest(sheet, quantity, price)
    seen["accepted" if is_accepted else "suggestions" if others else "no suggestions"] += 1

    printed = sheet.price_text(price)
    code, output, rows = run("offer", "sheet", count_text(quantity), printed)
    if "," in printed:
        seen["a price with commas"] += 1
        bare = run("offer", "sheet", quantity, printed.replace(",", ""))
        expect(bare == (code, output, rows), output, bare)

    expected = [sheet.row(n, price) for n in [quantity, *others]]
    expect((code, rows) == (0 if is_accepted else 1, expected), output, expected)
    verdict = (f"{'ACCEPT' if is_accepted else 'REFUSE'} {quantity:,} at {sheet.price_text(price)}. "
               f"The lowest price for that quantity is {sheet.price_text(lowest)}.")
    expect(verdict in output, output, verdict)
    none_nearby = f"No round quantity from {ceil(F(quantity, 10)):,} to {10 * quantity:,} makes"
    expect((none_nearby in output) == (not is_accepted and not others), output, others)
    check_heading(sheet, output)


def lowest_for_all(sheet, quantities):
    """Gives what `Sheet.lowest` does, but only searches on the quantities that turn out to matter."""
    short = quantities
    while short:
        price = sheet.lowest(rng.choice(short))
        short = [n for n in short if not sheet.is_enough(n, price)]
    return price


def list_rows(sheet, starts):
    end = 2 * sheet.costs(starts[-1])[0] * sheet.pieces
    rows = []
    for start, after in zip(starts, starts[1:] + [end + 1]):
        onward = range(start, end + 1)
        whole = [n for n in onward if n % sheet.pieces == 0]
        prices = [lowest_for_all(sheet, onward), lowest_for_all(sheet, whole)]
        if all(sheet.is_enough(n, prices[0] - sheet.tick) for n in [start, *(n + 1 for n in whole[:-1])]):
            seen["a carton's later piece sets the price"] += 1
        if rows and rows[-1][2:] == prices:
            rows[-1][1] = after - 1
            seen["joined"] += 1
        else:
            rows.append([start, after - 1, *prices])

    for row in rows:
        if all(n % sheet.pieces for n in range(row[0], row[1] + 1)):
            row[3] = None
            seen["no whole cartons"] += 1
    return rows


def check_list(sheet, asked, *options):
    expected = list_rows(sheet, sorted(set(asked or sheet.ladder)))
    code, output, rows = run("list", "sheet", *map(count_text, asked), *options)
    expect((code, rows) == (0, expected), output, expected)
    check_list_words(sheet, output, rows, "From To Any quantity Whole cartons")


def check_list_words(sheet, output, rows, *own_lines):
    settings = sheet.settings
    decimals = "1 decimal" if sheet["total-decimals"] == 1 else f"{settings['total-decimals']} decimals"
    words = [f"{settings['item']}, in {settings['currency']} a piece",
             f"Packed {sheet.pieces:,} to a carton. Prices include freight.",
             *own_lines,
             f"Totals are rounded {settings['total-rounding']} to {decimals}. For other quantities, please ask."]
    lines = [" ".join(line.split()) for line in output.splitlines() if line]
    expect(lines[:3] + lines[3 + len(rows):] == words, output, words)


def percent_text(hundredths):
    return f"{hundredths // 100}.{hundredths % 100:02}%"


def with_some_margin(sheet):
    hundredths = rng.randrange(int(sheet["min-margin"] * 10000), int((1 - sheet["commission"]) * 10000))
    raised = copy(sheet)
    raised.settings = {**sheet.settings, "min-margin": percent_text(hundredths)}
    return raised


def check_list_with_margin(sheet):
    raised = with_some_margin(sheet)
    check_list(raised, [some_quantity(sheet) for _ in range(5)], "--margin", raised.settings["min-margin"])


def fair_rows(sheet, rows, hundredths):
    def less(price):
        return None if price is None else floor(price * (1 - F(hundredths, 10000)) / sheet.tick) * sheet.tick

    return [[start, to, loose, less(loose), whole, less(whole)] for start, to, loose, whole in rows]


def is_too_deep(sheet, rows):
    """Whether a buyer could order at a price at the fair, and leave us short of the minimum margin."""
    return any(not sheet.is_enough(n, price)
               for start, _, _, loose, _, whole in rows
               for price, unit in [(loose, 1), (whole, sheet.pieces)] if price is not None
               for n in range(start, rows[-1][1] + 1) if n % unit == 0)


def check_list_with_discount(sheet):
    """Tries the deepest discount that keeps the minimum margin, the next one, and one on each side."""
    raised = with_some_margin(sheet)
    asked = [some_quantity(sheet) for _ in range(4)]
    listed = list_rows(raised, sorted(set(asked)))
    too_deep = bisect_left(range(10000), True, key=lambda off: is_too_deep(sheet, fair_rows(sheet, listed, off)))
    for off in (rng.randrange(too_deep), too_deep - 1, too_deep, rng.randint(too_deep, 10000)):
        code, output, rows = run("list", "sheet", *asked, "--margin", raised.settings["min-margin"],
                                 "--discount", percent_text(off))
        if off >= too_deep:
            refusal = "quote-guard: --discount " + ("gives a price of" if off < 10000 else "must be")
            expect((code, rows) == (2, []) and output.startswith(refusal), output, refusal)
        else:
            expected = fair_rows(sheet, listed, off)
            expect((code, rows) == (0, expected), output, expected)
            check_list_words(sheet, output, rows, "From To Any quantity At the fair Whole cartons At the fair",
                             f"Order at the fair for {off / 100:g}% off.")


for draw in (round_figures, any_figures):
    seen.clear()
    for _ in range(120):
        sheet = Sheet(*draw())
        check_ladder(sheet, [])
        check_ladder(sheet, [some_quantity(sheet) for _ in range(4)])
        check_limit(sheet)
        check_offer(sheet)

    expect_seen(draw, "all clear", "worst is first", "worst is later", "a collapse at the next rung",
                "accepted", "suggestions", "no suggestions", "a price with commas")

for draw in (round_figures, any_figures):
    seen.clear()
    for _ in range(25):
        settings, bands = draw()
        # The model tries every piece of a list, so these cartons are small.
        sheet = Sheet({**settings, "carton-pieces": pick("1 2 7 12 25")}, bands)
        check_list(sheet, [])
        check_list_with_margin(sheet)
        check_list_with_discount(sheet)

        # With just the goods to pay for and a whole total, it's the rounding that sets the price.
        bare = dict.fromkeys(["carton-cost", "order-cost", "freight-minimum", "total-decimals"], "0")
        goods_only = Sheet({**sheet.settings, **bare}, [("0", "0", "")])
        check_list(goods_only, [])
        check_list_with_discount(goods_only)

    expect_seen(draw, "joined", "no whole cartons", "a carton's later piece sets the price")

for _ in range(40):
    check_high_rate(*any_figures())
    check_note(*any_figures())
