# Reviews

## 2027-01-08, of cf849b0

No wrong price, total or verdict was found. There's one small bug, in an exit code.

**Tried,** on the built program:
- 700 random lists, with and without `--discount`, against a fresh model in exact fractions that
  tries every piece. All agreed, including the 273 that were refused as too deep.
- About 11,700 ladders, offers and lists with figures at the edges of 64 bits. None crashed.
- Odd ways to write `--discount`, and the option repeated, empty or given to another command.
- Sheets that were empty, doubled, joined to another, cut short at every byte, linked or piped in,
  and ones in GBK or UTF-16, or with Chinese names, full-width signs or control characters.
- The largest inputs. A list of 100 million pieces took 1.8 s, or 4.2 s with a discount, and a
  ladder with 999,994 collapses took 0.2 s.

### Bug
1. **Help that can't be written exits with 101.** Run `quote-guard --help > /dev/full`, or the same
   with `list --help`. The exit code should be 3, which README.md gives for output that couldn't be
   written, and which `ladder`, `offer` and `list` do give. It was 101, with the message "The
   program couldn't write its standard output."

### For the owner to decide
Each follows the rules as they're written, but could hurt a user.
1. **A sheet that's cut short can underprice, with no warning.** Move the zippers' bands to the end
   of the sheet, and cut the last to `freight-band = 301 1`, with no line ending. `ladder 100000`
   quotes 0.032 and gives the all-clear. The whole sheet needs 0.043, and 0.032 earns -16.22%.
2. **A band with a stray space and no rate is free freight.** Add `freight-band = 1 000` to the
   buttons. It's read as 0 CNY a kg from 1 kg, so 20,000 are quoted at 0.0087 and not 0.0101, which
   earns 2.08%. This is what's left of the `1 000 27.5` slip.
3. **A list gives no sign of a mistyped exchange rate.** Chinese banks quote for 100 units. With
   `exchange-rates = 690 730`, `list 20000` offers buttons at 0.0002 and not 0.0143. A ladder shows
   the rate in its heading, but a list mustn't.
4. **A note after `item` or `currency` reaches the buyer.** Only a whole line is a comment, so
   `item = button  # costs us 0.0235` is printed whole at the top of a list.
5. **A price can't always be typed as it's printed.** In dong, a list shows `3,019`, but `offer`
   takes no commas in a price, and its message doesn't say that they're the trouble.
6. **Any discount above 0% is refused without `--margin`,** as with `list 10000 20000 50000
   --discount 5%` on the buttons. This is the open question in NOTES.md. Refusing agrees with
   SPEC.md, since the prices would miss `min-margin`.

The owner has already settled these gaps, which are still as they were:
- A ladder's all-clear leaves out a carton's later pieces. The zippers' price for 6,000 earns 11.95%
  on 6,012, under the minimum of 12%.
- It stops at twice the top rung's cartons. With the buttons' 45 kg band at 99, `ladder 10000` is
  all clear, and its price earns 5.34% on 60,001.
- It leaves out smaller orders. The buttons' price for 20,000 earns -32.79% on 10,000.
- A huge order in dong is bad input. With buttons at a rate of 0.00028, that's so for
  `list 1 10,000,000` and for `offer 10,000,000,000 100`.

## 2027-01-08, second review, of 57e97fd

No new bug was found. The code hasn't changed, so the bug in `--help` above is still there. The
first review compared lists with a model, so this one looked mostly at ladders and offers.

**Tried,** on the built program:
- 2,000 ladders and 4,000 offers on random sheets, against a fresh model in exact fractions. The
  exit code and every byte of the output agreed, including suggestions, headings and sentences.
  The sheets had shuffled lines, bands that rise as well as fall, and round rates such as 10 or 100.
- Each of Unicode's line breaks in a comment and around a band, unusual spaces in a band, and
  terminal escapes in names and arguments. None hid a band or reached the terminal.
- Missing, extra and swapped arguments, and arguments and file names that aren't UTF-8.
- A sheet's writer and the output's reader that each stall for two minutes, a non-blocking or closed
  pipe, a full or closed standard error, and signals during a long list. No output was cut short
  without a failing exit code.
- Sheets with a million rungs, list quantities or freight bands. The slowest took 1.5 s.
- Two named gaps, on the sample sheets. No offer that was tried got "No round quantity" where
  another nearby quantity would do. The zippers' `Needs` held on every piece of eight ladders.

### For the owner to decide
Each follows the rules as they're written, but could cost money or a sale.
1. **A carton's sides in inches or meters can underprice, with no warning.** With the zippers' own
   carton in inches, `carton-cm = 22 17.3 16.5`, `ladder 100000` quotes 0.041 and not 0.043,
   which shows 13.33% and earns 8.19%. Nothing questions a carton of 16.4 kg in about 6 liters.
2. **An offer can be refused over freight that a forwarder may not charge.** NOTES.md says that a
   shipment is never declared heavier to reach a cheaper band, though air freight is often billed
   that way. 15,000 zippers are charged 1,980 CNY for 63 kg, where 71 kg would cost 1,562. So
   `offer 15000 0.053` is refused at 7.63%, and would earn 14.59%. README.md doesn't mention this.
3. **A price at the fair can give away more than the list says,** since it's rounded down, as the
   ticket asks. On the zippers, `list --margin 17% --discount 5%` turns 0.046 into 0.043, which is
   6.5% off. With `price-decimals = 2`, `list 5000 100000 --margin 40% --discount 1%` turns 0.07
   into 0.06, which is 14% off. The minimum margin is still kept.
