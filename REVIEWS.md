# Reviews

## 2027-01-08, at 390f822

**No bug found.**

### What was tried
- 6,000 random recipes with mixed units, shared panels and held parts, most of them scaled or rounded. Each row's text and each step's span matched a separate model of README.md's rules.
- The edges of rounding (10 g, halves, 999.5 g), and 10,000 runs with numbers up to the 64-bit limit. None panicked.
- 200 recipes at 77 widths each. A wider card was never taller. In Chromium, no text left its box on three cards, though there were no fonts for Japanese or Thai.
- Odd amounts, names that look like amounts, markup, control characters, a byte order mark, other line endings, a recipe twice over, a card as input, and a recipe cut short at each byte.
- Saving over the recipe by its name, a link and a pipe, and outputs that can't be written.
- 100,000 ingredients, parts or words, and 4,096 steps in a line. Each took under a second.

### For the owner to decide
Each of these follows README.md or NOTES.md, but could hurt a user. Only the last gives a message.

1. **A rounded part isn't always its nearest gram, though the ticket says that it is.** With `--round`, two steps that each take `62.5 g sugar` from `125 g` get "63 g" and "62 g". By the ticket, both get "63 g". Ten parts of `10.9 g` come out as nine of "11 g" and one of "10 g". That keeps the parts adding back, and is the open question in NOTES.md.
2. **A rate in one word is scaled.** With `makes: 10` and `--makes 30`, `beef: 180 g/portion` becomes "540 g/portion", and `salt: 18 g/kg` becomes "54 g/kg". A cook who follows that triples the salt in each kilogram. The owner has accepted this for a size such as `9 inch`, but README.md doesn't mention rates.
3. **A recipe that's changed in a pipe can be overwritten.** `sed s/5/6/ tea | prepcard -o tea` replaces the recipe with its card, and exits with 0. So does `tr -d '\r' < tea | prepcard -o tea` on a file with CRLF. Only a pipe that gives the very same bytes is refused.
4. **A number that means something else is rewritten, even with no scaling.** `flour: 1.500 g`, with a dot for thousands, is "1.5 g flour". The grades in `beef: 80/20, 2 lb` and `shrimp: 16/20, 2 lb` give "4 beef, 2 lb" and "4/5 shrimp, 2 lb".
5. **A quantity in a note is left out of the sums,** as earlier tickets asked. The halves of `1 lb, 4 oz` are each "½ lb", so no step gets the 4 oz. Three times `eggs: 3, plus one yolk` is "9 eggs, plus one yolk", with no "[not scaled]". `oil: as needed, about 200 ml` says 200 ml at every step that uses it.
6. **Some plurals don't match.** `1 fluid ounce` from `4 fluid ounces` is refused with "use the same unit", and so is `1 lb` from `2 lbs`. `1 ounce` from `4 ounces` is accepted.
