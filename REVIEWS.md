# Reviews

## 2027-01-08, at 390f822

**No bug found.**

### What was tried
- 6,000 random recipes with mixed units, shared panels and held parts, most of them scaled or rounded. Each row's text and each step's span matched a separate model of README.md's rules.
- The edges of rounding (10 g, halves, 999.5 g), and 10,000 runs with numbers up to the 64-bit limit. None panicked.
- 200 recipes at 77 widths each. A wider card was never taller. In Chromium, no text left its box on three cards, though there were no fonts for Japanese or Thai.
- Odd amounts, names that look like amounts, markup, control characters, a byte order mark, other line endings, a recipe twice over, a card as input, and a recipe cut short at each byte.
- Saving over the recipe by its name, a link and a pipe, and outputs that can't be written.
- 100,000 ingredients, parts or words, and 4,096 steps in a line. Each took under a second.

### For the owner to decide
Each of these follows README.md or NOTES.md, but could hurt a user. Only the last gives a message.

1. **A rounded part isn't always its nearest gram, though the ticket says that it is.** With `--round`, two steps that each take `62.5 g sugar` from `125 g` get "63 g" and "62 g". By the ticket, both get "63 g". Ten parts of `10.9 g` come out as nine of "11 g" and one of "10 g". That keeps the parts adding back, and is the open question in NOTES.md.
2. **A rate in one word is scaled.** With `makes: 10` and `--makes 30`, `beef: 180 g/portion` becomes "540 g/portion", and `salt: 18 g/kg` becomes "54 g/kg". A cook who follows that triples the salt in each kilogram. The owner has accepted this for a size such as `9 inch`, but README.md doesn't mention rates.
3. **A recipe that's changed in a pipe can be overwritten.** `sed s/5/6/ tea | prepcard -o tea` replaces the recipe with its card, and exits with 0. So does `tr -d '\r' < tea | prepcard -o tea` on a file with CRLF. Only a pipe that gives the very same bytes is refused.
4. **A number that means something else is rewritten, even with no scaling.** `flour: 1.500 g`, with a dot for thousands, is "1.5 g flour". The grades in `beef: 80/20, 2 lb` and `shrimp: 16/20, 2 lb` give "4 beef, 2 lb" and "4/5 shrimp, 2 lb".
5. **A quantity in a note is left out of the sums,** as earlier tickets asked. The halves of `1 lb, 4 oz` are each "½ lb", so no step gets the 4 oz. Three times `eggs: 3, plus one yolk` is "9 eggs, plus one yolk", with no "[not scaled]". `oil: as needed, about 200 ml` says 200 ml at every step that uses it.
6. **Some plurals don't match.** `1 fluid ounce` from `4 fluid ounces` is refused with "use the same unit", and so is `1 lb` from `2 lbs`. `1 ounce` from `4 ounces` is accepted.

## 2027-01-08, at 382cd66

**No bug found.** This review looked where the one above didn't.

### What was tried
- The shortest card, on 150 random recipes of 4 to 10 steps. A separate model gave the same heights, and its random search of the columns and the strip found nothing shorter.
- 5,000 copies of the examples with words changed, of which 1,788 were accepted. Without `--round`, each card or refusal was the same as from the build before that option. With it, the same recipes were refused, in the same words.
- Held parts together with shares, `rest of`, a second hold back and the last step. Units with punctuation, long decimals, and odd or repeated options.
- Saving to a named pipe, through links, past a limit on the file's size, and from 40 runs at once. The saved card was always whole, and a failed save left the old one.
- Every Unicode character in a note, which gave well-formed XML. In Chromium, 37,000 characters, each ten times over in its narrowest box. Only rare letters, bare marks and some symbols such as ⟶ and 🌶 stuck out, and README.md calls those widths estimates. There were still no fonts for Japanese or Thai.
- Recipes of up to 300 steps at 800, 1,920 and 3,840 pixels, each in under a second, and the greatest width, in under two.

### For the owner to decide
No written rule forbids these, but each could mislead a cook, and none gives a message.

1. **Right-to-left text is set left to right, which can part a number from its unit.** In Chromium, the first step below is drawn with its `1` on one side of the verb and its `½` on the other, so it reads as 1 spoon, not 1½. In "(of …)", the 2 of "2 cups, 400 grams" ends up beside "grams". The rows' own amounts were right. README.md doesn't say which scripts are supported.

       recipe: T
       ingredients:
       סוכר: 2 כוסות, 400 גרם
       steps:
       א = 1/4 of סוכר: להוסיף 1½ כפות מים
       ב = א + rest of סוכר: לאפות ב 180 °C במשך 20 דקות

2. **A line can end inside a mixed number that the chef wrote.** At `--width 400`, the second step below has "add 1" on one line and "1/2 cups" on the next. A no-break space in the recipe doesn't prevent that. The numbers that the program writes are kept whole.

       recipe: T
       ingredients:
       rice: 2 cups
       steps:
       a = rice: rinse until the water runs clear
       b = a: add 1 1/2 cups water, and cover
       c = b: simmer for 1 1/2 h

3. **Punctuation that touches a metric unit makes it another unit.** With `--times 35/24 --round`, `butter: 250 g,cold` is "364 7/12 g,cold" and `cream: 750 ml.` is "1093¾ ml.". Without the slips they're "365 g" and "1.094 l". README.md doesn't say that a note's comma needs a space after it.
4. **A quantity in a name isn't scaled or marked.** Three times `yolks (about 6): 120 g` is "360 g yolks (about 6)". The same words in a note would get "[not scaled]", and the card's warning names only notes and steps.
5. **A decimal of five or more places becomes a long fraction, even if it's neither divided nor scaled.** `milk: 0.33333 cups`, as a spreadsheet gives it, is "33333/100000 cup".
