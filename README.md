# Kitchen Prep Merge Cards

`prepcard` turns a recipe into an SVG card that a cook can take in at a glance. Each ingredient is a row, and the rows merge, from left to right, into the steps that combine them. It orders the rows, works out divided amounts, gives each shared preparation a panel, and chooses the column widths that keep the card short.

![The card for examples/lasagne.recipe](examples/lasagne.svg)

## Running it

    stet build -o tmp/prepcard
    tmp/prepcard examples/lasagne.recipe -o examples/lasagne.svg
    tmp/prepcard --width 600 < examples/benedict.recipe > tmp/benedict.svg
    tmp/prepcard --makes 60 examples/lasagne.recipe -o tmp/tonight.svg
    tmp/prepcard --makes 35 --round examples/lasagne.recipe -o tmp/lunch.svg

A card is 800 pixels wide unless you say otherwise. You get a warning if it has to be wider, or if it has so many steps that the search for the shortest card stopped early. The exit code is 1 for a mistake in the recipe or one that can't be scaled as asked, 2 for a wrong option, a file that can't be read or a card that would overwrite its recipe, and 3 if the card can't be written.

## Writing a recipe

    # A line that begins with # is left off the card.
    recipe: Apple crumble bars
    makes: 16
    note: Heat the oven to 180 °C.

    ingredients:
      flour: 2 1/2 cups
      butter: 250 g, cold
      sugar: 1 cup
      apples: 6, sliced
      cinnamon: to taste

    steps:
      crumbs = flour + 220 g butter + 2/3 of sugar: rub together
        hold back 1/3 for the top
      base = crumbs: press into the pan, and bake 15 min
      filling = apples + rest of butter + rest of sugar + cinnamon: stew 10 min
      bars = base + filling + held crumbs: layer, and bake 30 min

An ingredient is `name: amount, note`. A step is `name = this + that: what to do`. It can use ingredients and earlier steps, and the last step makes the dish. `makes:`, `note:` and the indents are optional.

An ingredient with no amount, such as `salt`, `two eggs` or `oil: , 200 ml`, goes into one step only. With `to taste` or `as needed` as its amount, it goes into any number of steps, and its note is shown in each of its rows. So `oil: as needed, about 200 ml` says "about 200 ml" beside every step that uses it.

| A step can take | Which means |
|-|-|
| `flour`, `crumbs` | All of it, apart from what was held back |
| `2/3 of sugar`, `1/2 of crumbs` | That share of the whole amount, or of the whole batch |
| `220 g butter`, `2 apples` | That much of an ingredient, in the unit in which it's listed or a metric one that converts |
| `rest of sugar` | Whatever the other steps leave |
| `held crumbs` | The part that was held back. If no step takes it, it's set aside |

Sums are only done on a number alone, a number and one word, or a fluid measure such as `4 fl oz`, `4 fl. oz` or `4 fluid ounces`. Any other amount, such as `2 cups packed` or `9 inch round`, is an amount in words. It's shown as written and divided by shares only, as in "½ of 9 inch round". That rule has two limits:
- A size in one word is taken for an amount, so half of `9 inch` is "4½ inch", and twice it is "18 inch".
- In `1 lb, 4 oz` the ounces are a note, so half of it is "½ lb (of 1 lb, 4 oz)". Write `1 lb 4 oz`.

Unless the metric rule below applies, if an ingredient's amount is a decimal, or a step takes a decimal amount of it, its parts are decimals where four places are exact, and otherwise fractions. So `0.35 kg butter` from `1 kg` leaves "0.65 kg". A share such as `0.5 of butter` doesn't count for this, and nothing is rounded without `--round`.

Everything has to be used up exactly, or there's no card. With `25 g butter` in place of `rest of butter`, you get:

    prepcard: line 8: no step uses the last 5 g of 'butter'

## Scaling

`--times N` scales the recipe by N. `--makes N` scales it by N over the number in its `makes:` line, so 60 from `24 portions` is 2½. That line has to be an amount that sums are done on. N is written like any number in a recipe, and a factor of one gives the same card as no factor.

| In the recipe | With `--times 3` |
|-|-|
| `sherry: 4 fl oz` | 12 fl oz sherry |
| `1/4 of butter`, from `butter: 500 g` | 375 g butter (of 1.5 kg) |
| `1/2 of sponge`, from `sponge: 9 inch round` | 1½ × 9 inch round sponge |
| `two eggs` | 3 × two eggs |
| `sugar: as needed, about 20 g` | as needed sugar, about 20 g [not scaled] |
| `makes: 2 large bowls` | makes 3 × 2 large bowls |

Nothing is rounded without `--round`, and an amount with too many digits to be exact is refused. Shares of a batch, what's held back, notes and actions aren't scaled, and a note at the top of the card gives the factor. An ingredient's note is only marked if it has a numeral, so `plus one yolk` isn't.

## Metric units

The weights are `g` and `kg`, and the volumes are `ml`, `mL`, `l` and `L`, spelled just so. A step may take any of these weights from another, or any of these volumes from another, such as `200 g butter` from `1 kg`. **No other units convert,** not even `grams`, `Kg` or `cl`.

One rule covers every rounded amount, every metric amount on a scaled card, and all the amounts of an ingredient that a step takes in another unit:
- From 1 kg up, a whole number of grams is shown in kg, as a decimal: "1.25 kg".
- Any other weight is in g, as a decimal where four places are exact, and otherwise as a fraction: "62.5 g", "2083⅓ g".
- Volumes go the same way. The listed spelling is kept, and a change of unit gives `ml` or `l`.

A refusal gives any total or remainder unscaled, and in the listed unit.

## Rounding

`--round` shows metric amounts to the nearest gram or milliliter, by the metric rule, and a half goes up. It covers a row's amount, the one in "(of …)" and a metric `makes:`. It works alone, or after `--times` or `--makes`.

| Without it | With `--round` |
|-|-|
| 7291⅔ g potatoes | 7.292 kg potatoes |
| 999.5 g starter | 1 kg starter |
| ¾ l water | 750 ml water |
| 9.6 g yeast | 9.6 g yeast |
| 33⅓ g sugar (of 100 g), in three rows | 34 g, 33 g and 33 g sugar (of 100 g) |

- **Small amounts are for the fine scale.** If any of an ingredient's amounts is under 10 g or 10 ml, after scaling and before rounding, it's all shown as it is without the option. So is a `makes:` that's that small.
- **Parts still add back.** If an ingredient's nearest parts don't come to its rounded total, as few as are needed are rounded the other way, those closest to a half first. In a tie, the earlier step has the extra gram. Every amount stays less than 1 g or 1 ml from the exact one.

Other units, counts, amounts in words, shares of a batch, the factor, notes and actions aren't rounded, and the card gets no mark. The recipe still has to add up exactly.

## What's proved, and what isn't

**Proved, for every recipe that's accepted**
- **Spans.** The rows that are level with a step's box on the card are exactly those that have gone into it, in order, and each lies wholly beside it. A shared preparation counts as one row. That holds at any scale, rounded or not, as do the rules on boxes and panels below.
- **Ingredients add back.** Each ingredient is used, and a measured one's portions add up to its stated amount, exactly and in the listed unit. The portions of an amount in words name shares that add up to one. A quantity in a note or a name isn't counted, and an ingredient with no amount, or with `to taste` or `as needed`, has no total to add back to.
- **Nothing is doubled.** Only an ingredient whose amount is `to taste` or `as needed` goes whole into more than one step.
- **Preparations add back.** The shares that steps take of a preparation come to one batch with its held part, whether one step takes that part or it's set aside.
- **Parts are as asked.** The part that's worked out for `1/3 of sugar` or `30 g butter` is just that share, or that amount. Two units only match if they're the same word, apart from a plural ending and, from three letters up, capitals. They only convert if both are metric weights or both are metric volumes, so a weight is never taken for a volume.
- **Scaling is exact.** Unless they're rounded, the part and the total that are worked out for a measured ingredient's row are exactly the recipe's times the factor, in whichever unit they come out, and its scaled parts add back to its scaled total. The prefix on an amount in words, or on no amount, is exactly its share times the factor.
- **Rounding is close, and adds back.** `--round` rounds just the metric ingredients that have no scaled part under 10 g or 10 ml. The total that's worked out for one is the nearest gram or milliliter, with a half going up. Its parts are whole, each is less than 1 g or 1 ml from the exact one, and they add up to that total.
- **Made once.** Each step has just one box on the card, and so does each portion and each use of a shared preparation. A preparation that's used in two places has its own panel, which ends in the cell that makes it.
- **Numbers.** The text for an amount or a share, such as 1½, 2 5/12 or 0.35, reads as exactly the fraction that was worked out.
- **Room.** No box covers another, and wrapping a text keeps all of its words in order.

The proofs begin with the recipe as it was read, and end with a list of boxes, each of which is for one row or step. They don't show that a recipe is accepted, or that the program never stops with a panic.

**Checked on every run**
- The chosen columns leave each cell the width that its words were measured to need. The proofs about where boxes lie from left to right rely on this check.

**Only tested**
- Reading the recipe's lines, names and numbers, accepting every recipe that adds up, and naming the line to mend in one that doesn't.
- Telling a unit from a size or a second amount, as in `9 inch round` or `1 cup plus more`.
- That cup and cups do match, that `Tbsp` and `tbsp` don't, and that an amount is printed with its own unit. A test tries every pair from a list of common units.
- Whether a part is written as a decimal or as a fraction, and which metric unit and spelling it's shown in.
- Reading `--times` and `--makes`, working out the factor, and giving that one factor to every row. Also the scaled `makes:` line, the notes on a scaled card, and that scaling leaves the panels in the same order and a refusal in the same words.
- Reading `--round`, that nothing is rounded without it, and the rounded `makes:` line. Also that a part is its nearest gram wherever those add back, which parts move where they don't, and that rounding leaves the panels in the same order and a refusal in the same words.
- That each part goes to the step that asked for it, and not to another step that uses the same thing.
- Putting the right text in each box, the panels' headings, and writing the SVG. Tests draw random recipes with every kind of amount and share, scaled, rounded or neither, and read the spans, amounts and panels back from the SVG.
- That text stays in its box, and that boxes stay on the card. That assumes Helvetica, Arial or Liberation Sans, and the widths of characters outside ASCII are estimates. Those of accented Latin letters are tested against a browser's.
- That no other widths make the card shorter, by trying all the widths of the columns on small tables, and of the strip of amounts on random recipes. The exception is a card that comes with the warning above. In trials on cards of 1,280 and 1,920 pixels, a few wordy recipes of 30 steps got it, and none of 25.
- That the card is only wider than was asked if no strip of amounts lets it fit.
