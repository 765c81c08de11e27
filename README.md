# Kitchen Prep Merge Cards

`prepcard` turns a recipe into an SVG card that a cook can take in at a glance. Each ingredient is a row, and the rows merge, from left to right, into the steps that combine them. It orders the rows, works out divided amounts, gives each shared preparation a panel, and chooses the column widths that keep the card short.

![The card for examples/lasagne.recipe](examples/lasagne.svg)

## Running it

    stet build -o tmp/prepcard
    tmp/prepcard examples/lasagne.recipe -o examples/lasagne.svg
    tmp/prepcard --width 600 < examples/benedict.recipe > tmp/benedict.svg
    tmp/prepcard --makes 60 examples/lasagne.recipe -o tmp/tonight.svg
    tmp/prepcard --makes 35 --round examples/lasagne.recipe -o tmp/lunch.svg

A card is 800 pixels wide unless you say otherwise. You get a warning if it has to be wider, or if it has so many steps that the search for the shortest card stopped early. The exit code is 1 for a mistake in the recipe or one that can't be scaled as asked, 2 for a wrong option, a file that can't be read or a card that would overwrite a file that isn't one, and 3 if the card can't be written.

`-o` replaces a file only if it's empty or begins with `<svg`, so it never replaces a recipe. It also writes to pipes and devices. The shell's `>` has no such check.

## Writing a recipe

    # A line that begins with # is left off the card.
    recipe: Apple crumble bars
    makes: 16
    note: Heat the oven to 180 °C.

    ingredients:
      flour: 2 1/2 cups
      butter: 250 g, cold
      sugar: 1 cup
      apples: 6, sliced
      cinnamon: to taste

    steps:
      crumbs = flour + 220 g butter + 2/3 of sugar: rub together
        hold back 1/3 for the top
      base = crumbs: press into the pan, and bake 15 min
      filling = apples + rest of butter + rest of sugar + cinnamon: stew 10 min
      bars = base + filling + held crumbs: layer, and bake 30 min

An ingredient is `name: amount, note`. Its amount ends at the first comma that has no digit straight after it. So `250 g,cold` has a note and `250 g,` has none, while `1,5 kg` and `250 g,2 sticks` are amounts in words.

A step is `name = this + that: what to do`. It can use ingredients and earlier steps, and the last step makes the dish. `makes:`, `note:` and the indents are optional.

An ingredient with no amount, such as `salt`, `two eggs` or `oil: , 200 ml`, goes into one step only. With `to taste` or `as needed` as its amount, it goes into any number of steps, and its note is shown in each of its rows. So `oil: as needed, about 200 ml` says "about 200 ml" beside every step that uses it.

| A step can take | Which means |
|-|-|
| `flour`, `crumbs` | All of it, apart from what was held back |
| `2/3 of sugar`, `1/2 of crumbs` | That share of the whole amount, or of the whole batch |
| `220 g butter`, `2 apples` | That much of an ingredient, in the unit in which it's listed or a metric one that converts |
| `rest of sugar` | Whatever the other steps leave |
| `held crumbs` | The part that was held back. If no step takes it, it's set aside |

Sums are only done on a number alone, a number and one word, or a fluid measure such as `4 fl oz`, `4 fl. oz` or `4 fluid ounces`. Any other amount, such as `2 cups packed` or `9 inch round`, is an amount in words. It's shown as written and divided by shares only, as in "½ of 9 inch round". That rule has two limits:
- A size in one word is taken for an amount, so half of `9 inch` is "4½ inch", and twice it is "18 inch".
- In `1 lb, 4 oz` the ounces are a note, so half of it is "½ lb (of 1 lb, 4 oz)". Write `1 lb 4 oz`.

If all of an ingredient's amount is one fraction whose top is 10 or more, it's a grade, which is an amount in words. So `beef: 80/20, 2 lb` is "80/20 beef, 2 lb", while `3/2`, `1 11/12` and `11/16 cup` are numbers. That rule is a guess, and has limits:
- It misses `8/12`, which is drawn as "⅔", and `16/20 count`, which is "4/5 count".
- It takes a count such as `11/12` or `25/2` for a grade. Write `12½`, or give a unit.
- The `2 lb` is a note, so twice that beef is "2 × 80/20 beef, 2 lb [not scaled]". To have it scaled, put the grade in the note, as in `beef: 2 lb, 80/20`. That suits any grade.

Unless the metric rule below applies, if an ingredient's amount is a decimal, or a step takes a decimal amount of it, its parts are decimals where four places are exact, and otherwise fractions. So `0.35 kg butter` from `1 kg` leaves "0.65 kg". A share such as `0.5 of butter` doesn't count for this, and nothing is rounded without `--round`.

A mixed number, such as `1 1/2` or `2 ½`, stays on one line wherever you write it.

Everything has to be used up exactly, or there's no card. With `25 g butter` in place of `rest of butter`, you get:

    prepcard: line 8: no step uses the last 5 g of 'butter'

## Scaling

`--times N` scales the recipe by N. `--makes N` scales it by N over the number in its `makes:` line, so 60 from `24 portions` is 2½. That line has to be an amount that sums are done on. N is written like any number in a recipe, and a factor of one gives the same card as no factor.

| In the recipe | With `--times 3` |
|-|-|
| `sherry: 4 fl oz` | 12 fl oz sherry |
| `1/4 of butter`, from `butter: 500 g` | 375 g butter (of 1.5 kg) |
| `1/2 of sponge`, from `sponge: 9 inch round` | 1½ × 9 inch round sponge |
| `two eggs` | 3 × two eggs |
| `sugar: as needed, about 20 g` | as needed sugar, about 20 g [not scaled] |
| `makes: 2 large bowls` | makes 3 × 2 large bowls |

Nothing is rounded without `--round`, and an amount with too many digits to be exact is refused. Shares of a batch, what's held back, notes and actions aren't scaled, and a note at the top of the card gives the factor. An ingredient's note is only marked if it has a numeral, so `plus one yolk` isn't.

**A rate isn't scaled.** An ingredient's amount is a rate if it has a slash directly between two letters, or the word `per`, in capitals or not. Names, notes and `makes:` don't count. Unscaled, it's shown and divided like any other amount. With any factor but one, the first rate listed is refused, unless the recipe doesn't add up:

    prepcard: line 5: can't scale the rate '18 g/kg'; give the whole amount, or 'as needed, 18 g/kg'

That rule is a guess, and has limits:
- It misses `2%`, `18 g/100 g`, `18 g / kg`, `2/head` and `6 oz each`, which are scaled as amounts in words, as in "3 × 2%".
- It also misses `1 tsp./lb` and `2 percent`, whose numbers are multiplied, to "3 tsp./lb" and "6 percent". Write any such rate after `as needed`.
- It refuses some amounts that aren't rates, such as `2 cups milk/water` and `1 kg w/o bones`. Put those words in the note.

## Metric units

The weights are `g` and `kg`, and the volumes are `ml`, `mL`, `l` and `L`, spelled just so. One dot after any of them is dropped, in an ingredient's amount, in what a step takes and in `makes:`. Other units, such as `tbsp.`, and amounts in words keep their dots.

A step may take any of these weights from another, or any of these volumes from another, such as `200 g butter` from `1 kg`. **No other units convert,** not even `grams`, `Kg` or `cl`.

One rule covers every rounded amount, every metric amount on a scaled card, and all the amounts of an ingredient that a step takes in another unit:
- From 1 kg up, a whole number of grams is shown in kg, as a decimal: "1.25 kg".
- Any other weight is in g, as a decimal where four places are exact, and otherwise as a fraction: "62.5 g", "2083⅓ g".
- Volumes go the same way. The listed spelling is kept, and a change of unit gives `ml` or `l`.

A refusal gives any total or remainder unscaled, and in the listed unit.

## Rounding

`--round` shows metric amounts to the nearest gram or milliliter, by the metric rule, and a half goes up. It covers a row's amount, the one in "(of …)" and a metric `makes:`. It works alone, or after `--times` or `--makes`.

| Without it | With `--round` |
|-|-|
| 7291⅔ g potatoes | 7.292 kg potatoes |
| 999.5 g starter | 1 kg starter |
| ¾ l water | 750 ml water |
| 9.6 g yeast | 9.6 g yeast |
| 33⅓ g sugar (of 100 g), in three rows | 34 g, 33 g and 33 g sugar (of 100 g) |

- **Small amounts are for the fine scale.** If any of an ingredient's amounts is under 10 g or 10 ml, after scaling and before rounding, it's all shown as it is without the option. So is a `makes:` that's that small.
- **Parts still add back.** If an ingredient's nearest parts don't come to its rounded total, as few as are needed are rounded the other way, those closest to a half first. In a tie, the earlier step has the extra gram. Every amount stays less than 1 g or 1 ml from the exact one.

Other units, counts, amounts in words, shares of a batch, the factor, notes and actions aren't rounded, and the card gets no mark. The recipe still has to add up exactly.

## Other limits

- **A dot in a number is always a decimal point,** so `1.500 g` is "1.5 g". Write `1500 g`.
- **A decimal that needs five or more places becomes a fraction,** so `0.33333 cups` is "33333/100000 cup". Write `1/3 cup`.
- **A quantity in a name isn't scaled or marked,** so three times `yolks (about 6): 120 g` is "360 g yolks (about 6)". In a note, it would be marked.
- **Only common one-word units match their plurals.** A step can take `1 ounce` from `4 ounces`, but not `1 fluid ounce` from `4 fluid ounces`, or `1 lb` from `2 lbs`. Spell the unit as it's listed, or take a share.
- **Right-to-left text is set left to right.** In Hebrew or Arabic, a number can be parted from its unit, and the `1` and the `½` of `1½` can land on opposite sides of a word.
- **Some text may stick out of its box.** A few rare letters and symbols do, such as ⟶ and 🌶. Japanese and Thai haven't been checked in a browser.

## What's proved, and what isn't

The proofs begin once the recipe has been read. They cover the amounts that are worked out, and where each box goes. **That the right amount and words are then printed in each box is only tested.** The proofs don't show that a good recipe is accepted, or that the program never crashes.

**Proved of the boxes,** at any scale, rounded or not
- **Spans.** A step's box lies beside exactly the rows that have gone into it, in order. A shared preparation counts as one row.
- **Made once.** Each step has just one box, and so does each use of an ingredient or of a shared preparation. A preparation that's used in two places has its own panel, which ends in the step that makes it.
- **No overlaps.** No box covers another.

**Proved of the amounts, before scaling and rounding**
- **Ingredients add back.** Each ingredient is used, and its parts add up to exactly its stated amount. For an amount in words, the shares add up to one. A quantity in a note or a name isn't counted.
- **Nothing is doubled.** Only an ingredient whose amount is `to taste` or `as needed` goes whole into more than one step.
- **Preparations add back.** What the steps take of a preparation, with any part that's set aside, comes to one batch.
- **Parts are as asked.** The part for `1/3 of sugar` or `30 g butter` is exactly that share, or that amount.
- **Units aren't mixed up.** A step can only take an amount in the listed unit, a metric weight from a metric weight, or a metric volume from a metric volume. Whether a plural ending or capitals make a different unit is only tested.

**Proved of scaling and rounding**
- **Scaling is exact.** Each part and total is exactly the recipe's times the factor, even if its unit changes, so the parts still add back. The prefix on an amount in words, or on no amount, is exactly its share times the factor.
- **Rates aren't scaled.** A recipe in which a rate was found never gets a scaled card. Finding the rates is only tested.
- **Rounding is close, and adds back.** It covers just the metric ingredients that have no scaled part under 10 g or 10 ml. The total goes to the nearest gram or milliliter, and a half goes up. The parts are whole grams or milliliters, and add up to that total. Each is less than 1 g or 1 ml from exact, but isn't always the nearest.

**Proved of the text**
- **Numbers.** Writing a number as 1½, 2 5/12 or 0.35 doesn't change its value.
- **Wrapping.** Breaking words into lines loses none, and keeps their order.

**Checked on every run**
- The chosen columns leave each cell the width that its words were measured to need. The proofs about where boxes lie from left to right rely on this check.

**Only tested**
- The text in each box, the panels' headings, and writing the SVG. Tests draw random recipes with every kind of amount and share, scaled, rounded or neither, and read the spans, amounts and panels back from the SVG.
- That saving replaces only a card or an empty file. The file is looked at just before the save, and isn't locked.
- That each part, rounded or not, goes to the step that asked for it, and that a name alone takes all that isn't held back.
- Reading the recipe's lines, names and numbers, accepting every recipe that adds up, and naming the line to mend in one that doesn't.
- Telling a unit from a size or a second amount, as in `9 inch round` or `1 cup plus more`, and a grade from a count.
- That cup and cups do match, that `Tbsp` and `tbsp` don't, and that an amount is printed with its own unit. A test tries every pair from a list of common units.
- Whether a part is written as a decimal or as a fraction, and which metric unit and spelling it's shown in.
- Reading `--times` and `--makes`, working out the factor, giving that one factor to every row, and the notes on a scaled card.
- That the card is rounded with `--round` and never without it, that each part is its nearest gram wherever those add back, and which parts move where they don't.
- The scaled or rounded `makes:` line, and that scaling and rounding leave the panels in the same order and a refusal in the same words.
- That no line ends inside a mixed number.
- That text stays in its box, and that boxes stay on the card. That assumes Helvetica, Arial or Liberation Sans, and the widths of characters outside ASCII are estimates. Those of accented Latin letters are tested against a browser's.
- That no other widths make the card shorter, by trying all the widths of the columns on small tables, and of the strip of amounts on random recipes. The exception is a card that comes with the warning above. In trials on cards of 1,280 and 1,920 pixels, a few wordy recipes of 30 steps got it, and none of 25.
- That the card is only wider than was asked if no strip of amounts lets it fit.
