# Kitchen Prep Merge Cards

`prepcard` turns a recipe into an SVG card that a cook can take in at a glance. Each ingredient is a row, and the rows merge, from left to right, into the steps that combine them. It orders the rows, works out divided amounts, gives each shared preparation a panel, and chooses the column widths that keep the card short.

From the project's folder, these commands build the program and draw the card below.

    stet build -o tmp/prepcard
    tmp/prepcard examples/lasagne.recipe -o tmp/lasagne.svg

![The card for examples/lasagne.recipe](examples/lasagne.svg)

## Drawing your own recipe

A recipe is a text file. Save this one as `tmp/bars.recipe`:

    # A line that begins with # is left off the card.
    recipe: Apple crumble bars
    makes: 16
    note: Heat the oven to 180 °C.

    ingredients:
      flour: 2 1/2 cups
      butter: 250 g, cold
      sugar: 1 cup
      apples: 6, sliced
      cinnamon: to taste

    steps:
      crumbs = flour + 220 g butter + 2/3 of sugar: rub together
        hold back 1/3 for the top
      base = crumbs: press into the pan, and bake 15 min
      filling = apples + rest of butter + rest of sugar + cinnamon: stew 10 min
      bars = base + filling + held crumbs: layer, and bake 30 min

Then draw it, and open `tmp/bars.svg` in a browser:

    tmp/prepcard tmp/bars.recipe -o tmp/bars.svg

An ingredient is `name: amount, note`, and a step is `name = this + that: what to do`. A step can use ingredients and earlier steps, and the last step makes the dish. `makes:`, `note:` and the indents are optional. You can write a number as `3`, `0.25`, `3/4`, `1 1/2` or `1½`.

| A step can take | Which means |
|-|-|
| `flour`, `crumbs` | All of it, apart from what was held back |
| `2/3 of sugar`, `1/2 of crumbs` | That share of the whole amount, or of the whole batch |
| `220 g butter`, `2 apples` | That much of an ingredient, in the unit in which it's listed or a metric one that converts |
| `rest of sugar` | Whatever the other steps leave |
| `held crumbs` | The part that was held back. If no step takes it, it's set aside |

Everything has to be used up exactly, or there's no card. With `25 g butter` in place of `rest of butter`, you get:

    prepcard: line 8: no step uses the last 5 g of 'butter'

## Options

The program reads the recipe from standard input if you don't name a file, and prints the card unless you give `-o`.

| Option | What it does |
|-|-|
| `-o FILE` | Saves the card. |
| `--width PIXELS` | Sets the card's width, which is otherwise 800 pixels. |
| `--times N` | Scales the recipe by N. |
| `--makes N` | Scales the recipe so that it makes N. |
| `--round` | Shows whole grams and milliliters. |

For example, this draws the lasagne for 35, in whole grams:

    tmp/prepcard --makes 35 --round examples/lasagne.recipe -o tmp/lunch.svg

`-o` replaces a file only if it's empty or begins with `<svg`, so it never replaces a recipe. It also writes to pipes and devices.

| Exit code | What it means |
|-|-|
| 1 | The recipe has a mistake, or can't be scaled as you asked. |
| 2 | An option is wrong, the recipe can't be read, or the card would overwrite a file that isn't a card. |
| 3 | The card can't be written. |

## Amounts

An amount ends at the first comma that has no digit straight after it. So `250 g,cold` has a note and `250 g,` has none. There are four kinds of amount:

- **A measured amount** is a number alone, a number and one word, or a fluid measure such as `4 fl oz`, `4 fl. oz` or `4 fluid ounces`. Sums are only done on these.
- **`to taste` or `as needed`** lets an ingredient go into any number of steps.
- **An amount in words** is any other, such as `2 cups packed`, `9 inch round`, `1,5 kg` or `250 g,2 sticks`. It's shown as written and divided by shares only, as in "½ of 9 inch round".
- **No amount,** as in `salt`, `two eggs` or `oil: , 200 ml`, lets an ingredient go into one step only.

If all of an ingredient's amount is one fraction whose top is 10 or more, it's a grade, which is an amount in words. So `beef: 80/20, 2 lb` is "80/20 beef, 2 lb", while `3/2`, `1 11/12` and `11/16 cup` are numbers.

Unless the metric rule below applies, if an ingredient's amount is a decimal, or a step takes a decimal amount of it, its parts are decimals where four places are exact, and otherwise fractions. So `0.35 kg butter` from `1 kg` leaves "0.65 kg". A share such as `0.5 of butter` doesn't count for this, and nothing is rounded without `--round`.

A mixed number, such as `1 1/2` or `2 ½`, stays on one line wherever you write it.

## Metric units

The weights are `g` and `kg`, and the volumes are `ml`, `mL`, `l` and `L`, spelled just so. One dot after any of them is dropped, in an ingredient's amount, in what a step takes and in `makes:`. Other units, such as `tbsp.`, and amounts in words keep their dots.

A step may take any of these weights from another, or any of these volumes from another, such as `200 g butter` from `1 kg`. **No other units convert,** not even `grams`, `Kg` or `cl`.

The **metric rule** says how these are shown. It covers every rounded amount, every metric amount on a scaled card, and all the amounts of an ingredient that a step takes in another unit:
- From 1 kg up, a whole number of grams is shown in kg, as a decimal: "1.25 kg".
- Any other weight is in g, as a decimal where four places are exact, and otherwise as a fraction: "62.5 g", "2083⅓ g".
- Volumes go the same way. The listed spelling is kept, and a change of unit gives `ml` or `l`.

A refusal gives any total or remainder unscaled, and in the listed unit.

## Scaling

`--times N` scales the recipe by N. `--makes N` scales it by N over the number in its `makes:` line, so 60 from `24 portions` is 2½. That line has to be a measured amount. N is written like any number in a recipe, and a factor of one gives the same card as no factor.

| In the recipe | With `--times 3` |
|-|-|
| `sherry: 4 fl oz` | 12 fl oz sherry |
| `1/4 of butter`, from `butter: 500 g` | 375 g butter (of 1.5 kg) |
| `1/2 of sponge`, from `sponge: 9 inch round` | 1½ × 9 inch round sponge |
| `two eggs` | 3 × two eggs |
| `sugar: as needed, about 20 g` | as needed sugar, about 20 g [not scaled] |
| `makes: 2 large bowls` | makes 3 × 2 large bowls |

Scaled amounts are exact unless you add `--round`. Shares of a batch, what's held back, notes and actions aren't scaled, and a note at the top of the card gives the factor. An ingredient's note is marked "[not scaled]" if it has a numeral.

**A rate isn't scaled.** An ingredient's amount is a rate if it has a slash directly between two letters, or the word `per`, in capitals or not. Names, notes and `makes:` don't count. Unscaled, it's shown and divided like any other amount. With any factor but one, the first rate listed is refused, unless the recipe doesn't add up:

    prepcard: line 5: can't scale the rate '18 g/kg'; give the whole amount, or 'as needed, 18 g/kg'

## Rounding

`--round` shows metric amounts to the nearest gram or milliliter, by the metric rule, and a half goes up. It covers a row's amount, the one in "(of …)" and a metric `makes:`. It works alone, or after `--times` or `--makes`.

| Without it | With `--round` |
|-|-|
| 7291⅔ g potatoes | 7.292 kg potatoes |
| 999.5 g starter | 1 kg starter |
| ¾ l water | 750 ml water |
| 9.6 g yeast | 9.6 g yeast |
| 33⅓ g sugar (of 100 g), in three rows | 34 g, 33 g and 33 g sugar (of 100 g) |

- **Small amounts are for the fine scale.** If any of an ingredient's amounts is under 10 g or 10 ml, after scaling and before rounding, it's all shown as it is without the option. So is a `makes:` that's that small.
- **Parts still add back.** If an ingredient's nearest parts don't come to its rounded total, as few as are needed are rounded the other way, those closest to a half first. In a tie, the earlier step has the extra gram. Every amount stays less than 1 g or 1 ml from the exact one.

Other units, counts, amounts in words, shares of a batch, the factor, notes and actions aren't rounded, and the card gets no mark. The recipe still has to add up exactly.

## Limits

- **A size in one word is taken for an amount,** so half of `9 inch` is "4½ inch", and twice it is "18 inch".
- **A dot in a number is always a decimal point,** so `1.500 g` is "1.5 g". Write `1500 g`.
- **A decimal that needs five or more places becomes a fraction,** so `0.33333 cups` is "33333/100000 cup". Write `1/3 cup`.
- **Only common one-word units match their plurals.** A step can take `1 ounce` from `4 ounces`, but not `1 fluid ounce` from `4 fluid ounces`, or `1 lb` from `2 lbs`. Spell the unit as it's listed, or take a share.
- **A quantity in a note is left out of the sums.** In `1 lb, 4 oz` the ounces are a note, so half of it is "½ lb (of 1 lb, 4 oz)". Write `1 lb 4 oz`.
- **A note after `to taste` or `as needed` is shown in every row,** so `oil: as needed, about 200 ml` says "about 200 ml" beside every step that uses it.
- **A note with no numeral isn't marked on a scaled card,** even if it's `plus one yolk`.
- **A quantity in a name isn't scaled or marked,** so three times `yolks (about 6): 120 g` is "360 g yolks (about 6)". In a note, it would be marked.
- **Some grades are missed.** `8/12` is drawn as "⅔", and `16/20 count` as "4/5 count". Put any such grade in the note.
- **A count such as `11/12` or `25/2` is taken for a grade.** Write `12½`, or give a unit.
- **A weight after a grade is a note,** so twice `beef: 80/20, 2 lb` is "2 × 80/20 beef, 2 lb [not scaled]". To have it scaled, write `beef: 2 lb, 80/20`.
- **Some rates are missed.** `2%`, `18 g/100 g`, `18 g / kg`, `2/head` and `6 oz each` are scaled as amounts in words, as in "3 × 2%". In `1 tsp./lb`, `18 g./kg` and `2 percent` the number is multiplied, as in "3 tsp./lb" and "6 percent". Write any such rate after `as needed`.
- **Some other amounts are refused as rates,** such as `2 cups milk/water` and `1 kg w/o bones`. Put those words in the note.
- **Right-to-left text is set left to right.** In Hebrew or Arabic, a number can be parted from its unit, and the `1` and the `½` of `1½` can land on opposite sides of a word.
- **Some text may stick out of its box.** A few rare letters and symbols do, such as ⟶ and 🌶. Japanese and Thai haven't been checked in a browser.
- **A card is wider than you asked if its words don't fit.** You get a warning.
- **A card with very many steps may not be the shortest.** The search stops after a fixed amount of work, and you get a warning. In trials on cards of 1,280 and 1,920 pixels, a few wordy recipes of 30 steps got it, and none of 25.
- **Some sizes are refused.** Those are a fraction that needs more than 64 bits, in the listed unit or in the one that's shown, more than 4,096 steps in a line in one panel, and a `--width` above 1,000,000.
- **Only `-o` checks what it would overwrite.** The shell's `>` has no such check. The file is looked at just before the save, and isn't locked.

## What's proved, and what's only tested

The proofs begin once the recipe has been read. They cover the amounts that are worked out, and where each box goes. **That the right amount and words are then printed in each box is only tested.** The proofs don't show that a good recipe is accepted, or that the program never crashes.

**Proved of the boxes,** at any scale, rounded or not
- **Spans.** A step's box lies beside exactly the rows that have gone into it, in order. A shared preparation counts as one row.
- **Made once.** Each step has just one box, and so does each use of an ingredient or of a shared preparation. A preparation that's used in two places has its own panel, which ends in the step that makes it.
- **No overlaps.** No box covers another.

**Proved of the amounts, before scaling and rounding**
- **Ingredients add back.** Each ingredient is used, and its parts add up to exactly its stated amount. For an amount in words, the shares add up to one. A quantity in a note or a name isn't counted.
- **Nothing is doubled.** Only an ingredient whose amount is `to taste` or `as needed` goes whole into more than one step.
- **Preparations add back.** What the steps take of a preparation, with any part that's set aside, comes to one batch.
- **Parts are as asked.** The part for `1/3 of sugar` or `30 g butter` is exactly that share, or that amount.
- **Units aren't mixed up.** A step can only take an amount in the listed unit, a metric weight from a metric weight, or a metric volume from a metric volume. Whether a plural ending or capitals make a different unit is only tested.

**Proved of scaling and rounding**
- **Scaling is exact.** Each part and total is exactly the recipe's times the factor, even if its unit changes, so the parts still add back. The prefix on an amount in words, or on no amount, is exactly its share times the factor.
- **Rates aren't scaled.** A recipe in which a rate was found never gets a scaled card. Finding the rates is only tested.
- **Rounding is close, and adds back.** It covers just the metric ingredients that have no scaled part under 10 g or 10 ml. The total goes to the nearest gram or milliliter, and a half goes up. The parts are whole grams or milliliters, and add up to that total. Each is less than 1 g or 1 ml from exact, but isn't always the nearest.

**Proved of the text**
- **Numbers.** Writing a number as 1½, 2 5/12 or 0.35 doesn't change its value.
- **Wrapping.** Breaking words into lines loses none, and keeps their order.

**Checked on every run**
- The chosen columns leave each cell the width that its words were measured to need. The proofs about where boxes lie from left to right rely on this check.

**Only tested**
- **Reading.** Tests check that a recipe's lines, names and numbers are read correctly, that a recipe that adds up is accepted, and that a refusal names the line to mend. They also check that a unit is told from a size or a second amount, as in `9 inch round` or `1 cup plus more`, that a grade is told from a count, and that rates are found.
- **The finished card.** The text in each box, the panels' headings and the SVG itself are only tested. Tests draw random recipes with every kind of amount and share, scaled, rounded or neither, and read the spans, amounts and panels back from the SVG.
- **Parts.** Tests check that each part, rounded or not, goes to the step that asked for it, and that a name alone takes all that isn't held back. They also check whether it's written as a decimal or as a fraction, and which metric unit and spelling it's shown in.
- **Units.** Tests try every pair from a list of common units. They check that cup and cups do match, that `Tbsp` and `tbsp` don't, and that an amount is printed with its own unit.
- **Scaling.** Tests check how `--times` and `--makes` are read, that they give the right factor, and that every row gets that one factor. They also check the notes on a scaled card, and the scaled or rounded `makes:` line.
- **Rounding.** Tests check that the card is rounded with `--round` and never without it, that each part is its nearest gram wherever those add back, and which parts move where they don't. They also check that scaling and rounding leave the panels in the same order, and a refusal in the same words.
- **Fitting the text.** Tests check that no line ends inside a mixed number, that text stays in its box, and that boxes stay on the card. That assumes Helvetica, Arial or Liberation Sans, and the widths of characters outside ASCII are estimates. Those of accented Latin letters are tested against a browser's.
- **The card's size.** Tests check that no other widths make the card shorter, unless it comes with the warning that the search stopped. They try all the widths of the columns on small tables, and of the strip of amounts on random recipes. They also check that the card is only wider than you asked if no strip of amounts lets it fit.
- **Saving.** Tests check that saving replaces only a card or an empty file.
