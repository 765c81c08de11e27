# Kitchen Prep Merge Cards

`prepcard` turns a recipe into an SVG card that a cook can take in at a glance. Each ingredient is a row, and the rows merge, from left to right, into the steps that combine them. It orders the rows, works out divided amounts, gives each shared preparation a panel, and chooses the column widths that keep the card short.

![The card for examples/lasagne.recipe](examples/lasagne.svg)

## Running it

    stet build -o tmp/prepcard
    tmp/prepcard examples/lasagne.recipe -o examples/lasagne.svg
    tmp/prepcard --width 600 < examples/benedict.recipe > tmp/benedict.svg

A card is 800 pixels wide unless you say otherwise. The exit code is 1 for a mistake in the recipe, 2 for a wrong option or a file that can't be read, and 3 if the card can't be written.

## Writing a recipe

    # A line that begins with # is left off the card.
    recipe: Apple crumble bars
    makes: 16
    note: Heat the oven to 180 °C.

    ingredients:
      flour: 2 1/2 cups
      butter: 250 g, cold
      sugar: 1 cup
      apples: 6, sliced
      cinnamon: to taste

    steps:
      crumbs = flour + 220 g butter + 2/3 of sugar: rub together
        hold back 1/3 for the top
      base = crumbs: press into the pan, and bake 15 min
      filling = apples + rest of butter + rest of sugar + cinnamon: stew 10 min
      bars = base + filling + held crumbs: layer, and bake 30 min

An ingredient is `name: amount, note`. A step is `name = this + that: what to do`. It can use ingredients and earlier steps, and the last step makes the dish. `makes:`, `note:` and the indents are optional.

| A step can take | Which means |
|-|-|
| `flour`, `crumbs` | All of it, apart from what was held back |
| `2/3 of sugar`, `1/2 of crumbs` | That share of the whole amount, or of the whole batch |
| `220 g butter`, `2 apples` | That much of an ingredient, in the unit in which it's listed |
| `rest of sugar` | Whatever the other steps leave |
| `held crumbs` | The part that was held back. If no step takes it, it's set aside |

Everything has to be used up exactly, or there's no card. With `25 g butter` in place of `rest of butter`, you get:

    prepcard: line 8: no step uses the last 5 g of 'butter'

## What's proved, and what isn't

**Proved**
- In the table that's worked out for each panel, a step's cell spans exactly the rows that have gone into it. A shared preparation counts as one row.
- A preparation that's used in two places has its own panel, which ends in the cell that makes it.
- Shares that are accepted add up to exactly one, and each step that names a share gets just that. The amount that's worked out for a share of a measured ingredient is exact.

**Checked on every run**
- Each step has one cell in all of the panels, so nothing is made twice or left out.

**Only tested**
- Reading the recipe, passing each step's share to those proved parts, and accepting every recipe that adds up.
- Turning the tables into the picture. Tests draw random recipes, and read the spans, amounts and panels back from the SVG. They also check that no boxes overlap, and that text stays in its box. That assumes Helvetica, Arial or Liberation Sans, and the widths of characters outside ASCII are estimates.
- That no other column widths give a shorter panel, by trying them all on small tables. The strip of amounts isn't part of that search, and on a huge recipe it stops early with the best that it has found.
