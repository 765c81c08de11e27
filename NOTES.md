# Notes

## Open questions
None.

## Rules that must always hold
1. A step's cell spans exactly the ingredients that have gone into it.
2. Before any rounding, an ingredient's total is exactly its stated amount, and each part is exactly what its step asked for, both times the card's one factor. The parts add back to the total as exact fractions, however they're written and in whichever unit they're shown. Only an ingredient marked `to taste` or `as needed` goes whole into more than one step.
3. A preparation that's used in two places has its own panel, and is made only once.
4. Nothing that the chef listed is missing from the card. A recipe that doesn't add up is refused, with the line to mend.
5. Every word is inside its own cell, and no cell covers another.
6. No other widths of its columns make the card shorter at its width, unless it comes with a warning that the search stopped early.
7. Nothing is rounded without `--round`. A rounded amount is less than 1 g or 1 ml from the exact one, and the rounded parts add back to the total that's shown.
8. Scaling and rounding change no order of rows, no span and no panel.
9. A weight is never taken for a volume.
10. Saving a card never destroys a recipe.
11. No line ends inside a mixed number, whoever wrote it.

## Other rules that a user would notice

### The card
- A step's rows are in the order in which the step names them, and steps are numbered in the chef's order.
- A step begins in the first column that it can, even if moving it right would make the card shorter.
- A held part is a second place only if a later step uses it. If it's set aside, the step's cell still says that it's held back.
- A shared preparation is one row where it's used, which names it and the share taken. Its ingredients are only in its own panel.
- Shared panels come first, in the order in which they're finished. The dish is last.
- A step's name is only shown if it heads a panel.
- Amounts line up in one strip down the card. They wrap at 84 pixels, unless a wider or a narrower strip makes the card shorter, or a narrower one lets it fit its width.
- Words are never cut or set smaller to fit.
- In the chef's words, any digits before a space and a fraction are its whole number, as in `9x1 1/2` or `1-1 ½`, unless they end a decimal or another fraction. The SVG's `<title>` isn't a box, and keeps its plain spaces.

### Reading a recipe
- Words such as `steps:`, `of` and `for` may be in capitals.
- Names ignore case, can't be repeated, and can't have `:`, `+` or `=` in them. So if an ingredient's or a step's line has two colons, the first needs a space after it. A step can't name the same thing twice.
- The `fl`, `fl.` or `fluid` of a fluid measure may be in capitals, and any one word may follow it.
- An amount that joins a second one, such as `2-3 cloves` or `1 cup+splash`, is in words.
- An ingredient with no amount, or with `to taste` or `as needed`, can't be divided.
- The digit that keeps a comma from beginning a note may be of any script. A sign such as `½` isn't a digit.
- A preparation has no stated amount, so it's divided and held back by shares only. A step holds back one part, and one later step may take it.
- `1/2 of lemons` is half of all the lemons, and `1/2 lemons` is half of one. From 1 up, both are counts.
- All of the `makes:` line is its amount, so `24 portions, small` is in words.

### Showing amounts
- An unscaled `makes:` that isn't rounded is as it's written, but for a metric unit's dot.
- For the metric rule, another spelling, such as `ml` from `mL`, counts as another unit.
- A step's decimal makes its part a decimal even if that's all of the ingredient. It doesn't change the form of the stated amount in "(of 1½ cups)", or of the total or the remainder in a refusal.
- How the N of `--times` or `--makes` is written doesn't matter, and factors and prefixes are never decimals.
- An amount in words has no prefix if its share times the factor is one. Its total is only shown beside a note, and is scaled too, as in "(of 3 × 9 inch round, stale)".
- The numeral that marks a note "[not scaled]" may be of any script. The note that gives the factor comes before the chef's own.

### Refusals
- A refusal quotes a metric amount without its unit's dot.
- A rate's refusal quotes its amount as it's written, without the note. It comes after a refusal of `--makes`, and before one for too many digits in a row or too many steps. The letters around a rate's slash may be of any script, and `per` is a word wherever no letter touches it.
- A refused recipe leaves any old card alone, and its refusal comes before any about `-o`.
- If `-o` names a file that holds the card's own recipe, even one that was read from a pipe, the refusal says "the recipe". Any other file that isn't a card gets "a file that isn't a card", even if it's read-only. One that can't be read to find out is left alone, with exit code 3.
