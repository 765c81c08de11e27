# Notes

## Open questions
None.

## Rules that must always hold
1. A step's cell spans exactly the ingredients that have gone into it.
2. Before any rounding, a part is exactly the amount that its step asked for, and the parts of a divided ingredient add back to its stated amount, as exact fractions, however they're written and in whichever unit they're shown. On a scaled card, both are times the factor. Where `--round` rounds them, the parts that are shown add back to the total that's shown.
3. A preparation that's used in two places has its own panel, and is made only once.
4. Nothing that the chef listed is missing from the card. A recipe that doesn't add up is refused, with the line to mend.
5. Every word is inside its own cell, and no cell covers another.
6. No other widths of its columns make the card shorter at its width, unless it comes with a warning that the search stopped early.
7. Only an ingredient marked `to taste` or `as needed` goes whole into more than one step.
8. Before any rounding, every scaled amount is exactly the recipe's amount times the one factor, in whichever unit it's shown, and an ingredient's parts add back to its scaled total.
9. Scaling and rounding change no order of rows, no span and no panel.
10. A weight is never taken for a volume.
11. A rounded amount is less than 1 g or 1 ml from the exact one.
12. Nothing is rounded without `--round`.
13. Saving a card never destroys a recipe.
14. No line ends inside a mixed number, whoever wrote it.

## Other rules that a user would notice
- A step's rows are in the order in which the step names them, and steps are numbered in the chef's order.
- A step begins in the first column that it can, even if moving it right would make the card shorter.
- A held part is a second place only if a later step uses it. Otherwise it's set aside, and the step's cell says so.
- A shared preparation is one row where it's used, which names it and the share taken. Its ingredients are only in its own panel.
- Shared panels come first, in the order in which they're finished. The dish is last.
- A step's name is only shown if it heads a panel.
- A card that can't fit `--width` is wider, with a warning. Words are never cut or set smaller.
- In the chef's words, any digits before a space and a fraction are its whole number, as in `9x1 1/2` or `1-1 ½`, unless they end a decimal or another fraction. The SVG's `<title>` isn't a box, and keeps its plain spaces.
- The search for the shortest card stops after a fixed amount of work, with a warning.
- Amounts line up in one strip down the card. They wrap at 84 pixels, unless a wider or a narrower strip makes the card shorter, or a narrower one lets it fit its width.
- Words such as `steps:`, `of` and `for` may be in capitals.
- Names ignore case, can't be repeated, and can't have `:`, `+` or `=` in them. So if an ingredient's or a step's line has two colons, the first needs a space after it. A step can't name the same thing twice.
- An ingredient that no step uses is refused, and so is any step but the last whose result isn't used.
- Numbers are written as `3`, `0.25`, `3/4`, `1 1/2` or `1½`. A dot is always a decimal point.
- A unit's case counts. Common words such as cup and cups match each other. Only the metric units convert: the weights `g` and `kg`, and the volumes `ml`, `mL`, `l` and `L`, spelled just so, or with one dot after them. That dot isn't shown, even in a refusal or in an unscaled `makes:`, which is otherwise as it's written.
- The metric rule: from 1 kg up, a whole number of grams is shown in kg, as a decimal. Any other weight is in g, as a decimal where four places are exact, and otherwise as a fraction. Volumes go the same way. The listed spelling is kept, and a change of unit gives `ml` or `l`.
- The metric rule covers every rounded amount, every metric amount on a scaled card, and all the amounts of an ingredient that a step takes in another unit. Another spelling, such as `ml` from `mL`, counts as another unit.
- Outside the metric rule, if an ingredient's stated amount, or any amount that a step takes of it, is written as a decimal, each of its parts is shown as a decimal where four places are exact, and otherwise as a fraction. That includes a part that's all of it. A share, such as `0.5 of butter`, doesn't count.
- A step's decimal doesn't change the form of the stated amount in "(of 1½ cups)", or of the total or the remainder in a refusal.
- A recipe that doesn't add up gets the same message with or without scaling or rounding, and any total or remainder in it is in the listed unit.
- Sums are only done on a number alone, a number and one word, or a number and two words of which the first is `fl`, `fl.` or `fluid`, in capitals or not. Any other amount is in words, and so is one that joins a second amount, such as `2-3 cloves` or `1 cup+splash`, or has a comma in its number, such as `1,5 kg`, or is an ingredient's grade, such as `80/20`. It's shown as written, and can only be divided by shares, as in "½ of 9 inch round".
- An ingredient with no amount goes into one step only, whatever its name or its note says. One with `to taste` or `as needed` in the amount's place goes into any number. Neither can be divided.
- A comma doesn't begin a note if a digit of any script is straight after it. A sign such as `½` isn't a digit.
- An ingredient's note is about all of it, so a part's row gives the note with the stated amount, as in "¼ cup sugar (of 1 cup, 200 g)". No sums are done on a note.
- A preparation has no stated amount, so it's divided and held back by shares only. A step holds back one part, and one later step may take it.
- `1/2 of lemons` is half of all the lemons, and `1/2 lemons` is half of one. From 1 up, both are counts.
- `--times N` scales by N, and `--makes N` by N over the number in `makes:`. A factor of one gives the same card as no factor. How N is written doesn't matter, and factors and prefixes are never decimals.
- A rate's refusal quotes its amount as it's written, without the note. It comes after a refusal of `--makes`, and before one for too many digits in a row or too many steps. The letters around a rate's slash may be of any script, and `per` is a word wherever no letter touches it.
- All of the `makes:` line is its amount, so `24 portions, small` is in words. `--makes` is refused if that line is missing or isn't an amount that sums are done on. Its N is in the line's own unit.
- On a scaled card, an amount in words is behind its share times the factor, as in "1½ × 9 inch round", "9 inch round" or "½ of 9 inch round". So is its total beside a note, as in "(of 3 × 9 inch round, stale)". An ingredient with no amount gets just the prefix, and `makes:` is scaled like an ingredient's amount.
- `to taste`, `as needed`, shares of a batch, what's held back, notes and actions are never scaled. On a scaled card, an ingredient's note with a numeral of any script in it ends in " [not scaled]", and a note that gives the factor comes before the chef's own.
- `--round` shows a metric row, total or `makes:` to the nearest gram or milliliter, after scaling, and a half goes up. An ingredient with any amount under 10 g or 10 ml before rounding is shown as it is without the option, and so is a `makes:` that's that small.
- If an ingredient's nearest parts don't add back to its nearest total, as few as are needed are rounded the other way, those closest to a half first. Between parts that are as close, the earlier step gets the extra gram.
- The program refuses fractions that need more than 64 bits, in the listed unit or in the one that's shown, more than 4,096 steps in a line in one panel, and a `--width` above 1,000,000.
- A refused recipe leaves any old card alone, and its refusal comes before any about `-o`.
- If `-o` names a file that holds the card's own recipe, even one that was read from a pipe, the refusal says "the recipe". Any other file that isn't a card gets "a file that isn't a card", even if it's read-only. One that can't be read to find out is left alone, with exit code 3.
