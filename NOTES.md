# Notes

## Rules that must always hold
1. A step's cell spans exactly the ingredients that have gone into it.
2. A part is exactly the amount that its step asked for, and the parts of a divided ingredient add back to its stated amount, as exact fractions, however they're written.
3. A preparation that's used in two places has its own panel, and is made only once.
4. Nothing that the chef listed is missing from the card. A recipe that doesn't add up is refused, with the line to mend.
5. Every word is inside its own cell, and no cell covers another.
6. No other widths of its columns make the card shorter at its width, unless it comes with a warning that the search stopped early.
7. Only an ingredient marked `to taste` or `as needed` goes whole into more than one step.

## Other rules that a user would notice
- A step's rows are in the order in which the step names them, and steps are numbered in the chef's order.
- A step begins in the first column that it can, even if moving it right would make the card shorter.
- A held part is a second place only if a later step uses it. Otherwise it's set aside, and the step's cell says so.
- A shared preparation is one row where it's used, which names it and the share taken. Its ingredients are only in its own panel.
- Shared panels come first, in the order in which they're finished. The dish is last.
- A step's name is only shown if it heads a panel.
- A card that can't fit `--width` is wider, with a warning. Words are never cut or set smaller.
- The search for the shortest card stops after a fixed amount of work, with a warning.
- Amounts line up in one strip down the card. They wrap at 84 pixels, unless a wider or a narrower strip makes the card shorter, or a narrower one lets it fit its width.
- Words such as `steps:`, `of` and `for` may be in capitals.
- Names ignore case, can't be repeated, and can't have `:`, `+` or `=` in them. So if an ingredient's or a step's line has two colons, the first needs a space after it. A step can't name the same thing twice.
- An ingredient that no step uses is refused, and so is any step but the last whose result isn't used.
- Numbers are written as `3`, `0.25`, `3/4`, `1 1/2` or `1½`. A dot is always a decimal point.
- Units are never converted, and their case counts. Common words such as cup and cups match each other.
- If an ingredient's stated amount, or any amount that a step takes of it, is written as a decimal, each of its parts is shown as a decimal where four places are exact, and otherwise as a fraction. That includes a part that's all of it. A share, such as `0.5 of butter`, doesn't count. Nothing is rounded.
- A step's decimal doesn't change the form of the stated amount in "(of 1½ cups)", or of the total or the remainder in a refusal.
- Sums are only done on a number alone, a number and one word, or a number and two words of which the first is `fl`, `fl.` or `fluid`, in capitals or not. Any other amount is in words, and so is one that joins a second amount, such as `2-3 cloves` or `1 cup+splash`, or has a comma in its number, such as `1,5 kg`. It's shown as written, and can only be divided by shares, as in "½ of 9 inch round".
- An ingredient with no amount goes into one step only, whatever its name or its note says. One with `to taste` or `as needed` in the amount's place goes into any number. Neither can be divided.
- An ingredient's note is about all of it, so a part's row gives the note with the stated amount, as in "¼ cup sugar (of 1 cup, 200 g)". No sums are done on a note.
- A preparation has no stated amount, so it's divided and held back by shares only. A step holds back one part, and one later step may take it.
- `1/2 of lemons` is half of all the lemons, and `1/2 lemons` is half of one. From 1 up, both are counts.
- The program refuses fractions that need more than 64 bits, more than 4,096 steps in a line in one panel, and a `--width` above 1,000,000.
- A refused recipe leaves any old card alone, and a card never overwrites a file that holds its recipe, even if that was read from a pipe.
