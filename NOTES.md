# Notes

## Open questions about the spec
- **Is a part that's held back a second "place"?** Here it is only if a later step uses it. Then the preparation gets its own panel. If no step does, the part is set aside, and the step's cell says so.
- **What does a cell span when a shared preparation has gone into it?** Here, one row that names the preparation and the share taken. Its own ingredients are in its own panel, so that nobody weighs them twice.
- **How wide is the space beside the order screen?** The spec doesn't say, so `--width` sets it. A recipe that can't fit gets a wider card and a warning, since a cut word or smaller type would be harder to read.

## Rules that must always hold
1. A step's cell spans exactly the ingredients that have gone into it.
2. The parts of a divided ingredient add back to its stated amount, as exact fractions.
3. A preparation that's used in two places has its own panel, and is made only once.
4. Nothing that the chef listed is missing from the card. A recipe that doesn't add up is refused, with the line to mend.
5. Every word is inside its own cell, and no cell covers another.
6. The card is no taller than it has to be at its width.
