#!/bin/sh
# However the recipe is read, and by whatever name the card is saved, the recipe survives.
set -eu

printf 'recipe: Tea\ningredients:\nleaves: 5 g\nsteps:\ntea = leaves: steep\n' > original

for out in tea ./tea symbolic hard; do
  for command in \
    '"$PROGRAM" tea' '"$PROGRAM" symbolic' '"$PROGRAM" hard' '"$PROGRAM" < tea' \
    '"$PROGRAM" - < tea' '"$PROGRAM" /dev/stdin < tea' 'cat tea | "$PROGRAM"'
  do
    rm -f tea symbolic hard
    cp original tea
    ln -s tea symbolic
    ln tea hard
    code=0
    eval "$command -o $out" 2> err || code=$?
    cmp -s original "$out" || { echo "$command -o $out: the recipe is gone"; exit 1; }
    [ "$code" = 2 ]
    grep -q 'the card would overwrite the recipe' err

    # Any other file is replaced, even one of the same size.
    tr a b < original > card.svg
    eval "$command -o card.svg"
    grep -q '</svg>' card.svg
  done
done
