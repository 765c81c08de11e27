#!/bin/sh
# Whatever keeps the card from being written, and however the recipe was read, the exit code is 3.
set -eu

printf 'recipe: Tea\ningredients:\nleaves: 5 g\nsteps:\ntea = leaves: steep\n' > tea
ln -s loop loop

for recipe in tea -; do
  for out in . missing/card.svg tea/card.svg loop loop/card.svg "$(printf '%0300d' 0)" /dev/full; do
    code=0
    "$PROGRAM" "$recipe" -o "$out" < tea 2> err || code=$?
    [ "$code" = 3 ] || { echo "$recipe -o $out: exit code $code"; exit 1; }
    grep -q "couldn't write the card" err
  done
done
