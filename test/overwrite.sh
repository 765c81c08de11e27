#!/bin/sh
# However the recipe is read, and by whatever name the card is saved, the recipe survives.
set -eu

printf 'recipe: Tea\ningredients:\nleaves: 5 g\nsteps:\ntea = leaves: steep\n' > original

for out in tea ./tea symbolic hard; do
  for command in \
    '"$PROGRAM" tea' '"$PROGRAM" symbolic' '"$PROGRAM" hard' '"$PROGRAM" < tea' \
    '"$PROGRAM" - < tea' '"$PROGRAM" /dev/stdin < tea' 'cat tea | "$PROGRAM"'
  do
    rm -f tea symbolic hard
    cp original tea
    ln -s tea symbolic
    ln tea hard
    code=0
    eval "$command -o $out" 2> err || code=$?
    cmp -s original "$out" || { echo "$command -o $out: the recipe is gone"; exit 1; }
    [ "$code" = 2 ]
    grep -q 'the card would overwrite the recipe' err

    # An old card is replaced, even one of the same size.
    sed '1s/..../<svg/' original > card.svg
    eval "$command -o card.svg"
    grep -q '</svg>' card.svg
  done
done

# So does a recipe that the card wasn't made from.
sed s/5/6/ original > strong
for out in tea ./tea symbolic hard 'tea >> tea'; do
  for command in '"$PROGRAM" strong' '"$PROGRAM" < strong' 'sed s/5/6/ tea | "$PROGRAM"'; do
    code=0
    eval "$command -o $out" 2> err || code=$?
    for name in tea symbolic hard; do
      cmp -s original "$name" || { echo "$command -o $out: the recipe is gone"; exit 1; }
    done
    [ "$code" = 2 ]
    grep -q "the card would overwrite a file that isn't a card" err
  done
done

# Pipes and devices are written, and never read.
"$PROGRAM" tea > card.svg
"$PROGRAM" tea -o /dev/null
mkfifo pipe
timeout 20 cat pipe > piped &
timeout 20 "$PROGRAM" tea -o pipe
wait
cmp card.svg piped

# A standard stream is added to, even if the shell has sent it to a file that isn't a card.
# A link to that file counts as the stream.
ln -s /dev/stdout output
ln -s page linked
for out in '/dev/stdout >>' '/dev/fd/1 >>' 'output >>' 'linked >>' '/dev/stderr 2>>'; do
  echo '<html>' > page
  eval "\"\$PROGRAM\" tea -o $out page"
  { echo '<html>'; cat card.svg; } | cmp - page
done

# But the card isn't added to its own recipe that way.
for command in '"$PROGRAM" tea' '"$PROGRAM" < tea' 'cat tea | "$PROGRAM"'; do
  code=0
  eval "$command -o /dev/stdout >> tea" 2> err || code=$?
  cmp original tea
  [ "$code" = 2 ]
  grep -q 'the card would overwrite the recipe' err
done

# Nor is it written to the pipe that the recipe came from.
timeout 20 sh -c 'cat tea > pipe' &
code=0
timeout 20 "$PROGRAM" pipe -o pipe 2> err || code=$?
wait
[ "$code" = 2 ]
grep -q 'the card would overwrite the recipe' err
