#!/bin/sh
# Runs the built program on recipes far larger than any kitchen's.
set -eu

# Prints a recipe of $1 steps, each of which adds one ingredient to the step before it.
chain() {
  awk -v n="$1" 'BEGIN {
    print "recipe: Chain\ningredients:"
    for (i = 1; i <= n; i++) print "i" i ": 1 g"
    print "steps:\ns1 = i1: stir"
    for (i = 2; i <= n; i++) print "s" i " = s" (i - 1) " + i" i ": whisk until pale, then fold"
  }'
}

# Prints a recipe of $1 preparations that are each used twice, and share a kilo of salt.
shared() {
  awk -v n="$1" 'BEGIN {
    print "recipe: Shared\ningredients:\nsalt: 1 kg\nsteps:"
    for (i = 1; i <= n; i++) {
      print "a" i " = 1/" n " of salt" before ": stir\nhold back 1/3\nb" i " = a" i ": bake"
      before = " + b" i " + held a" i
    }
    print "dish = " substr(before, 4) ": serve"
  }'
}

# Prints a recipe of $1 wordy steps in one row, which has very many widths to try.
wordy() {
  awk -v n="$1" 'BEGIN {
    words = "whisk until pale and thick, then fold in the rest very gently and leave it to stand"
    print "recipe: Wordy\ningredients:\ns0\nsteps:"
    for (i = 1; i <= n; i++) print "s" i " = s" (i - 1) ": " substr(words, 1 + i * 7 % 40)
  }'
}

# Prints $1 words on one line.
words() {
  awk -v n="$1" 'BEGIN { for (i = 1; i <= n; i++) printf "%s ", substr("caramelize", 1 + i * i % 7) }'
  echo
}

expect_count() {
  found=$(grep -c -- "$2" card.svg)
  [ "$found" = "$1" ] || { echo "expected $1 of '$2', but found $found"; exit 1; }
}

chain 4000 | "$PROGRAM" -o card.svg 2> err
expect_count 8001 '<g>'
grep -q "pixels wide, as its words don't fit in 800" err

shared 10000 | "$PROGRAM" -o card.svg 2> err
[ ! -s err ]
expect_count 10000 'make once'
expect_count 10000 '>1/10000 kg<'

shared 10000 | "$PROGRAM" --times 2½ -o card.svg 2> err
[ ! -s err ]
expect_count 10000 '>0.25 g<'

# Each part is 12.5 g, so half of them have to be rounded down.
shared 10000 | "$PROGRAM" --times 125 --round -o card.svg 2> err
[ ! -s err ]
expect_count 5000 '>13 g<'
expect_count 5000 '>12 g<'

wordy 1000 | "$PROGRAM" -w 150000 -o card.svg 2> err
expect_count 1002 '<g>'
grep -q 'the card may not be the shortest' err

# Long text takes time in proportion to its length, in any of the chef's places or in all of them.
cat > blanks <<'END'
recipe: TITLE
makes: YIELD
note: FIRST
ingredients:
STUFF: AMOUNT, REMARK
steps:
SHARED = STUFF: ACTION
hold back 1/4 for PURPOSE
base = SHARED: roll
DISH = base + held SHARED: bake
END
words 100000 > text
places='TITLE YIELD FIRST STUFF AMOUNT REMARK SHARED ACTION PURPOSE DISH'
for place in $places "$(echo "$places" | tr ' ' '|')"; do
  awk -v place="$place" 'NR == 1 { text = $0; next } { gsub(place, text "&"); print }' text blanks > long
  timeout 20 "$PROGRAM" long -o card.svg 2> err || { echo "long text in $place failed"; exit 1; }
  [ ! -s err ]
done

timeout 20 "$PROGRAM" long --times 3 -o card.svg 2> err
[ ! -s err ]

# So does text that's all mixed numbers and decimal commas.
awk 'BEGIN { for (i = 1; i <= 50000; i++) printf "1,5 %d 1/2 ", i % 97; print "" }' > text
awk 'NR == 1 { text = $0; next } { gsub("AMOUNT|ACTION", text "&"); print }' text blanks > long
timeout 20 "$PROGRAM" long --times 3 -o card.svg 2> err
[ ! -s err ]
[ "$(grep -o "$(printf '[0-9]\302\2401/2')" card.svg | wc -l)" -eq 100000 ]  # with no-break spaces

code=0
chain 5000 | "$PROGRAM" > out 2> err || code=$?
[ "$code" = 1 ]
[ ! -s out ]
grep -q 'too many steps follow one another' err
