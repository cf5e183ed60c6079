#!/bin/sh
# Plays a whole season through the built program, $PROGRAM.
set -eu

yes next | head -n 35 > days
"$PROGRAM" --seed 1 < days > first
cat days | "$PROGRAM" --seed 1 > second
cmp first second
grep -q 'The season is over' first

# A phrase has no length limit. This one has 20,000 words, and is loose in the house all season.
awk 'BEGIN { printf "teach captain"; for (i = 0; i < 10000; i++) printf " your w%d", i; print "" }' > long
cat long days | "$PROGRAM" --seed 3 > third
grep -q '^  \* Captain: "your w0 your w1 .* your w9999"' third
grep -q 'The season is over' third

# A coax has none either. These two phrases have 100,000 words each, and share only the last but one.
words() { awk -v w="$1" 'BEGIN { for (i = 0; i < 100000; i++) printf " %s%d", w, i }'; }
printf 'teach captain%s so long\nnext\ncoax captain 1%s so what\n' "$(words a)" "$(words b)" > coax
printf 'next\nlook captain\n' | cat coax - days | "$PROGRAM" --seed 3 > fourth
grep -q '^  It will turn "a0 a1 .* a99999 so long" into "a0 a1 .* a99999 so what"$' fourth
grep -q '^  #.* [0-9]\. "a0 a1 .* a99999 so what"$' fourth
grep -q 'The season is over' fourth

# Nor has a run with no space in it. These have 100,000 words each, parted only by marks.
run() { awk -v w="$1" 'BEGIN { for (i = 0; i < 100000; i++) printf "%s", w }'; }
printf 'teach captain %ssea\nteach doom %s🐶\n' "$(run 'İ‘s&')" "$(run '🦜★')" > runs
cat runs days | "$PROGRAM" --seed 3 > fifth
grep -q '^  Mr Flint would love it\.$' fifth
grep -q 'The season is over' fifth
