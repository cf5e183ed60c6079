#!/bin/sh
# Plays a whole season through the built program, $PROGRAM.
set -eu

yes next | head -n 35 > days
"$PROGRAM" --seed 1 < days > first
cat days | "$PROGRAM" --seed 1 > second
cmp first second
grep -q 'The season is over' first
