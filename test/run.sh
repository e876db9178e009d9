#!/bin/sh
# Plays whole games with the built program, $PROGRAM. It runs in an empty folder.
set -eu

# A seed repeats its game, and another seed doesn't.
"$PROGRAM" --seed 7 > first
"$PROGRAM" --seed 7 > again
"$PROGRAM" --seed 18446744073709551615 > other
cmp first again
test "$(grep ' wrote: ' first)" != "$(grep ' wrote: ' other)"
