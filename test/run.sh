#!/bin/sh
# Plays whole games with the built program, $PROGRAM. It runs in an empty folder.
set -eu

# A seed repeats its game, and another seed doesn't.
"$PROGRAM" --watch --seed 7 > first
"$PROGRAM" --watch --seed 7 > again
"$PROGRAM" --watch --seed 18446744073709551615 > other
cmp first again
test "$(grep ' wrote: ' first)" != "$(grep ' wrote: ' other)"

# A huge line and one that isn't UTF-8 are refused, and the game goes on to its end.
{
  head -c 1000000 /dev/zero | tr '\0' x
  printf '\n\377\376\n'
  for _ in 1 2 3 4; do printf '1\r\n2\r\n\r\n\r\n'; done
} | "$PROGRAM" --seed 7 > played
test "$(grep -c "That isn't one of your cards" played)" = 2
tail -n 1 played | grep -q ' points\.$'

# At a handover, those two lines just get the question again. Input that ends in a private turn
# wipes it before the message, which would otherwise be wiped too.
status=0
{
  head -c 1000000 /dev/zero | tr '\0' a
  printf '\n\377\376\nagata\r\n'
} | "$PROGRAM" --seed 7 --as a,b > shared 2>&1 || status=$?
test "$status" = 1
test "$(grep -c 'look away' shared)" = 3
test "$(tail -n 2 shared)" = "$(printf '\033[H\033[2J\033[3J\ndolls: the input ended before the game did')"

# A player can go back as often as they like, and it changes nothing else.
printf '2\n\n\nquit\n' | "$PROGRAM" --seed 7 > direct
{
  yes "$(printf '1\nback')" | head -n 200000
  printf '2\n\n\nquit\n'
} | "$PROGRAM" --seed 7 > wavering
test "$(grep -c 'You think again' wavering)" = 100000
test "$(sed -n '/^Dima seals/,$p' wavering)" = "$(sed -n '/^Dima seals/,$p' direct)"

# Neither a huge line, one that isn't UTF-8 nor any number of slips changes seats or ends the game.
{
  printf '2\n\npass\n'
  head -c 1000000 /dev/zero | tr '\0' ,
  printf '\n\377\376\n'
  yes q | head -n 100000
  printf 'quit\n'
} | "$PROGRAM" --seed 7 > slipping
test "$(grep -c 'Press Enter to change seats' slipping)" = 100003
test "$(uniq slipping)" = "$(uniq direct)"
