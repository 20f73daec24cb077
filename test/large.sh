#!/bin/sh
# Runs every command on a game of 100,000 fouls, far more than any real one has. Work that grew with
# the square of the events wouldn't finish.
set -e

awk 'BEGIN {
  printf "home Hawks"
  for (i = 0; i <= 25000; i++) printf " h%d", i
  print "\naway Owls Lee\nperiod 1"
  for (i = 0; i < 100000; i++) {
    player = int(i / 4)
    print "1:00 foul F" i " h" player " personal"
    print "1:00 free-throw F" i " Lee made"
    if (i % 4 == 3) print "1:00 sub h" (player + 1) " for h" player
  }
}' > game

printf '%s\n' fouls 'void F0' y 'restore F0' y 'kind F1 shooting2' y 'charge F2 Lee' y status |
  "$PROGRAM" game > out
test "$(grep -cxF 'Committed.' out)" = 4
grep -qxF '1:00 foul F2 Lee personal' game
grep -qE '^1 +Hawks +99999 +no$' out

# F0 gets 100,000 more free throws, none of which was due.
awk 'BEGIN { for (i = 0; i < 100000; i++) print "1:00 free-throw F0 Lee made" }' >> game
printf '%s\n' 'cancel F0' y 'reinstate F0' y 'cancel F0' y 'shoot F9 Lee made 0:30' y points |
  "$PROGRAM" game > out
test "$(grep -cxF 'Committed.' out)" = 4
test "$(grep -cxF '1:00 free-throw F0 Lee made cancelled' game)" = 100001
test "$(tail -n 1 game)" = '0:30 free-throw F9 Lee made'
grep -qE '^Owls +3 +100001 +99995$' out

# Every other event moves up a line when the first is deleted.
cp game expected
awk '{ print } /^period 1$/ { print "1:00 foul Extra h0 personal" }' expected > game
code=0
printf '%s\n' 'delete Extra' y 'delete F0' | "$PROGRAM" game > out || code=$?
test "$code" = 1
cmp game expected
test "$(tail -n 1 out)" = "F0 can't be deleted, because it has 100,001 recorded free throws."

# A play with a word of 2 MB and 200,000 near misses loads, until an event is joined to it.
awk 'BEGIN {
  printf "0:10 play Lee "
  for (i = 0; i < 1000000; i++) printf "0:"
  for (i = 0; i < 200000; i++) printf " play 1:0"
  for (i = 0; i < 200000; i++) printf "\v"
}' >> game
"$PROGRAM" game < /dev/null > out
echo '0:05 foul Extra h0 personal' >> game
code=0
"$PROGRAM" game < /dev/null 2> err || code=$?
test "$code" = 2
grep -qF 'an unusual line break in the middle of a line' err
tr -d '\v' < game > joined
code=0
"$PROGRAM" joined < /dev/null 2> err || code=$?
test "$code" = 2
grep -qF 'two events on one line' err
