#!/bin/sh
# Runs the built program, $PROGRAM, in an empty folder.
set -e

cat > game <<'END'
home Hawks Diaz
away Owls Lee
team-foul-limit 1
period 1
9:00 foul F1 Diaz personal
8:00 foul F2 Diaz personal
8:00 free-throw F2 Lee made
8:00 free-throw F2 Lee made
END

"$PROGRAM" game < /dev/null > out
grep -qF 'after F1 at 9:00' out

printf 'void F1\ny\n' | "$PROGRAM" game > out
grep -qF 'Free throws: 2 wrongly awarded, 0 wrongly missed' out
grep -qxF '9:00 foul F1 Diaz personal void' game

# A new run starts from the amended events.
"$PROGRAM" game < /dev/null > out
grep -qF 'after F2 at 8:00' out

code=0
"$PROGRAM" missing 2> err || code=$?
test "$code" = 2
grep -qF 'no such file or folder' err

# With output that can't be written, a yes still commits.
if test -w /dev/full; then
  code=0
  printf 'restore F1\ny\n' | "$PROGRAM" game > /dev/full 2> err || code=$?
  test "$code" = 101
  grep -qF "couldn't write its standard output" err
  grep -qxF '9:00 foul F1 Diaz personal' game
fi
