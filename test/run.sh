#!/bin/sh
# Plays whole games through the built program, $PROGRAM. It runs in an empty folder.
set -eu

# Enter is a pull and never a flock, and "g" is a flock and never a pull. A lookout needs two rounds.
for round in $(seq 12); do printf '\n\ng\n'; done > moves

# A game with a fresh seed can be played again from the options that it prints.
"$PROGRAM" < moves > first
grep -q 'The palace comes down on' first
"$PROGRAM" $(sed -n 's/^To play this deal again: //p' first) < moves > second
diff first second

# A line of ten million letters is just another mistake.
{ head -c 10000000 /dev/zero | tr '\0' s; echo; cat moves; } | "$PROGRAM" --seed 1 > long
grep -q 'A pull is one to three' long
grep -q 'The palace comes down on' long

# It's the same at the lookout's two questions. In this game you rest on day 2.
long_line() { head -c 10000000 /dev/zero | tr '\0' g; echo; }
{ printf 'sse\nsse\nc\n'; long_line; echo g; long_line; echo; } | "$PROGRAM" --seed 1 --role loyal > watch
grep -q '^Lookout: You say Greylag pulled nnn, not eee.$' watch

# Twenty thousand calls that are taken back leave the rest of the game as it was.
{ yes "$(printf 'ssw\nundo')" | head -n 40000; cat moves; } | "$PROGRAM" --seed 1 > undone
test "$(grep -c '^Taken back\.$' undone)" = 20000
"$PROGRAM" --seed 1 < moves | sed -n '/^> What do you call/,$p' > direct
tail -n "$(wc -l < direct)" undone | diff - direct

"$PROGRAM" --help | grep -q usage
