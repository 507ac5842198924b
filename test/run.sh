#!/bin/sh
# Plays the built program, $PROGRAM, in an empty folder.
set -eu

# Each question takes one of these two lines and refuses the other, so they play a whole game.
moves() { yes "$(printf 'b\n8')" | head -n 400; }

# Fails unless every line of this file fits an ordinary terminal.
check_width() { awk 'length > 80 { print "too wide: " $0; exit 1 }' "$1"; }

# Fails unless this file has so many rows of profits, and each adds up to zero.
check_profits() {
  grep '^profit' "$1" | tr -d '.' |
    awk -F'|' -v rows="$2" '$2 + $3 + $4 + $5 != 0 { bad = 1 } END { exit bad || NR != rows }'
}

# Bridge 9002 is the strongest of the first million.
for seed in 1 2 3 4 5 6 7 8 9 10 9002; do
  moves | "$PROGRAM" --seed "$seed" > out
  grep -q 'COLLAPSES!' out
  if grep 'Trading is closed' out; then exit 1; fi
  check_profits out 1
  check_width out
done

# The longest match, at the highest stakes, with no pot and with the largest. Bridge 9002 comes third
# in the first of these, and the others have the highest and the lowest seed.
for seed in -1999990998 9223372025854775807 -9223372036854775808; do
  for ante in '' --ante=9; do
    yes "$(printf 's 3\ns 3\ns 3\n3\n ')" | head -n 9000 | "$PROGRAM" --bridges 12 $ante --seed "$seed" > out
    [ "$(grep -c 'COLLAPSES!' out)" = 12 ]
    grep -q '^Match over' out
    [ "$(grep -e --seed out)" = "$(tail -n 1 out)" ]
    check_profits out 12
    check_width out
    sed -n '/^\*\*\* Bridge 1 /,$p' out | grep -Ev '^(pot|profit|match|To play|  [1-4]\.) | the pot of | with \+' > "play$ante"
  done

  # The pot's rules, its rows and the results are all that it changes.
  cmp play play--ante=9
  [ "$(grep -c ' the pot of 36.0.$' out)" = 12 ]
done

# The real source of seeds fills all 18 digits, and the last line still fits and replays the match.
for _ in $(seq 20); do "$PROGRAM" --bridges 12 --ante 9 < /dev/null > out; tail -n 1 out; done > last
grep -Eq -e '--seed [0-9]{18}$' last
check_width last
"$PROGRAM" $(tail -n 1 out | sed 's/.*, add //') < /dev/null | cmp - out

# A huge line that isn't even text is only a mistake.
{ head -c 20000000 /dev/zero | tr '\0' '\377'; echo; moves; } | "$PROGRAM" --seed 7 > noisy
moves | "$PROGRAM" --seed 7 > out
[ "$(grep '^profit' noisy)" = "$(grep '^profit' out)" ]

# Input that can't be read isn't taken for quitting.
code=0
"$PROGRAM" --seed 7 < . > out 2> errors || code=$?
[ "$code" = 2 ]
grep -q 'standard input' errors
if grep 'COLLAPSES!' out; then exit 1; fi
