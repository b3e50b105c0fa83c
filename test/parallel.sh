#!/bin/sh
# Twenty real processes create records at once, and then all try to replace the same clause.
set -eu

"$PROGRAM" new Base --clause a=Base
"$PROGRAM" propose 1
"$PROGRAM" accept 1

for n in $(seq 2 21); do "$PROGRAM" new "Rival $n" --replaces 1 --clause "a=Rival $n" & done
wait
for n in $(seq 2 21); do "$PROGRAM" propose "$n" & done
wait
for n in $(seq 2 21); do "$PROGRAM" accept "$n" 2> /dev/null & done
wait

"$PROGRAM" check
"$PROGRAM" list > list
test "$(grep -c '  accepted  ' list)" = 1
test "$(grep -c '  sent back  ' list)" = 19
test "$(wc -l < list)" -eq 21
