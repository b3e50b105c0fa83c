#!/bin/sh
# Today is the local date. These two zones are 26 hours apart, so they never share one.
set -eu

east=Pacific/Kiritimati west=Etc/GMT+12
[ "$(TZ=$east date +%z)" = +1400 ] || { echo "no time zones are installed" > "$SKIP_FILE"; exit 0; }

"$PROGRAM" new Zones --clause a=Rule
"$PROGRAM" propose 1

day=$(TZ=$east date +%F)
if TZ=$west "$PROGRAM" accept 1 --on "$day" 2> refusal; then echo "accepted too early"; exit 1; fi
grep -qF "$day is in the future" refusal
TZ=$east "$PROGRAM" accept 1 --on "$day"

TZ=$east "$PROGRAM" | grep -F "0001.a (since $day)"
TZ=$west "$PROGRAM" | grep -F "Nothing is in force"
