#!/bin/sh
# A report that couldn't be written mustn't exit as a pass.
set -eu
[ -w /dev/full ] || { echo "there's no /dev/full" > "$SKIP_FILE"; exit 0; }

printf 'sensor A\nrange 0 1\ncurve 0 1\n' > in
"$PROGRAM" in > out

code=0
"$PROGRAM" in > /dev/full 2> err || code=$?
[ "$code" = 2 ]
grep -qF 'the report is incomplete' err

# A reader that stops early gets the usual code for a closed pipe, and no message.
awk 'BEGIN { for (i = 0; i < 50000; i++) print "sensor A\nrange 0 1\ncurve 0 1" }' > many
{ "$PROGRAM" many 2> err || echo $? > code; } | head -n 1 > out
[ "$(cat code)" = 141 ]
[ ! -s err ]
