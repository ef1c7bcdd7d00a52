#!/bin/sh
# A report that couldn't be written mustn't exit as a pass.
set -eu
[ -w /dev/full ] || { echo "there's no /dev/full" > "$SKIP_FILE"; exit 0; }

printf 'sensor A\nrange 0 1\ncurve 0 1\n' > in
"$PROGRAM" in > out

code=0
"$PROGRAM" in > /dev/full 2> err || code=$?
[ "$code" = 2 ]
grep -qF 'the report is incomplete' err
