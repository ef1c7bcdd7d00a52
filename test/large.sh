#!/bin/sh
# Runs the built program, $PROGRAM, on long files, a deep search, long numbers and a high degree.
set -eu

# Takes the expected exit code and then the program's arguments, and leaves the report in `out`.
run() {
  expected=$1
  shift
  code=0
  "$PROGRAM" "$@" > out || code=$?
  [ "$code" = "$expected" ] || { echo "$*: exited with $code, and not $expected"; exit 1; }
}

expect_line() {
  grep -qxE -- "$1" out || { echo "no line matches '$1' in:"; tail -n 5 out; exit 1; }
}

# Only the last curve is too far from its predecessor.
awk 'BEGIN {
  for (i = 1; i <= 100000; i++) {
    printf "sensor cell-%d\nrange 0.05 2.5\ntolerance 0.99999\n", i
    printf "curve %de-5 250.13 -1.246 3.1e-2 -4.4e-4 7e-6\n", i
    print "previous 0 250.13 -1.246 3.1e-2 -4.4e-4 7e-6"
  }
}' > many
run 1 many
expect_line 'cell-100000: FAILED'
expect_line '100,000 sensors: 99,999 passed, 1 failed, 0 undecided'

# Standard input gives the same report, whether it's a file or a pipe.
mv out first
run 1 - < many
cmp first out
cat many | run 1 -
cmp first out

# So does a folder of exports that each begin with a byte-order mark.
sed "s/^sensor/$(printf '\357\273\277')&/" many > joined
run 1 joined
cmp first out
cat joined | run 1 -
cmp first out

# The drift is i / 100,000 kN, and the least force is a little over 12.5 kN.
sed 's/^tolerance.*/tolerance 0.02%FS or 4% or 0.1/' many > percentages
(ulimit -t 60; run 1 percentages)
expect_line '100,000 sensors: 50,013 passed, 49,987 failed, 0 undecided'

# With --places, only the lines beneath a check differ. The drift is over the tolerance at 0.05, which
# has too many places, and also at 0.1.
sed 's/^tolerance.*/tolerance 0.5/' many > failing
run 1 failing
grep -v '^    ' out > checks
(ulimit -t 60; run 1 --places 1 failing)
grep -v '^    ' out | cmp checks -
[ "$(grep -c '^    reading 0\.1 gives ' out)" = 50000 ]

# The first 4,999 drifts are under 0.55, so they need more places. The others have one.
[ "$(grep '^    reading' out | tail -n +5000 | grep -cE ' gives [0-9]+(\.[1-9])?$')" = 45001 ]
[ "$(grep -cE 'which is 0\.50{0,3}[1-9] away' out)" = 4999 ]

# Of two mistakes that are far apart, the first is reported, and no sensor is.
{ cat many; echo 'curve 1'; cat many; echo 'oops'; } > wrong
run 2 wrong 2> err
[ ! -s out ]
grep -qxF 'calprove: line 500001: cell-100000 already has a curve line' err

# A copy that lost its last exponent gets no report, however it's read.
head -c "$(($(wc -c < many) - 4))" many > cut
refuses_cut() {
  run 2 "$1" 2> err
  [ ! -s out ]
  grep -qF 'calprove: line 500000: this line has no line feed' err
}
refuses_cut cut
refuses_cut - < cut
cat cut | refuses_cut -

# The slope of (3x - 1)³ touches zero at a third.
printf 'sensor touch\nrange 0 1\ncurve -1 9 -27 27\n' > touch
run 3 --depth 20000 touch
expect_line '    readings from 0\.3{6000}[0-9]+ to 0\.3{6000}[0-9]+'

# This dip is about 1e-500 wide.
printf 'sensor dip\nrange -1 2\ncurve 1 -1e-999 0 1\n' > dip
run 3 --depth 1600 dip
run 1 --depth 1700 dip

# None of its 3e30 short readings shows it, so the long ones stay.
(ulimit -t 20; run 1 --depth 1700 --places 30 dip)
expect_line '    reading -?0\.0{490}[0-9]+ gives 1, which is no higher'

# Each of these violations only shows at a reading with 64,000 decimal places.
places=$(awk 'BEGIN { for (i = 1; i < 64000; i++) printf "0"; print 1 }')
printf 'sensor dip\nrange 0 1\ncurve 0 -0.%s 1\n' "$places" > fine
printf 'sensor drift\nrange 0 1.%s\ncurve 0 1\nprevious 0\ntolerance 1\n' "$places" >> fine
(ulimit -t 20; run 1 fine)
expect_line '2 sensors: 0 passed, 2 failed, 0 undecided'
(ulimit -t 20; run 1 --places 30 fine)
expect_line '2 sensors: 0 passed, 2 failed, 0 undecided'

# Each of these drifts looks allowed unless it has all of its million places.
zeros=$(head -c 999999 /dev/zero | tr '\0' 0)
nines=$(echo "$zeros" | tr 0 9)
sensor='sensor hair\nrange 0 2\ncurve %s 250\nprevious 0 250\ntolerance %s\n'
printf "$sensor" "4.${zeros}3" 4 4 "3.${nines}7 or 0%" > hairs
(ulimit -t 20; run 1 --places 3 hairs)
mv out rounded
run 1 hairs
cmp rounded out

# x + x^501 rises, but its slope needs halving near zero.
awk 'BEGIN {
  printf "sensor steep\nrange -1 2\ncurve 0 1"
  for (i = 2; i <= 500; i++) printf " 0"
  print " 1"
}' > steep
run 0 steep
expect_line '  rising: proved from -1 to 2, in [0-9]+ pieces'
