#!/bin/sh
# Switches a quote that's far larger than any kitchen: 200 walls of 4 m, and one of 20 m that has
# nothing fixed to divide it. Then that one gets a new length.
set -eu

cp -R "$(dirname "$0")/../example/catalogs" .
awk 'BEGIN {
  units = "unit H-B500 500 1.00\nunit H-D500 500 1.00\nunit H-B1000 1000 1.00"
  print "range Heritage"
  for (i = 0; i < 200; i++) {
    print "wall 4000\nfiller H-FB 50 1.00\n" units "\nsink H-S800 800 1.00\ngap 1150"
  }
  print "wall 20050 Long wall\nfiller H-FB 50 1.00"
  for (i = 0; i < 10; i++) print units
  print "total 0.00"
}' > quote.txt

"$PROGRAM" quote.txt --to Metro > summary.txt
test "$(grep -c '^sink M-S800 ' quote.txt)" = 200
test "$(awk '/^(unit|filler|sink) M-/ { mm += $3 } END { print mm }' quote.txt)" = 590050

"$PROGRAM" quote.txt --to Metro --length "Long wall=19887" > summary.txt
grep -qx 'Long wall, 19887 mm (was 20050)' summary.txt
test "$(awk '/^(unit|filler|sink) M-/ { mm += $3 } END { print mm }' quote.txt)" = 589887
