#!/bin/sh
# Switches six 5 m walls, each with a held window and a held sink that Metro has no cabinet for, and
# then switches them back. Each switch should take well under a second.
set -eu

cp -R "$(dirname "$0")/../example/catalogs" .
awk 'BEGIN {
  print "range Heritage"
  for (i = 0; i < 6; i++) {
    print "wall 5000\ngap 1000\nholds 300 700"
    for (j = 0; j < 3; j++) print "unit H-B300 300 1.00\nunit H-B600 600 1.00\nfiller H-FB 100 1.00"
    print "sink H-S1000 1000 1.00\nholds 4200 4800"
  }
  print "total 0.00"
}' > quote.txt

timeout 10 "$PROGRAM" quote.txt --to Metro > summary.txt
test "$(grep -c '^  moved  ' summary.txt)" = 6
test "$(grep -c '^sink M-S800 ' quote.txt)" = 6

timeout 10 "$PROGRAM" quote.txt --to Heritage > summary.txt
test "$(grep -c '^  moved  ' summary.txt)" = 0
test "$(grep -c '^holds ' quote.txt)" = 12
