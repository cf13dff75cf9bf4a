#!/bin/sh
# Switches a quote with the built program, $PROGRAM, and checks that a refusal leaves it alone.
set -eu

cp -R "$(dirname "$0")/../example/catalogs" .
printf 'range Heritage\nwall 500\nunit H-U500 500 175.00\ntotal 175.00\n' > quote.txt
"$PROGRAM" quote.txt --to Metro
grep -q M-U400 quote.txt

printf 'range Heritage\nwall 150\nunit H-R150 150 120.00\ntotal 120.00\n' > quote.txt
cp quote.txt before.txt
code=0
"$PROGRAM" quote.txt --to Metro 2> errors.txt || code=$?
test "$code" = 1
grep -q 'no wine rack' errors.txt
cmp before.txt quote.txt
