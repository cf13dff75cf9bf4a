#!/bin/sh
# Runs the built program, $PROGRAM, on the example, and checks that a refusal leaves a quote alone.
set -eu

example="$(dirname "$0")/../example"
cp -R "$example/catalogs" "$example/quote.txt" .

"$PROGRAM" quote.txt --to Heritage > summary.txt
cmp "$example/quote.txt" quote.txt

"$PROGRAM" quote.txt --to Metro > summary.txt
diff "$example/quote-metro.txt" quote.txt
grep -q '^Total  *6,162.60  *3,287.04$' summary.txt

printf 'range Heritage\nwall 150\nunit H-R150 150 120.00\ntotal 120.00\n' > quote.txt
cp quote.txt before.txt
code=0
"$PROGRAM" quote.txt --to Metro 2> errors.txt || code=$?
test "$code" = 1
grep -q 'no wine rack' errors.txt
cmp before.txt quote.txt
