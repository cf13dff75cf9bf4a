#!/bin/sh
# Runs README.md's commands as they're shown. Each of its other indented lines has to be one that
# they print, or a line of the quote that it shows.
set -eu

top="$(dirname "$0")/.."
cp -R "$top/example" .
mkdir tmp
ln -s "$PROGRAM" tmp/switch-range
sed -n 's/^    //p' "$top/README.md" | grep -v '^stet build ' > shown.txt
grep -e '^cd ' -e '^\.\./tmp/switch-range ' shown.txt > commands.sh
test "$(grep -c switch-range commands.sh)" = 3

sh -e commands.sh > printed.txt 2>&1
cat commands.sh printed.txt example/held-sink.txt > known.txt
if grep -vxFf known.txt shown.txt; then exit 1; fi
