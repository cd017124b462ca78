#!/bin/sh
# The read-me's recipe for a volume has to give what the made-up ground really lost.
set -eu
tests=$(dirname "$0")

# The read-me, with each command on one line.
sed -e ':more' -e '/\\$/ { N; s/\\\n *//; b more' -e '}' "$tests/../README.md" > readme

# Its footprint, through the built program, $PROGRAM, on just the start of the trackway.
mkdir out
ln -s "$PROGRAM" out/octscan
awk -v lines=400 -f "$tests/trackway.awk" | out/octscan compress - -o out/old.fso
awk -v lines=400 -v wear=30 -f "$tests/trackway.awk" | out/octscan compress - -o out/new.fso
recipe=$(sed -n 's/^    \$ \(.*new.fso.*--within.*--summary\)$/\1/p' readme)
within=$(echo "$recipe" | sed 's/.*--within \([^ ]*\).*/\1/')
sh -c "$recipe" | awk -v within="$within" -f "$tests/trackway.awk" -f "$tests/true-wear.awk"
