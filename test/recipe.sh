#!/bin/sh
# The read-me's recipe for a volume has to give what the made-up ground really lost.
set -eu
tests=$(dirname "$0")

# The read-me, with each command on one line.
sed -e ':more' -e '/\\$/ { N; s/\\\n *//; b more' -e '}' "$tests/../README.md" > readme

# Its footprint, through the built program, $PROGRAM, on just the start of the trackway.
mkdir out
ln -s "$PROGRAM" out/octscan
awk -v lines=400 -f "$tests/trackway.awk" | out/octscan compress - -o out/old.fso
awk -v lines=400 -v wear=30 -f "$tests/trackway.awk" | out/octscan compress - -o out/new.fso
recipe=$(sed -n 's/^    \$ \(.*new.fso.*--within.*--summary\)$/\1/p' readme)
within=$(echo "$recipe" | sed 's/.*--within \([^ ]*\).*/\1/')
sh -c "$recipe" | awk -v within="$within" -f "$tests/trackway.awk" -f "$tests/true-wear.awk"

# Every summary of the two seasons that it shows. slow/readme.sh checks that they're what is printed.
whole_site=5123450000,43210980000,5123510000,43211000000
grep -n '^    \$ .*new.fso.*--summary' readme > examples
while IFS=: read -r line command; do
  within=$(echo "$command" | sed -n 's/.*--within \([^ ]*\).*/\1/p')
  sed -n "$line,$((line + 7))p" readme |
    awk -v within="${within:-$whole_site}" -f "$tests/trackway.awk" -f "$tests/true-wear.awk"
done < examples
