#!/bin/sh
# Compares two seasons' scans of a short trackway through the built program, $PROGRAM. Each has
# 600,000 points, which is enough for several runs and a sort on all cores.
set -eu
export LC_ALL=C
tests=$(dirname "$0")
. "$tests/plain-compare.sh"

awk -v lines=100 -f "$tests/trackway.awk" > old.xyz
awk -v lines=100 -v wear=30 -f "$tests/trackway.awk" > new.xyz

# Nothing could hold the ground between these, or visit it.
printf '%s\n' '-4000000000000001 4000000000000001 5' '4000000000000001 -7 9' >> old.xyz
printf '%s\n' '-4000000000000001 4000000000000001 -5' '0 0 0' >> new.xyz
"$PROGRAM" compress old.xyz -o old.fso
"$PROGRAM" compress new.xyz -o new.fso

# Takes the side, the fewest points and the threshold.
check() {
  "$PROGRAM" compare old.fso new.fso --cell "$1" --min-points "$2" --threshold "$3" > changes
  test -s changes
  plain_compare old.xyz new.xyz "$@" | cmp changes -
}

check 7 1 0

# Two of this rectangle's edges run between squares, and two cut through them.
within=5123450297,43210986003,5123451000,43210988996
"$PROGRAM" compare old.fso new.fso --cell 7 --within "$within" > inside
test -s inside
plain_within 7 "$within" < changes | cmp inside -

check 100 150 3
check 1000000000 1 0

STET_CORES=1 "$PROGRAM" compare old.fso new.fso --cell 1000000000 | cmp changes -
