#!/bin/sh
# Times a season's scan of 20 million points through the built program, and checks what comes back.
# Then it does the same for a comparison with a later season.
# It takes a few minutes, and 3 GB in the temporary folder.
#
#   slow/trackway.sh tmp/main
set -eu
export LC_ALL=C

program=$(realpath "$1")
tests=$(realpath "$(dirname "$0")/../test")
. "$tests/plain-compare.sh"
. "$tests/plain-preview.sh"
folder=$(mktemp -d)
trap 'rm -rf "$folder"' EXIT
cd "$folder"

timed() {
  sync
  env time -f "%e s, %M KB: $*" "$program" "$@"
}

awk -v lines=3300 -f "$tests/trackway.awk" > scan.xyz
timed compress scan.xyz -o scan.fso
timed decompress scan.fso -o decoded.xyz
timed preview scan.fso --depth 8 -o side-256
timed preview scan.fso --depth 13 -o side-8
wc -c scan.xyz scan.fso

test "$(sort scan.xyz | cksum)" = "$(sort decoded.xyz | cksum)"

low=$("$program" info scan.fso | sed -n 's/^lowest //p')
for side in 256 8; do
  expected=$(plain_preview scan.xyz "$low" "$side" | cksum)
  test "$expected" = "$(sort "side-$side" | cksum)"
done

rm decoded.xyz side-8
awk -v lines=3300 -v wear=30 -f "$tests/trackway.awk" > later.xyz
"$program" compress later.xyz -o later.fso
timed compare scan.fso later.fso --cell 100 -o changes
plain_compare scan.xyz later.xyz 100 1 0 | cmp changes -

footprint=5123451000,43210985000,5123456500,43210990000
timed compare scan.fso later.fso --cell 100 --within "$footprint" -o footprint
test -s footprint
plain_within 100 "$footprint" < changes | cmp footprint -

echo "The points, both previews and both comparisons are right."
