#!/bin/sh
# Runs a short stretch of a noisy trackway through the built program, $PROGRAM. It has two million
# points at survey coordinates.
set -eu
export LC_ALL=C
tests=$(dirname "$0")
. "$tests/plain-preview.sh"

awk -v lines=330 -f "$tests/trackway.awk" > scan.xyz
"$PROGRAM" compress scan.xyz -o scan.fso
"$PROGRAM" decompress scan.fso -o decoded.xyz
sort scan.xyz > sorted.xyz
sort decoded.xyz | cmp sorted.xyz -

# Neither the order of the points nor the number of cores changes the file or the text.
STET_CORES=1 "$PROGRAM" compress sorted.xyz -o again.fso
cmp scan.fso again.fso
STET_CORES=1 "$PROGRAM" decompress scan.fso | cmp decoded.xyz -

# The scan takes under 12.5 bits a point.
test "$(wc -c < scan.fso)" -lt $(($(wc -l < scan.xyz) * 25 / 16))

# A preview of a scattered level, from the start of the file, matches cubes that are worked out from
# the text.
"$PROGRAM" info scan.fso > info
low=$(sed -n 's/^lowest //p' info)
depth=$(sed -n 's/^depth \(.*\): side 4, .*/\1/p' info)
bytes=$(sed -n 's/^depth .*: side 4, \(.*\) bytes/\1/p' info)
head -c "$bytes" scan.fso | "$PROGRAM" preview - --depth "$depth" > cubes
plain_preview scan.xyz "$low" 4 > expected
sort cubes | cmp expected -
