#!/bin/sh
# Stops the built program, $PROGRAM, while it's writing a file.
set -eu

yes '1000000000000 1000000000000 1000000000000' | head -n 30000000 | "$PROGRAM" compress - -o scan.fso
mkdir folder
echo 'an earlier output' > folder/out

"$PROGRAM" decompress scan.fso -o folder/out &
while [ "$(ls -A folder)" = out ]; do sleep 0.01; done
kill -TERM $!
wait $! || true

test "$(cat folder/out)" = 'an earlier output'
test "$(ls -A folder)" = out || { ls -lA folder; exit 1; }
