#!/bin/sh
# Stops the built program, $PROGRAM, early in a long write. It has to give up, and clean up.
# src/commands/saving.tests tries the other signals and commands.
set -eu

lines=20000000
line='-1000000000000000000 -1000000000000000000 -1000000000000000000'
neighbor='-1000000000000000000 -1000000000000000000 -1000000000000000001'
stray='0 0 0'

# The repeated position is listed from a brick, or else from the levels above the bricks.
for other in "$neighbor" "$stray"; do
  (echo "$other"; yes -- "$line" | head -n $lines) | "$PROGRAM" compress - -o scan.fso

  for output in folder/out link; do
    echo "with $other, to $output"
    rm -rf folder link unfinished
    mkdir folder
    echo 'an earlier output' > folder/out
    ln -s folder/out link

    # A second name keeps the hidden file, to show how far it got.
    "$PROGRAM" decompress scan.fso -o $output &
    until ln folder/.out.* unfinished 2> /dev/null; do kill -0 $!; done
    kill -TERM $!
    code=0
    wait $! || code=$?

    test $code = 143
    test "$(cat folder/out)" = 'an earlier output'
    test "$(ls -A folder)" = out
    test "$(wc -c < unfinished)" -lt $((lines * ${#line}))
  done
done
