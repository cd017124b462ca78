#!/bin/sh
# Runs a small scan through the built program, $PROGRAM, and tries each of its exit codes.
set -eu
tests=$(dirname "$0")
. "$tests/expect.sh"

printf '1 2 3\n-4 5 6\n1 2 3\n' > scan.xyz
expect_exit 0 "$PROGRAM" compress scan.xyz -o scan.fso
expect_exit 0 "$PROGRAM" decompress scan.fso
sort scan.xyz > expected
sort out | diff expected -

expect_exit 0 "$PROGRAM" compress - -o redirected.fso < scan.xyz
cmp scan.fso redirected.fso

expect_exit 1 "$PROGRAM" decompress scan.xyz
expect_text err "isn't a compressed scan"

expect_exit 2 "$PROGRAM" decompress missing
expect_text err 'no such file or folder'

expect_exit 0 "$PROGRAM" --help
expect_text out usage
