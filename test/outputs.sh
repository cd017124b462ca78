#!/bin/sh
# Each kind of output gets the same text from the built program, $PROGRAM, and lost output is reported.
set -eu
tests=$(dirname "$0")
. "$tests/expect.sh"

cp "$tests/version-2-noisy.fso" noisy.fso
printf '1 2 3\n-4 5 6\n1 2 3\n' | "$PROGRAM" compress - -o scan.fso
"$PROGRAM" decompress noisy.fso > printed.xyz

"$PROGRAM" decompress noisy.fso -o plain.xyz
cmp printed.xyz plain.xyz

ln -s target.xyz link.xyz
"$PROGRAM" decompress noisy.fso -o link.xyz
test -L link.xyz
cmp printed.xyz target.xyz

mkfifo pipe
cat pipe > piped.xyz &
"$PROGRAM" decompress noisy.fso -o pipe
wait
cmp printed.xyz piped.xyz

if [ -e /dev/full ]; then
  expect_exit 2 sh -c '"$0" decompress noisy.fso > /dev/full' "$PROGRAM"
  expect_exit 2 sh -c '"$0" compare scan.fso scan.fso --cell 7 > /dev/full' "$PROGRAM"
fi

# A warning that can't be printed changes nothing, and lost output gets no warning.
cut='"$0" compare scan.fso scan.fso --cell 7 --within -1,0,7,7'
expect_exit 0 sh -c "$cut 2>&-" "$PROGRAM"
test "$(cat out)" = '0 0 3 3 0'
if [ -e /dev/full ]; then
  expect_exit 0 sh -c "$cut 2> /dev/full" "$PROGRAM"
  expect_exit 2 sh -c "$cut > /dev/full" "$PROGRAM"
  if grep warning err; then exit 1; fi
fi
