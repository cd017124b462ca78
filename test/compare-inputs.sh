#!/bin/sh
# Gives `compare` files of both versions, pipes and a folder, in the built program, $PROGRAM.
set -eu
tests=$(dirname "$0")
. "$tests/expect.sh"

archived="$tests/version-1.fso"
printf '1 2 3\n-4 5 6\n1 2 3\n' | "$PROGRAM" compress - -o scan.fso
"$PROGRAM" decompress "$archived" | "$PROGRAM" compress - -o renewed.fso
"$PROGRAM" compare renewed.fso renewed.fso --cell 7 -o unchanged
test -s unchanged

# A scan is no different from itself in the other version.
expect_exit 0 "$PROGRAM" compare "$archived" renewed.fso --cell 7
cmp unchanged out

# A pipe that's named twice is one scan.
mkfifo only-pipe
cat renewed.fso > only-pipe &
expect_exit 0 "$PROGRAM" compare only-pipe only-pipe --cell 7
wait
cmp unchanged out
cat renewed.fso | "$PROGRAM" compare - /dev/stdin --cell 7 | cmp unchanged -

# Two pipes are two scans.
mkfifo second-pipe
cat scan.fso > second-pipe &
cat renewed.fso | "$PROGRAM" compare - second-pipe --cell 7 --summary > piped
wait
"$PROGRAM" compare renewed.fso scan.fso --cell 7 --summary | cmp piped -

# A folder can't be read.
expect_exit 2 "$PROGRAM" compare renewed.fso . --cell 7
