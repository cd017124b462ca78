#!/bin/sh
# Runs the read-me's way to renew an old file, with the built program, $PROGRAM.
set -eu
tests=$(dirname "$0")
. "$tests/expect.sh"

archived="$tests/version-1.fso"
renew=$(sed -n '/^### Renewing/,/^## /s/^    //p' "$tests/../README.md")
mkdir -p renewal/out
ln -s "$PROGRAM" renewal/out/octscan

# The file becomes the one that its points compress to today.
"$PROGRAM" decompress "$archived" -o archived.xyz
"$PROGRAM" compress archived.xyz -o expected.fso
cp "$archived" renewal/out/track.fso
expect_exit 0 sh -c "cd renewal; $renew"
cmp expected.fso renewal/out/track.fso

# One that's cut short is left as it was.
head -c $(($(wc -c < "$archived") - 1)) "$archived" | tee cut.fso > renewal/out/track.fso
expect_exit 1 sh -c "cd renewal; $renew"
cmp cut.fso renewal/out/track.fso
