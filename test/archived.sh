#!/bin/sh
# Files from earlier seasons still decode in the built program, $PROGRAM.
set -eu
tests=$(dirname "$0")
. "$tests/expect.sh"

# Takes an archived file, the checksum of its sorted lines, and a file to compress those lines to.
decode_and_compress() {
  expect_exit 0 "$PROGRAM" decompress "$tests/$1" -o archived.xyz
  test "$(LC_ALL=C sort archived.xyz | cksum)" = "$2"
  expect_exit 0 "$PROGRAM" compress archived.xyz -o "$3"
}

# One in version 1 has the same points when it's compressed again.
decode_and_compress version-1.fso '690192823 33894' renewed.fso
expect_exit 0 "$PROGRAM" decompress renewed.fso
test "$(LC_ALL=C sort out | cksum)" = '690192823 33894'

# For two in version 2, this processor's vector code writes the same bytes again.
decode_and_compress version-2-clean.fso '372204244 171213' clean.fso
cmp "$tests/version-2-clean.fso" clean.fso
decode_and_compress version-2-noisy.fso '2344857125 103593' noisy.fso
cmp "$tests/version-2-noisy.fso" noisy.fso
