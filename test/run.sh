#!/bin/sh
# Tests the output and exit codes of the built program, $PROGRAM. It runs in an empty folder.
set -eu

# Runs a command, saves what it prints in the files out and err, and checks its exit code.
expect_exit() {
  expected_code=$1
  shift
  code=0
  "$@" > out 2> err || code=$?
  if [ "$code" != "$expected_code" ]; then
    echo "$*: expected exit code $expected_code, but got $code: $(cat err)"
    exit 1
  fi
}

expect_text() {
  grep -qF -- "$2" "$1" || { echo "expected '$2' in $1, but got: $(cat "$1")"; exit 1; }
}

printf '1 2 3\n-4 5 6\n1 2 3\n' > scan.xyz
expect_exit 0 "$PROGRAM" compress scan.xyz -o scan.fso
expect_exit 0 "$PROGRAM" decompress scan.fso
sort scan.xyz > expected
sort out | diff expected -

expect_exit 1 "$PROGRAM" decompress scan.xyz
expect_text err "isn't a compressed scan"

expect_exit 2 "$PROGRAM" decompress missing
expect_text err 'no such file or folder'

ln -s scan.xyz link.xyz
expect_exit 2 "$PROGRAM" compress scan.xyz -o link.xyz
expect_text err 'would replace the input'
expect_exit 2 "$PROGRAM" compress - -o scan.xyz < scan.xyz
expect_text err 'would replace the input'
(echo 3; cat scan.xyz) > counted.xyz
expect_exit 2 sh -c 'read -r count; "$0" compress - -o counted.xyz' "$PROGRAM" < counted.xyz
expect_text err 'would replace the input'
expect_exit 0 "$PROGRAM" compress - -o redirected.fso < scan.xyz
cmp scan.fso redirected.fso

expect_exit 0 "$PROGRAM" --help
expect_text out usage

# An archived scan still decodes, and has the same points when it's compressed again.
archived="$(dirname "$0")/version-1.fso"
expect_exit 0 "$PROGRAM" decompress "$archived" -o archived.xyz
test "$(LC_ALL=C sort archived.xyz | cksum)" = '690192823 33894'
expect_exit 0 "$PROGRAM" compress archived.xyz -o again.fso
expect_exit 0 "$PROGRAM" decompress again.fso
test "$(LC_ALL=C sort out | cksum)" = '690192823 33894'

# The read-me's way to renew a file does so, and leaves one that's cut short as it was.
renew=$(sed -n '/^### Renewing/,/^## /s/^    //p' "$(dirname "$0")/../README.md")
mkdir -p renewal/out
ln -s "$PROGRAM" renewal/out/octscan
cp "$archived" renewal/out/track.fso
expect_exit 0 sh -c "cd renewal; $renew"
cmp again.fso renewal/out/track.fso
head -c $(($(wc -c < "$archived") - 1)) "$archived" | tee cut.fso > renewal/out/track.fso
expect_exit 1 sh -c "cd renewal; $renew"
cmp cut.fso renewal/out/track.fso

# Two in version 2 decode too, and this processor's vector code writes the same bytes again.
check_archived() {
  archived="$(dirname "$0")/$1"
  expect_exit 0 "$PROGRAM" decompress "$archived" -o archived.xyz
  test "$(LC_ALL=C sort archived.xyz | cksum)" = "$2"
  expect_exit 0 "$PROGRAM" compress archived.xyz -o again.fso
  cmp "$archived" again.fso
}

check_archived version-2-clean.fso '372204244 171213'
check_archived version-2-noisy.fso '2344857125 103593'

# Each kind of output gets the same text, and lost output is reported.
expect_exit 0 "$PROGRAM" decompress again.fso
"$PROGRAM" decompress again.fso -o plain.xyz
cmp out plain.xyz
ln -s target.xyz output-link.xyz
"$PROGRAM" decompress again.fso -o output-link.xyz
test -L output-link.xyz
cmp target.xyz plain.xyz
mkfifo pipe
cat pipe > piped.xyz &
"$PROGRAM" decompress again.fso -o pipe
wait
cmp piped.xyz plain.xyz
if [ -e /dev/full ]; then
  expect_exit 2 sh -c '"$0" decompress again.fso > /dev/full' "$PROGRAM"
fi

# A scan is no different from itself in the other version, or in a pipe that's named twice.
archived="$(dirname "$0")/version-1.fso"
"$PROGRAM" decompress "$archived" | "$PROGRAM" compress - -o renewed.fso
"$PROGRAM" compare renewed.fso renewed.fso --cell 7 -o unchanged
test -s unchanged
expect_exit 0 "$PROGRAM" compare "$archived" renewed.fso --cell 7
cmp unchanged out
cat renewed.fso > pipe &
expect_exit 0 "$PROGRAM" compare pipe pipe --cell 7
wait
cmp unchanged out
cat renewed.fso | "$PROGRAM" compare - /dev/stdin --cell 7 | cmp unchanged -

# Two pipes are two scans.
cat scan.fso > pipe &
cat renewed.fso | "$PROGRAM" compare - pipe --cell 7 --summary > piped
wait
"$PROGRAM" compare renewed.fso scan.fso --cell 7 --summary | cmp piped -

# A warning that can't be printed changes nothing, and lost output gets no warning.
cut='"$0" compare scan.fso scan.fso --cell 7 --within -1,0,7,7'
expect_exit 0 sh -c "$cut 2>&-" "$PROGRAM"
test "$(cat out)" = '0 0 3 3 0'
if [ -e /dev/full ]; then
  expect_exit 0 sh -c "$cut 2> /dev/full" "$PROGRAM"
  expect_exit 2 sh -c "$cut > /dev/full" "$PROGRAM"
  if grep warning err; then exit 1; fi
fi

expect_exit 2 "$PROGRAM" compare renewed.fso . --cell 7
if [ -e /dev/full ]; then
  expect_exit 2 sh -c '"$0" compare scan.fso scan.fso --cell 7 > /dev/full' "$PROGRAM"
fi
