#!/bin/sh
# Runs a scan of two million points through each command of the built program, $PROGRAM.
set -eu
export LC_ALL=C
tests=$(dirname "$0")
. "$tests/plain-preview.sh"

awk -v side=1415 -v spacing=4 -v noise=1.5 -f "$tests/footprint.awk" > scan.xyz
"$PROGRAM" compress scan.xyz -o scan.fso
"$PROGRAM" decompress scan.fso -o decoded.xyz
sort scan.xyz > expected
sort decoded.xyz | cmp expected -

# A pipe arrives in other pieces than a file does.
cat scan.xyz | "$PROGRAM" compress - -o piped.fso
cmp scan.fso piped.fso

# Without its last newline, either gets one warning and the same file.
head -c $(($(wc -c < scan.xyz) - 1)) scan.xyz > cut.xyz
for line in '"$0" compress cut.xyz' '"$0" compress - < cut.xyz' 'cat cut.xyz | "$0" compress -'; do
  sh -c "$line -o cut.fso" "$PROGRAM" 2> warning
  test "$(wc -l < warning)" -eq 1
  grep -q 'newline is missing' warning
  cmp scan.fso cut.fso
  rm cut.fso
done

# The scan takes under 6 bits a point.
test "$(wc -c < scan.fso)" -lt $(($(wc -l < scan.xyz) * 6 / 8))

# Previews from the start of the file match cubes that are worked out from the text.
"$PROGRAM" info scan.fso > info
low=$(sed -n 's/^lowest //p' info)
for depth in 5 11; do
  side=$((8192 >> depth))
  bytes=$(sed -n "s/^depth $depth: side $side, \(.*\) bytes/\1/p" info)
  head -c "$bytes" scan.fso | "$PROGRAM" preview - --depth "$depth" > cubes
  plain_preview scan.xyz "$low" "$side" > expected
  sort cubes | cmp expected -
done
