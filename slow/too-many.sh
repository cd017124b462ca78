#!/bin/sh
# Pipes 2^32 points, which is one too many, to the built program. It takes 18 GB of memory.
#
#   slow/too-many.sh tmp/main
set -eu

program=$(realpath "$1")
folder=$(mktemp -d)
trap 'rm -rf "$folder"' EXIT
cd "$folder"

echo "an earlier output" > out
status=0
yes "0 0 0" | head -c $((6 << 32)) | "$program" compress - -o out 2> errors || status=$?

test "$status" = 1
test "$(cat errors)" = "octscan: a scan can have at most 4,294,967,295 points"
test "$(cat out)" = "an earlier output"
echo "The scan is refused, and the earlier output is kept."
