#!/bin/sh
# Runs the read-me's examples in order, at their real size, with the built program. Each has to
# succeed with no warning, and one that begins with $ has to print what's shown, up to any "...".
# It takes about two minutes.
#
#   slow/readme.sh tmp/main
set -eu

program=$(realpath "$1")
project=$(realpath "$(dirname "$0")/..")
folder=$(mktemp -d)
trap 'rm -rf "$folder"' EXIT
cd "$folder"
mkdir out
ln -s "$program" out/octscan
ln -s "$project/test" test

# The commands go in 001.sh and so on, and what they're shown to print in 001.shown.
awk '
  !sub(/^    /, "") { is_shown = 0; next }
  /^stet / { next }
  !continues && is_shown { print > (name ".shown"); next }
  !continues { name = sprintf("%03d", ++count); is_shown = sub(/^\$ /, "") }
  { print > (name ".sh"); continues = /(\\|&&)$/ }
' "$project/README.md"

for example in *.sh; do
  cat "$example"
  sh "$example" > printed 2> errors
  diff /dev/null errors
  shown=${example%.sh}.shown
  if [ ! -e "$shown" ]; then continue; fi

  if [ "$(tail -n 1 "$shown")" = ... ]; then
    (head -n $(($(wc -l < "$shown") - 1)) printed; echo ...) | diff "$shown" -
  else
    diff "$shown" printed
  fi
done

echo "The examples run as shown."
