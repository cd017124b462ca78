#!/bin/sh
# However a scan with no points reaches the built program, $PROGRAM, and however the output is named,
# it never replaces a file that has something in it. It may be written anywhere else.
set -eu

printf '\n \r\n' > blank.xyz
yes '' | head -n 1000000 > large.xyz
"$PROGRAM" compress blank.xyz -o empty.fso
: > nothing
printf x > something

# Takes what files/out starts as, a shell line, its exit code, and what files/out has to end as.
check() {
  rm -rf files
  mkdir files
  if [ "$1" != missing ]; then cp "$1" files/out; fi
  ln -s out files/link
  ln -s link files/second-link

  code=0
  (cd files && sh -c "$2") 2> err || code=$?
  if [ "$code" != "$3" ] || ! cmp -s "$4" files/out || [ "$(ls -A files | wc -l)" -ne 3 ] ||
    [ ! -L files/link ] || { [ "$3" = 1 ] && ! grep -q 'the scan is empty' err; }; then
    echo "over $1: $2: exit code $code $(cat err)" >> failures
  fi
}

# Takes a shell line that lacks its output, and what it writes.
check_outputs() {
  for output in out link second-link '/dev/stdout >> out' '/dev/stdout 1<> out' '/dev/fd/3 3>> out'; do
    check something "$1 -o $output" 1 something
    check nothing "$1 -o $output" 0 "$2"
    check missing "$1 -o $output" 0 "$2"
  done

  check something "ln out ../hard-link && $1 -o ../hard-link" 1 something
  rm hard-link
  check something "$1 -o /dev/null" 0 something
  check something "$1 -o /dev/stdout | cat > out" 0 "$2"
  check something "mkfifo ../pipe; cat ../pipe > out & $1 -o ../pipe && wait" 0 "$2"
  rm pipe
}

for input in ../blank.xyz ../large.xyz '- < ../large.xyz' '- < /dev/null' '/dev/stdin <&-'; do
  check_outputs "\"\$PROGRAM\" compress $input" empty.fso
done

check_outputs 'false | "$PROGRAM" compress -' empty.fso
check_outputs '"$PROGRAM" decompress ../empty.fso' nothing

if [ -e failures ]; then
  cat failures
  exit 1
fi
