#!/bin/sh
# However one file becomes both a command's input and its output, the built program, $PROGRAM,
# refuses to run and leaves the file as it was. The same line works with two different files.
set -eu
. "$(dirname "$0")/expect.sh"

printf '1 2 3\n-4 5 6\n1 2 3\n' > scan.xyz
"$PROGRAM" compress scan.xyz -o scan.fso
(echo 3; cat scan.xyz) > counted-scan.xyz
(echo 3; cat scan.fso) > counted-scan.fso

# The likeliest slips come first, and then every combination.
ln -s scan.xyz link.xyz
expect_exit 2 "$PROGRAM" compress scan.xyz -o link.xyz
expect_text err 'would replace the input'
expect_exit 2 "$PROGRAM" compress - -o scan.xyz < scan.xyz
expect_text err 'would replace the input'
expect_exit 2 sh -c 'read -r count; "$0" compress - -o counted-scan.xyz' "$PROGRAM" < counted-scan.xyz
expect_text err 'would replace the input'

# Takes the input's contents, the file that the output leads to, an exit code and a shell line.
check() {
  rm -rf files
  mkdir files
  cp "$1" files/in
  : > files/other
  ln -s in files/in-link
  ln -s "$2" files/out-link
  ln "files/$2" files/out-hard-link

  code=0
  (cd files && out=$2 sh -c "$4") 2> err || code=$?
  if [ "$code" != "$3" ] || ! cmp -s "$1" files/in ||
    { [ "$2" = in ] && ! grep -q 'would replace the input' err; }; then
    echo "out=$2; $4: exit code $code $(cat err)" >> failures
  fi
}

check_both() {
  check "$1" in 2 "$2"
  check "$1" other 0 "$2"
}

# Takes a command, its input's contents, and then each way to give it an output. `after` has any
# operand that follows the input.
after=
check_command() {
  run="\"\$PROGRAM\" $1" contents=$2
  shift 2
  for output in "$@"; do
    for input in in in-link '- < in' '- <> in' '/dev/stdin < in'; do
      check_both "$contents" "$run $input $after $output"
    done

    check_both "counted-$contents" "{ read -r count; $run - $after $output; } < in"
  done
}

set -- '-o $out' '-o out-link' '-o out-hard-link' '-o /dev/stdout >> $out'
check_command compress scan.xyz "$@"
check_command decompress scan.fso "$@" '>> $out' '1<> $out'
check_command 'preview -d 1' scan.fso "$@" '>> $out' '1<> $out'
check_command info scan.fso '>> $out' '1<> $out'
check_command 'compare --cell 1 ../scan.fso' scan.fso "$@" '>> $out' '1<> $out'
after=../scan.fso
check_command 'compare --cell 1' scan.fso "$@" '>> $out' '1<> $out'

# A terminal is usually both, and holds nothing that could be lost. /dev/null stands in for one.
"$PROGRAM" compress - -o /dev/stdout < /dev/null > /dev/null

if [ -e failures ]; then
  cat failures
  exit 1
fi
