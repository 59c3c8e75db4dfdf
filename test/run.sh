#!/bin/sh
# Tests the files and exit codes of the built program, $PROGRAM. It runs in an empty folder.
set -eu

# Runs the program, saves its errors in the file err, and checks its exit code.
expect_exit() {
  expected_code=$1
  shift
  code=0
  "$PROGRAM" "$@" > out 2> err || code=$?
  if [ "$code" != "$expected_code" ]; then
    echo "$*: expected exit code $expected_code, but got $code: $(cat err)"
    exit 1
  fi
}

expect_text() {
  grep -qF -- "$2" "$1" || { echo "expected '$2' in $1, but got: $(cat "$1")"; exit 1; }
}

printf 'draft: Fine\ndraft: Sorry\nsend 240\n' > scene
expect_exit 0 scene --svg phone.svg --log keys.csv
expect_text keys.csv '240,10.000,send,Sorry'

ln -s scene link
expect_exit 2 scene --svg phone.svg --log link
ln scene hard
expect_exit 2 scene --svg hard --log keys.csv
expect_exit 2 link --svg scene --log keys.csv
expect_text scene 'draft: Fine'

# These links lead to where the other output is about to be.
ln -s new.csv dangling
ln -s dangling chained
for pair in 'dangling new.csv' 'new.csv dangling' 'chained new.csv' 'chained dangling'; do
  expect_exit 2 scene --svg "${pair% *}" --log "${pair#* }"
  expect_text err 'have to be different files'
  test ! -e new.csv || { echo "$pair: a file was saved, though the names were refused"; exit 1; }
done

expect_exit 0 scene --svg dangling --log keys.csv
test -L dangling
cmp new.csv phone.svg

expect_exit 0 scene --svg again.svg --log again.csv
cmp phone.svg again.svg
cmp keys.csv again.csv

expect_exit 0 scene --svg phone.svg --log /dev/stdout
cmp out keys.csv
ln -s /dev/stdout printer
for stream in /dev/stdout printer; do
  expect_exit 0 scene --svg "$stream" --log "${stream##*/}.csv"
  cmp out phone.svg
  cmp "${stream##*/}.csv" keys.csv
done

mkfifo pipe
timeout 60 cat pipe > piped.svg &
expect_exit 0 scene --svg pipe --log keys.csv
wait
cmp piped.svg phone.svg

# A shell's >(command) names a pipe by its descriptor.
"$PROGRAM" scene --svg /dev/fd/3 --log keys.csv 3>&1 > /dev/null | cmp - phone.svg
"$PROGRAM" scene --svg phone.svg --log /dev/fd/3 3>&1 > /dev/null | cmp - keys.csv

expect_exit 3 scene --svg phone.svg --log missing/keys.csv

printf 'draft: Sorry\nsend 2\n' > rushed
expect_exit 1 rushed --svg phone.svg --log keys.csv
expect_text err "can't get there in time"
