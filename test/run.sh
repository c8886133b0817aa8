#!/bin/sh
# Tries the built program, $PROGRAM, on the real file system. It runs in an empty folder.
set -eu

sample="$(dirname "$0")/../testdata/tables/capabilities.fcap"

# Runs the program, and expects it to refuse the table with this reason and no answer.
expect_refusal() {
  reason=$1
  shift
  code=0
  "$PROGRAM" "$@" > out 2> err || code=$?
  if [ "$code" != 2 ] || [ -s out ] || ! grep -qF -- "$reason" err; then
    echo "$*: expected exit code 2 and '$reason', but got $code: $(cat out err)"
    exit 1
  fi
}

expect_sample() {
  code=0
  "$PROGRAM" "$@" audit > out || code=$?
  test "$code" = 1
  test "$(tail -n 1 out)" = '6 entries: 3 accepted, 3 rejected'
}

mkdir tables elsewhere
cp "$sample" tables/
cp "$sample" elsewhere/
expect_sample --folder tables

ln -s capabilities.fcap tables/inside
expect_sample --folder tables --table inside

not_utf8=$(printf 'caf\351')
mkdir "$not_utf8"
cp "$sample" "$not_utf8/$not_utf8"
expect_sample --folder "$not_utf8" --table "$not_utf8"

# The C module follows links, so only its sandbox keeps it from reading this one.
ln -s ../elsewhere/capabilities.fcap tables/outside
expect_refusal 'Permission denied' --folder tables --table outside audit
expect_refusal "can't have a slash" --folder tables --table ../elsewhere/capabilities.fcap audit

# Asking about a path doesn't let the C module read it.
expect_refusal 'Permission denied' --folder tables --table outside show "$PWD/elsewhere"

mkfifo tables/pipe
expect_refusal "isn't a regular file" --folder tables --table pipe audit
expect_refusal 'No such file' --folder tables --table missing audit
expect_refusal 'No such file' --folder missing audit
expect_refusal 'Not a directory' --folder tables/capabilities.fcap audit

# A second table or folder mustn't hide the first.
cp "$(dirname "$sample")/empty.fcap" tables/
expect_refusal '--table was given twice' --folder tables --table inside --table empty.fcap audit
expect_refusal '--folder was given twice' -d tables --folder tables show /usr/bin/ping

# An answer that was lost mustn't pass for one that was given.
code=0
"$PROGRAM" --folder tables show /usr/bin/ping > /dev/full 2> err || code=$?
test "$code" = 2
grep -qF 'the output is incomplete' err

# Nor must one whose warning was lost, since only that says that entries were left out.
code=0
"$PROGRAM" --folder tables granting cap_net_raw > out 2> /dev/full || code=$?
test "$code" = 2
test "$(wc -l < out)" = 2

# With no warning to give, nothing is lost.
"$PROGRAM" --folder tables show /usr/bin/ping > out 2> /dev/full

# A script that was cut short mustn't pass for one that only needs attention.
code=0
"$PROGRAM" --folder tables plan > /dev/full 2> err || code=$?
test "$code" = 2
grep -qF 'the output is incomplete' err
