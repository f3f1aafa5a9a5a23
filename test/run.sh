#!/bin/sh
# Tests the output and exit codes of the built program, $PROGRAM. It runs in an empty folder.
set -eu

# Runs a command, saves what it prints in the files out and err, and checks its exit code.
expect_exit() {
  expected_code=$1
  shift
  code=0
  "$@" > out 2> err || code=$?
  if [ "$code" != "$expected_code" ]; then
    echo "$*: expected exit code $expected_code, but got $code: $(cat err)"
    exit 1
  fi
}

expect_text() {
  grep -qF -- "$2" "$1" || { echo "expected '$2' in $1, but got: $(cat "$1")"; exit 1; }
}

expect_exit 0 "$PROGRAM" --help
expect_text out usage

expect_exit 0 "$PROGRAM" explain 4.2.0-rc.3
expect_text out 'sorts before 4.2.0'

expect_exit 2 "$PROGRAM" explain 4.2
expect_text err "isn't a version"

echo 'store {major:2d}{minor:2d}{patch:2d}' > targets
echo '1.0.0 store=20000' > history
expect_exit 1 "$PROGRAM" approve 1.0.1 history -t targets
expect_text err "10001 isn't above 20000"

# Checks that every command reports lost output in the same way, when it writes to descriptor 4.
expect_lost_output() {
  for arguments in 'explain 1.0.0' 'bump major 1.0.0' 'translate 1.0.0 -t targets' \
    'decode store 1 -t targets' 'approve 3.0.0 history -t targets' 'audit history -t targets' \
    'decode store 20000 -t targets --history -' 'freeze - -t targets' '--help' 'audit --help'; do
    expect_exit 2 sh -c '"$PROGRAM" $1 < history >&4' sh "$arguments"
    expect_text err 'standard output'
  done

  rm -f new
  expect_exit 2 sh -c '"$PROGRAM" record 1.0.0 new -t targets --first >&4'
  expect_text err '1.0.0 is recorded'
  expect_text new '1.0.0 store=10000'
}

# This leaves a pipe whose only reader has gone.
mkfifo pipe
exec 3<> pipe 4> pipe 3<&-
expect_lost_output

if [ -w /dev/full ]; then
  expect_lost_output 4> /dev/full
fi
