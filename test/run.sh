#!/bin/sh
# Tests the output and exit codes of the built program, $PROGRAM. It runs in an empty folder.
set -eu
example=$(dirname "$0")/../examples/survey.json

# Runs a command, saves what it prints in the files out and err, and checks its exit code.
expect_exit() {
  expected_code=$1
  shift
  code=0
  "$@" > out 2> err || code=$?
  if [ "$code" != "$expected_code" ]; then
    echo "$*: expected exit code $expected_code, but got $code: $(cat err)"
    exit 1
  fi
}

expect_text() {
  grep -qF -- "$2" "$1" || { echo "expected '$2' in $1, but got: $(cat "$1")"; exit 1; }
}

expect_exit 0 "$PROGRAM" plan "$example"
expect_text out '4 poles, 3 moves, 1 replacement'

expect_exit 0 "$PROGRAM" plan "$(dirname "$example")/route.json"
expect_text out '3 spans, 1 extra move'

expect_exit 0 "$PROGRAM" write "$example" emails
expect_text emails/notice-2-valley-telephone.eml 'P-104  lower         222         218'
expect_text emails/summary.eml 'Pole P-103'
expect_exit 3 "$PROGRAM" write "$example" emails

expect_exit 2 "$PROGRAM" plan missing
expect_text err 'no such file or folder'

expect_exit 0 "$PROGRAM" --help
expect_text out usage

# A team's folder keeps its mode and group, whatever the umask, and its emails get that group. A user
# other than root can only give it one of their own groups.
team=$(if [ "$(id -u)" = 0 ]; then echo 50; else id -G | tr ' ' '\n' | tail -n 1; fi)
mkdir team
chgrp "$team" team
chmod 2770 team
umask 027
expect_exit 0 "$PROGRAM" write "$example" team/
stat -c '%n %a %g' team team/summary.eml > out
expect_text out "team 2770 $team"
expect_text out "team/summary.eml 640 $team"
