#!/bin/sh
# Takes the built program, $PROGRAM, through an archive's life, with real processes, locks and
# signals. It runs in an empty folder.
set -eu
. "$(dirname "$0")/helpers.sh"
umask 022

started=""
trap 'kill -KILL $started 2> /dev/null || true' EXIT

expect_public() { [ "$(ls -A a/public | paste -s -d ' ')" = "$1" ] || fail "public isn't $1"; }

expect_exit() {
  expected=$1
  shift
  code=0
  "$@" || code=$?
  [ "$code" = "$expected" ] || fail "$*: expected exit code $expected, but got $code"
}

wait_until() {
  for _ in $(seq 600); do
    if "$@"; then return; fi
    sleep 0.05
  done
  fail "gave up waiting for: $*"
}

is_unfinished() { narrator status | grep -q 'not finished'; }

cat > ann.vtt <<'END'
WEBVTT

00:00.000 --> 00:10.000
We sailed at dawn.

00:10.000 --> 00:20.000
My brother hid the money.

00:20.000 --> 00:30.000
The harbor froze that year.
END

narrator init
narrator add ann ann.vtt
narrator cut middle ann@0:10-0:30
narrator cut money middle@0:00-0:10
narrator cut winter middle@0:10-0:20
narrator export money
narrator export winter --format txt
[ "$(stat -c %a a/private)" = 750 ] || fail "others can get into the private folder"
[ "$(stat -c %a a/public/money.vtt)" = 644 ] || fail "others can't read an export"

# An exporter is suspended during its review, with its approval already on the way.
mkfifo answers
exec 3<> answers
"$PROGRAM" a export middle --review < answers > /dev/null 2> exporter.err &
exporter=$!
started="$exporter"
wait_until grep -qsF '[y/N]' exporter.err
kill -STOP "$exporter"
echo y >&3

# This shell plays a job that's in the gate. The withdrawal has to wait for it, and is killed there.
exec 4< a/private/locks/gate
flock --shared 4
"$PROGRAM" a withdraw ann@0:12-0:15 > early-receipt 4<&- &
withdrawal=$!
started="$exporter $withdrawal"
wait_until is_unfinished
sleep 0.3
kill -KILL "$withdrawal"
expect_exit 137 wait "$withdrawal"
started="$exporter"
exec 4<&-
[ ! -s early-receipt ] || fail "a receipt was issued while a job was in the gate"
expect_exit 3 narrator export ann 2> err
expect_text err 'which the narrator has withdrawn'

# A power cut may leave a file that was being pulled with both of its names.
ln a/public/money.vtt a/private/withdrawals/1/pulled/money.vtt

narrator resume > receipt
expect_text receipt '  money.vtt at 00:00:00.000-00:00:10.000'
expect_text receipt "  export middle.vtt at 00:00:00.000-00:00:10.000 (process $exporter)"
expect_public winter.txt

kill -CONT "$exporter"
expect_exit 3 wait "$exporter"
started=""
expect_public winter.txt
expect_text a/public/winter.txt 'The harbor froze that year.'
[ -z "$(ls -A a/private/jobs)" ] || fail "a job left its folder"
