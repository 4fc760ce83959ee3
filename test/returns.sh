#!/bin/sh
# Brings the longest export back changed, interrupts its repeat with a real signal, and gives the
# longest interview's file to another's correction.
set -eu
. "$(dirname "$0")/helpers.sh"

bring_back() { sed 's/$/\r/' a/private/withdrawals/1/pulled/winter.vtt > a/public/winter.vtt; }

expect_addendum() {
  sed -n "/^Addendum $1/,\$p" printed > addendum
  expect_text addendum '  winter.vtt at 00:00:12.000-00:00:15.000'
  [ -z "$(ls -A a/public)" ] || fail "winter.vtt is still public"
}

narrator init
for who in ann bob; do
  interview "$who" 120000 > "$who.vtt"  # a hundred hours
  narrator add "$who" "$who.vtt"
done

narrator export ann --as winter
narrator withdraw ann@0:12-0:15 > /dev/null

# This shell plays a job that's in the gate.
bring_back
exec 4< a/private/locks/gate
flock --shared 4
"$PROGRAM" a withdraw ann@0:12-0:15 4<&- &
repeat=$!
for _ in $(seq 600); do
  narrator status > status
  if grep -qF 'not finished' status; then break; fi
  sleep 0.05
done

kill -TERM "$repeat"
if wait "$repeat"; then fail "the repeat didn't wait at the gate"; fi
exec 4<&-
narrator status > status
expect_text status '(closed, but not finished: run resume)'
narrator resume > printed
expect_addendum 1
[ -z "$(narrator resume)" ] || fail "the repeat is still unfinished"

# An older version of the program would have left no record of the name.
rm a/private/exports/winter.vtt.former
bring_back
narrator withdraw ann@0:12-0:15 > printed
expect_addendum 2

if narrator correct bob ann.vtt 2> err; then fail "Bob was given Ann's words"; fi
expect_text err 'words of ann'
