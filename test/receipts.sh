#!/bin/sh
# Takes the built program through an export that can't be traced, and a repeat with an addendum.
set -eu
. "$(dirname "$0")/helpers.sh"

expect_held_up() {
  code=0
  narrator "$@" > out 2> err || code=$?
  [ "$code" = 1 ] && [ ! -s out ] || fail "$*: expected exit code 1 and no output"
  expect_text err public/middle.txt
}

cat > ann.vtt <<'END'
WEBVTT

00:00.000 --> 00:10.000
<v Ann>We sailed at dawn.

00:10.000 --> 00:20.000
<v Ann>My brother hid the money.

00:20.000 --> 00:30.000
<v Ann>The harbor froze that year.
END

narrator init
narrator add ann ann.vtt
narrator cut middle ann@0:10-0:30
narrator export middle --format txt
record=a/private/transcripts/middle.json
cp "$record" first.json

echo damaged > "$record"
expect_held_up withdraw ann@0:12-0:15

rm "$record"
narrator cut middle ann@0:00-0:10
expect_held_up resume
expect_held_up trace ann@0:12-0:15
narrator status > status
diff - status <<'END'
Archive: a

Transcripts:
  ann
  middle

Running jobs: none

Withdrawals:
  1 ann@00:00:12.000-00:00:15.000 (closed, but not finished: run resume)
END

cp first.json "$record"
narrator resume > receipt
expect_text receipt '  middle.txt at 00:00:00.000-00:00:10.000'

mv a/private/withdrawals/1/pulled/middle.txt a/public/
narrator withdraw ann@0:12-0:15 > second
{ cat receipt; echo; cat a/private/withdrawals/1/addendum-1.txt; } | diff - second
expect_text a/private/withdrawals/1/addendum-1.txt '  middle.txt at 00:00:00.000-00:00:10.000'
narrator withdraw ann@0:12-0:15 | diff - second
