#!/bin/sh
# Withdraws a passage from a large archive, while editors and exporters keep its gate busy, and then
# corrects its longest interview.
set -eu
. "$(dirname "$0")/helpers.sh"

narrator init
interview ann 2400 > ann.vtt  # two hours
interview long 120000 > long.vtt  # a hundred hours
narrator add ann ann.vtt
narrator add long long.vtt
narrator combine everything long ann
narrator export everything
narrator export long

# Each of these is cut from the one before, and starts three seconds later.
previous=ann
for depth in $(seq 50); do
  narrator cut "deep$depth" "$previous@0:03-120:00"
  previous="deep$depth"
done
narrator export deep50

# Notes each export that succeeds. Only a withdrawal may keep one from it.
work() {
  for round in $(seq 25); do
    name="$1-$round"
    code=0
    { narrator cut "$name" "deep50@$2" && narrator export "$name"; } 2> "$1.err" || code=$?
    case $code in
      0) echo "$name.vtt" >> "$1.published" ;;
      3) ;;
      *) fail "$(cat "$1.err")" ;;
    esac
  done
}

workers=""
for worker in 1 2 3; do
  work "secret$worker" 7:00-8:00 &
  workers="$workers $!"
  work "open$worker" 20:00-21:00 &
  workers="$workers $!"
done

for _ in $(seq 600); do
  if [ -s secret1.published ]; then break; fi
  sleep 0.05
done

narrator withdraw ann@10:00-10:03 > receipt
if grep -qF 'ann says 200,' a/public/*; then fail "the passage is public at the receipt"; fi
for worker in $workers; do wait "$worker"; done
if grep -qF 'ann says 200,' a/public/*; then fail "the passage was published afterward"; fi

grep -qF '  deep50.vtt at 00:07:30.000-00:07:33.000' receipt || fail "deep50 wasn't traced"
grep -qF '  everything.vtt at 100:10:00.000-100:10:03.000' receipt || fail "everything wasn't traced"
sed -n '/^Pulled/,/^$/s/^  \(secret[^ ]*\) .*/\1/p' receipt | sort > pulled
sort secret*.published | diff - pulled
[ "$(ls -A a/public | wc -l)" = 76 ] || fail "expected long.vtt and 75 other excerpts"

# The longest export comes back while its record is lost, and is pulled once that's put back.
cp a/private/withdrawals/1/pulled/everything.vtt a/public/
mv a/private/transcripts/everything.json .
if narrator withdraw ann@10:00-10:03 2> err; then fail "an untraced export held up nothing"; fi
grep -qF public/everything.vtt err || fail "the untraced export wasn't named"
mv everything.json a/private/transcripts/
narrator resume | sed -n '/^Addendum 1/,$p' > addendum
grep -qF '  everything.vtt at 100:10:00.000-100:10:03.000' addendum || fail "it's on no addendum"

# Every cue of the longest interview is corrected, while a visitor keeps reading its export.
sed 's/ says / said /' long.vtt > corrected.vtt
cksum < a/public/long.vtt > whole
( for _ in $(seq 2000); do
    cksum < a/public/long.vtt
    if [ -e done ]; then break; fi
  done > seen ) &
visitor=$!
code=0
narrator correct long corrected.vtt > report || code=$?
touch done
wait "$visitor"
[ "$code" = 0 ] || fail "the correction failed"
cksum < a/public/long.vtt >> whole
if grep -qvxFf whole seen; then fail "a visitor saw part of a file"; fi
[ "$(grep -c '^long said ' a/public/long.vtt)" = 120000 ] || fail "long.vtt has old words"
[ ! -e a/public/everything.vtt ] || fail "a pulled file is public again"
tail -n 7 report > lists
diff - lists <<'END'
Excerpts updated:
  everything

Public files updated:
  long.vtt

Public files left alone: none
END

if narrator add again long.vtt 2> err; then fail "the first wording came in again"; fi
grep -qF 'as long' err || fail "the interview wasn't named"
