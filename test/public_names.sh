#!/bin/sh
# Races real exports for one public name, and follows the longest interview under another name.
set -eu

narrator() { "$PROGRAM" a "$@"; }
fail() { echo "$*"; exit 1; }

# Writes an interview of this many three-second cues, which each have words of their own.
interview() {
  awk -v who="$1" -v cues="$2" 'BEGIN {
    print "WEBVTT"
    for (cue = 0; cue < cues; cue++) {
      start = cue * 3; end = start + 3
      printf "\n%d:%02d.000 --> %d:%02d.000\n", start / 60, start % 60, end / 60, end % 60
      printf "%s says %d, and then goes on for about as long as a line of speech does.\n", who, cue
    }
  }'
}

narrator init
for who in ann bob cy; do
  interview "$who" 10 > "$who.vtt"
  narrator add "$who" "$who.vtt"
done

# Each winner's file is edited by hand, so that only its name's record says whose it is.
for round in $(seq 30); do
  for who in ann bob cy; do
    { if narrator export "$who" --as "race$round" --format txt 2> /dev/null; then
        echo "$who" >> "won$round"
      fi; } &
  done
  wait
  winner=$(head -n 1 "a/public/race$round.txt" | cut -d ' ' -f 1)
  [ "$(cat "won$round")" = "$winner" ] || fail "race$round.txt isn't the one winner's"
  echo "a footnote" >> "a/public/race$round.txt"
done

for who in ann bob cy; do
  (cd a/public && grep -lF "$who says" ./* | cut -c 3- | sort) > expected
  narrator withdraw "$who@0:00-0:01" > receipt
  sed -n '/^Pulled/,/^$/s/^  \([^ ]*\) .*/\1/p' receipt | sort | diff expected -
  touch a/public/robots.txt
done

interview long 120000 > long.vtt  # a hundred hours
narrator add smith long.vtt
narrator export smith --as voyage
sed 's/ says / said /' long.vtt > corrected.vtt
narrator correct smith corrected.vtt > /dev/null
[ "$(grep -c '^long said ' a/public/voyage.vtt)" = 120000 ] || fail "voyage.vtt has old words"
if grep -qF smith a/public/*; then fail "the working name is public"; fi
narrator withdraw smith@5999:00-5999:03 > receipt
grep -qF '  voyage.vtt at 99:59:00.000-99:59:03.000' receipt || fail "voyage.vtt wasn't listed"
[ "$(ls -A a/public)" = robots.txt ] || fail "an export is still public"
