#!/bin/sh
# Races real exports for one public name, and follows the longest interview under another name.
set -eu
. "$(dirname "$0")/helpers.sh"

narrator init
for who in ann bob cy; do
  interview "$who" 10 > "$who.vtt"
  narrator add "$who" "$who.vtt"
done

# Each winner's file is edited by hand, so that only its name's record says whose it is.
for round in $(seq 30); do
  for who in ann bob cy; do
    { if narrator export "$who" --as "race$round" --format txt 2> /dev/null; then
        echo "$who" >> "won$round"
      fi; } &
  done
  wait
  winner=$(head -n 1 "a/public/race$round.txt" | cut -d ' ' -f 1)
  [ "$(cat "won$round")" = "$winner" ] || fail "race$round.txt isn't the one winner's"
  echo "a footnote" >> "a/public/race$round.txt"
done

for who in ann bob cy; do
  (cd a/public && grep -lF "$who says" ./* | cut -c 3- | sort) > expected
  narrator withdraw "$who@0:00-0:01" > receipt
  sed -n '/^Pulled/,/^$/s/^  \([^ ]*\) .*/\1/p' receipt | sort | diff expected -
  touch a/public/robots.txt
done

interview long 120000 > long.vtt  # a hundred hours
narrator add smith long.vtt
narrator export smith --as voyage
sed 's/ says / said /' long.vtt > corrected.vtt
narrator correct smith corrected.vtt > /dev/null
[ "$(grep -c '^long said ' a/public/voyage.vtt)" = 120000 ] || fail "voyage.vtt has old words"
if grep -qF smith a/public/*; then fail "the working name is public"; fi
narrator withdraw smith@5999:00-5999:03 > receipt
grep -qF '  voyage.vtt at 99:59:00.000-99:59:03.000' receipt || fail "voyage.vtt wasn't listed"
[ "$(ls -A a/public)" = robots.txt ] || fail "an export is still public"
