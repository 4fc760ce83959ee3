# What the scripts share. Each runs the built program, $PROGRAM, on an archive named a.

narrator() { "$PROGRAM" a "$@"; }
fail() { echo "$*"; exit 1; }
expect_text() { grep -qF -- "$2" "$1" || fail "expected '$2' in $1, but got: $(cat "$1")"; }

# Writes an interview of this many three-second cues, which each have words of their own.
interview() {
  awk -v who="$1" -v cues="$2" 'BEGIN {
    print "WEBVTT"
    for (cue = 0; cue < cues; cue++) {
      start = cue * 3; end = start + 3
      printf "\n%d:%02d.000 --> %d:%02d.000\n", start / 60, start % 60, end / 60, end % 60
      printf "%s says %d, and then goes on for about as long as a line of speech does.\n", who, cue
    }
  }'
}
