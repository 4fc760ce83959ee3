// Finds a passage of an interview in any transcript.
import ./timing { Span }
import ./transcript { Cue, Passage }

// One shared instant is enough, since any of the cue's words may have been spoken then.
pub fn carries(cue: Cue, passage: Passage) -> Bool {
  cue.origin.interview == passage.interview and cue.origin.span.overlaps(passage.span)
}

// Returns where the passage is, by the transcript's own clock: a span for each run of its cues.
pub fn positions(cues: [Cue], passage: Passage) -> List<Span> {
  var found = List<Span>(), is_in_run = false
  for cue in cues {
    if not carries(cue, passage) {
      is_in_run = false
    } else if is_in_run {
      found[found.size - 1] = joined(found[found.size - 1], cue.at)
    } else {
      found.push(cue.at)
      is_in_run = true
    }
  }

  found
}

fn joined(first: Span, second: Span) -> Span {
  Span { start: min(first.start, second.start), end: max(first.end, second.end) }
}
