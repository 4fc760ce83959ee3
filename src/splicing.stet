// Builds an excerpt from pieces of other transcripts.
import ./refusal { Refusal }
import ./timing { Span, Time }
import ./transcript { Cue }

// A piece takes only the cues that are wholly inside its span, so it never has words that its
// editor didn't ask for. With no span, it takes them all.
fn is_taken(cue: Cue, span: Span?) -> Bool {
  if span is some(wanted) { wanted.covers(cue.at) } else { true }
}

// Returns the cues that a piece leaves out although they're partly inside it.
pub fn cues_across_edges(source: [Cue], span: Span) -> List<Cue> {
  source.filter(cue => span.overlaps(cue.at) and not span.covers(cue.at))
}

// Adds a piece of `source`, which starts where the cues so far end.
pub fn append(edit cues: List<Cue>, source: [Cue], span: Span?) {
  end = cues.max_by(cue => cue.at.end)?.at.end else 0
  shift = end - (span?.start else 0)
  for cue in source {
    if is_taken(cue, span) { cues.push(Cue { ..cue, at: shifted(cue.at, shift) }) }
  }
}

fn shifted(span: Span, shift: Int) -> Span {
  end = Time.of(span.end + shift) else fail Refusal.too_long
  Span { start: span.start + shift, end }
}
