// Finds a passage of an interview in any transcript.
import ./timing { Span, includes }
import ./transcript { Cue, Passage }

// Whether the cue was being spoken at some instant of the passage.
pub spec fn was_said_in(cue: Cue, passage: Passage) -> Bool {
  cue.origin.interview == passage.interview and any time: Int {
    includes(cue.origin.span, time) and includes(passage.span, time)
  }
}

pub spec fn has_passage(cues: [Cue], passage: Passage) -> Bool {
  any cue in cues { was_said_in(cue, passage) }
}

// One shared instant is enough, since any of the cue's words may have been spoken then.
pub fn carries(cue: Cue, passage: Passage) -> Bool {
  claim result == was_said_in(cue, passage)

  cue.origin.interview == passage.interview and cue.origin.span.overlaps(passage.span)
}

// Returns where the passage is, by the transcript's own clock: a span for each run of its cues.
pub fn positions(cues: [Cue], passage: Passage) -> List<Span> {
  claim result.is_empty() == not has_passage(cues, passage)
  claim every cue in cues {
    if was_said_in(cue, passage) {
      any span in result { span.start <= cue.at.start and cue.at.end <= span.end }
    }
  }

  // A position is no wider than its cues.
  claim every span in result {
    any cue in cues { was_said_in(cue, passage) and cue.at.start == span.start }
      and any cue in cues { was_said_in(cue, passage) and cue.at.end == span.end }
  }

  var found = List<Span>(), is_in_run = false
  for cue in cues {
    if not carries(cue, passage) {
      is_in_run = false
    } else if is_in_run {
      found[found.size - 1] = joined(found[found.size - 1], cue.at)
    } else {
      found.push(cue.at)
      is_in_run = true
    }
  }

  found
}

fn joined(first: Span, second: Span) -> Span {
  Span { start: min(first.start, second.start), end: max(first.end, second.end) }
}
