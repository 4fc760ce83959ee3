// Builds an excerpt from pieces of other transcripts.
import ./refusal { Refusal }
import ./timing { Span, Time }
import ./tracing { has_passage, was_said_in }
import ./transcript { Cue, Passage }

// A piece takes only the cues that are wholly inside its span, so it never has words that its
// editor didn't ask for. With no span, it takes them all.
fn is_taken(cue: Cue, span: Span?) -> Bool {
  if span is some(wanted) { wanted.covers(cue.at) } else { true }
}

// Returns the cues that a piece leaves out although they're partly inside it.
pub fn cues_across_edges(source: [Cue], span: Span) -> List<Cue> {
  source.filter(cue => span.overlaps(cue.at) and not span.covers(cue.at))
}

pub spec fn lies_in(cue: Cue, span: Span?) -> Bool {
  if span is some(wanted) {
    wanted.start <= cue.at.start and cue.at.end <= wanted.end
  } else {
    true
  }
}

pub spec fn said(cue: Cue) -> (Passage, Text) { (cue.origin, cue.words) }

// Adds a piece of `source`, which starts where the cues so far end.
pub fn append(edit cues: List<Cue>, source: [Cue], span: Span?) {
  // Words never part from their origin, and the cues that were there stay as they were.
  claim if succeeds {
    cues.size >= (old cues).size and cues[..(old cues).size] == old cues
  }

  claim if succeeds {
    cues.map(cue => said(cue))
      == (old cues).map(cue => said(cue))
        + source.filter(cue => lies_in(cue, span)).map(cue => said(cue))
  }

  // So an excerpt can neither hide a passage, nor be blamed for one that it left out.
  claim if succeeds {
    every passage: Passage {
      has_passage(cues, passage)
        == (has_passage(old cues, passage)
          or any cue in source { lies_in(cue, span) and was_said_in(cue, passage) })
    }
  }

  // Each cue lasts as long as it did, and none of the new ones starts before an old one has ended.
  claim if succeeds {
    cues[(old cues).size..].map(cue => cue.at.end - cue.at.start)
      == source.filter(cue => lies_in(cue, span)).map(cue => cue.at.end - cue.at.start)
  }

  claim if succeeds {
    every added in cues[(old cues).size..] {
      every earlier in old cues { earlier.at.end <= added.at.start }
    }
  }

  end = cues.max_by(cue => cue.at.end)?.at.end else 0
  shift = end - (span?.start else 0)
  for cue in source {
    if is_taken(cue, span) { cues.push(Cue { ..cue, at: shifted(cue.at, shift) }) }
  }
}

fn shifted(span: Span, shift: Int) -> Span {
  end = Time.of(span.end + shift) else fail Refusal.too_long
  Span { start: span.start + shift, end }
}
