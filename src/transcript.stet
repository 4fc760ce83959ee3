// Timed transcripts. Every cue remembers where in an interview it was said, so its origin is one
// step away however many excerpts it has been through.
import codec
import json { Json }
import sha256 { Sha256 }
import ./timing { Span }

// A name becomes part of a file's name, and Linux gives that 255 bytes.
const max_name_size = 200

pub type Name = Text where is_name(it), "has to be up to 200 letters, digits, - and _"

fn is_name(text: Str) -> Bool {
  1 <= text.size <= max_name_size
    and text.bytes.all(byte => byte is 'a'..='z' | 'A'..='Z' | '0'..='9' | '-' | '_')
}

// A stretch of an interview, by the interview's own clock.
pub data Passage { interview: Name, span: Span }

pub Passage is Shown {
  fn text(self) -> Text { "{@interview}@{@span}" }
}

pub Passage is FromText {
  misfit = "must be INTERVIEW@FROM-TO, such as ann@12:00-15:30"

  fn read(text: Str) -> Passage? {
    (interview, span) = text.cut('@')
    Passage { interview: try Name.of(interview), span: try timing.parse_span(try span) }
  }
}

// Words that are shown together. Nothing says when each was spoken, so a cue is never split.
pub data Cue is Json {
  at: Span,  // its place in this transcript
  origin: Passage,
  words: Text,
  first_words: Text? = none,  // what it said when it was added, if that's different
}

pub fn Cue.first_wording(self) -> Str {
  if @first_words is some(first) { first } else { @words }
}

pub fn Cue.reword(edit self, words: Str) {
  claim @words == words and @first_wording() == (old self).first_wording()
  claim @at == old @at and @origin == old @origin

  first: Text = @first_wording()
  @first_words = if first == words { none } else { first }
  @words = words
}

pub fn interviews_in(cues: [Cue]) -> List<Name> {
  var names = Set<Name>()
  for cue in cues {
    if not names.has(cue.origin.interview) { names.add(cue.origin.interview) }
  }

  names.keys()
}

// Two transcripts may have the same words from different places, so this covers the origins too.
// It goes by each cue's first wording, so no correction changes it.
pub fn fingerprint(cues: [Cue]) -> Text {
  var hash = Sha256.new()
  for cue in cues {
    (said, words) = (cue.origin.span, cue.first_wording())
    for time in [cue.at.start, cue.at.end, said.start, said.end] { hash.add(u64(time).le_bytes()) }
    for size in [cue.origin.interview.size, words.size] { hash.add(u64(size).le_bytes()) }
    hash.add(cue.origin.interview)
    hash.add(words)
  }

  codec.hex(hash.digest())
}

// Part of any transcript, by that transcript's clock. With no span, it's the whole of it.
pub data Piece { source: Name, span: Span? }

pub Piece is Shown {
  fn text(self) -> Text {
    if @span is some(span) { "{@source}@{span}" } else { "{@source}" }
  }
}

pub Piece is FromText {
  misfit = "must be NAME or NAME@FROM-TO, such as ann@12:00-15:30"

  fn read(text: Str) -> Piece? {
    (name, times) = text.cut('@')
    source = try Name.of(name)
    span = times else return Piece { source, span: none }
    Piece { source, span: try timing.parse_span(span) }
  }
}

// An excerpt, or an interview, which has no pieces. Once it's saved, only its words change.
pub data Transcript {
  pieces: List<Piece> = [],
  cues: List<Cue>,
  first_saved: Moment? = none,  // its file's time before any correction, for legacy/before_records
}

pub Transcript is Json { is_saved = true }

pub fn Transcript.without_past(self) -> Transcript {
  cues = @cues.map(cue => Cue { ..cue, first_words: none })
  Transcript { pieces: @pieces, cues, first_saved: none }
}
