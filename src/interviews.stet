// Brings interviews into an archive. Words that came in a second time would have a new origin,
// which a withdrawal of the first wouldn't reach, so the easy ways to do that are refused.
import codec
import io
import json
import printf
import sha256
import ./archive { Archive, accept_repeat, read_alike }
import ./refusal { Refusal, message_of }
import ./transcript { Cue, Name, Transcript }
import ./webvtt
import ./wordings { Corrections }

// Reads a file that someone has given for this interview.
pub fn parse(name: Name, text: Str) -> List<Cue> {
  if text.contains(webvtt.export_note) { fail Refusal.was_exported }
  cues = webvtt.parse(name, text)
  if cues.is_empty() { fail Refusal.no_words("that file") }
  cues
}

pub fn add(archive: Archive, name: Name, text: Str) {
  cues = parse(name, text)
  _turn = archive.lock(:adding)
  index_file = archive.interview_index_file(content_hash(cues))
  if original_of(archive, index_file, cues) is some(original) and original != name {
    fail Refusal.already_added(original)
  }

  // A repeat brings no words in, so it doesn't matter what has come to resemble it.
  file = archive.transcript_file(name)
  contents = json.encode(Transcript { cues })
  is_new = not io.exists(file)
  is_repeat = not is_new and read_alike(io.read(file), contents)
  if not is_repeat and resembled_by(archive, name, cues, cues.size) is some(original) {
    fail Refusal.already_added(original)
  }

  if is_new { wordings.forget(archive, name) }  // They'd be a lost interview's.
  io.save(index_file, name)  // This comes first, so that no interview is ever without one.
  io.save_new(file, contents) catch io.Error { reason: :exists, .. } {
    accept_repeat(file, contents, name, is_transcript: true)
  }
}

// This covers just times and words, so that it's the same whatever the interview is called.
fn content_hash(cues: [Cue]) -> Text {
  codec.hex(sha256.sha256(json.encode(cues.map(cue => (cue.at, copy cue.words)))))
}

// Returns the interview that has these cues. The index only suggests a name, since the add that
// wrote it may then have failed.
fn original_of(archive: Archive, index_file: Path, cues: [Cue]) -> Name? {
  if not io.exists(index_file) { return none }
  name =
    Name.of(io.read_text(index_file)) else fail Refusal.damaged("{index_file}", "it isn't a name")
  if not io.exists(archive.transcript_file(name)) { return none }
  if content_hash(archive.transcript(name).cues) == content_hash(cues) { name } else { none }
}

// Returns another interview that has, in any wording, enough of these cues to be most of a file of
// `file_size` cues.
pub fn resembled_by(archive: Archive, name: Name, cues: [Cue], file_size: Size) -> Name? {
  if 2 * cues.size <= file_size { return none }
  for other in archive.transcript_names() {
    if other == name { continue }
    is_alike = has_most_of(archive, other, cues, file_size) catch e {
      problem = printf.replace_control_chars(message_of(() => fail e))
      io.print_error("narrator: can't compare that file with {other}: {problem}")
      continue
    }

    if is_alike { return other }
  }

  none
}

fn has_most_of(archive: Archive, name: Name, cues: [Cue], file_size: Size) -> Bool {
  if begins_as_excerpt(archive, name) { return false }
  transcript = archive.transcript(name)
  if not transcript.pieces.is_empty() { return false }
  corrections = wordings.load(archive, name) catch e {
    // The cues' first and present wordings may be enough.
    if 2 * Corrections().count_known(transcript.cues, cues) > file_size { return true }
    fail e
  }

  2 * corrections.count_known(transcript.cues, cues) > file_size
}

// This spares `add` from reading all of every excerpt.
fn begins_as_excerpt(archive: Archive, name: Name) -> Bool {
  start = `{"pieces":["`
  io.open(archive.transcript_file(name)).read_exact(0, start.size) == start.bytes
}
