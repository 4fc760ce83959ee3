// Brings interviews into an archive. Words that came in a second time would have a new origin,
// which a withdrawal of the first wouldn't reach, so the two easy ways to do that are refused.
import codec
import io
import json
import sha256
import ./archive { Archive, accept_repeat }
import ./refusal { Refusal }
import ./transcript { Cue, Name, Transcript }
import ./webvtt

// Reads a file that someone has given for this interview.
pub fn parse(name: Name, text: Str) -> List<Cue> {
  if text.contains(webvtt.export_note) { fail Refusal.was_exported }
  cues = webvtt.parse(name, text)
  if cues.is_empty() { fail Refusal.no_words("that file") }
  cues
}

pub fn add(archive: Archive, name: Name, text: Str) {
  cues = parse(name, text)
  _turn = archive.lock(:adding)
  index_file = archive.fingerprint_file(fingerprint(cues))
  if original_of(archive, index_file, cues) is some(original) and original != name {
    fail Refusal.already_added(original)
  }

  io.save(index_file, name)  // This comes first, so that no interview is ever without one.
  file = archive.transcript_file(name)
  contents = json.encode(Transcript { cues })
  io.save_new(file, contents) catch io.Error { reason: :exists, .. } {
    accept_repeat(file, contents, name, is_transcript: true)
  }
}

fn fingerprint(cues: [Cue]) -> Text {
  codec.hex(sha256.sha256(json.encode(cues.map(cue => (cue.at, copy cue.words)))))
}

// Returns the interview that has these cues. The index only suggests a name, since the add that
// wrote it may then have failed.
fn original_of(archive: Archive, index_file: Path, cues: [Cue]) -> Name? {
  if not io.exists(index_file) { return none }
  name =
    Name.of(io.read_text(index_file)) else fail Refusal.damaged("{index_file}", "it isn't a name")
  if not io.exists(archive.transcript_file(name)) { return none }
  if fingerprint(archive.transcript(name).cues) == fingerprint(cues) { name } else { none }
}
