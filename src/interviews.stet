// Brings interviews into an archive.
import io
import json
import ./archive { Archive, accept_repeat }
import ./refusal { Refusal }
import ./transcript { Name, Transcript }
import ./webvtt

pub fn add(archive: Archive, name: Name, text: Str) {
  cues = webvtt.parse(name, text)
  if cues.is_empty() { fail Refusal.no_words("that file") }

  file = archive.transcript_file(name)
  contents = json.encode(Transcript { cues })
  io.save_new(file, contents) catch io.Error { reason: :exists, .. } {
    accept_repeat(file, contents, name)
  }
}
