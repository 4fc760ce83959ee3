// What an export was made from. Its name isn't enough to go by, since people choose that, and
// delete transcripts and make them again.
//
// The modules in records/ each keep one kind of record of this. bookkeeping.stet says when each is
// written, and identifying.stet reads them to tell what a file is.
import io
import json { Json }
import ./archive { read_record }
import ./formats
import ./transcript { Cue, Name, fingerprint, interviews_in }

// A public file, and the transcript that it's made from.
pub data Export { file_name: Text, transcript: Name }

pub fn Export.is_renamed(self) -> Bool {
  not (formats.parse_file_name(@file_name) is some((stem, _)) and stem == @transcript)
}

// The cues of an export, and the interviews in which they were said.
pub data Source {
  fingerprint: Text,
  interviews: List<Name> = [],
  corrected: Map<Int, Text> = Map(),  // by position, the words that weren't a cue's first wording
  is_edited: Bool = false,  // whether the file's contents are other than any that were published
  transcript: Name? = none,  // none if the file is named for it
}

pub Source is Json { is_saved = true }

pub fn Source.of(export: Export, cues: [Cue]) -> Source {
  claim is_source_of(result, export, cues)

  var corrected = Map<Int, Text>()
  for position, cue in cues {
    if cue.first_words is not none { corrected[position] = cue.words }
  }

  transcript: Name? = if export.is_renamed() { export.transcript } else { none }
  Source { fingerprint: fingerprint(cues), interviews: interviews_in(cues), corrected, transcript }
}

// Returns the transcript to which a file belongs. `stem` is its name without the extension.
pub fn owner(source: Source?, stem: Name) -> Name { source?.transcript else stem }

// Returns a transcript's cues in the wording in which they were exported. With no source, that's
// taken to be their first.
pub fn as_exported(source: Source?, take cues: List<Cue>) -> List<Cue> {
  for position, edit cue in cues {
    if source is some(known) and known.corrected.get(position) is some(words) {
      cue.reword(words)
    } else if cue.first_words is some(first) {
      cue.reword(copy first)
    }
  }

  cues
}

pub fn Source.is_of(self, cues: [Cue]) -> Bool { @fingerprint == fingerprint(cues) }

// Whether a file with this source would be traced to these cues of the export's transcript.
pub spec fn is_source_of(source: Source, export: Export, cues: [Cue]) -> Bool {
  source.is_of(cues)
    and if formats.parse_file_name(export.file_name) is some((stem, _)) {
      owner(source, stem) == export.transcript
    }
}

pub fn read_source(file: Path) -> Source? {
  read_record<Source>(file) catch io.Error { reason: :missing, .. } { return none }
}
