// Accounts for each file in the public folder, and changes nothing.
import io
import json { Json }
import ./archive { Archive }
import ./exports { Source }
import ./formats
import ./refusal { Refusal }
import ./tracing
import ./transcript { Cue, Name, Passage }

// An export whose transcript is damaged, lost or made again. It may or may not have the passage.
pub data Untraced { file_name: Text, transcript: Name, source: Source?, problem: Text }

pub Untraced is Json { is_saved = true }

// Without a source, there's only the file's name to go by.
pub fn Untraced.quotes(self, interview: Name) -> Bool {
  if @source is some(source) { source.interviews.has(interview) } else { @transcript == interview }
}

// Whether it was exported from this interview, when that had other cues than these.
pub fn Untraced.is_older_version(self, interview: Name, cues: [Cue]) -> Bool {
  @transcript == interview
    and @quotes(interview)
    and @source is some(source)
    and not source.is_of(cues)
}

// The files that are in none of these lists are exact exports that don't have the passage.
pub data Inspection {
  affected: List<Text> = [],
  untraced: List<Untraced> = [],
  unchecked: List<Text> = [],  // People made or edited these.
}

type Standing = innocent | affected | untraced(Untraced) | unchecked

pub fn inspect(archive: Archive, passage: Passage) -> Inspection {
  claim never uses files except [files.read]

  var inspection = Inspection {}
  for file_name in io.list_names(archive.public_folder()) {
    match standing_of(archive, file_name, passage) {
      :innocent => {}
      :affected => inspection.affected.push(file_name)
      :untraced(file) => inspection.untraced.push(file)
      :unchecked => inspection.unchecked.push(file_name)
    }
  }

  inspection
}

fn standing_of(archive: Archive, file_name: Str, passage: Passage) -> Standing {
  (name, format) = formats.parse_file_name(file_name) else return :unchecked
  transcript = archive.transcript(name) catch e {
    problem = match e {
      Refusal(refusal) => refusal.message()
      io.Error(failure) => failure.unquoted()
    }

    return standing_without_transcript(archive, file_name, name, problem)
  }

  if transcript.cues.any(cue => tracing.carries(cue, passage)) { return :affected }

  source = exports.source_of(archive, file_name) catch Refusal(damage) {
    return untraced(file_name, name, none, damage.message())
  }

  if source is some(known) and not known.is_of(transcript.cues) {
    return untraced(file_name, name, known, "{name} has been made again with other cues")
  }

  if holds(archive, file_name, format.write(transcript.cues)) { :innocent } else { :unchecked }
}

fn standing_without_transcript(
  archive: Archive,
  file_name: Str,
  name: Name,
  problem: Str,
) -> Standing {
  source = exports.source_of(archive, file_name) catch Refusal(_) {
    return untraced(file_name, name, none, problem)
  }

  if source is none { :unchecked } else { untraced(file_name, name, source, problem) }
}

fn untraced(file_name: Str, transcript: Name, take source: Source?, problem: Str) -> Standing {
  :untraced(Untraced { file_name, transcript, source, problem })
}

// Whatever keeps a file from being read, it's true that it wasn't checked.
fn holds(archive: Archive, file_name: Str, exported: Str) -> Bool {
  file = archive.public_file(file_name)
  contents = io.read(file, max_bytes: exported.size) catch _ { return false }
  contents == exported.bytes
}

pub fn Inspection.require_traced(self) {
  claim succeeds == @untraced.is_empty()

  if not @untraced.is_empty() { fail Refusal.untraced_files }
}
