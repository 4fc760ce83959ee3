// Accounts for each file in the public folder, and changes nothing.
import io
import json { Json }
import ./archive { Archive }
import ./exports { Export, Source }
import ./formats { Format }
import ./identifying
import ./legacy/before_records
import ./records/by_contents { digest_of, read_digest }
import ./refusal { Refusal, message_of }
import ./reports
import ./tracing
import ./transcript { Cue, Name, Passage }

// An export whose transcript is damaged, lost or made again. It may or may not have the passage.
pub data Untraced { file_name: Text, transcript: Name, source: Source?, problem: Text }

pub Untraced is Json { is_saved = true }

// Without a source, there's only the file's name to go by.
pub fn Untraced.quotes(self, interview: Name) -> Bool {
  if @source is some(source) { source.interviews.has(interview) } else { @transcript == interview }
}

// Whether it was exported from this interview, when that had other cues than these.
pub fn Untraced.is_from_replaced(self, interview: Name, cues: [Cue]) -> Bool {
  @transcript == interview
    and @quotes(interview)
    and @source is some(source)
    and not source.is_of(cues)
}

// The files that are in none of these lists are exact exports, in some wording, that don't have the
// passage.
pub data Inspection {
  affected: List<Text> = [],
  untraced: List<Untraced> = [],
  unchecked: List<Text> = [],  // People made or edited these.
}

type Standing = innocent | affected | untraced(Untraced) | unchecked

pub fn inspect(archive: Archive, passage: Passage) -> Inspection {
  claim never uses files except [files.read]

  // No file that has the passage, or can't be traced, is passed over in silence.
  claim if succeeds and result.affected.is_empty() and result.untraced.is_empty() {
    any io.list_names(folder) returned names {
      folder == archive.public_folder()
        and every name in names { has_passed(name, passage, result.unchecked) }
    }
  }

  file_names = io.list_names(archive.public_folder())
  var inspection = Inspection {}
  for done, file_name in file_names {
    invariant if inspection.affected.is_empty() and inspection.untraced.is_empty() {
      every earlier in file_names[..done] { has_passed(earlier, passage, inspection.unchecked) }
    }

    match standing_of(archive, file_name, passage) {
      :innocent => {}
      :affected => inspection.affected.push(file_name)
      :untraced(file) => inspection.untraced.push(file)
      :unchecked => inspection.unchecked.push(file_name)
    }
  }

  inspection
}

spec fn has_passed(file_name: Str, passage: Passage, unchecked: [Text]) -> Bool {
  any standing_of(_, judged, sought) returned standing {
    judged == file_name
      and sought == passage
      and (standing is :innocent
        or (standing is :unchecked and any name in unchecked { name == file_name }))
  }
}

fn standing_of(archive: Archive, file_name: Str, passage: Passage) -> Standing {
  // A known export only passes if its transcript still has the same cues, and not the passage.
  claim if succeeds
      and result is :innocent | :unchecked
      and formats.parse_file_name(file_name) is some((stem, _)) {
    last identifying.source_of(_, asked) returned recorded
      and asked == file_name
      and if recorded is some(known) {
        last Archive.transcript(_, named) returned current
          and named == exports.owner(recorded, stem)
          and known.is_of(current.cues)
          and not tracing.has_passage(current.cues, passage)
      }
  }

  // An export whose transcript is sound holds up nothing, whatever has been done to the file.
  claim if succeeds and result is :untraced(_) {
    not (last identifying.source_of returned some(known)
      and last Archive.transcript returned current
      and known.is_of(current.cues))
  }

  (stem, format) = formats.parse_file_name(file_name) else return :unchecked
  source = identifying.source_of(archive, file_name) catch Refusal(refusal) {
    return standing_without_source(archive, file_name, stem, passage, refusal.message())
  }

  name = exports.owner(source, stem)
  transcript = archive.transcript(name) catch e {
    problem = message_of(() => fail e)
    is_lost = e is Refusal(:no_transcript(_))
    return standing_without_transcript(archive, file_name, name, source, is_lost, problem)
  }

  if transcript.cues.any(cue => tracing.carries(cue, passage)) { return :affected }
  standing_by_cues(archive, file_name, name, format, source, transcript.cues)
}

// Such a file can't be shown to be innocent, but a withdrawal may know enough to pull it.
fn standing_without_source(
  archive: Archive,
  file_name: Str,
  stem: Name,
  passage: Passage,
  problem: Str,
) -> Standing {
  name = identifying.transcript_of(archive, file_name, archive.public_file(file_name))
    else return untraced(file_name, stem, none, problem)
  transcript = archive.transcript(name) catch _ { return untraced(file_name, name, none, problem) }
  if transcript.cues.any(cue => tracing.carries(cue, passage)) { return :affected }
  untraced(file_name, name, none, problem)
}

// Returns the cues of the file's transcript, or none if it's lost, damaged or made again.
pub fn traced_cues(
  archive: Archive,
  export: Export,
  format: Format,
  source: Source?,
) -> List<Cue>? {
  claim never uses files except [files.read]

  Export { file_name, transcript: name } = export
  transcript = archive.transcript(name) catch Refusal(_) { return none }
  if standing_by_cues(archive, file_name, name, format, source, transcript.cues) is :untraced(_) {
    return none
  }

  transcript.cues
}

fn standing_by_cues(
  archive: Archive,
  file_name: Str,
  name: Name,
  format: Format,
  source: Source?,
  cues: [Cue],
) -> Standing {
  is_exact = is_export_of(archive, file_name, format, cues)
  is_remade = if source is some(known) {
    not known.is_of(cues)
  } else {
    not is_exact and before_records.was_made_again(archive, file_name, name)
  }

  if is_remade {
    return untraced(file_name, name, source, "{name} has been made again with other cues")
  }

  if is_exact { :innocent } else { :unchecked }
}

fn standing_without_transcript(
  archive: Archive,
  file_name: Str,
  name: Name,
  source: Source?,
  is_lost: Bool,
  problem: Str,
) -> Standing {
  was_exported = source is not none or before_records.may_be_export(archive, file_name, is_lost)
  if was_exported { untraced(file_name, name, source, problem) } else { :unchecked }
}

fn untraced(file_name: Str, transcript: Name, take source: Source?, problem: Str) -> Standing {
  :untraced(Untraced { file_name, transcript, source, problem })
}

// Whether the public file is exactly these cues' export, in whichever wording it was given.
fn is_export_of(archive: Archive, file_name: Str, format: Format, cues: [Cue]) -> Bool {
  claim never uses files except [files.read]

  if has_contents(archive, file_name, format.write(cues)) { return true }

  // One read gives both the record and the contents, since a correction may be replacing the file.
  digest = read_digest(file_name, archive.public_file(file_name)) else return false
  source = by_contents.load(archive, file_name, digest)
  digest == digest_of(file_name, format.write(exports.as_exported(source, cues)))
}

// Whatever keeps a file from being read, it's true that it wasn't checked.
fn has_contents(archive: Archive, file_name: Str, exported: Str) -> Bool {
  file = archive.public_file(file_name)
  contents = io.read(file, max_bytes: exported.size) catch _ { return false }
  contents == exported.bytes
}

// Returns what would be found once these files had been pulled.
pub fn Inspection.without(self, pulled: Set<Text>) -> Inspection {
  Inspection {
    affected: @affected.filter(file_name => not pulled.has(file_name)),
    untraced: @untraced.filter(file => not pulled.has(file.file_name)),
    unchecked: @unchecked.filter(file_name => not pulled.has(file_name)),
  }
}

pub fn Inspection.name_untraced(self) {
  for file in @untraced { io.print_error("narrator: {reports.untraced(file)}") }
}

pub fn Inspection.name_unchecked(self) {
  for file_name in @unchecked { io.print_error("narrator: {reports.unchecked(file_name)}") }
}

pub fn Inspection.require_traced(self) {
  claim succeeds == @untraced.is_empty()

  if not @untraced.is_empty() { fail Refusal.untraced_files }
}
