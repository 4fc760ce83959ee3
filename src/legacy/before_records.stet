// Archives that were made before exports were recorded.
//
// They lack exports/all-recorded, and their early exports have no record of any kind. So a public
// file with no record may be an export there, and goes by its name, its header and its time. In any
// other archive it's someone's own, whatever it says.
import file_details
import io
import ../archive { Archive }
import ../exports { Export }
import ../formats { Format }
import ../inspection
import ../reissuing { Outcome, Traced }
import ../transcript { Name }
import ../webvtt
import ../wordings { Corrections }

pub fn applies_to(archive: Archive) -> Bool { not io.exists(archive.all_recorded_file()) }

// For a file with no record, whose transcript is lost or damaged. Damage holds up a receipt anyway,
// so to name a file that may be an export adds a way out.
pub fn may_be_export(archive: Archive, file_name: Str, is_transcript_lost: Bool) -> Bool {
  applies_to(archive) and (not is_transcript_lost or has_export_header(archive, file_name))
}

// For a file with no record, which differs from its transcript's export. Either the file has been
// edited, or the transcript has been made again.
pub fn was_made_again(archive: Archive, file_name: Str, name: Name) -> Bool {
  applies_to(archive)
    and has_export_header(archive, file_name)
    and predates_transcript(archive, file_name, name)
}

fn has_export_header(archive: Archive, file_name: Str) -> Bool {
  file = file_details.open_regular_file(archive.public_file(file_name)) catch _ { return false }
  file.read_exact(0, webvtt.export_header.size) == webvtt.export_header.bytes
}

// An export is no older than its transcript, and a hand edit only makes it newer.
fn predates_transcript(archive: Archive, file_name: Str, name: Name) -> Bool {
  file = io.stat(archive.public_file(file_name)) else return false
  transcript = io.stat(archive.transcript_file(name)) else return true

  // This is read second, since a correction may just have saved the transcript again.
  if archive.transcript(name).first_saved is some(time) { return file.modified.moment() < time }
  file.modified < transcript.modified
}

// Corrects a file with no record as an export. It's looked at even if its transcript has no
// corrected cue, since a text export may have had other cues than that now has.
pub fn reissue(
  archive: Archive,
  export: Export,
  format: Format,
  interview: Name,
  corrections: Corrections,
) -> Outcome {
  cues = inspection.traced_cues(archive, export, format, none)
    else return reissuing.judge_untraced(archive, export.file_name, format, none, corrections)
  file = Traced { export, format, source: none, cues, is_managed: true }
  reissuing.update(archive, file, interview, corrections)
}
