// Finds what was last exported under a public name. A changed file of that name may be that export
// come back, so it's pulled for that transcript's passages.
//
// Such a file may be someone's own, so whatever can't be read is passed over, and holds up nothing.
import ./archive { Archive }
import ./formats
import ./legacy/before_former_records
import ./records/former
import ./transcript { Name }

// Returns the files whose names last had an export of a wanted transcript, each with that
// transcript.
pub fn among(archive: Archive, file_names: [Text], wanted: Set<Name>) -> Map<Text, Name> {
  var found = Map<Text, Name>(), unrecorded = Set<Text>()
  for file_name in file_names {
    if formats.parse_file_name(file_name) is none { continue }
    transcripts = former.last_exported(archive, file_name) catch _ { continue }
    if transcripts.is_empty() { unrecorded.add(file_name) }
    if transcripts.first_where(name => wanted.has(name)) is some(name) { found[file_name] = name }
  }

  if unrecorded.is_empty() { return found }
  worked_out = before_former_records.last_exports(archive, unrecorded, wanted) catch _ {
    return found
  }

  for file_name, name in worked_out { found[file_name] = name }

  found
}
