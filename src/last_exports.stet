// Finds what was last exported under a public name. A changed file of that name may be that export
// come back, so it's pulled for that transcript's passages.
import ./archive { Archive }
import ./exports
import ./transcript { Name }

// Returns the files whose names last had an export of a wanted transcript, each with that
// transcript. Such a file may be someone's own, so a record that can't be read holds up nothing.
pub fn among(archive: Archive, file_names: [Text], wanted: Set<Name>) -> Map<Text, Name> {
  var found = Map<Text, Name>()
  for file_name in file_names {
    transcripts = exports.last_exported(archive, file_name) catch _ { continue }
    if transcripts.first_where(name => wanted.has(name)) is some(name) { found[file_name] = name }
  }

  found
}
