// Tells which export a file is, from the records, and changes nothing.
//
// `look_up` is the one search of the records. Each of the three questions after it is a view of its
// answer, and they differ in what they do when a record can't be read:
//
//   source_of      Which cues was it made from?   It fails, so that the file counts as untraced.
//   transcript_of  Whose passages pull it?        It goes by the file's contents, if they tell.
//   is_changed     Is it unlike every export?     It says no, since there's no telling.
import ./archive { Archive }
import ./exports { Source, as_exported, owner }
import ./formats
import ./records/by_contents { Digest, digest_of, read_digest }
import ./records/latest
import ./records/unknown_edits
import ./refusal { Refusal }
import ./transcript { Name }

// A file is the export that has its very contents, or else a hand edit of its name's latest.
// Returns none if it's neither. `digest` is none if the file couldn't be read.
pub fn look_up(archive: Archive, file_name: Str, digest: Digest?) -> Source? {
  if digest is some(known) {
    if by_contents.load(archive, file_name, known) is some(source) { return source }
    if unknown_edits.is_waiting(archive, file_name, known) { fail Refusal.unknown_edit }
  }

  original = try latest.load_uncontested(archive, file_name)

  // The export of the file's namesake is no edit of another transcript's.
  if original.transcript is not none and matches_namesake(archive, file_name, digest) {
    return none
  }

  Source { ..original, is_edited: true }
}

// Returns none if the public file of this name isn't known to be an export.
pub fn source_of(archive: Archive, file_name: Str) -> Source? {
  claim never uses files except [files.read]

  source = look_up(archive, file_name, read_digest(file_name, archive.public_file(file_name)))
  _ = latest.load(archive, file_name)  // Damage to either record is reported.
  source
}

// Returns the transcript to which this file belongs, whether it's public or has been pulled, or
// none if there's no telling.
pub fn transcript_of(archive: Archive, file_name: Str, file: Path) -> Name? {
  claim never uses files except [files.read]

  // A file whose record names a transcript is that one's, whatever the file is called.
  claim if last look_up(_, _, _) returned some(source) and source.transcript is some(name) {
    result == name
  }

  // Any other goes by its name, unless its record couldn't be read.
  claim if formats.parse_file_name(file_name) is some((named, _)) {
    look_up failed
      or (last look_up(_, asked, _) returned found
        and asked == file_name
        and result == owner(found, named))
  }

  (stem, _) = try formats.parse_file_name(file_name)
  digest = read_digest(file_name, file) catch _ { none }
  source = look_up(archive, file_name, digest) catch _ {
    return if matches_namesake(archive, file_name, digest) { stem } else { none }
  }

  owner(source, stem)
}

// A changed file is a hand edit, an unknown edit or someone's own. It's pulled for the passages of
// its name's last export.
pub fn is_changed(archive: Archive, file_name: Str) -> Bool {
  claim never uses files except [files.read]

  digest = read_digest(file_name, archive.public_file(file_name)) catch _ { none }
  source = look_up(archive, file_name, digest) catch e { return e is Refusal(:unknown_edit) }
  source?.is_edited else (not matches_namesake(archive, file_name, digest))
}

// A file's namesake is the transcript that has its name. This returns whether the contents are
// exactly that one's export, now or before any correction, which is all there is to go by when a
// record is missing or can't be read.
pub fn matches_namesake(archive: Archive, file_name: Str, digest: Digest?) -> Bool {
  (stem, format) = formats.parse_file_name(file_name) else return false
  transcript = archive.transcript(stem) catch _ { return false }
  digest == digest_of(file_name, format.write(transcript.cues))
    or digest == digest_of(file_name, format.write(as_exported(none, transcript.cues)))
}
