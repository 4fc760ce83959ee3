// Remembers what each public file was exported from. Its name isn't enough to go by, since people
// choose that, and delete transcripts and make them again.
import codec
import io
import json { Json }
import sha256 { Sha256 }
import ./archive { Archive, read_record }
import ./formats { Format }
import ./records/by_contents { Digest, digest_of, read_digest }
import ./records/former
import ./records/latest
import ./records/pending
import ./records/unknown_edits
import ./refusal { Refusal }
import ./transcript { Cue, Name, interviews_in }

// A public file, and the transcript that it's made from.
pub data Export { file_name: Text, transcript: Name }

fn Export.is_renamed(self) -> Bool {
  not (formats.parse_file_name(@file_name) is some((stem, _)) and stem == @transcript)
}

// The cues of an export, and the interviews in which they were said.
pub data Source {
  fingerprint: Text,
  interviews: List<Name> = [],
  corrected: Map<Int, Text> = Map(),  // by position, the words that weren't a cue's first wording
  is_edited: Bool = false,  // whether the file's contents are other than any that were published
  transcript: Name? = none,  // none if the file is named for it
}

pub Source is Json { is_saved = true }

fn Source.of(export: Export, cues: [Cue]) -> Source {
  claim is_source_of(result, export, cues)

  var corrected = Map<Int, Text>()
  for position, cue in cues {
    if cue.first_words is not none { corrected[position] = cue.words }
  }

  transcript: Name? = if export.is_renamed() { export.transcript } else { none }
  Source { fingerprint: fingerprint(cues), interviews: interviews_in(cues), corrected, transcript }
}

// Returns the transcript to which a file belongs. `stem` is its name without the extension.
pub fn owner(source: Source?, stem: Name) -> Name { source?.transcript else stem }

// Returns a transcript's cues in the wording in which they were exported. An export with no record
// is from before there were corrections.
pub fn as_exported(source: Source?, take cues: List<Cue>) -> List<Cue> {
  for position, edit cue in cues {
    if source is some(known) and known.corrected.get(position) is some(words) {
      cue.reword(words)
    } else if cue.first_words is some(first) {
      cue.reword(copy first)
    }
  }

  cues
}

pub fn Source.is_of(self, cues: [Cue]) -> Bool { @fingerprint == fingerprint(cues) }

// Two transcripts may have the same words from different places, so this covers the origins too.
// It goes by each cue's first wording, so no correction changes it.
pub fn fingerprint(cues: [Cue]) -> Text {
  var hash = Sha256.new()
  for cue in cues {
    (said, words) = (cue.origin.span, cue.first_wording())
    for time in [cue.at.start, cue.at.end, said.start, said.end] { hash.add(u64(time).le_bytes()) }
    for size in [cue.origin.interview.size, words.size] { hash.add(u64(size).le_bytes()) }
    hash.add(cue.origin.interview)
    hash.add(words)
  }

  codec.hex(hash.digest())
}

// Whether a file with this source would be traced to these cues of the export's transcript.
spec fn is_source_of(source: Source, export: Export, cues: [Cue]) -> Bool {
  source.is_of(cues)
    and if formats.parse_file_name(export.file_name) is some((stem, _)) {
      owner(source, stem) == export.transcript
    }
}

// For a file that a job is about to publish, unless another gets its name first.
pub fn propose(
  archive: Archive,
  export: Export,
  contents: Str,
  cues: [Cue],
  job_id: Str,
) -> Source {
  claim if succeeds {
    is_source_of(result, export, cues)
      and io.save(pending.record_for(archive, export.file_name, job_id)) returned _
      and io.save(by_contents.record_for(archive, export.file_name, contents)) returned _
  }

  // Both records have that source, and the name's latest isn't touched, since the job may yet lose.
  claim before io.save(file, saved, durable) {
    durable
      and last json.encode<Source>(source) returned text
      and saved == text.bytes
      and is_source_of(source, export, cues)
      and (file == pending.record_for(archive, export.file_name, job_id)
        or file == by_contents.record_for(archive, export.file_name, contents))
  }

  io.make_folders(archive.exports_folder())  // An older archive has neither.
  io.make_folders(archive.pending_folder())
  source = Source.of(export, cues)
  encoded = json.encode(source)
  io.save(pending.record_for(archive, export.file_name, job_id), encoded)
  io.save(by_contents.record_for(archive, export.file_name, contents), encoded)
  source
}

// For a file that's public already, or is about to replace another of the same transcript.
pub fn record(archive: Archive, export: Export, contents: Str, cues: [Cue]) {
  claim if succeeds {
    any save(_, saved_name, saved_contents, source) returned _ {
      saved_name == export.file_name
        and saved_contents == contents
        and is_source_of(source, export, cues)
    }
  }

  save(archive, export.file_name, contents, Source.of(export, cues))
}

// For a file that was public already, with just these contents. It keeps the source that it had.
pub fn record_repeat(archive: Archive, export: Export, contents: Str, cues: [Cue]) {
  file_name = export.file_name
  digest = digest_of(file_name, contents)
  is_unrecorded = not io.exists(archive.contents_record(digest))
  if is_unrecorded and export.is_renamed() and is_own_export(archive, file_name, digest) { return }
  known = read_source(archive.contents_record(digest)) catch Refusal(_) { none }
  save(archive, file_name, contents, known else Source.of(export, cues))
  pending.clear(archive, file_name)
}

fn save(archive: Archive, file_name: Str, contents: Str, source: Source) {
  claim before io.save(_, saved, durable) {
    durable
      and last json.encode<Source>(encoded_source) returned text
      and encoded_source == source
      and saved == text.bytes
  }

  claim if succeeds {
    io.save(archive.latest_record(file_name)) returned _
      and io.save(by_contents.record_for(archive, file_name, contents)) returned _
  }

  io.make_folders(archive.exports_folder())  // An older archive has none.
  encoded = json.encode(source)
  io.save(archive.latest_record(file_name), encoded)
  io.save(by_contents.record_for(archive, file_name, contents), encoded)
}

// Returns none if the public file of this name isn't known to be an export.
pub fn source_of(archive: Archive, file_name: Str) -> Source? {
  claim never uses files except [files.read]

  source = find_source(archive, file_name, read_digest(file_name, archive.public_file(file_name)))
  _ = latest.load(archive, file_name)  // Damage to either record is reported.
  source
}

// `digest` is none if the file couldn't be read.
fn find_source(archive: Archive, file_name: Str, digest: Digest?) -> Source? {
  if digest is some(known) and by_contents.load(archive, file_name, known) is some(source) {
    return source
  }

  if digest is some(known) and unknown_edits.is_waiting(archive, file_name, known) {
    fail Refusal.unknown_edit
  }

  original = try latest.load_uncontested(archive, file_name)
  if original.transcript is not none and is_own_export(archive, file_name, digest) { return none }
  Source { ..original, is_edited: true }
}

// Returns the transcript to which this file belongs, whether it's public or has been pulled, or
// none if there's no telling.
pub fn transcript_of(archive: Archive, file_name: Str, file: Path) -> Name? {
  claim never uses files except [files.read]

  // A file whose record names a transcript is that one's, whatever the file is called.
  claim if last find_source(_, _, _) returned some(source) and source.transcript is some(name) {
    result == name
  }

  // Any other goes by its name, unless its record couldn't be read.
  claim if formats.parse_file_name(file_name) is some((named, _)) {
    find_source failed
      or (last find_source(_, asked, _) returned found
        and asked == file_name
        and result == owner(found, named))
  }

  (stem, _) = try formats.parse_file_name(file_name)
  digest = read_digest(file_name, file) catch _ { none }
  source = find_source(archive, file_name, digest) catch _ {
    return if is_own_export(archive, file_name, digest) { stem } else { none }
  }

  owner(source, stem)
}

// Whether these contents are exactly what the transcript of the file's name makes, or made before
// any correction. That's all there is to know an export by if it has no record.
fn is_own_export(archive: Archive, file_name: Str, digest: Digest?) -> Bool {
  (stem, format) = formats.parse_file_name(file_name) else return false
  transcript = archive.transcript(stem) catch _ { return false }
  digest == digest_of(file_name, format.write(transcript.cues))
    or digest == digest_of(file_name, format.write(as_exported(none, transcript.cues)))
}

// Whether the public file is an export of these cues, in whichever wording it was given. This reads
// the file just once, since a correction may be replacing it.
pub fn is_unedited(archive: Archive, file_name: Str, format: Format, cues: [Cue]) -> Bool {
  claim never uses files except [files.read]

  digest = read_digest(file_name, archive.public_file(file_name)) else return false
  source = by_contents.load(archive, file_name, digest)
  digest == digest_of(file_name, format.write(as_exported(source, cues)))
}

// Whether the public file is other than exactly an export. If the record of its contents or its
// name is there and can't be read, there's no telling, and this returns false.
pub fn is_changed(archive: Archive, file_name: Str) -> Bool {
  claim never uses files except [files.read]

  digest = read_digest(file_name, archive.public_file(file_name)) catch _ { none }
  source = find_source(archive, file_name, digest) catch e { return e is Refusal(:unknown_edit) }
  source?.is_edited else (not is_own_export(archive, file_name, digest))
}

// For an export that's about to leave, after which its name may go to another. If it was edited by
// hand, it will still be known should it come back.
pub fn remember_contents(archive: Archive, file_name: Str) {
  claim never uses files except [files.read, io.save]
  claim before io.save(file, _, _) {
    file == archive.unknown_edits_file(file_name)
      or any digest: Digest { file == archive.contents_record(digest) }
  }

  digest = read_digest(file_name, archive.public_file(file_name)) else return
  if by_contents.has_record(archive, file_name, digest) { return }
  source = find_source(archive, file_name, digest) catch Refusal(_) {
    return unknown_edits.add(archive, file_name, digest)
  }

  if source is some(known) { io.save(archive.contents_record(digest), json.encode(known)) }
}

// Once an export has left, a file with new contents under its name is someone's own.
pub fn release_name(archive: Archive, file_name: Str) {
  claim never uses files except [
    files.read,
    former.save,
    unknown_edits.clear_if_record_is_back,
    io.remove,
    latest.confirm,
  ]
  claim before io.remove(_, _) { io.exists(archive.public_file(file_name)) returned false }
  claim before io.remove(file, _) {
    file == archive.latest_record(file_name)
      or file == archive.former_record(file_name)
      or file == archive.unknown_edits_file(file_name)
      or any name: Text {
        name.starts_with(pending.prefix(file_name)) and file == archive.pending_record(name)
      }
  }

  file = archive.public_file(file_name)
  if io.exists(file) { return }
  former.save(archive, file_name)
  unknown_edits.clear_if_record_is_back(archive, file_name)
  io.remove(archive.latest_record(file_name))
  pending.clear(archive, file_name)

  // A job may have taken the name in the meantime.
  digest = read_digest(file_name, file) else return
  if by_contents.load(archive, file_name, digest) is some(source) {
    latest.confirm(archive, file_name, source)
  }
}

pub fn read_source(file: Path) -> Source? {
  read_record<Source>(file) catch io.Error { reason: :missing, .. } { return none }
}
