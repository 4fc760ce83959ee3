// Keeps the records in records/ true as a public file comes and goes. Over a file's life:
//
// 1. Before a job publishes it, `propose` saves the record of its contents, and a pending one.
// 2. If the job gets the name, `latest.confirm` makes that the name's latest record. If it doesn't,
//    `pending.retract` takes it back.
// 3. `record` saves the contents' and the latest records again for a correction, and
//    `record_repeat` for a repeated export.
// 4. Before a withdrawal pulls the file, or asks for it to be taken out, `remember_contents` gives
//    any hand edit a record of its own, or else lists it as an unknown edit.
// 5. Once it has left, `release_name` turns the latest record into a former one.
import io
import json
import ./archive { Archive }
import ./exports { Export, Source, is_source_of, read_source }
import ./identifying
import ./records/by_contents { Digest, digest_of, read_digest }
import ./records/former
import ./records/latest
import ./records/pending
import ./records/unknown_edits
import ./refusal { Refusal }
import ./transcript { Cue }

// For a file that a job is about to publish, unless another gets its name first.
pub fn propose(
  archive: Archive,
  export: Export,
  contents: Str,
  cues: [Cue],
  job_id: Str,
) -> Source {
  claim if succeeds {
    is_source_of(result, export, cues)
      and io.save(pending.record_for(archive, export.file_name, job_id)) returned _
      and io.save(by_contents.record_for(archive, export.file_name, contents)) returned _
  }

  // Both records have that source, and the name's latest isn't touched, since the job may yet lose.
  claim before io.save(file, saved, durable) {
    durable
      and last json.encode<Source>(source) returned text
      and saved == text.bytes
      and is_source_of(source, export, cues)
      and (file == pending.record_for(archive, export.file_name, job_id)
        or file == by_contents.record_for(archive, export.file_name, contents))
  }

  io.make_folders(archive.exports_folder())
  io.make_folders(archive.pending_folder())
  source = Source.of(export, cues)
  encoded = json.encode(source)
  io.save(pending.record_for(archive, export.file_name, job_id), encoded)
  io.save(by_contents.record_for(archive, export.file_name, contents), encoded)
  source
}

// For a file that's public already, or is about to replace another of the same transcript.
pub fn record(archive: Archive, export: Export, contents: Str, cues: [Cue]) {
  claim if succeeds {
    any save(_, saved_name, saved_contents, source) returned _ {
      saved_name == export.file_name
        and saved_contents == contents
        and is_source_of(source, export, cues)
    }
  }

  save(archive, export.file_name, contents, Source.of(export, cues))
}

// For a file that was public already, with just these contents. It keeps the source that it had.
pub fn record_repeat(archive: Archive, export: Export, contents: Str, cues: [Cue]) {
  file_name = export.file_name
  digest = digest_of(file_name, contents)

  // A file with no record that's exactly its namesake's export stays that transcript's.
  is_unrecorded = not io.exists(archive.contents_record(digest))
  if is_unrecorded
      and export.is_renamed()
      and identifying.matches_namesake(archive, file_name, digest) {
    return
  }

  known = read_source(archive.contents_record(digest)) catch Refusal(_) { none }
  save(archive, file_name, contents, known else Source.of(export, cues))
  pending.clear(archive, file_name)
}

fn save(archive: Archive, file_name: Str, contents: Str, source: Source) {
  claim before io.save(_, saved, durable) {
    durable
      and last json.encode<Source>(encoded_source) returned text
      and encoded_source == source
      and saved == text.bytes
  }

  claim if succeeds {
    io.save(archive.latest_record(file_name)) returned _
      and io.save(by_contents.record_for(archive, file_name, contents)) returned _
  }

  io.make_folders(archive.exports_folder())
  encoded = json.encode(source)
  io.save(archive.latest_record(file_name), encoded)
  io.save(by_contents.record_for(archive, file_name, contents), encoded)
}

// For an export that's about to leave, after which its name may go to another. If it was edited by
// hand, it will still be known should it come back.
pub fn remember_contents(archive: Archive, file_name: Str) {
  claim never uses files except [files.read, io.save]
  claim before io.save(file, _, _) {
    file == archive.unknown_edits_file(file_name)
      or any digest: Digest { file == archive.contents_record(digest) }
  }

  digest = read_digest(file_name, archive.public_file(file_name)) else return
  if by_contents.has_record(archive, file_name, digest) { return }
  source = identifying.look_up(archive, file_name, digest) catch Refusal(_) {
    return unknown_edits.add(archive, file_name, digest)
  }

  if source is some(known) { io.save(archive.contents_record(digest), json.encode(known)) }
}

// Once an export has left, a file with new contents under its name is someone's own.
pub fn release_name(archive: Archive, file_name: Str) {
  claim never uses files except [
    files.read,
    former.save,
    unknown_edits.clear_if_record_is_back,
    io.remove,
    latest.confirm,
  ]
  claim before io.remove(_, _) { io.exists(archive.public_file(file_name)) returned false }
  claim before io.remove(file, _) {
    file == archive.latest_record(file_name)
      or file == archive.former_record(file_name)
      or file == archive.unknown_edits_file(file_name)
      or any name: Text {
        name.starts_with(pending.prefix(file_name)) and file == archive.pending_record(name)
      }
  }

  file = archive.public_file(file_name)
  if io.exists(file) { return }
  former.save(archive, file_name)
  unknown_edits.clear_if_record_is_back(archive, file_name)
  io.remove(archive.latest_record(file_name))
  pending.clear(archive, file_name)

  // A job may have taken the name in the meantime.
  digest = read_digest(file_name, file) else return
  if by_contents.load(archive, file_name, digest) is some(source) {
    latest.confirm(archive, file_name, source)
  }
}
