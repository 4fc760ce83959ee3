// The list of a name's edited files that held up a withdrawal for want of its latest record. Such a
// file stays untraced if it leaves and comes back, until that record is put back.
import io
import ../archive { Archive }
import ../refusal { Refusal }
import ./by_contents { Digest }
import ./latest

pub fn add(archive: Archive, file_name: Str, digest: Digest) {
  var digests = load(archive, file_name)
  digests.push_unique(digest)
  lines = digests.map(listed => copy listed.hex)
  io.save(archive.unknown_edits_file(file_name), lines.join("\n"))
}

// Whether these contents are still waiting for their name's record, which has been removed since.
pub fn is_waiting(archive: Archive, file_name: Str, digest: Digest) -> Bool {
  not io.exists(archive.latest_record(file_name)) and load(archive, file_name).has(digest)
}

// For a name whose latest record is about to be removed. If that's sound again, the wait is over.
pub fn clear_if_record_is_back(archive: Archive, file_name: Str) {
  claim never uses files except [files.read, io.remove]
  claim before io.remove(file, _) { file == archive.unknown_edits_file(file_name) }

  if not load(archive, file_name).is_empty() and is_record_back(archive, file_name) {
    io.remove(archive.unknown_edits_file(file_name))
  }
}

// For a name that's about to go to a new export, whose record says nothing of these files. So any
// that are still waiting become unknown for good.
pub fn stop_waiting(archive: Archive, file_name: Str) {
  claim never uses files except [files.read, io.save, io.remove]
  claim before io.remove(file, _) { file == archive.unknown_edits_file(file_name) }
  claim before io.save(file, _, _) {
    last by_contents.has_record(_, _, digest) returned false
      and file == archive.contents_record(digest)
  }

  digests = load(archive, file_name)
  if digests.is_empty() { return }
  if not is_record_back(archive, file_name) {
    for digest in digests {
      if by_contents.has_record(archive, file_name, digest) { continue }
      by_contents.save_as_unknown(archive, digest)
    }
  }

  io.remove(archive.unknown_edits_file(file_name))
}

fn is_record_back(archive: Archive, file_name: Str) -> Bool {
  (latest.load_uncontested(archive, file_name) is not none) catch Refusal(_) { false }
}

fn load(archive: Archive, file_name: Str) -> List<Digest> {
  file = archive.unknown_edits_file(file_name)
  text = io.read_text(file) catch io.Error { reason: :missing, .. } { return [] }
  text.lines().map(line => Digest { hex: line })
}
