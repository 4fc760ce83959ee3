// The record that takes the latest one's place when a name is freed. It only says which transcript
// was last exported under that name, in case the file comes back changed.
import io
import json { Json }
import ../archive { Archive, read_record }
import ../exports { owner, read_source }
import ../formats
import ../refusal { Refusal }
import ../transcript { Name }
import ./latest
import ./pending

// It has more than one transcript if an export was interrupted.
data Former { transcripts: List<Name> }

Former is Json { is_saved = true }

// Returns the transcript that was last exported under this name, even if its file has left. The
// list is empty if no record says.
pub fn last_exported(archive: Archive, file_name: Str) -> List<Name> {
  claim never uses files except [files.read]

  (stem, _) = formats.parse_file_name(file_name) else return []
  if latest.load(archive, file_name) is some(source) { return [owner(source, stem)] }
  former = read_record<Former>(archive.former_record(file_name)) catch e {
    if e is io.Error(failure) and failure.reason is not :missing { fail failure }
    return []
  }

  former.transcripts
}

// For a name whose latest and pending records are about to be removed.
pub fn save(archive: Archive, file_name: Str) {
  claim never uses files except [files.read, io.save, io.remove]
  claim before io.save(file, _, durable) { file == archive.former_record(file_name) and durable }
  claim before io.remove(file, _) { file == archive.former_record(file_name) }

  (stem, _) = formats.parse_file_name(file_name) else return
  undecided = pending.records(archive, file_name)
  if undecided.is_empty() and not io.exists(archive.latest_record(file_name)) { return }

  // A job that was killed may or may not have got the name.
  transcripts = {
    last_exported(archive, file_name)
      + undecided.filter_map(file => owner(try read_source(file), stem))
  } catch Refusal(_) {
    return io.remove(archive.former_record(file_name))  // It may be out of date.
  }

  io.save(archive.former_record(file_name), json.encode(Former { transcripts }))
}
