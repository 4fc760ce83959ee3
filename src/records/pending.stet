// The record of an export whose job may or may not get its name.
//
// Jobs take no lock on a name, and only a rename decides who gets it. So until a job has won, it
// doesn't replace the name's latest record, but saves one of these beside it.
import io
import ../archive { Archive }

pub fn prefix(file_name: Str) -> Text { "{file_name}." }

pub fn record_for(archive: Archive, file_name: Str, job_id: Str) -> Path {
  archive.pending_record(prefix(file_name) + job_id)
}

pub fn records(archive: Archive, file_name: Str) -> List<Path> {
  names = io.list_names(archive.pending_folder()) catch io.Error { reason: :missing, .. } {
    return []
  }

  names
    .filter(name => name.starts_with(prefix(file_name)))
    .map(name => archive.pending_record(name))
}

// For a job that has lost the name to another.
pub fn retract(archive: Archive, file_name: Str, job_id: Str) {
  io.remove(record_for(archive, file_name, job_id))
}

pub fn clear(archive: Archive, file_name: Str) {
  for file in records(archive, file_name) { io.remove(file) }
}
