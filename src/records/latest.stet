// The record of the latest export under a public name. It's what a file goes by once it has been
// edited by hand, and it's removed when a withdrawal has seen that file leave.
import io
import json
import ../archive { Archive }
import ../exports { Source, read_source }
import ../refusal { Refusal }
import ./pending

pub fn load(archive: Archive, file_name: Str) -> Source? {
  read_source(archive.latest_record(file_name))
}

// A job that was killed may or may not have got the name, so its pending record has to agree.
pub fn load_uncontested(archive: Archive, file_name: Str) -> Source? {
  // A job confirms its record before it clears the pending ones, so these are read first.
  records = pending.records(archive, file_name) + [archive.latest_record(file_name)]
  sources = records.filter_map(file => read_source(file))
  first = try sources.first()
  if sources.any(source => source.transcript != first.transcript) { fail Refusal.contested }
  first
}

// For a file that has got its name.
pub fn confirm(archive: Archive, file_name: Str, source: Source) {
  io.save(archive.latest_record(file_name), json.encode(source))
  pending.clear(archive, file_name)
}
