// Archives in which an unknown edit was found before there were lists of those.
//
// They lack exports/FILE.unknown. The edit got an empty record for its contents instead, which
// would now count as damage. What tells the two apart is the withdrawal's note of the untraced
// file, since notes then had other names.
import codec
import io
import sha256
import ../archive { Archive, read_record }
import ../inspection { Untraced }

// Whether a record for a file's contents, which can't be read, is one of those empty ones.
pub fn is_placeholder(archive: Archive, file_name: Str, record: [u8]) -> Bool {
  if not record.is_empty() { return false }
  name = "{codec.hex(sha256.sha256("{file_name} {file_name.cut('.').0}"))}.json"
  archive.untraced_folders().any(folder => {
    io.exists("{folder}/{name}") and read_record<Untraced>("{folder}/{name}").source is none
  })
}
