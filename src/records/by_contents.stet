// The record that goes by a public file's contents. It's never removed, so it still knows a file
// that comes back after its name has gone to other exports.
import codec
import file_details
import io
import sha256 { Sha256 }
import ../archive { Archive }
import ../exports { Source, read_source }
import ../legacy/before_edit_lists
import ../refusal { Refusal }

// What a record has in place of a source, once there's no telling where an edited file came from.
const unknown_for_good = "unknown\n"

// A hash of a file's public name and its contents.
pub data Digest { hex: Text }

pub fn digest_of(file_name: Str, contents: Str) -> Digest {
  Digest { hex: codec.hex(start_hash(file_name).digest_with(contents)) }
}

// Returns none for a link that leads nowhere, or whatever else can't be read as a file.
pub fn read_digest(file_name: Str, file: Path) -> Digest? {
  var hash = start_hash(file_name)
  opened = file_details.open_regular_file(file) catch _ { return none }
  opened.read_with(f: part => hash.add(part))
  Digest { hex: codec.hex(hash.digest()) }
}

fn start_hash(file_name: Str) -> Sha256 {
  var hash = Sha256.new()
  hash.add("{file_name}\n")
  hash
}

pub fn record_for(archive: Archive, file_name: Str, contents: Str) -> Path {
  archive.contents_record(digest_of(file_name, contents))
}

pub fn load(archive: Archive, file_name: Str, digest: Digest) -> Source? {
  record = archive.contents_record(digest)
  read_source(record) catch Refusal(damage) {
    contents = io.read(record)
    if contents == unknown_for_good.bytes { fail Refusal.unknown_edit }
    if before_edit_lists.is_placeholder(archive, file_name, contents) { return none }
    fail damage
  }
}

// A damaged record counts, since it may yet be put back.
pub fn has_record(archive: Archive, file_name: Str, digest: Digest) -> Bool {
  (load(archive, file_name, digest) is not none) catch Refusal(_) { true }
}

pub fn save_as_unknown(archive: Archive, digest: Digest) {
  io.save(archive.contents_record(digest), unknown_for_good)
}
