// Remembers the untraced files that have held up a withdrawal. Its message says that to take one
// out of the public folder is enough, so after that the file's transcript mustn't hold it up.
import codec
import file_trees
import io
import json
import sha256
import ./archive { Archive, read_record }
import ./bookkeeping
import ./inspection { Inspection, Untraced }
import ./ledger { Withdrawal }
import ./progress
import ./transcript { Name }

pub fn add(archive: Archive, withdrawal: Withdrawal, files: [Untraced]) {
  if files.is_empty() { return }
  folder = archive.untraced_folder(withdrawal)
  io.make_folders(folder)
  for file in files {
    bookkeeping.remember_contents(archive, file.file_name)
    io.save("{folder}/{note_name(file)}", json.encode(file))
  }

  progress.set_held(archive, withdrawal)
}

// A public name may go to another transcript, and the two names together can be too long for a
// file.
fn note_name(file: Untraced) -> Text {
  "{codec.hex(sha256.sha256("{file.file_name}/{file.transcript}"))}.json"
}

// Returns the transcripts that a receipt can do without, because their exports were named as
// untraced. That's none of them while any untraced file is still public.
pub fn excused_transcripts(
  archive: Archive,
  withdrawal: Withdrawal,
  public: Inspection,
) -> List<Name> {
  held = all(archive, withdrawal).map(file => copy file.transcript)
  if public.untraced.is_empty() { held } else { [] }
}

// The notes stay, so that a repeat isn't held up by the same transcripts.
pub fn lift(archive: Archive, withdrawal: Withdrawal) {
  if not progress.is_held(archive, withdrawal) { return }
  for file in all(archive, withdrawal) { bookkeeping.release_name(archive, file.file_name) }
  progress.clear_held(archive, withdrawal)
}

pub fn all(archive: Archive, withdrawal: Withdrawal) -> List<Untraced> {
  folder = archive.untraced_folder(withdrawal)
  names = io.list_names(folder) catch io.Error { reason: :missing, .. } { return [] }
  names
    .filter(name => not file_trees.is_unfinished(name))
    .map(name => read_record<Untraced>("{folder}/{name}"))
}
