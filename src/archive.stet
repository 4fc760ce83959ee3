// Where an archive keeps its files.
//
//   public/FILE              what readers may see: NAME.vtt or NAME.txt
//   private/
//     transcripts/NAME.json  interviews and excerpts, in which only words ever change
//     corrections/
//       NAME.json            the present and earlier words of an interview's corrected cues
//       draft                the file with which a correction is about to replace an export
//     fingerprints/HASH      the name of the interview that has these times and words
//     exports/
//       DIGEST.json          the source of the FILE with these contents (records/by_contents.stet)
//       FILE.json            the source of the latest export as FILE (records/latest.stet)
//       FILE.former          its transcript, once that name has been freed (records/former.stet)
//       FILE.unknown         the edits that wait for FILE.json (records/unknown_edits.stet)
//       all-recorded         says that the archive has recorded its exports from the start
//     pending/FILE.ID        the source of job ID's FILE, for now (records/pending.stet)
//     withdrawals.json       the passages that are closed
//     withdrawals/N/
//       run-ID, held         signs that the withdrawal isn't finished (progress.stet)
//       refused.txt          why it was set aside as a likely mistake
//       stopped/ID.json      the jobs that it has stopped
//       pulled/FILE          the files that it has pulled, then FILE.2 and so on
//       positions.json       where the passage was in each of those
//       untraced/HASH.json   notes of the untraced files that have held it up
//       receipt.txt          its receipt, and then addendum-1.txt and so on
//       tally-0.json         the pulls that its receipt lists, and then one for each addendum
//     jobs/ID/               a job's registration and draft
//     locks/NAME/            empty folders to lock
//
// An archive that an earlier version of the program has used may lack some of these. The care that
// it needs is in legacy/, oldest first:
//
//   before_records           lacks all-recorded, and any record of its early exports
//   before_tallies           lacks tally-0.json, for its early receipts
//   before_former_records    lacks FILE.former, for the names that it freed early on
//   before_edit_lists        lacks FILE.unknown, and has empty DIGEST.json files in its place
//
// It may also lack folders, positions.json and run-ID marks. Those need no care of their own, since
// the folders are made when they're needed, and any archive can be without the files.
import file_details
import io
import json { Json }
import ./ledger { Withdrawal }
import ./records/by_contents { Digest }
import ./refusal { Refusal }
import ./transcript { Name, Transcript }

pub type Archive { pub readonly root: Path }

// Locks are on folders, which several users can share, and the kernel drops a dead process's.
pub type LockName =
  | gate  // Jobs share it while they register, and again while they hand in their work.
  | queue  // A withdrawal holds it while it waits for the gate, so that jobs can't keep that busy.
  | finishing  // Withdrawals take turns, since two may want the same file.
  | adding  // Interviews are added and corrected in turn, since each goes by what's there.

// The group may get in, so that editors with accounts of their own can share an archive.
const private_mode = 0o770

// Makes an archive, or whatever is missing from one whose making was interrupted.
pub fn create(root: Path) {
  folder = io.Folder.open_or_create(root)
  folder.make_folders("public")
  folder.make_folders("private", mode: private_mode)
  shut_out_others("{root}/private")
  for lock in LockName.all { folder.make_folders("private/locks/{lock.name}") }
  for name in ["exports", "fingerprints", "jobs", "withdrawals"] {
    folder.make_folders("private/{name}")
  }

  // Once an archive is in use, an empty ledger mustn't take the place of a lost one.
  archive = Archive { root }
  if not io.exists(archive.transcripts_folder()) and not io.exists(archive.ledger_file()) {
    io.save(archive.all_recorded_file(), "")
    io.save_new(archive.ledger_file(), ledger.empty()) catch io.Error { reason: :exists, .. } {}
  }

  folder.make_folders("private/transcripts")  // This is last, since `open` looks for it.
}

// For a folder that was there already, since that keeps its mode.
fn shut_out_others(folder: Path) {
  details = file_details.metadata(folder, follow: false) else fail io.error(folder, :missing)
  if details.mode & 0o007 != 0 { file_details.chmod(folder, details.mode & 0o7770) }
}

pub fn open(root: Path) -> Archive {
  archive = Archive { root }
  if not io.exists(archive.transcripts_folder()) { fail Refusal.no_archive }
  archive
}

pub fn Archive.public_folder(self) -> Path { "{@root}/public" }
pub fn Archive.public_file(self, file_name: Str) -> Path { "{@public_folder()}/{file_name}" }
pub fn Archive.transcripts_folder(self) -> Path { "{@root}/private/transcripts" }
pub fn Archive.transcript_file(self, name: Name) -> Path { "{@transcripts_folder()}/{name}.json" }

pub fn Archive.corrections_folder(self) -> Path { "{@root}/private/corrections" }
pub fn Archive.corrections_file(self, name: Name) -> Path { "{@corrections_folder()}/{name}.json" }
pub fn Archive.correction_draft(self) -> Path { "{@corrections_folder()}/draft" }

pub fn Archive.interview_index_file(self, content_hash: Str) -> Path {
  "{@root}/private/fingerprints/{content_hash}"
}

pub fn Archive.exports_folder(self) -> Path { "{@root}/private/exports" }

pub fn Archive.contents_record(self, digest: Digest) -> Path {
  "{@exports_folder()}/{digest.hex}.json"
}

pub fn Archive.latest_record(self, file_name: Str) -> Path {
  "{@exports_folder()}/{file_name}.json"
}

pub fn Archive.former_record(self, file_name: Str) -> Path {
  "{@exports_folder()}/{file_name}.former"
}

pub fn Archive.unknown_edits_file(self, file_name: Str) -> Path {
  "{@exports_folder()}/{file_name}.unknown"
}

pub fn Archive.pending_folder(self) -> Path { "{@root}/private/pending" }
pub fn Archive.pending_record(self, name: Str) -> Path { "{@pending_folder()}/{name}" }

pub fn Archive.all_recorded_file(self) -> Path { "{@exports_folder()}/all-recorded" }

pub fn Archive.ledger_file(self) -> Path { "{@root}/private/withdrawals.json" }
pub fn Archive.jobs_folder(self) -> Path { "{@root}/private/jobs" }

fn Archive.withdrawals_folder(self) -> Path { "{@root}/private/withdrawals" }

pub fn Archive.withdrawal_folder(self, withdrawal: Withdrawal) -> Path {
  "{@withdrawals_folder()}/{withdrawal.number}"
}

// Returns the numbers of the withdrawals that have a folder.
pub fn Archive.withdrawal_numbers(self) -> List<Int> {
  names = io.list_names(@withdrawals_folder()) catch io.Error { reason: :missing, .. } { return [] }
  names.filter_map(name => name.to_int())
}

pub fn Archive.pulled_folder(self, withdrawal: Withdrawal) -> Path {
  "{@withdrawal_folder(withdrawal)}/pulled"
}

pub fn Archive.pulled_file(self, withdrawal: Withdrawal, file_name: Str, version: Int) -> Path {
  name: Text = if version == 1 { file_name } else { "{file_name}.{version}" }
  "{@pulled_folder(withdrawal)}/{name}"
}

pub fn Archive.stopped_folder(self, withdrawal: Withdrawal) -> Path {
  "{@withdrawal_folder(withdrawal)}/stopped"
}

pub fn Archive.untraced_folder(self, withdrawal: Withdrawal) -> Path {
  "{@withdrawal_folder(withdrawal)}/untraced"
}

pub fn Archive.untraced_folders(self) -> List<Path> {
  @withdrawal_numbers().map(number => "{@withdrawals_folder()}/{number}/untraced")
}

pub fn Archive.held_file(self, withdrawal: Withdrawal) -> Path {
  "{@withdrawal_folder(withdrawal)}/held"
}

pub fn Archive.receipt_file(self, withdrawal: Withdrawal) -> Path {
  "{@withdrawal_folder(withdrawal)}/receipt.txt"
}

// Document 0 is the receipt, and the rest are its addenda.
pub fn Archive.document_file(self, withdrawal: Withdrawal, number: Int) -> Path {
  if number == 0 { return @receipt_file(withdrawal) }
  "{@withdrawal_folder(withdrawal)}/addendum-{number}.txt"
}

pub fn Archive.document_count(self, withdrawal: Withdrawal) -> Size {
  var count: Size = 0
  while io.exists(@document_file(withdrawal, count)) { count += 1 }

  count
}

pub fn Archive.tally_file(self, withdrawal: Withdrawal, document: Int) -> Path {
  "{@withdrawal_folder(withdrawal)}/tally-{document}.json"
}

pub fn Archive.positions_file(self, withdrawal: Withdrawal) -> Path {
  "{@withdrawal_folder(withdrawal)}/positions.json"
}

pub fn Archive.refusal_file(self, withdrawal: Withdrawal) -> Path {
  "{@withdrawal_folder(withdrawal)}/refused.txt"
}

pub fn Archive.make_withdrawal_folders(self, withdrawal: Withdrawal) {
  // A call only syncs the deepest folder that it finds, so the parent needs one of its own.
  claim if succeeds { io.make_folders(@withdrawal_folder(withdrawal)) returned _ }

  io.make_folders(@withdrawal_folder(withdrawal))
  io.make_folders(@pulled_folder(withdrawal))
  io.make_folders(@stopped_folder(withdrawal))
}

pub fn Archive.lock(self, lock: LockName, shared: Bool = false) -> io.Lock {
  claim before io.lock(_, _, is_shared) { is_shared == shared }

  io.lock("{@root}/private/locks/{lock.name}/", shared: shared)
}

// The gate is held until this is dropped. So a function that borrows one is in the gate from its
// start to its end, and can't let go of it.
pub type Gate { lock: io.Lock, pub readonly is_clear: Bool }

pub fn Archive.share_gate(self) -> Gate {
  claim if succeeds { not result.is_clear and holds_gate(result) }

  turn = @lock(:queue, shared: true)
  _ = take turn
  Gate { lock: @lock(:gate, shared: true), is_clear: false }
}

// Waits for the jobs in the gate to leave, and keeps the others out until the result is dropped.
pub fn Archive.clear_gate(self) -> Gate {
  claim if succeeds { result.is_clear and holds_gate(result) }

  _queue = @lock(:queue)
  Gate { lock: @lock(:gate), is_clear: true }
}

spec fn holds_gate(gate: Gate) -> Bool {
  any Archive.lock(_, name, shared) returned lock {
    name is :gate and shared == not gate.is_clear and lock.file == gate.lock.file
  }
}

pub fn Archive.transcript_names(self) -> List<Name> {
  claim if succeeds {
    last io.list_names(folder) returned files
      and folder == @transcripts_folder()
      and every file in files {
        if file.strip_suffix(".json") is some(stem) and Name.of(stem) is some(name) {
          result.has(name)
        }
      }
  }

  io.list_names(@transcripts_folder()).filter_map(file => Name.of(try file.strip_suffix(".json")))
}

pub fn Archive.transcript(self, name: Name) -> Transcript {
  read_record<Transcript>(@transcript_file(name)) catch io.Error { reason: :missing, .. } {
    fail Refusal.no_transcript(name)
  }
}

pub fn read_record<T: Json + Owned>(file: Path) -> T { decode_record<T>(file, io.read(file)) }

pub fn decode_record<T: Json + Owned>(file: Path, contents: [u8]) -> T {
  json.decode_saved<T>(contents) catch e { fail Refusal.damaged("{file}", "{e}") }
}

// For a file whose name turned out to be taken. If it has these very contents, an earlier run did
// the work, though it may have been killed before its last sync.
pub fn accept_repeat(file: Path, contents: Str, name: Str, is_transcript: Bool = false) {
  existing = io.read(file)
  is_same = existing == contents.bytes or (is_transcript and read_alike(existing, contents))
  if not is_same { fail Refusal.name_taken(name) }
  io.sync_parent(file)
}

// A corrected transcript also records what it was at first, which a repeat needn't match.
pub fn read_alike(one: [u8], other: [u8]) -> Bool {
  first = json.decode_saved<Transcript>(one) catch _ { return false }
  second = json.decode_saved<Transcript>(other) catch _ { return false }
  first.without_past() == second.without_past()
}
