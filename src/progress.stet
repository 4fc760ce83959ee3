// Knows how far each withdrawal has got. These files in its folder say so:
//
//   run-ID          A mark: this run was accepted, and no run has done its work yet. How an earlier
//                   run ended doesn't say that, since a passage can be withdrawn again.
//   run-ID-checked  The same, for a run that has seen the passage in a transcript.
//   held            An untraced file has held up a run, and none has finished since.
//   receipt.txt     Some run has finished.
//   refused.txt     The passage was closed, and then turned out to be a likely mistake.
//
// Runs may overlap, so each has its own mark, and only clears those that it saw before its search.
import codec
import io
import ./archive { Archive }
import ./ledger { Withdrawal }
import ./refusal { Refusal }
import ./survey

const mark_prefix = "run-"
const seen_suffix = "-checked"

pub type State = unfinished | finished | refused

// Why a run was accepted.
pub type Grounds =
  | seen      // A transcript has its passage.
  | presumed  // Its passage was given the benefit of the doubt.

pub fn state_of(archive: Archive, withdrawal: Withdrawal) -> State {
  claim if succeeds and result is not :unfinished {
    last marks(_, asked) returned found and asked == withdrawal and found.is_empty()
  }

  if not marks(archive, withdrawal).is_empty() { return :unfinished }
  if has_receipt(archive, withdrawal) and not is_held(archive, withdrawal) { return :finished }

  // A transcript that has the passage may have been put back since it was refused.
  is_refused = io.exists(archive.refusal_file(withdrawal))
    and survey.search(archive, withdrawal.passage).appearances.is_empty()
  if is_refused { :refused } else { :unfinished }
}

pub fn unfinished(archive: Archive) -> List<Withdrawal> {
  ledger.withdrawals(archive).filter(withdrawal => state_of(archive, withdrawal) is :unfinished)
}

// Whether the withdrawal is unfinished and known to be no mistake. Then it has to be finished,
// whatever has become of its transcripts.
pub fn is_owed(archive: Archive, withdrawal: Withdrawal) -> Bool {
  found = marks(archive, withdrawal)
  found.any(mark => mark.ends_with(seen_suffix))
    or (not found.is_empty() and has_receipt(archive, withdrawal))
}

pub fn has_receipt(archive: Archive, withdrawal: Withdrawal) -> Bool {
  io.exists(archive.receipt_file(withdrawal))
}

pub fn new_mark(grounds: Grounds) -> Text {
  "{mark_prefix}{codec.hex(Random.bytes(8))}{if grounds is :seen { seen_suffix } else { "" }}"
}

pub fn leave_mark(archive: Archive, withdrawal: Withdrawal, mark: Str) {
  folder = archive.withdrawal_folder(withdrawal)
  io.make_folders(folder)
  _ = io.open_to_write("{folder}/{mark}")
}

// For a run that has got its turn, and whose mark another may have cleared as it waited. Returns
// the marks of the runs whose work it's about to do.
pub fn take_on(archive: Archive, withdrawal: Withdrawal, mark: Str) -> List<Text> {
  leave_mark(archive, withdrawal, mark)
  marks(archive, withdrawal)
}

fn marks(archive: Archive, withdrawal: Withdrawal) -> List<Text> {
  folder = archive.withdrawal_folder(withdrawal)
  names = io.list_names(folder) catch io.Error { reason: :missing, .. } { return [] }
  names.filter(name => name.starts_with(mark_prefix))
}

pub fn clear_marks(archive: Archive, withdrawal: Withdrawal, done: [Text]) {
  for mark in done { io.remove("{archive.withdrawal_folder(withdrawal)}/{mark}") }
}

pub fn is_held(archive: Archive, withdrawal: Withdrawal) -> Bool {
  io.exists(archive.held_file(withdrawal))
}

pub fn set_held(archive: Archive, withdrawal: Withdrawal) {
  io.save(archive.held_file(withdrawal), "")
}

pub fn clear_held(archive: Archive, withdrawal: Withdrawal) {
  io.remove(archive.held_file(withdrawal))
}

// A mistake that was closed while its interview couldn't be read can never be finished.
pub fn set_aside(archive: Archive, withdrawal: Withdrawal, reason: Refusal) {
  archive.make_withdrawal_folders(withdrawal)
  io.save(archive.refusal_file(withdrawal), "{reason.message()}\n")
  clear_marks(archive, withdrawal, marks(archive, withdrawal))
}
