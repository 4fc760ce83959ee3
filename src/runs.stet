// Knows which withdrawals are unfinished. How an earlier run ended doesn't say, since a passage can
// be withdrawn again. So each run that's accepted leaves a mark, until one has done its work.
//
// Runs may overlap, so each has its own mark, and only clears those that it saw before its search.
import codec
import io
import ./archive { Archive }
import ./ledger { Withdrawal }
import ./survey

const mark_prefix = "run-"
const checked_suffix = "-checked"

pub type Progress = unfinished | finished | refused

pub fn progress(archive: Archive, withdrawal: Withdrawal) -> Progress {
  claim if succeeds and result is not :unfinished {
    last marks(_, asked) returned found and asked == withdrawal and found.is_empty()
  }

  if not marks(archive, withdrawal).is_empty() { return :unfinished }
  if io.exists(archive.receipt_file(withdrawal)) and not io.exists(archive.held_file(withdrawal)) {
    return :finished
  }

  // A transcript that has the passage may have been put back since it was refused.
  is_refused = io.exists(archive.refusal_file(withdrawal))
    and survey.search(archive, withdrawal.passage).appearances.is_empty()
  if is_refused { :refused } else { :unfinished }
}

// `is_checked` is whether the run has seen the passage in a transcript.
pub fn new_mark(is_checked: Bool) -> Text {
  "{mark_prefix}{codec.hex(Random.bytes(8))}{if is_checked { checked_suffix } else { "" }}"
}

// Whether the withdrawal is unfinished and known to be no mistake. Then it has to be finished,
// whatever has become of its transcripts.
pub fn is_owed(archive: Archive, withdrawal: Withdrawal) -> Bool {
  unfinished = marks(archive, withdrawal)
  unfinished.any(mark => mark.ends_with(checked_suffix))
    or (not unfinished.is_empty() and io.exists(archive.receipt_file(withdrawal)))
}

pub fn leave(archive: Archive, withdrawal: Withdrawal, mark: Str) {
  folder = archive.withdrawal_folder(withdrawal)
  io.make_folders(folder)
  _ = io.open_to_write("{folder}/{mark}")
}

// For a run that has got its turn, and whose mark another may have cleared as it waited. Returns
// the marks of the runs whose work it's about to do.
pub fn take_on(archive: Archive, withdrawal: Withdrawal, mark: Str) -> List<Text> {
  leave(archive, withdrawal, mark)
  marks(archive, withdrawal)
}

pub fn marks(archive: Archive, withdrawal: Withdrawal) -> List<Text> {
  folder = archive.withdrawal_folder(withdrawal)
  names = io.list_names(folder) catch io.Error { reason: :missing, .. } { return [] }
  names.filter(name => name.starts_with(mark_prefix))
}

pub fn clear(archive: Archive, withdrawal: Withdrawal, done: [Text]) {
  for mark in done { io.remove("{archive.withdrawal_folder(withdrawal)}/{mark}") }
}
