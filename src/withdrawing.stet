// Carries out a withdrawal: it closes the passage, stops jobs, pulls files and issues the receipt.
//
// After the closing, each step moves something into the withdrawal's own folder, and the receipt is
// read off that folder. So a second run can take up wherever the first one ended, and still account
// for all that both did.
import io
import ./archive { Archive }
import ./holds
import ./inspection { Inspection, inspect }
import ./ledger { Withdrawal }
import ./mistakes
import ./progress { Grounds }
import ./pulling { pull_files }
import ./pulls
import ./receipts { issue_receipt }
import ./refusal { Refusal }
import ./reports
import ./stopping { stop_jobs }
import ./survey
import ./transcript { Name, Passage }

// Returns the receipt and its addenda. To finish a withdrawal that was interrupted, call it again.
pub fn withdraw(archive: Archive, passage: Passage) -> Text {
  // Nothing is stopped or pulled until the passage is closed.
  claim before finish(_, closed, _) {
    ledger.close(passage: passage) returned closed and closed.passage == passage
  }

  // It doesn't wait for its turn until it has tried to mark the withdrawal as unfinished.
  claim before finish(_, closed, own) { progress.leave_mark(withdrawal: closed, mark: own) called }

  claim if succeeds { finish returned result }

  grounds = accept(archive, passage)
  withdrawal = ledger.close(archive, passage)
  mark = progress.new_mark(grounds)

  // `finish` tries again, and pulls files anyway.
  progress.leave_mark(archive, withdrawal, mark) catch _ {}
  finish(archive, withdrawal, mark) catch e {
    advice = way_to_finish(archive, withdrawal)
    io.print_error("narrator: {passage} is closed, but may still be public until you {advice}")
    fail e
  }
}

// Fails if the passage is a likely mistake.
fn accept(archive: Archive, passage: Passage) -> Grounds {
  // No passage is called a mistake until every transcript has been searched for it in vain.
  claim if fails Refusal.no_words(_)
      or fails Refusal.not_an_interview(_)
      or fails Refusal.no_transcript(_) {
    last survey.search(_, sought) returned found
      and sought == passage
      and found.appearances.is_empty()
  }

  match mistakes.judge(archive, passage) {
    :accepted(grounds) => grounds
    :refused(mistake) => {
      mistakes.name_unreadable(mistake.unreadable)
      if mistake.to_set_aside is some(withdrawal) {
        progress.set_aside(archive, withdrawal, mistake.reason)
      }

      fail mistake.reason
    }
  }
}

// A repeat always works, but `resume` may pass over a run that couldn't leave its mark.
fn way_to_finish(archive: Archive, withdrawal: Withdrawal) -> Text {
  is_resumable = (progress.state_of(archive, withdrawal) is :unfinished) catch _ { false }
  if is_resumable { "run resume" } else { "withdraw it again" }
}

fn finish(archive: Archive, withdrawal: Withdrawal, mark: Str) -> Text {
  claim if succeeds {
    issue_receipt returned result and progress.clear_marks returned _
  }

  // A run only counts as finished once there's a receipt, from a search that began after its mark.
  claim before progress.take_on(_, _, _) { survey.search never called }
  claim before progress.clear_marks(_, finished, done) {
    finished == withdrawal
      and issue_receipt returned _
      and progress.take_on(withdrawal: withdrawal) returned done
  }

  // The search comes after the last job that could have added to it.
  claim before survey.search(_, sought) {
    sought == withdrawal.passage
      and (stop_jobs(withdrawal: withdrawal) returned _ or stop_jobs(withdrawal: withdrawal) failed)
  }

  claim stop_jobs.calls.size <= 1

  // There's no receipt until the transcripts have been searched, and what was found is pulled.
  claim before issue_receipt(_, issued, searched, _) {
    issued == withdrawal
      and survey.search returned searched
      and pull_files(withdrawal: withdrawal, found: searched) returned _
  }

  // A transcript may only go unread if its export has held up this withdrawal.
  claim before issue_receipt(_, _, searched, _) {
    last holds.all(_, holder) returned held
      and holder == withdrawal
      and every skipped in searched.unreadable {
        any file in held { file.transcript == skipped.name }
      }
  }

  // Nor is there one while a job is unaccounted for.
  claim before issue_receipt(_, _, _, _) {
    last stop_jobs returned problems and problems.is_empty()
  }

  // Nor while a file that has the passage, or that can't be traced, is still public.
  claim before issue_receipt(_, _, _, unchecked) {
    last inspect(_, sought) returned public
      and sought == withdrawal.passage
      and public.affected.is_empty()
      and public.untraced.is_empty()
      and unchecked == public.unchecked
  }

  // No trouble with the gate or the jobs keeps the files from being sought.
  claim after Archive.make_withdrawal_folders returned _ { survey.search called }

  // Nothing that the search couldn't read keeps the rest from being pulled.
  claim after survey.search(_, _) returned searched { pull_files(found: searched) called }

  _turn = archive.lock(:finishing)
  archive.make_withdrawal_folders(withdrawal)
  var mark_failure: io.Error? = none
  marks = progress.take_on(archive, withdrawal, mark) catch e {
    mark_failure = e
    List<Text>()
  }

  job_problems: List<Text> = stop_jobs(archive, withdrawal) catch e { [e.unquoted()] }
  found = survey.search(archive, withdrawal.passage)

  // One damaged file mustn't keep the rest public, so this comes before the checks.
  pulled_count = pull_files(archive, withdrawal, found) catch e {
    _ = inspect_and_hold(archive, withdrawal)
    fail e
  }

  public = inspect_and_hold(archive, withdrawal)

  // The receipt that a repeat prints says nothing of the files that have come since.
  if pulled_count == 0 and progress.has_receipt(archive, withdrawal) {
    for file_name in public.unchecked { io.print_error("narrator: {reports.unchecked(file_name)}") }
  }

  if mark_failure is some(failure) { fail failure }

  // Once the untraced files have been taken out, their transcripts no longer matter.
  held = holds.all(archive, withdrawal).map(file => copy file.transcript)
  excused = if public.untraced.is_empty() { held } else { List<Name>() }
  found.require_complete(excused)
  if job_problems.first() is some(problem) { fail Refusal.not_stopped(problem) }
  if mistakes.is_unconfirmed(archive, withdrawal, found)
      and not excused.has(withdrawal.passage.interview) {
    fail Refusal.not_in_interview(withdrawal.passage)
  }

  public.require_traced()
  if public.affected.first() is some(file_name) { fail Refusal.not_pulled(file_name) }
  pulls.release_names(archive, withdrawal)
  receipt = issue_receipt(archive, withdrawal, found, public.unchecked)
  holds.lift(archive, withdrawal)
  progress.clear_marks(archive, withdrawal, marks)
  receipt
}

fn inspect_and_hold(archive: Archive, withdrawal: Withdrawal) -> Inspection {
  public = inspect(archive, withdrawal.passage)
  public.name_untraced()
  holds.add(archive, withdrawal, public.untraced)
  public
}
