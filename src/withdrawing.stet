// Carries out a withdrawal, in README.md's five steps. `withdraw` closes the passage, and `finish`
// stops the jobs, pulls the files, checks that nothing is left and issues the receipt.
//
// After the closing, each step moves something into the withdrawal's own folder, and the receipt is
// read off that folder. So a second run can take up wherever the first one ended, and still account
// for all that both did.
import io
import ./archive { Archive }
import ./holds
import ./inspection { Inspection, inspect }
import ./ledger { Withdrawal }
import ./mistakes
import ./progress { Grounds }
import ./pulling { pull_files }
import ./pulls
import ./receipts { issue_receipt }
import ./refusal { Refusal }
import ./stopping { stop_jobs }
import ./survey { Survey }
import ./transcript { Passage }

// Returns the receipt and its addenda. To finish a withdrawal that was interrupted, call it again.
pub fn withdraw(archive: Archive, passage: Passage) -> Text {
  // Nothing is stopped or pulled until the passage is closed.
  claim before finish(_, closed, _) {
    ledger.close(passage: passage) returned closed and closed.passage == passage
  }

  // It doesn't wait for its turn until it has tried to mark the withdrawal as unfinished.
  claim before finish(_, closed, own) { progress.leave_mark(withdrawal: closed, mark: own) called }

  claim if succeeds { finish returned result }

  grounds = accept(archive, passage)
  withdrawal = ledger.close(archive, passage)  // This is step 1.
  mark = progress.new_mark(grounds)

  // `finish` tries again, and pulls files anyway.
  progress.leave_mark(archive, withdrawal, mark) catch _ {}
  finish(archive, withdrawal, mark) catch e {
    advice = way_to_finish(archive, withdrawal)
    io.print_error("narrator: {passage} is closed, but may still be public until you {advice}")
    fail e
  }
}

// Fails if the passage is a likely mistake.
fn accept(archive: Archive, passage: Passage) -> Grounds {
  // No passage is called a mistake until every transcript has been searched for it in vain.
  claim if fails Refusal.no_words(_)
      or fails Refusal.not_an_interview(_)
      or fails Refusal.no_transcript(_) {
    last survey.search(_, sought) returned found
      and sought == passage
      and found.appearances.is_empty()
  }

  match mistakes.judge(archive, passage) {
    :accepted(grounds) => grounds
    :refused(mistake) => {
      mistakes.name_unreadable(mistake.unreadable)
      if mistake.to_set_aside is some(withdrawal) {
        progress.set_aside(archive, withdrawal, mistake.reason)
      }

      fail mistake.reason
    }
  }
}

// A repeat always works, but `resume` may pass over a run that couldn't leave its mark.
fn way_to_finish(archive: Archive, withdrawal: Withdrawal) -> Text {
  is_resumable = (progress.state_of(archive, withdrawal) is :unfinished) catch _ { false }
  if is_resumable { "run resume" } else { "withdraw it again" }
}

fn finish(archive: Archive, withdrawal: Withdrawal, mark: Str) -> Text {
  claim if succeeds {
    issue_receipt returned result and progress.clear_marks returned _
  }

  // A run only counts as finished once there's a receipt, from a search that began after its mark.
  claim before progress.take_on(_, _, _) { survey.search never called }
  claim before progress.clear_marks(_, finished, done) {
    finished == withdrawal
      and issue_receipt returned _
      and progress.take_on(withdrawal: withdrawal) returned done
  }

  // The search comes after the last job that could have added to it.
  claim before survey.search(_, sought) {
    sought == withdrawal.passage
      and (stop_jobs(withdrawal: withdrawal) returned _ or stop_jobs(withdrawal: withdrawal) failed)
  }

  claim stop_jobs.calls.size <= 1

  // There's no receipt until the transcripts have been searched, and what was found is pulled.
  claim before issue_receipt(_, issued, searched, _) {
    issued == withdrawal
      and survey.search returned searched
      and pull_files(withdrawal: withdrawal, found: searched) returned _
  }

  // A transcript may only go unread if its export has held up this withdrawal.
  claim before issue_receipt(_, _, searched, _) {
    last holds.all(_, holder) returned held
      and holder == withdrawal
      and every skipped in searched.unreadable {
        any file in held { file.transcript == skipped.name }
      }
  }

  // Nor is there one while a job is unaccounted for.
  claim before issue_receipt(_, _, _, _) {
    last stop_jobs returned problems and problems.is_empty()
  }

  // Nor while a file that has the passage, or that can't be traced, is still public.
  claim before issue_receipt(_, _, _, unchecked) {
    last inspect(_, sought) returned public
      and sought == withdrawal.passage
      and public.affected.is_empty()
      and public.untraced.is_empty()
      and unchecked == public.unchecked
  }

  // No trouble with the gate or the jobs keeps the files from being sought.
  claim after Archive.make_withdrawal_folders returned _ { survey.search called }

  // Nothing that the search couldn't read keeps the rest from being pulled.
  claim after survey.search(_, _) returned searched { pull_files(found: searched) called }

  _turn = archive.lock(:finishing)
  archive.make_withdrawal_folders(withdrawal)
  marks = try_to_take_on(archive, withdrawal, mark)

  // Steps 2 and 3 do all that they can. Trouble with a mark, a job or a transcript mustn't keep the
  // files public, so it's saved for step 4.
  job_problems: List<Text> = stop_jobs(archive, withdrawal) catch e { [e.unquoted()] }
  found = survey.search(archive, withdrawal.passage)
  public = pull_and_inspect(archive, withdrawal, found)

  // Step 4. Trouble with the mark comes first, since `resume` may pass over a run that has none.
  taken_on = marks.or_fail()
  require_nothing_left(archive, withdrawal, found, job_problems, public)

  // Step 5. The names to free are those that no document lists yet, so they're freed first. The
  // marks go last, so that `resume` takes up a run that's killed before then.
  pulls.release_names(archive, withdrawal)
  receipt = issue_receipt(archive, withdrawal, found, public.unchecked)
  holds.lift(archive, withdrawal)
  progress.clear_marks(archive, withdrawal, taken_on)
  receipt
}

// The marks of the runs whose work this one does, or why it couldn't take them on.
type Marks = taken_on(List<Text>) | out_of_reach(io.Error)

fn try_to_take_on(archive: Archive, withdrawal: Withdrawal, mark: Str) -> Marks {
  :taken_on(progress.take_on(archive, withdrawal, mark) catch e { return :out_of_reach(e) })
}

fn Marks.or_fail(self) -> List<Text> {
  match self {
    :taken_on(marks) => marks
    :out_of_reach(failure) => fail failure
  }
}

// Returns what's public once the files have been pulled. It names the untraced ones even if a move
// fails, so that all can be mended at once.
fn pull_and_inspect(archive: Archive, withdrawal: Withdrawal, found: Survey) -> Inspection {
  pulled_count = pull_files(archive, withdrawal, found) catch e {
    _ = inspect_and_hold(archive, withdrawal)
    fail e
  }

  public = inspect_and_hold(archive, withdrawal)

  // A repeat that pulls nothing only prints old documents, which don't list what has come since.
  if pulled_count == 0 and progress.has_receipt(archive, withdrawal) { public.name_unchecked() }
  public
}

fn inspect_and_hold(archive: Archive, withdrawal: Withdrawal) -> Inspection {
  public = inspect(archive, withdrawal.passage)
  public.name_untraced()
  holds.add(archive, withdrawal, public.untraced)
  public
}

// Fails if anything stands in the way of a receipt. Only the first failure is reported, so a cause
// comes before its effects: a damaged transcript can also leave a job or a file untraced, or the
// passage unconfirmed.
fn require_nothing_left(
  archive: Archive,
  withdrawal: Withdrawal,
  found: Survey,
  job_problems: [Text],
  public: Inspection,
) {
  passage = withdrawal.passage
  excused = holds.excused_transcripts(archive, withdrawal, public)
  found.require_complete(excused)
  if job_problems.first() is some(problem) { fail Refusal.not_stopped(problem) }
  if mistakes.is_unconfirmed(archive, withdrawal, found) and not excused.has(passage.interview) {
    fail Refusal.not_in_interview(passage)
  }

  // Each untraced file has been named already, so this failure adds the least.
  public.require_traced()

  // A file that came back after the search needs no mending, only another run.
  if public.affected.first() is some(file_name) { fail Refusal.not_pulled(file_name) }
}
