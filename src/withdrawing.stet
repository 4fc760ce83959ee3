// Carries out a withdrawal: it closes the passage, stops jobs, pulls files and issues the receipt.
//
// After the closing, each step moves something into the withdrawal's own folder, and the receipt is
// read off that folder. So a second run can take up wherever the first one ended, and still account
// for all that both did.
import io
import json
import ./archive { Archive, Gate }
import ./bookkeeping
import ./holds
import ./inspection { Inspection, Untraced, inspect }
import ./jobs
import ./ledger { Withdrawal }
import ./mistakes
import ./progress { Grounds }
import ./pulls { Tally }
import ./refusal { Refusal }
import ./registry
import ./reports { Findings }
import ./survey { Copy, Survey }
import ./tracing
import ./transcript { Name, Passage, Transcript }

// Returns the receipt and its addenda. To finish a withdrawal that was interrupted, call it again.
pub fn withdraw(archive: Archive, passage: Passage) -> Text {
  // Nothing is stopped or pulled until the passage is closed.
  claim before finish(_, closed, _) {
    ledger.close(passage: passage) returned closed and closed.passage == passage
  }

  // It doesn't wait for its turn until it has tried to mark the withdrawal as unfinished.
  claim before finish(_, closed, own) { progress.leave_mark(withdrawal: closed, mark: own) called }

  claim if succeeds { finish returned result }

  grounds = accept(archive, passage)
  withdrawal = ledger.close(archive, passage)
  mark = progress.new_mark(grounds)

  // `finish` tries again, and pulls files anyway.
  progress.leave_mark(archive, withdrawal, mark) catch _ {}
  finish(archive, withdrawal, mark) catch e {
    advice = way_to_finish(archive, withdrawal)
    io.print_error("narrator: {passage} is closed, but may still be public until you {advice}")
    fail e
  }
}

// Fails if the passage is a likely mistake.
fn accept(archive: Archive, passage: Passage) -> Grounds {
  // No passage is called a mistake until every transcript has been searched for it in vain.
  claim if fails Refusal.no_words(_)
      or fails Refusal.not_an_interview(_)
      or fails Refusal.no_transcript(_) {
    last survey.search(_, sought) returned found
      and sought == passage
      and found.appearances.is_empty()
  }

  match mistakes.judge(archive, passage) {
    :accepted(grounds) => grounds
    :refused(mistake) => {
      mistakes.name_unreadable(mistake.unreadable)
      if mistake.to_set_aside is some(withdrawal) {
        progress.set_aside(archive, withdrawal, mistake.reason)
      }

      fail mistake.reason
    }
  }
}

// A repeat always works, but `resume` may pass over a run that couldn't leave its mark.
fn way_to_finish(archive: Archive, withdrawal: Withdrawal) -> Text {
  is_resumable = (progress.state_of(archive, withdrawal) is :unfinished) catch _ { false }
  if is_resumable { "run resume" } else { "withdraw it again" }
}

fn finish(archive: Archive, withdrawal: Withdrawal, mark: Str) -> Text {
  claim if succeeds {
    issue_receipt returned result and progress.clear_marks returned _
  }

  // A run only counts as finished once there's a receipt, from a search that began after its mark.
  claim before progress.take_on(_, _, _) { survey.search never called }
  claim before progress.clear_marks(_, finished, done) {
    finished == withdrawal
      and issue_receipt returned _
      and progress.take_on(withdrawal: withdrawal) returned done
  }

  // The search comes after the last job that could have added to it.
  claim before survey.search(_, sought) {
    sought == withdrawal.passage
      and (stop_jobs(withdrawal: withdrawal) returned _ or stop_jobs(withdrawal: withdrawal) failed)
  }

  claim stop_jobs.calls.size <= 1

  // There's no receipt until the transcripts have been searched, and what was found is pulled.
  claim before issue_receipt(_, issued, searched, _) {
    issued == withdrawal
      and survey.search returned searched
      and pull_files(withdrawal: withdrawal, found: searched) returned _
  }

  // A transcript may only go unread if its export has held up this withdrawal.
  claim before issue_receipt(_, _, searched, _) {
    last holds.all(_, holder) returned held
      and holder == withdrawal
      and every skipped in searched.unreadable {
        any file in held { file.transcript == skipped.name }
      }
  }

  // Nor is there one while a job is unaccounted for.
  claim before issue_receipt(_, _, _, _) {
    last stop_jobs returned problems and problems.is_empty()
  }

  // Nor while a file that has the passage, or that can't be traced, is still public.
  claim before issue_receipt(_, _, _, unchecked) {
    last inspect(_, sought) returned public
      and sought == withdrawal.passage
      and public.affected.is_empty()
      and public.untraced.is_empty()
      and unchecked == public.unchecked
  }

  // No trouble with the gate or the jobs keeps the files from being sought.
  claim after Archive.make_withdrawal_folders returned _ { survey.search called }

  // Nothing that the search couldn't read keeps the rest from being pulled.
  claim after survey.search(_, _) returned searched { pull_files(found: searched) called }

  _turn = archive.lock(:finishing)
  archive.make_withdrawal_folders(withdrawal)
  var mark_failure: io.Error? = none
  marks = progress.take_on(archive, withdrawal, mark) catch e {
    mark_failure = e
    List<Text>()
  }

  job_problems: List<Text> = stop_jobs(archive, withdrawal) catch e { [e.unquoted()] }
  found = survey.search(archive, withdrawal.passage)

  // One damaged file mustn't keep the rest public, so this comes before the checks.
  pulled_count = pull_files(archive, withdrawal, found) catch e {
    _ = inspect_and_hold(archive, withdrawal)
    fail e
  }

  public = inspect_and_hold(archive, withdrawal)

  // The receipt that a repeat prints says nothing of the files that have come since.
  if pulled_count == 0 and progress.has_receipt(archive, withdrawal) {
    for file_name in public.unchecked { io.print_error("narrator: {reports.unchecked(file_name)}") }
  }

  if mark_failure is some(failure) { fail failure }

  // Once the untraced files have been taken out, their transcripts no longer matter.
  held = holds.all(archive, withdrawal).map(file => copy file.transcript)
  excused = if public.untraced.is_empty() { held } else { List<Name>() }
  found.require_complete(excused)
  if job_problems.first() is some(problem) { fail Refusal.not_stopped(problem) }
  if mistakes.is_unconfirmed(archive, withdrawal, found)
      and not excused.has(withdrawal.passage.interview) {
    fail Refusal.not_in_interview(withdrawal.passage)
  }

  public.require_traced()
  if public.affected.first() is some(file_name) { fail Refusal.not_pulled(file_name) }
  pulls.release_names(archive, withdrawal)
  receipt = issue_receipt(archive, withdrawal, found, public.unchecked)
  holds.lift(archive, withdrawal)
  progress.clear_marks(archive, withdrawal, marks)
  receipt
}

fn inspect_and_hold(archive: Archive, withdrawal: Withdrawal) -> Inspection {
  public = inspect(archive, withdrawal.passage)
  public.name_untraced()
  holds.add(archive, withdrawal, public.untraced)
  public
}

// Once the gate has been empty, every job that gets in will see that the passage is closed. So
// after this no more files can come to have it, and the search for them can go on while other jobs
// do.
//
// Returns what was wrong with each job that couldn't be traced or stopped. Such a job can't publish
// the passage either, but a receipt might leave it out.
fn stop_jobs(archive: Archive, withdrawal: Withdrawal) -> List<Text> {
  claim before registry.ids(_) { Archive.clear_gate returned _ }
  claim if succeeds {
    Archive.clear_gate returned _ and io.sync(archive.stopped_folder(withdrawal)) returned _
  }

  // No job is passed over in silence.
  claim if succeeds and result.is_empty() {
    last registry.ids returned ids
      and every id in ids { stop_if_affected(id: id, withdrawal: withdrawal) returned _ }
  }

  // One job's trouble doesn't keep the withdrawal from going on.
  claim if fails {
    Archive.clear_gate failed or registry.clear_dead failed or registry.ids failed or io.sync failed
  }

  gate = archive.clear_gate()
  registry.clear_dead(archive, gate)
  var problems = List<Text>()
  for id in registry.ids(archive) {
    stop_if_affected(archive, gate, id, withdrawal) catch e {
      problems.push(match e {
        Refusal(refusal) => refusal.message()
        io.Error(failure) => failure.unquoted()
      })
    }
  }

  io.sync(archive.stopped_folder(withdrawal))  // An earlier run may have been killed before this.
  problems
}

fn stop_if_affected(archive: Archive, gate: Gate, id: Str, withdrawal: Withdrawal) {
  // A running job is stopped if its work has the passage, whatever kind it is, and only then.
  claim if succeeds {
    last registry.running_job(_, asked) returned found
      and asked == id
      and if found is some(job) {
        last jobs.assemble(_, pieces, _) returned cues
          and pieces == job.pieces
          and (not tracing.has_passage(cues, withdrawal.passage)
            or registry.stop(id: id, withdrawal: withdrawal) returned _)
      }
  }

  claim before registry.stop(_, _, stopped, stopper) {
    stopped == id
      and stopper == withdrawal
      and last jobs.assemble returned cues
      and tracing.has_passage(cues, withdrawal.passage)
  }

  job = registry.running_job(archive, id) else return
  if not survey.draft_of(archive, job, withdrawal.passage).positions.is_empty() {
    registry.stop(archive, gate, id, withdrawal)
  }
}

// Returns how many it pulled.
fn pull_files(archive: Archive, withdrawal: Withdrawal, found: Survey) -> Size {
  // Each public file of each transcript that was found is moved, and no other is touched.
  claim if succeeds {
    last Survey.public_copies(searched, _) returned wanted
      and searched == found
      and every file in wanted { was_pulled(withdrawal, file.file_name) }
  }

  claim before io.rename_new(from, _, _) {
    last Survey.public_copies(searched, _) returned wanted
      and searched == found
      and any file in wanted { from == archive.public_file(file.file_name) }
  }

  // One file that won't move doesn't keep the others public.
  claim after Survey.public_copies returned wanted {
    every file in wanted {
      io.rename_new(from: archive.public_file(file.file_name)) called
    }
  }

  claim never uses files except [
    files.read,
    ledger.withdrawals,
    pulls.note_positions,
    bookkeeping.remember_contents,
    io.rename_new,
    io.sync,
  ]

  // The moves are synced, even those of an earlier run.
  claim if succeeds {
    io.sync(archive.pulled_folder(withdrawal)) returned _
      and io.sync(archive.public_folder()) returned _
  }

  // Trouble with the accounts keeps no file public. The receipt needs the tally, and will report
  // it.
  tally: Tally? = pulls.tally(archive, withdrawal) catch _ { none }
  copies = found.public_copies(archive)
  var failures = List<io.Error>()
  pulls.note_positions(archive, withdrawal, copies) catch e { failures.push(e) }
  for done, file in copies {
    invariant every earlier in copies[..done] {
      io.rename_new(from: archive.public_file(earlier.file_name)) called
        and (was_pulled(withdrawal, earlier.file_name) or not failures.is_empty())
    }

    bookkeeping.remember_contents(archive, file.file_name) catch e { failures.push(e) }
    version = unlisted_version(tally, file.file_name)
    pull_file(archive, withdrawal, file.file_name, version) catch e { failures.push(e) }
  }

  if failures.first() is some(failure) { fail failure }

  // An earlier run may have moved a file, and been killed before its syncs.
  io.sync(archive.pulled_folder(withdrawal))
  io.sync(archive.public_folder())
  copies.size
}

// A listed version may be free, if that copy was moved back, but a pull under it would never be
// listed. Without the tally, the clock gives a version that's higher than any before.
fn unlisted_version(tally: Tally?, file_name: Str) -> Int {
  if tally is some(known) { known.version_of(file_name) + 1 } else { Clock.now().ms() }
}

// The name may be taken, by a file that came back or by a move that a power cut left with both
// names. Later ones become NAME.vtt.2 and so on.
fn pull_file(archive: Archive, withdrawal: Withdrawal, file_name: Str, first_version: Int) {
  claim if succeeds { io.rename_new returned _ }
  claim io.rename_new(from: archive.public_file(file_name)) called

  claim before io.rename_new(from, to, durable) {
    from == archive.public_file(file_name)
      and any version: Int {
        version >= first_version and to == archive.pulled_file(withdrawal, file_name, version)
      }
      and durable
  }

  public_file = archive.public_file(file_name)
  var version = first_version
  loop {
    pulled_file = archive.pulled_file(withdrawal, file_name, version)
    io.rename_new(public_file, pulled_file) catch io.Error { reason: :exists, .. } {
      version += 1
      continue
    }

    return
  }
}

spec fn was_pulled(withdrawal: Withdrawal, file_name: Str) -> Bool {
  pull_file(withdrawal: withdrawal, file_name: file_name) returned _
}

// Issues the receipt, or if there is one, an addendum for any files that aren't listed yet. Returns
// the receipt and all its addenda.
fn issue_receipt(
  archive: Archive,
  withdrawal: Withdrawal,
  found: Survey,
  unchecked: [Text],
) -> Text {
  // Each lists the unlisted files in this withdrawal's folder, and a receipt has the jobs that are
  // there.
  claim before reports.receipt(subject, findings, _) {
    subject == withdrawal
      and are_unlisted(withdrawal, findings.files)
      and findings.transcripts == found.appearances
  }

  claim before reports.receipt(_, findings, _) {
    any registry.stopped_by(_, stopper) returned stopped {
      stopper == withdrawal and findings.drafts.map(draft => draft.job) == stopped
    }
  }

  claim before reports.addendum(subject, _, files, _, _) {
    subject == withdrawal and are_unlisted(withdrawal, files) and not files.is_empty()
  }

  // No file that's unlisted stays so.
  claim if succeeds {
    last pulls.copies returned files
      and are_unlisted(withdrawal, files)
      and (files.is_empty() or io.save_new returned _)
  }

  claim if succeeds { read_documents(withdrawal: withdrawal) returned result }

  number = archive.document_count(withdrawal)
  tally = pulls.tally(archive, withdrawal)
  pulled = pulls.all(archive, withdrawal)
  files = pulls.copies(archive, withdrawal, tally.unlisted(pulled), pulled, found)
  if number == 0 or not files.is_empty() {
    document = if number == 0 {
      stopped = registry.stopped_by(archive, withdrawal)
      drafts = survey.stopped_drafts(archive, stopped, withdrawal.passage)
      findings = Findings { files, drafts, transcripts: found.appearances, unmanaged: unchecked }
      reports.receipt(withdrawal, findings, Clock.now())
    } else {
      reports.addendum(withdrawal, number, files, unchecked, Clock.now())
    }

    io.save(archive.tally_file(withdrawal, number), json.encode(tally.including(pulled)))
    io.save_new(archive.document_file(withdrawal, number), document)
  }

  read_documents(archive, withdrawal)
}

// Whether these are just the files in the withdrawal's folder that its tally doesn't have.
spec fn are_unlisted(withdrawal: Withdrawal, files: [Copy]) -> Bool {
  last pulls.tally(_, counted) returned tally
    and last pulls.all(_, puller) returned pulled
    and counted == withdrawal
    and puller == withdrawal
    and every pull in pulled {
      if pull.version > tally.version_of(pull.file_name) {
        any file in files { file.file_name == pull.file_name }
      }
    }
    and every file in files {
      any pull in pulled {
        pull.file_name == file.file_name and pull.version > tally.version_of(pull.file_name)
      }
    }
}

fn read_documents(archive: Archive, withdrawal: Withdrawal) -> Text {
  // Nobody is given a document that a power cut could take back.
  claim before io.read_text(file, _) {
    io.sync_parent(archive.receipt_file(withdrawal)) returned _
      and any number: Int { file == archive.document_file(withdrawal, number) }
  }

  // An earlier run may have been killed before this.
  io.sync_parent(archive.receipt_file(withdrawal))
  var documents = List<Text>()
  for number in 0..archive.document_count(withdrawal) {
    documents.push(io.read_text(archive.document_file(withdrawal, number)))
  }

  documents.join("\n")
}
