// Carries out a correction: it saves the new words, and then takes them to whatever quotes them.
//
// The first step is one save of the interview's list of corrections. Each later one brings a file
// up to date with that list, so a second run can take up wherever the first one ended.
import io
import json
import printf
import ./archive { Archive, Gate }
import ./interviews
import ./ledger
import ./refusal { Refusal }
import ./reissuing
import ./reports { Changes }
import ./transcript { Name, Passage, Transcript }
import ./wordings { Corrections, Revision }

pub fn correct(archive: Archive, name: Name, text: Str, may_revert: Bool) -> Changes {
  given = interviews.parse(name, text)
  _turn = archive.lock(:adding)
  interview = archive.transcript(name)
  if not interview.pieces.is_empty() { fail Refusal.not_an_interview(name) }
  revision = wordings.load(archive, name).revise(interview.cues, given, may_revert)
  commit(archive, archive.share_gate(), name, revision)
  for cue in revision.stale {
    io.print_error(
      "narrator: skipped {cue.origin}, which had these words before. "
        + "To go back to them, use --revert"
    )
  }

  if revision.corrections.by_place.is_empty() { return Changes {} }
  wait_for_jobs(archive)
  spread(archive, name, revision.corrections)
}

// Once the gate has been empty, every job that gets in will see the new words. So after this no
// more files can come to have the old ones. A job that's under review isn't in the gate.
fn wait_for_jobs(archive: Archive) {
  gate = archive.clear_gate()
  _ = take gate
}

// It borrows the gate, so no withdrawal can clear that between the check and the save.
fn commit(archive: Archive, _gate: Gate, name: Name, revision: Revision) {
  if ledger.forbidding(revision.changed, ledger.withdrawals(archive)) is some(withdrawal) {
    fail Refusal.closed(withdrawal)
  }

  // This is saved even if it's the same, since an earlier run may have been killed before its sync.
  if not revision.corrections.by_place.is_empty() {
    wordings.save(archive, name, revision.corrections)
  }
}

// One file's trouble doesn't keep the new words from the others.
fn spread(archive: Archive, name: Name, corrections: Corrections) -> Changes {
  var changes = Changes {}, failures: Size = 0
  attempt(name, edit failures, () => {
    changes.cues = update_transcript(archive, name, corrections)
  })

  for other in archive.transcript_names().filter(other => other != name).sorted() {
    attempt(other, edit failures, () => {
      if not update_transcript(archive, other, corrections).is_empty() {
        changes.excerpts.push(other)
      }
    })
  }

  for file_name in io.list_names(archive.public_folder()) {
    attempt("public/{file_name}", edit failures, () => {
      match reissuing.reissue(archive, file_name, name, corrections) {
        :unaffected => {}
        :updated => changes.files.push(file_name)
        :left_alone => changes.left_alone.push(file_name)
      }
    })
  }

  // An earlier run may have replaced a file, and been killed before its sync.
  io.sync(archive.transcripts_folder())
  io.sync(archive.public_folder())
  if failures > 0 { fail Refusal.not_corrected }
  changes
}

fn attempt(label: Str, edit failures: Size, work: fn() fails Refusal | io.Error) {
  work() catch e {
    problem = match e {
      Refusal(refusal) => refusal.message()
      io.Error(failure) => failure.unquoted()
    }

    io.print_error("narrator: can't correct {label}: {printf.replace_control_chars(problem)}")
    failures += 1
  }
}

// Returns the origins of the cues that it changed.
fn update_transcript(archive: Archive, name: Name, corrections: Corrections) -> List<Passage> {
  transcript = archive.transcript(name)
  changed = corrections.outdated(transcript.cues)
  if not changed.is_empty() {
    file = archive.transcript_file(name)
    stat = io.stat(file) else fail Refusal.no_transcript(name)
    first_saved = transcript.first_saved else stat.modified.moment()
    cues = corrections.apply(transcript.cues)
    io.save(file, json.encode(Transcript { pieces: transcript.pieces, cues, first_saved }))
  }

  changed
}
