// Carries out a correction: it saves the new words, and then takes them to whatever quotes them.
//
// The first step is one save of the interview's list of corrections. Each later one brings a file
// up to date with that list, so a second run can take up wherever the first one ended.
import io
import json
import printf
import ./archive { Archive, Gate }
import ./interviews
import ./ledger
import ./refusal { Refusal, message_of }
import ./reissuing
import ./reports { Changes }
import ./transcript { Name, Passage, Transcript }
import ./wordings { Corrections, Revision }

pub fn correct(archive: Archive, name: Name, text: Str, may_revert: Bool) -> Changes {
  // Until the new words have been accepted and saved, nothing else is written.
  claim never uses files except [files.read, Archive.lock, commit, spread]
  claim before spread(_, _, corrections) {
    last commit(_, _, _, revision) returned _
      and identical(revision.corrections, corrections)
      and wait_for_jobs returned _
  }

  // They're only accepted once the cues that change have been compared with the other interviews.
  claim before commit(_, _, _, revision) {
    last interviews.resembled_by(_, corrected, compared, _) returned none
      and corrected == name
      and compared == revision.changed
  }

  // The files are sought after the last job that could have had the old words.
  claim before wait_for_jobs(_) { commit returned _ }

  given = interviews.parse(name, text)
  _turn = archive.lock(:adding)
  interview = archive.transcript(name)
  if not interview.pieces.is_empty() { fail Refusal.not_an_interview(name) }
  revision = wordings.load(archive, name).revise(interview.cues, given, may_revert)

  // Another narrator's words would get a new origin here, which her withdrawal wouldn't reach.
  if interviews.resembled_by(archive, name, revision.changed, given.size) is some(other) {
    fail Refusal.words_of(other)
  }

  commit(archive, archive.share_gate(), name, revision)
  for cue in revision.stale {
    io.print_error(
      "narrator: skipped {cue.origin}, which had these words before. "
        + "To go back to them, use --revert"
    )
  }

  if revision.corrections.by_place.is_empty() { return Changes {} }
  wait_for_jobs(archive)
  spread(archive, name, revision.corrections)
}

// Once the gate has been empty, every job that gets in will see the new words. So after this no
// more files can come to have the old ones. A job that's under review isn't in the gate.
fn wait_for_jobs(archive: Archive) {
  gate = archive.clear_gate()
  _ = take gate
}

// It borrows the gate, so no withdrawal can clear that between the check and the save.
fn commit(archive: Archive, _gate: Gate, name: Name, revision: Revision) {
  claim before wordings.save(_, _, saved) {
    identical(saved, revision.corrections)
      and last ledger.withdrawals returned withdrawals
      and ledger.is_open(revision.changed, withdrawals)
  }

  claim never uses files except [ledger.withdrawals, wordings.save]

  if ledger.forbidding(revision.changed, ledger.withdrawals(archive)) is some(withdrawal) {
    fail Refusal.closed(withdrawal)
  }

  // This is saved even if it's the same, since an earlier run may have been killed before its sync.
  if not revision.corrections.by_place.is_empty() {
    wordings.save(archive, name, revision.corrections)
  }
}

// One file's trouble doesn't keep the new words from the others.
fn spread(archive: Archive, interview: Name, corrections: Corrections) -> Changes {
  claim before update_transcript(_, _, applied) { identical(applied, corrections) }
  claim before reissuing.reissue(_, _, corrected, applied) {
    corrected == interview and identical(applied, corrections)
  }

  claim if succeeds {
    update_transcripts returned true
      and update_exports returned true
      and io.sync(archive.transcripts_folder()) returned _
      and io.sync(archive.public_folder()) returned _
  }

  var changes = Changes {}
  has_all_transcripts = update_transcripts(archive, interview, corrections, edit changes)
  has_all_exports = update_exports(archive, interview, corrections, edit changes)

  // An earlier run may have replaced a file, and been killed before its sync.
  io.sync(archive.transcripts_folder())
  io.sync(archive.public_folder())
  if not (has_all_transcripts and has_all_exports) { fail Refusal.not_corrected }
  changes
}

// Returns false if it has had to name one that it couldn't update.
fn update_transcripts(
  archive: Archive,
  interview: Name,
  corrections: Corrections,
  edit changes: Changes,
) -> Bool {
  // No transcript is passed over in silence.
  claim if succeeds and result {
    last Archive.transcript_names returned listed
      and every name in listed { update_transcript(name: name) returned _ }
  }

  others = archive.transcript_names().filter(name => name != interview).sorted()
  names = [copy interview] + others
  var is_complete = true
  for done, name in names {
    invariant if is_complete {
      every earlier in names[..done] { update_transcript(name: earlier) returned _ }
    }

    changed = update_transcript(archive, name, corrections) catch e {
      report_failure(name, message_of(() => fail e))
      is_complete = false
      continue
    }

    if name == interview {
      changes.cues = changed
    } else if not changed.is_empty() {
      changes.excerpts.push(name)
    }
  }

  is_complete
}

// Returns false if it has had to name one that it couldn't update.
fn update_exports(
  archive: Archive,
  interview: Name,
  corrections: Corrections,
  edit changes: Changes,
) -> Bool {
  // No public file is passed over in silence, and each that's left alone is listed.
  claim if succeeds and result {
    any io.list_names(folder) returned names {
      folder == archive.public_folder()
        and every name in names { is_accounted_for(name, changes.left_alone) }
    }
  }

  file_names = io.list_names(archive.public_folder())
  var is_complete = true
  for done, file_name in file_names {
    invariant if is_complete {
      every earlier in file_names[..done] { is_accounted_for(earlier, changes.left_alone) }
    }

    outcome = reissuing.reissue(archive, file_name, interview, corrections) catch e {
      report_failure("public/{file_name}", message_of(() => fail e))
      is_complete = false
      continue
    }

    match outcome {
      :unaffected => {}
      :updated => changes.files.push(file_name)
      :left_alone => changes.left_alone.push(file_name)
    }
  }

  is_complete
}

spec fn is_accounted_for(file_name: Str, left_alone: [Text]) -> Bool {
  any reissuing.reissue(_, judged, _, _) returned outcome {
    judged == file_name
      and (outcome is not :left_alone or any name in left_alone { name == file_name })
  }
}

fn report_failure(label: Str, problem: Str) {
  io.print_error("narrator: can't correct {label}: {printf.replace_control_chars(problem)}")
}

// Returns the origins of the cues that it changed.
fn update_transcript(archive: Archive, name: Name, corrections: Corrections) -> List<Passage> {
  // What's saved is the transcript that was read, with its corrections.
  claim before io.save(file, contents, durable) {
    file == archive.transcript_file(name)
      and durable
      and last Archive.transcript(_, named) returned had
      and named == name
      and last json.encode<Transcript>(saved) returned text
      and contents == text.bytes
      and saved.pieces == had.pieces
      and saved.cues == corrections.apply(had.cues)
  }

  claim if succeeds {
    last Archive.transcript(_, named) returned had
      and named == name
      and (corrections.outdated(had.cues).is_empty() or io.save returned _)
  }

  transcript = archive.transcript(name)
  changed = corrections.outdated(transcript.cues)
  if not changed.is_empty() {
    file = archive.transcript_file(name)
    stat = io.stat(file) else fail Refusal.no_transcript(name)
    first_saved = transcript.first_saved else stat.modified.moment()
    cues = corrections.apply(transcript.cues)
    io.save(file, json.encode(Transcript { pieces: transcript.pieces, cues, first_saved }))
  }

  changed
}
