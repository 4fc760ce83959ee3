// Judges whether a passage is a likely mistake, and changes nothing. A mistyped passage would get a
// receipt that says all is well, while the real one stayed public.
//
// A passage is suspect if its own interview objects to it, and no other transcript has it either.
// `trace` refuses every such passage. `withdraw` gives some the benefit of the doubt, since to
// close a mistake does no harm: no cue has it.
import io
import printf
import ./archive { Archive }
import ./holds
import ./inspection { Untraced, inspect }
import ./ledger { Withdrawal }
import ./progress { Grounds }
import ./refusal { Refusal }
import ./survey { Survey, Unreadable }
import ./tracing
import ./transcript { Passage, Transcript }

// `interview` is the transcript that has the interview's name, or none if that's lost.
data Objection { reason: Refusal, interview: Transcript? }

// Returns none if the passage is in its own interview. It fails if that can't be read.
fn objection_to(archive: Archive, passage: Passage) -> Objection? {
  name = passage.interview
  interview = archive.transcript(name) catch Refusal.no_transcript(_) {
    return Objection { reason: :no_transcript(name), interview: none }
  }

  if not interview.pieces.is_empty() {
    return Objection { reason: :not_an_interview(name), interview }
  }

  if not tracing.positions(interview.cues, passage).is_empty() { return none }
  Objection { reason: :no_words("{passage}"), interview }
}

pub type Verdict = accepted(Grounds) | refused(Mistake)

pub data Mistake {
  reason: Refusal,
  unreadable: List<Unreadable> = [],  // the transcripts to warn of, since they may have it
  to_set_aside: Withdrawal? = none,   // an earlier withdrawal of it, which can never be finished
}

// For `withdraw`. A passage gets the benefit of the doubt if its interview can't be read, if it may
// be in an untraced export, or if its withdrawal is already owed.
pub fn judge(archive: Archive, passage: Passage) -> Verdict {
  name = passage.interview
  answer = objection_to(archive, passage) catch _ { return :accepted(:presumed) }
  objection = answer else return :accepted(:seen)

  // The interview may be lost, or added again without the passage, while its excerpts have it.
  found = survey.search(archive, passage)
  if not found.appearances.is_empty() { return :accepted(:seen) }

  interview = objection.interview else {
    is_quoted = ever_untraced(archive, passage).any(file => file.quotes(name))
    if is_quoted { return :accepted(:presumed) }
    return :refused(Mistake { reason: objection.reason })
  }

  earlier = withdrawal_of(archive, passage)
  has_benefit = (earlier is some(withdrawal) and progress.is_owed(archive, withdrawal))
    or ever_untraced(archive, passage).any(file => file.is_from_replaced(name, interview.cues))
  if has_benefit { return :accepted(:presumed) }
  to_set_aside = if found.unreadable.is_empty() { earlier } else { none }
  :refused(Mistake { reason: objection.reason, unreadable: found.unreadable, to_set_aside })
}

// For `trace`, which has searched already.
pub fn require_plausible(archive: Archive, passage: Passage, found: Survey) {
  if not found.appearances.is_empty() { return }

  {
    if objection_to(archive, passage) is some(objection) { fail objection.reason }
  } catch e {
    name_unreadable(found.unreadable)
    fail e
  }
}

// Whether a receipt would rest on nothing but the benefit of the doubt, or lack its interview.
pub fn is_unconfirmed(archive: Archive, withdrawal: Withdrawal, found: Survey) -> Bool {
  is_interview_lost(archive, withdrawal.passage)
    or (found.appearances.is_empty() and not progress.is_owed(archive, withdrawal))
}

pub fn is_interview_lost(archive: Archive, passage: Passage) -> Bool {
  not io.exists(archive.transcript_file(passage.interview))
}

// For a passage that looks like a mistake, though one of these may have it.
pub fn name_unreadable(unreadable: [Unreadable]) {
  for skipped in unreadable {
    message = Refusal.not_traced(skipped.problem).message()
    io.print_error("narrator: {printf.replace_control_chars(message)}")
  }
}

// Returns the public files that can't be traced, and those that held up this passage before.
fn ever_untraced(archive: Archive, passage: Passage) -> List<Untraced> {
  untraced = inspect(archive, passage).untraced
  withdrawal = withdrawal_of(archive, passage) else return untraced
  untraced + holds.all(archive, withdrawal)
}

fn withdrawal_of(archive: Archive, passage: Passage) -> Withdrawal? {
  ledger.withdrawals(archive).first_where(known => known.passage == passage)
}
