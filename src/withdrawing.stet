// Carries out a withdrawal.
import ./archive { Archive }
import ./ledger
import ./refusal { Refusal }
import ./tracing
import ./transcript { Passage }

pub fn withdraw(archive: Archive, passage: Passage) {
  check_passage(archive, passage)
  _ = ledger.close(archive, passage)
}

// A mistyped passage would get a receipt that says all is well, while the real one stayed public.
fn check_passage(archive: Archive, passage: Passage) {
  interview = archive.transcript(passage.interview)
  if not interview.pieces.is_empty() { fail Refusal.not_an_interview(passage.interview) }
  if tracing.positions(interview.cues, passage).is_empty() { fail Refusal.no_words("{passage}") }
}
