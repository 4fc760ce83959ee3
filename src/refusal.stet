// The reasons for which a command refuses to go on, in the user's words.
import io
import ./ledger { Withdrawal }
import ./transcript { Name, Passage }

pub type Refusal =
  | no_archive
  | no_transcript(Name)
  | not_an_interview(Name)
  | name_taken(Text)
  | was_exported
  | already_added(Name)
  | words_of(Name)
  | no_words(Text)
  | no_cue(Passage)
  | miscounted(Passage)
  | too_long
  | closed(Withdrawal)
  | stopped
  | outdated(Passage)
  | declined
  | not_traced(Text)
  | untraced_files
  | contested
  | unknown_edit
  | not_pulled(Text)
  | not_stopped(Text)
  | not_in_interview(Passage)
  | not_corrected
  | damaged(file: Text, reason: Text)

pub fn Refusal.message(self) -> Text {
  match self {
    :no_archive => "that folder isn't an archive. Make one with init"
    :no_transcript(name) => "there's no transcript named {name}"
    :not_an_interview(name) => "{name} is an excerpt. Use show to see where its words were said"
    :name_taken(name) => "{name} already exists, with other contents"
    :was_exported =>
      "that file was exported from an archive, so a withdrawal couldn't follow it here"
    :already_added(name) =>
      "that interview is here already, as {name}. To change its words, use correct"
    :words_of(name) => "most of that file's cues would change to the words of {name}, so it may be that interview's. "
      + "If the fix is right, give it within the whole transcript"
    :no_words(place) => "there are no words in {place}"
    :no_cue(place) => "{place.interview} has no cue at exactly {place.span}, and times never change"
    :miscounted(place) =>
      "give as many cues at {place.span} as {place.interview} has there, in their order"
    :too_long => "that excerpt would last over two million years"
    :closed(withdrawal) => "this uses {withdrawal.passage}, which the narrator has withdrawn"
    :stopped => "a withdrawal has stopped this job"
    :outdated(place) => "{place} has been corrected since this job began, so run it again"
    :declined => "the draft wasn't approved, and is discarded"
    :not_traced(problem) => "can't tell whether a transcript has the passage: {problem}"
    :untraced_files => "a public file that can't be traced may have the passage"
    :contested => "it's been edited, and an interrupted export left two records for its name"
    :unknown_edit => "it's been edited, and left while the record of its name couldn't be read"
    :not_pulled(file_name) => "public/{file_name} or its transcript came back after the search"
    :not_stopped(problem) => "a running job couldn't be traced or stopped: {problem}"
    :not_in_interview(passage) => "{passage} wasn't found in its own interview, which may be lost"
    :not_corrected => "the correction isn't finished. Mend that, and run the same command again"
    :damaged(file, reason) => "{file} is damaged: {reason}"
  }
}

// Returns the message of a failure that has been caught. No parameter can have either of two types,
// so it's passed as `() => fail e`.
pub fn message_of(failing: fn() -> Text fails Refusal | io.Error) -> Text {
  failing() catch e {
    match e {
      Refusal(refusal) => refusal.message()
      io.Error(failure) => failure.unquoted()
    }
  }
}

// A script can tell a narrator's wish, which no retry will change, from anything else.
pub fn Refusal.exit_code(self) -> u8 {
  if self is :closed(_) | :stopped { 3 } else { 1 }
}
