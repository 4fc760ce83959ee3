// The reasons for which a command refuses to go on, in the user's words.
import ./transcript { Name }

pub type Refusal =
  | no_archive
  | no_transcript(Name)
  | name_taken(Text)
  | no_words(Text)
  | too_long
  | damaged(file: Text, reason: Text)

pub fn Refusal.message(self) -> Text {
  match self {
    :no_archive => "that folder isn't an archive. Make one with init"
    :no_transcript(name) => "there's no transcript named {name}"
    :name_taken(name) => "{name} already exists, with other contents"
    :no_words(place) => "there are no words in {place}"
    :too_long => "that excerpt would last over two million years"
    :damaged(file, reason) => "{file} is damaged: {reason}"
  }
}
