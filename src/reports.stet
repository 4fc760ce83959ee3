// The wording of what the commands print.
import ./transcript { Cue }

// Each cue's place and origin, and then its words.
pub fn listing(cues: [Cue]) -> Text {
  var text = ""
  for cue in cues {
    text.add("{cue.at} from {cue.origin}\n")
    for line in cue.words.lines() { text.add("  {line}\n") }
  }

  text
}
