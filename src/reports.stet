// The wording of what the commands print.
import ./ledger { Withdrawal }
import ./transcript { Cue }

// Each cue's place and origin, and then its words, unless they've been withdrawn.
pub fn listing(cues: [Cue], withdrawals: [Withdrawal]) -> Text {
  var text = ""
  for cue in cues {
    text.add("{cue.at} from {cue.origin}\n")
    if ledger.forbidding([cue], withdrawals) is some(withdrawal) {
      text.add("  [closed by withdrawal {withdrawal.number}]\n")
    } else {
      for line in cue.words.lines() { text.add("  {line}\n") }
    }
  }

  text
}
