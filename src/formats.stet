// The forms in which a transcript is published.
import html
import ./transcript { Cue, Name }
import ./webvtt

// Each case's name is its files' extension.
pub type Format = vtt | txt

// A public file is managed if it has this name for some transcript and format.
pub fn Format.file_name(self, name: Name) -> Text { "{name}.{@name}" }

pub fn Format.write(self, cues: [Cue]) -> Text {
  match self {
    :vtt => webvtt.write(cues)
    :txt => cues.map(cue => "{plain_words(cue.words)}\n").join("\n")
  }
}

// Turns <v Ann> into "Ann: ", and drops WebVTT's other tags.
fn plain_words(words: Str) -> Text {
  var plain = ""
  for position, part in words.split('<').list() {
    if position == 0 {
      plain.add(part)
    } else if part.cut('>') is (tag, some(rest)) {
      if speaker_in(tag) is some(speaker) { plain.add("{speaker}: ") }
      plain.add(rest)
    } else {
      plain.add("<{part}")
    }
  }

  html.unescape(plain)
}

fn speaker_in(tag: Str) -> Str? {
  (name_and_classes, speaker) = tag.cut(' ')
  if name_and_classes.cut('.').0 == "v" { speaker } else { none }
}

expect plain_words("<v.loud Ann Lee>Salt &amp; <i>rope</i></v>") == "Ann Lee: Salt & rope"
expect plain_words("3 < 4, &lt;b&gt;") == "3 < 4, <b>"
