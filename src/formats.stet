// The forms in which a transcript is published.
import html
import ./transcript { Cue, Name }
import ./webvtt

// Each case's name is its files' extension.
pub type Format = vtt | txt

pub fn Format.file_name(self, name: Name) -> Text { "{name}.{@name}" }

// Returns the public name and the format of an export that would have this file name.
pub fn parse_file_name(file_name: Str) -> (Name, Format)? {
  (name, extension) = file_name.cut('.')
  (try Name.of(name), try Format.from_name(try extension))
}

pub fn Format.write(self, cues: [Cue]) -> Text {
  match self {
    :vtt => webvtt.write(cues)
    :txt => cues.map(cue => "{plain_words(cue.words)}\n").join("\n")
  }
}

// Returns a cue's words as they're written in this format.
pub fn Format.words(self, words: Str) -> Text {
  if self is :txt { plain_words(words) } else { words }
}

// Turns <v Ann> into "Ann: ", and drops WebVTT's other tags.
fn plain_words(words: Str) -> Text {
  var plain = ""
  for position, part in words.split('<').list() {
    if position == 0 {
      plain.add(part)
    } else if part.cut('>') is (tag, some(rest)) and is_tag(tag) {
      if speaker_in(tag) is some(speaker) { plain.add("{speaker}: ") }
      plain.add(rest)
    } else {
      plain.add("<{part}")
    }
  }

  html.unescape(plain)
}

// People forget to escape a < of their own, and the words after it mustn't be lost.
fn is_tag(text: Str) -> Bool {
  text.get(0) is some(first) and (first.is_letter() or first == '/')
}

fn speaker_in(tag: Str) -> Str? {
  name_and_classes = try tag.words().first()
  speaker = tag.trim_prefix(name_and_classes).trim()
  if name_and_classes.cut('.').0 == "v" and not speaker.is_empty() { speaker } else { none }
}

expect plain_words("<v.loud Ann Lee>Salt &amp; <i>rope</i></v>") == "Ann Lee: Salt & rope"
expect plain_words("3 < 4, &lt;b&gt;") == "3 < 4, <b>"
expect plain_words("<5 of us, and >9 of them") == "<5 of us, and >9 of them"
expect plain_words("<v\tAnn>Salt</v> <v.loud \t Bob Lee >Rope") == "Ann: Salt Bob Lee: Rope"
