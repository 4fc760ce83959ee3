const busy_file = """
  WEBVTT - Ann, on the harbor
  Kind: captions

  NOTE She asked us not to
  mention her brother.

  STYLE
  ::cue \{ color: white }


  the-second
  00:05.000 --> 00:09.500 align:start
  <v Ann>We <00:06.000>sailed
  <00:07.000>
  at <i>dawn</i>.

  00:01.000-->00:04.000
  Where did you go?

  00:10.000 --> 00:11.000
  """

test "only times and words are kept, in order" {
  ending = each("\n", "\r\n", "\r")
  mark = each("", "\u{feff}")
  expect write(parse("ann", mark + busy_file.replace("\n", ending))) == """
    WEBVTT

    NOTE Exported by narrator

    00:00:01.000 --> 00:00:04.000
    Where did you go?

    00:00:05.000 --> 00:00:09.500
    <v Ann>We sailed
    at <i>dawn</i>.

    """
}

test "an interview's cues are their own origins" {
  expect parse("ann", busy_file).map(cue => "{cue.origin}")
    == ["ann@00:00:01.000-00:00:04.000", "ann@00:00:05.000-00:00:09.500"]
}

expect parse("a", "") fails Invalid { line_number: 1, problem: :no_header }
expect parse("a", "WEBVTTX\n") fails Invalid { line_number: 1, problem: :no_header }
expect parse("a", "WEBVTT\n\n\nstray words") fails Invalid { line_number: 4, problem: :no_times }

expect parse("a", "WEBVTT\n\n0:02 --> 0:02\nx") fails Invalid {
  line_number: 3,
  problem: :bad_times,
}

expect parse("a", "WEBVTT\n0:01 --> 0:02\nx") fails Invalid {
  line_number: 2,
  problem: :no_blank_line,
}

expect parse("a", "WEBVTT\n\n0:01 --> 0:02\n\u{1b}[2J") fails Invalid {
  line_number: 4,
  problem: :control_character,
}

// Otherwise the second cue's words would be filed under the first one's times.
expect parse("a", "WEBVTT\n\n0:01 --> 0:02\nx\n0:03 --> 0:04\ny") fails Invalid {
  line_number: 5,
  problem: :no_blank_line,
}

test "a damaged file is refused, or its cues can be written and read back" (
  position: u16,
  new_byte: u8?,
) {
  var damaged = copy busy_file.bytes
  index = Int(position) % damaged.size
  if new_byte is some(byte) { damaged[index] = byte } else { damaged.truncate(index) }
  cues = parse("ann", damaged.utf8_lossy()) catch _ { return }
  expect parse("ann", write(cues)) == cues
}

// YouTube's captions are like this.
test "a line of spaces doesn't end a cue" {
  text =
    "WEBVTT\nKind: captions\n\n00:00.160 --> 00:02.869 align:start\n \nwe<00:00.400> sailed\n\n"
  expect parse("ann", text).map(cue => copy cue.words) == ["we sailed"]
}

// By the standard these are words, but they may be a private note after a stray space.
test "what could be either words or a note is refused" {
  text = "WEBVTT\n\n0:01 --> 0:02\nThe paper said:\n \nNOTE TO SELF, buy rope\n"
  expect parse("ann", text) fails Invalid { line_number: 6, .. }
}

table Spacing | text: Str {
  nothing     | ""
  space       | " \n"
  several     | "\t\n\u{a0}\n"
}

// Each of `lines` is a line of words, with this spacing before it. A note comes before the cue.
data Written { note: List<Spacing>, has_name: Bool, lines: List<Spacing>, gap: Spacing }

test "each cue keeps all its words and no others, however it's spaced" (cues: List<Written>) {
  var text = "WEBVTT\n\n", expected = List<Text>()
  for number, cue in cues {
    if not cue.note.is_empty() {
      text.add("\nNOTE\n" + cue.note.map(spacing => "{spacing.text}private\n").join("") + "\n")
    }

    if cue.has_name { text.add("cue {number}\n") }
    text.add("{number}:00 --> {number}:30\n")
    words = List.filled_by(cue.lines.size, line => "words {number}.{line}")
    for line, spacing in cue.lines { text.add("{spacing.text}{words[line]}\n") }
    if not words.is_empty() { expected.push(words.join("\n")) }

    text.add(if cue.gap is :nothing { "\n" } else { cue.gap.text })
  }

  // Spaces between cues aren't WebVTT. They're forgiven, unless there are some inside cues too.
  parsed = parse("ann", text) catch _ {
    expect cues.any(cue => cue.gap is not :nothing)
    expect cues.any(cue => cue.lines.any(spacing => spacing is not :nothing))
    return
  }

  expect parsed.map(cue => copy cue.words) == expected
}

// Otherwise the second cue's words would be filed under the first one's times.
test "where spaces part the cues, words with bad times don't join the cue before" {
  text = "WEBVTT\n\n0:01 --> 0:02\nx\n \n0:03 -> 0:04\ny\n \n0:05 --> 0:06\nz"
  expect parse("ann", text) fails Invalid { line_number: 6, problem: :no_times }
}
