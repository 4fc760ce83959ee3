// Reads and writes WebVTT. Only cues' times and words are kept. Notes, headers and cue names are
// dropped, since they may quote the narrator and have no time by which to withdraw them.
import ./timing { Span }
import ./transcript { Cue, Name, Passage }

pub table Problem   | message: Str {
  no_header         | "a WebVTT file has to begin with WEBVTT"
  no_times          | "these words have no times"
  bad_times         | "expected START --> END, with the end after the start"
  no_blank_line     | "a cue needs a blank line before it"
  unclear_note      | "a note needs an empty line before it, with no spaces"
  control_character | "there's a control character here"
}

pub data Invalid { line_number: Int, problem: Problem }

// Reads the cues of a new interview, in order of their starts.
pub fn parse(interview: Name, text: Str) -> List<Cue> {
  normalized = text.replace("\r\n", "\n").replace("\r", "\n")
  lines = normalized.lines()
  if not begins_with_word(lines.first() else "", "WEBVTT") {
    fail Invalid { line_number: 1, problem: :no_header }
  }

  var cues = List<Cue>(), line_number = 1
  for paragraph in lines.split_where(line => line.is_empty()) {
    for (start, end) in blocks_in(paragraph) {
      block = parse_block(paragraph[start..end], line_number + start)
      if block is some((at, words)) and not words.is_empty() {
        cues.push(Cue { at, origin: Passage { interview, span: at }, words })
      }
    }

    line_number += paragraph.size + 1
  }

  cues.sort_by(cue => cue.at.start)
  cues
}

// Returns the ranges of lines that are blocks. Only an empty line ends one, unless a line of spaces
// has a cue after it. Then the writer must have meant such lines to be empty.
fn blocks_in(paragraph: [Str]) -> List<(Int, Int)> {
  var runs = List<(Int, Int)>(), start = 0
  for run in paragraph.split_where(line => line.is_blank()) {
    if not run.is_empty() { runs.push((start, start + run.size)) }
    start += run.size + 1
  }

  (first_start, first_end) = runs.first() else return []
  if paragraph[first_end..].any(line => has_times(line)) { return runs }
  [(first_start, paragraph.size)]
}

// Returns a cue's times and words, or none for another kind of block.
fn parse_block(block: [Str], line_number: Int) -> (Span, Text)? {
  first = try block.first()
  is_header = line_number == 1
  times_at = block.find_where(line => has_times(line)) else {
    if is_header or begins_note(first) { return none }
    fail Invalid { line_number, problem: :no_times }
  }

  times_line = line_number + times_at
  if is_header or times_at > 1 {
    fail Invalid { line_number: times_line, problem: :no_blank_line }
  }

  at = parse_times(block[times_at])
    else fail Invalid { line_number: times_line, problem: :bad_times }
  (at, parse_words(block[times_at + 1..], times_line + 1))
}

fn has_times(line: Str) -> Bool { line.contains("-->") }

fn begins_note(line: Str) -> Bool {
  ["NOTE", "STYLE", "REGION"].any(word => begins_with_word(line, word))
}

fn begins_with_word(line: Str, word: Str) -> Bool { line.words().first() == word }

// Any settings after the end, such as align:start, are dropped.
fn parse_times(line: Str) -> Span? {
  (start, rest) = line.cut_text("-->")
  end = try (try rest).words().first()
  timing.span_between(try timing.parse_time(start.trim()), try timing.parse_time(end))
}

fn parse_words(lines: [Str], first_line_number: Int) -> Text {
  var kept = List<Text>()
  for offset, line in lines {
    line_number = first_line_number + offset

    // To guess would either lose the narrator's words or publish a private note.
    if offset > 0 and lines[offset - 1].is_blank() and begins_note(line) {
      fail Invalid { line_number, problem: :unclear_note }
    }

    words = without_timestamps(line)
    if has_times(words) { fail Invalid { line_number, problem: :no_blank_line } }
    if words.bytes.any(byte => (byte < ' ' and byte != '\t') or byte == 0x7f) {
      fail Invalid { line_number, problem: :control_character }
    }

    if not words.is_blank() { kept.push(words) }
  }

  kept.join("\n")
}

// Drops tags such as <00:01:02.000>, which would be wrong once their cue has moved.
fn without_timestamps(line: Str) -> Text {
  var kept = ""
  for position, part in line.split('<').list() {
    if position == 0 {
      kept.add(part)
    } else if part.cut('>') is (tag, some(rest)) and timing.parse_time(tag) is not none {
      kept.add(rest)
    } else {
      kept.add("<{part}")
    }
  }

  kept
}

// Marks a file as one of ours, so that it isn't taken for a new interview.
pub const export_note = "NOTE Exported by narrator"

pub const export_header = "WEBVTT\n\n{export_note}\n"

pub fn write(cues: [Cue]) -> Text {
  var text = copy export_header
  for cue in cues {
    times = "{timing.format_time(cue.at.start)} --> {timing.format_time(cue.at.end)}"
    text.add("\n{times}\n{cue.words}\n")
  }

  text
}
