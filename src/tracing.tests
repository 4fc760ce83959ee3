import ./helpers { interview }
import ./splicing
import ./timing { parse_span }
import ./webvtt

fn said_by(narrator: Text) -> List<Cue> { webvtt.parse(narrator, interview(narrator)) }

// Returns the passage's positions, as seconds.
fn seconds(cues: [Cue], span: Str) -> List<(Int, Int)> {
  passage = Passage { interview: "ann", span: parse_span(span) else panic("a bad span") }
  positions(cues, passage).map(at => (at.start / 1000, at.end / 1000))
}

test "a passage takes in every cue that it touches, and not their neighbors" {
  expect seconds(said_by("ann"), "0:20-0:30") == [(20, 30)]
  expect seconds(said_by("ann"), "0:19.999-0:30.001") == [(10, 40)]
  expect seconds(said_by("ann"), "0:24-0:25") == [(20, 30)]
  expect seconds(said_by("ann"), "1:00-9:00").is_empty()
}

test "the same minutes of another interview are no part of it" {
  expect seconds(said_by("bob"), "0:20-0:30").is_empty()
}

test "a passage is followed through excerpts of excerpts, each time that it's used" {
  var first = List<Cue>(), second = List<Cue>()
  splicing.append(edit first, said_by("bob"), parse_span("0:00-0:10"))
  splicing.append(edit first, said_by("ann"), parse_span("0:30-1:00"))
  splicing.append(edit second, first, parse_span("0:20-0:40"))
  splicing.append(edit second, first, none)

  expect seconds(first, "0:40-0:50") == [(20, 30)]
  expect seconds(second, "0:40-0:50") == [(0, 10), (40, 50)]
}
