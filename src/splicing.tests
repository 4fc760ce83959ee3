import ./helpers { interview }
import ./timing { parse_span }
import ./webvtt

fn ann() -> List<Cue> { webvtt.parse("ann", interview("ann")) }

fn outline(cues: [Cue]) -> List<Text> { cues.map(cue => "{cue.at.start / 1000} {cue.words}") }

test "a piece keeps its pauses, and starts where the one before it ends" {
  var cues = List<Cue>()
  append(edit cues, ann(), parse_span("0:38-0:55"))
  append(edit cues, ann(), parse_span("0:00-0:20"))
  expect outline(cues) == ["2 ann says 4", "12 ann says 0", "22 ann says 1"]
  expect cues.map(cue => cue.origin.span.start) == [40_000, 0, 10_000]
}

test "a piece with no span is its whole source" {
  var cues = List<Cue>()
  append(edit cues, ann(), none)
  expect cues == ann()
}

test "a piece starts after a long cue, even if that isn't the last" {
  var cues = webvtt.parse("cy", "WEBVTT\n\n0:00 --> 0:30\nlong\n\n0:05 --> 0:06\nshort")
  append(edit cues, ann(), parse_span("0:10-0:20"))
  expect outline(cues) == ["0 long", "5 short", "30 ann says 1"]
}

test "the cues across a piece's edges are named" {
  span = Span { start: 15_000, end: 40_000 }
  expect outline(cues_across_edges(ann(), span)) == ["10 ann says 1"]
  expect outline(cues_across_edges(ann(), Span { start: 10_000, end: 45_000 })) == ["40 ann says 4"]
  expect outline(cues_across_edges(ann(), Span { start: 12_000, end: 13_000 })) == ["10 ann says 1"]
}

test "an excerpt whose times don't fit is refused" {
  endless = webvtt.parse("cy", "WEBVTT\n\n0:00 --> 20000000000:00:00\nhello")
  var cues = copy endless
  expect append(edit cues, endless, none) fails Refusal.too_long
}
