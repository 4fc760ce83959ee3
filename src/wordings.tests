import ./splicing
import ./webvtt

// Each cue is written as FROM-TO WORDS, with times of one digit.
fn cues_of(cues: [Str]) -> List<Cue> {
  blocks = cues.map(cue => "0:0{cue[0..1]} --> 0:0{cue[2..3]}\n{cue[4..]}")
  webvtt.parse("cy", "WEBVTT\n\n{blocks.join("\n\n")}") catch _ { panic("a test's cue is wrong") }
}

fn words_of(cues: [Cue]) -> Text { cues.map(cue => copy cue.words).join(" ") }

// The first and third share their times, and aren't neighbors.
fn cy() -> List<Cue> { cues_of(["0-4 yes", "0-2 well", "0-4 yes", "5-9 harbor"]) }

fn Corrections.after(self, given: [Str], may_revert: Bool = false) -> Revision {
  @revise(@apply(cy()), cues_of(given), may_revert)
}

test "a cue replaces the words of the one with its times, and no others" {
  revision = Corrections().after(["5-9 harbour", "0-2 well"])
  expect words_of(revision.corrections.apply(cy())) == "yes well yes harbour"
  expect words_of(revision.changed) == "harbour" and revision.stale.is_empty()
}

test "a cue whose times differ at all has no match" {
  expect Corrections().after(["0-2 oh", each("5-8 x", "6-9 x", "4-5 x")]) fails Refusal.no_cue(_)
}

test "cues that share their times are all given, and no more" {
  expect Corrections().after(["0-4 no"]) fails Refusal.miscounted(_)
  expect Corrections().after(["0-4 a", "0-4 b", "0-4 c"]) fails Refusal.miscounted(_)
  expect Corrections().after(["5-9 a", "5-9 b"]) fails Refusal.miscounted(_)
}

test "they're told apart by their order, each time that an excerpt uses them" {
  var excerpt = List<Cue>()
  for span in ["0:00-0:04", "0:00-0:02", "0:00-0:09"] {
    splicing.append(edit excerpt, cy(), timing.parse_span(span))
  }

  corrections = Corrections().after(["0-4 yes", "0-4 no"]).corrections
  expect words_of(corrections.apply(excerpt)) == "yes well no well yes well no harbor"
}

test "any earlier wording of that very cue is stale, unless it's a revert" {
  corrections = Corrections().after(["5-9 arbor"]).corrections.after(["5-9 harbour"]).corrections
  earlier = each("harbor", "arbor")
  skipped = corrections.after(["0-2 {earlier}", "5-9 {earlier}"])
  expect words_of(skipped.corrections.apply(cy())) == "yes {earlier} yes harbour"
  expect (words_of(skipped.changed), words_of(skipped.stale)) == (earlier, "harbour")

  reverted = corrections.after(["5-9 {earlier}"], may_revert: true).corrections
  expect words_of(reverted.apply(cy())) == "yes well yes {earlier}"
  expect reverted.after(["5-9 {earlier}"])
    == Revision { corrections: reverted, changed: [], stale: [] }

  expect reverted.after(["5-9 harbour"]).stale.size == 1
}

test "a cue's first wording outlasts the list of corrections" {
  corrections = Corrections().after(["5-9 harbour"]).corrections
  revision = Corrections().revise(corrections.apply(cy()), cy(), false)
  expect revision.stale.size == 1 and revision.corrections == corrections
}
