// The owner's own examples of corrections, most of which start from the same first one.
import server/scenarios { CommandResult, write_file }
import ./helpers {
  answer, brother, contents_of, dawn, delete, entries, everything, harbor, listed, names_in, put,
  run, start_review, succeed, with_readme_archive,
}

const dusk = "\n00:00.000 --> 00:10.000\n<v Ann>We sailed at dusk.\n"
const mother = "\n00:10.000 --> 00:20.000\n<v Ann>My mother hid the money.\n"
const harbour = "\n00:20.000 --> 00:30.000\n<v Ann>The harbour froze that year.\n"

const corrected_reel = "Ann: The harbour froze that year.\n\nAnn: We sailed at dawn.\n"

// Runs a command whose last operand is a file of these cues.
fn run_with(command: Str, cues: [Str]) -> CommandResult {
  write_file("given.vtt", "WEBVTT\n{cues.join("")}")
  run("{command} given.vtt")
}

fn reel_updated(times: Str) -> Text {
  "Cues corrected:\n  ann@{times}\n\nExcerpts updated:\n  reel\n\n"
    + "Public files updated:\n  reel.txt\n\nPublic files left alone: none\n"
}

fn after_first_correction(scene: fn()) {
  with_readme_archive(() => {
    _ = succeed("combine reel ann@0:20-0:30 ann@0:00-0:10")
    _ = succeed("export reel --format txt")
    expect run_with("correct ann", [harbour])
      == CommandResult { stdout: reel_updated("00:00:20.000-00:00:30.000") }
    expect contents_of("public/reel.txt") == corrected_reel
    scene()
  })
}

test "a stale copy's new words are taken, and a mixed one can't be added" with scenarios {
  after_first_correction(() => {
    stale = run_with("correct ann", [dusk, brother, harbor])
    expect (stale.exit_code, stale.stdout) == (0, reel_updated("00:00:00.000-00:00:10.000"))
    expect stale.stderr.contains("00:00:20.000-00:00:30.000")
    expect succeed("show reel") == """
      00:00:00.000-00:00:10.000 from ann@00:00:20.000-00:00:30.000
        <v Ann>The harbour froze that year.
      00:00:10.000-00:00:20.000 from ann@00:00:00.000-00:00:10.000
        <v Ann>We sailed at dusk.

      """

    added = run_with("add ann-fixed", [dawn, mother, harbour])
    expect (added.exit_code, added.stdout) == (1, "") and added.stderr.contains("correct")
  })
}

test "a revert takes the first wording back to the public file" with scenarios {
  after_first_correction(() => {
    expect run_with("correct --revert ann", [dawn, brother, harbor])
      == CommandResult { stdout: reel_updated("00:00:20.000-00:00:30.000") }
    expect contents_of("public/reel.txt") == corrected_reel.replace("harbour", "harbor")
  })
}

test "a withdrawn cue can't be changed, and the rest of its interview can" with scenarios {
  after_first_correction(() => {
    _ = succeed("export ann")
    _ = succeed("withdraw ann@0:12-0:15")
    before = everything()
    expect run_with("correct ann", [dusk, mother]).exit_code == 3 and everything() == before
    expect run_with("correct ann", [dusk, brother, harbour])
      == CommandResult { stdout: reel_updated("00:00:00.000-00:00:10.000") }
    expect names_in("public") == ["reel.txt"]
  })
}

test "a hand edit is left alone, and a withdrawal still finds it" with scenarios {
  after_first_correction(() => {
    put("public/reel.txt", corrected_reel + "Recorded in 1974.\n")
    outcome = run_with("correct ann", [dusk])
    expect outcome.exit_code == 0 and entries(outcome.stdout, "Excerpts updated") == ["reel"]
    expect outcome.stdout.ends_with("updated: none\n\nPublic files left alone:\n  reel.txt\n")
    expect contents_of("public/reel.txt") == corrected_reel + "Recorded in 1974.\n"
    expect listed(succeed("withdraw ann@0:12-0:15"), "In the public folder") == ["reel.txt"]
    expect listed(succeed("withdraw ann@0:02-0:03"), "Pulled") == ["reel.txt"]
  })
}

test "of two exports under review, only the one with the corrected cue fails" with scenarios {
  after_first_correction(() => {
    _ = succeed("cut middle ann@0:10-0:30")
    (middle, reel) = (start_review("export middle"), start_review("export reel"))
    began = Clock.monotonic()
    expect run_with("correct ann", [mother]).exit_code == 0 and Clock.monotonic() - began < 1s
    expect answer(middle, "y") == 1 and answer(reel, "y") == 0
    expect names_in("public") == ["reel.txt", "reel.vtt"]
  })
}

test "one cue too many changes nothing, and nor does a correction of an excerpt" with scenarios {
  after_first_correction(() => {
    before = everything()
    extra = "\n00:30.000 --> 00:40.000\n<v Ann>We came home.\n"
    expect run_with("correct ann", [dusk, brother, harbor, extra]).exit_code == 1
    expect run_with("correct reel", [dusk]).exit_code == 1 and everything() == before
  })
}

test "the same words from another place aren't a correction" with scenarios {
  after_first_correction(() => {
    yes = ["\n00:00.000 --> 00:10.000\nYes.\n", "\n00:10.000 --> 00:20.000\nYes.\n"]
    expect run_with("add bob", yes) == CommandResult {}
    _ = succeed("cut yes bob@0:00-0:10")
    _ = succeed("export yes")
    delete("private/transcripts/yes.json")
    _ = succeed("cut yes bob@0:10-0:20")
    outcome = run("withdraw bob@0:02-0:03")
    expect outcome.exit_code == 1 and outcome.stderr.contains("can't trace public/yes.vtt")
  })
}

const bees = "\n00:00.000 --> 00:10.000\n<v Bob>I kept bees.\n"
const honey = "\n00:10.000 --> 00:20.000\n<v Bob>We sold the honey.\n"
const hives = "\n00:20.000 --> 00:30.000\n<v Bob>The hives froze.\n"

test "another interview's file is refused, withdrawal or not, and half of it isn't" with scenarios {
  with_readme_archive(() => {
    expect run_with("add bob", [bees, honey, hives]) == CommandResult {}
    _ = succeed("export bob")
    if each(false, true) { _ = succeed("withdraw {each("ann", "bob")}@0:12-0:15") }
    before = everything()
    outcome = run("correct bob ann.vtt{each("", " --revert")}")
    expect (outcome.exit_code, outcome.stdout) == (1, "") and outcome.stderr.contains(" ann")
    expect everything() == before

    half = run_with("correct bob", [dawn, hives.replace("froze", "froze that year")])
    expect half.exit_code == 0
      and entries(half.stdout, "Cues corrected")
        == ["bob@00:00:00.000-00:00:10.000", "bob@00:00:20.000-00:00:30.000"]
  })
}
