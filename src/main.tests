// These tests run the real main on a simulated machine.
import file_details
import io
import server/scenarios {
  CommandResult, check_all_or_nothing, check_concurrent, read_file, write_file,
}
import ./helpers {
  answer, delete, fix, interview, names_in, put, refused, run, start_review, succeed, with_archive,
  words_in, write_fix,
}

test "only init works outside an archive" with scenarios {
  scenarios.run(main, autostart: false, () => {
    expect run("show ann") == refused("that folder isn't an archive. Make one with init")
    expect run("").exit_code == 2
  })
}

test "an interview is kept, even through a second init" with scenarios {
  with_archive(() => {
    _ = succeed("init")
    expect succeed("show ann")
      .starts_with("00:00:00.000-00:00:10.000 from ann@00:00:00.000-00:00:10.000\n  ann says 0\n")
  })
}

// Runs init where there's already a private folder with this mode, and returns its mode afterward.
fn private_mode_after_init(mode: Int) -> Int? {
  host = scenarios.main_host()
  host.run_function(() => {
    io.make_folders("a/private")
    file_details.chmod("a/private", mode)
  })

  _ = succeed("init")
  host.run_function(() => file_details.metadata("a/private", follow: true)?.mode)
}

test "init closes a private folder that was there before" with scenarios {
  scenarios.run(main, autostart: false, () => { expect private_mode_after_init(0o755) == 0o750 })
}

test "whatever its mode, init leaves others no way into it, and changes no other right"
    with scenarios {
  scenarios.run(main, autostart: false, () => {
    kept = each(0o700, 0o750, 0o2770)
    expect private_mode_after_init(kept + each(0..8)) == kept
  })
}

test "add may be repeated, but replaces nothing" with scenarios {
  with_archive(() => {
    _ = succeed("add ann ann.vtt")
    write_file("cy.vtt", interview("cy"))
    expect run("add ann cy.vtt") == refused("ann already exists, with other contents")
    _ = succeed("add cy cy.vtt")
  })
}

test "bad names and bad files are refused" with scenarios {
  with_archive(() => {
    write_file("empty.vtt", "WEBVTT\n")
    write_file("untimed.vtt", "WEBVTT\n\nhello\n")
    write_file("a/private/transcripts/bob.json", "\{")
    expect run("add ../cy ann.vtt").exit_code == 2
    expect run("add cy empty.vtt") == refused("there are no words in that file")
    expect run("add cy untimed.vtt") == refused("line 3: these words have no times")
    expect run("add cy cy.vtt") == refused("cy.vtt: no such file or folder")
    expect run("show cy") == refused("there's no transcript named cy")
    expect run("show bob").stderr.contains("bob.json is damaged")
  })
}

test "whatever fails, an interview is added whole or not at all" with scenarios {
  with_archive(() => {
    write_file("cy.vtt", interview("cy"))
    check_all_or_nothing("a add cy cy.vtt", reads: ["a show cy"])
  })
}

test "of two interviews that are added under one name, only one gets it" with scenarios {
  with_archive(() => {
    for narrator in ["cy", "di"] { write_file("{narrator}.vtt", interview(narrator)) }
    check_concurrent("a add new cy.vtt", "a add new di.vtt", reads: ["a show new"])
  })
}

test "an excerpt of excerpts knows where each cue was said" with scenarios {
  with_archive(() => {
    _ = succeed("cut harbor ann@0:20-0:50")
    _ = succeed("combine voices bob@0:00-0:10 harbor")
    _ = succeed("cut short voices@0:20-0:30")
    expect succeed("show short")
      == "00:00:00.000-00:00:10.000 from ann@00:00:30.000-00:00:40.000\n  ann says 3\n"
    expect names_in("private/jobs").is_empty()
  })
}

test "a cut says which cues it left out at its edges" with scenarios {
  with_archive(() => {
    expect run("cut harbor ann@0:15-0:30") == CommandResult {
      stderr: "narrator: ann@00:00:15.000-00:00:30.000 leaves out the cue at "
        + "00:00:10.000-00:00:20.000, which crosses its edge\n",
    }

    expect not succeed("show harbor").contains("ann says 1")
  })
}

test "a job may be repeated, but replaces nothing and makes nothing empty" with scenarios {
  with_archive(() => {
    _ = succeed("cut harbor ann@0:20-0:50")
    _ = succeed("cut harbor ann@0:20-0:50")
    expect run("cut harbor bob@0:20-0:50") == refused("harbor already exists, with other contents")
    expect run("combine x ann bob@2:00-3:00")
      == refused("there are no words in bob@00:02:00.000-00:03:00.000")
    expect run("combine x ann cy") == refused("there's no transcript named cy")
    expect run(each("cut x ann", "cut x ann@0:20", "combine x")).exit_code == 2
    expect names_in("private/jobs").is_empty()
  })
}

test "whatever fails, an excerpt is made whole or not at all" with scenarios {
  with_archive(() => {
    check_all_or_nothing("a cut harbor ann@0:20-0:50", reads: ["a show harbor"])
  })
}

test "editors who work at once never overwrite each other" with scenarios {
  with_archive(() => {
    other = each("a cut x bob@0:00-0:10", "a cut y bob@0:00-0:10", "a combine y x bob")
    check_concurrent("a cut x ann@0:00-0:10", other, reads: ["a show x", "a show y"])
  })
}

test "an export is the only way into the public folder" with scenarios {
  with_archive(() => {
    _ = succeed("combine voices ann@0:20-0:30 bob@0:00-0:10")
    expect names_in("public").is_empty()

    _ = succeed("export voices")
    _ = succeed("export voices --format txt")
    expect names_in("public") == ["voices.txt", "voices.vtt"]
    expect read_file("a/public/voices.txt") == "ann says 2\n\nbob says 0\n"
    expect (read_file("a/public/voices.vtt") else "").ends_with(
      "\n00:00:10.000 --> 00:00:20.000\nbob says 0\n"
    )
  })
}

test "an export may be repeated, but doesn't replace someone else's file" with scenarios {
  with_archive(() => {
    _ = succeed("export ann")
    _ = succeed("export ann")
    write_file("a/public/bob.vtt", "mine")
    expect run("export bob") == refused("public/bob.vtt already exists, with other contents")
    expect read_file("a/public/bob.vtt") == "mine"
  })
}

test "whatever fails, an export leaves no part of a file in public" with scenarios {
  with_archive(() => {
    whole = webvtt.write(webvtt.parse("ann", interview("ann")))
    outcome = simulate(() => run("export ann"))
    if outcome.exit_code == 0 or not names_in("public").is_empty() {
      expect names_in("public") == ["ann.vtt"]
      expect read_file("a/public/ann.vtt") == whole
    }
  })
}

test "a job whose draft can't be saved leaves nothing behind" with scenarios {
  with_archive(() => {
    // A job's record fits in this, and its draft doesn't.
    scenarios.main_host().edit_disk(disk => { disk.max_file_size = 200 })
    outcome = run(each("export ann", "combine reel ann bob"))
    expect outcome.exit_code == 1 and outcome.stderr.contains("/draft")
    expect names_in("private/jobs").is_empty() and names_in("public").is_empty()
  })
}

test "a review holds up nobody else, and only a yes lets it go ahead" with scenarios {
  with_archive(() => {
    approved = start_review("export ann")
    declined = start_review("export bob")
    unanswered = start_review("export bob --format txt")
    expect approved.stdout() == succeed("show ann")
    _ = succeed("cut harbor ann@0:20-0:50")
    expect names_in("public").is_empty()

    unanswered.close_input()
    expect unanswered.wait_for_exit(1m) == 1
    expect answer(declined, each("n", "", "yesterday")) == 1
    expect answer(approved, "Y") == 0
    expect names_in("public") == ["ann.vtt"]
    expect names_in("private/jobs").is_empty()
  })
}

const here_as_ann = "that interview is here already, as ann. To change its words, use correct"

test "the same words can't come in again under another name" with scenarios {
  with_archive(() => {
    write_file("again.vtt", interview("ann").replace("\n", "\r\n") + "\r\nNOTE a second copy")
    expect run("add again again.vtt") == refused(here_as_ann)

    _ = succeed("cut harbor ann@0:20-0:50")
    _ = succeed("export harbor")
    expect run("add again a/public/harbor.vtt")
      == refused("that file was exported from an archive, so a withdrawal couldn't follow it here")

    write_file("cy.vtt", interview("cy"))
    check_concurrent("a add one cy.vtt", "a add two cy.vtt", reads: ["a show one", "a show two"])
  })
}

test "nor can a file in which over half the cues are one interview's, in any wording"
    with scenarios {
  with_archive(() => {
    for words in ["won", "one"] { _ = fix(1, words) }
    write_fix([(0, "ann says 0"), (1, each("ann says 1", "won", "one")), (2, "new")])
    expect run("add again fix.vtt") == refused(here_as_ann)
    expect run("add bob fix.vtt") == refused(here_as_ann)
  })
}

test "half isn't enough, and nor are two interviews together, other times or an excerpt"
    with scenarios {
  with_archive(() => {
    _ = succeed("cut late ann@0:10-0:40")
    cues: List<(Int, Str)> = each(
      [(0, "ann says 0"), (1, "ann says 1"), (2, "new"), (3, "newer")],
      [(0, "ann says 0"), (1, "bob says 1"), (2, "new")],
      [(0, "ann says 1"), (1, "ann says 2"), (2, "ann says 3")],
    )

    write_fix(cues)
    _ = succeed("add another fix.vtt")
  })
}

test "a transcript that can't be compared is named, and holds up no add" with scenarios {
  with_archive(() => {
    put("private/transcripts/bob.json", "")
    write_file("cy.vtt", interview("cy"))
    outcome = run("add cy cy.vtt")
    expect outcome.exit_code == 0 and outcome.stderr.contains("can't compare that file with bob")
  })
}

test "an add may be repeated after another interview has come to resemble it" with scenarios {
  with_archive(() => {
    for cue in 0..5 {
      write_fix([(cue, "ann says {cue}"), (5, "ann says five")])
      _ = succeed("correct bob fix.vtt")
    }

    _ = succeed("add ann ann.vtt")
  })
}

test "an interview that takes a lost one's name doesn't get its corrections" with scenarios {
  with_archive(() => {
    _ = fix(0, "zero")
    delete("private/transcripts/ann.json")
    write_file("cy.vtt", interview("cy"))
    _ = succeed("add ann cy.vtt")
    _ = succeed("cut opening ann@0:00-0:10")
    expect words_in("opening") == ["cy says 0"]
  })
}

test "an untidy file is cut, reviewed and withdrawn from, and stays closed with no receipt"
    with scenarios {
  scenarios.run(main, autostart: false, () => {
    write_file(
      "ann.vtt",
      "WEBVTT - Ann, on the harbor\r\n\r\nNOTE She asked us to spell it harbor.\r\n\r\n"
        + "last\r\n00:20.000 --> 00:30.000 align:start\r\n"
        + "<v Ann>The harbor <00:25.000>froze\r\nthat year.\r\n\r\n"
        + "00:00.000 --> 00:10.000\r\n<v Ann>We sailed at dawn.\r\n\r\n"
        + "00:10.000 --> 00:20.000\r\n<v Ann>My brother hid the money.\r\n",
    )

    expect succeed("init") + succeed("add ann ann.vtt") == ""
    expect_message("cut edge ann@0:05-0:25", exit_code: 0, message: "crosses")

    draft = """
      00:00:05.000-00:00:15.000 from ann@00:00:10.000-00:00:20.000
        <v Ann>My brother hid the money.
      00:00:15.000-00:00:25.000 from ann@00:00:20.000-00:00:30.000
        <v Ann>The harbor froze
        that year.

      """
    editor = start_review("combine reel edge ann@0:20-0:30")
    expect answer(editor, "y") == 0 and editor.stdout() == draft
    expect editor.stderr().contains("reel")

    expect_message("withdraw reel@0:05-0:15", exit_code: 1, message: "excerpt")
    put("private/transcripts/cy.json", "damaged\n")
    expect_message("withdraw ann@0:12-0:15", exit_code: 1, message: "resume")
    expect not names_in("private/withdrawals/1").has("receipt.txt")
    expect succeed("show reel")
      == draft.replace("<v Ann>My brother hid the money.", "[closed by withdrawal 1]")
    expect_message("export reel --as winter", exit_code: 3, message: "withdrawn")
  })
}

// Runs a command that has to print nothing but a message, and leave the public folder empty.
fn expect_message(command: Str, exit_code: Int, message: Str) {
  outcome = run(command)
  expect (outcome.exit_code, outcome.stdout) == (exit_code, "") and outcome.stderr.contains(message)
  expect names_in("public").is_empty()
}
