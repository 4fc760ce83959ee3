// What a correction does to public files.
import file_details
import server/scenarios { main_host }
import ./helpers {
  contents_of, delete, deny, entries, everything, fix, listed, put, run, succeed, with_archive,
  write_fix,
}

fn publish_reel() {
  _ = succeed("combine reel ann@0:20-0:30 bob@0:20-0:30 ann@0:00-0:10")
  _ = succeed("export reel --format txt")
}

fn updated(report: Str) -> List<Text> { entries(report, "Public files updated") }
fn left_alone(report: Str) -> List<Text> { entries(report, "Public files left alone") }

test "every export with the cue gets the new words, in its own format, and keeps its mode"
    with scenarios {
  with_archive(() => {
    publish_reel()
    for name in ["reel", "ann", "bob"] { _ = succeed("export {name}") }
    main_host().run_function(() => file_details.chmod("a/public/reel.txt", 0o640))
    expect updated(fix(2, "<v Ann>two")) == ["ann.vtt", "reel.txt", "reel.vtt"]
    expect contents_of("public/reel.txt") == "Ann: two\n\nbob says 2\n\nann says 0\n"
    expect contents_of("public/reel.vtt").contains("00:00:10.000\n<v Ann>two\n")
    expect main_host().run_function(() => file_details.metadata("a/public/reel.txt", true)?.mode)
      == 0o640

    report = fix(2, "<v Ann><i>two</i>")
    expect updated(report) == ["ann.vtt", "reel.vtt"] and left_alone(report).is_empty()
    expect updated(fix(2, "deux")).size == 3
    _ = succeed("export reel")
    expect not succeed("withdraw ann@0:50-1:00").contains("reel")
  })
}

test "an edited export is listed for as long as it's in an older wording of this interview"
    with scenarios {
  with_archive(() => {
    publish_reel()
    _ = fix(0, "zero")
    edited: Text = each("rewritten\n", contents_of("public/reel.txt") + "a footnote\n")
    put("public/reel.txt", edited)
    expect left_alone(fix(1, "one")).is_empty()
    expect left_alone(fix(2, "two")) == ["reel.txt"]
    expect left_alone(fix(3, "three")) == ["reel.txt"]
    expect left_alone(fix(1, "Bob's one", "bob")).is_empty()
    expect left_alone(fix(2, "ann says 2", "--revert ann")).is_empty()
    expect contents_of("public/reel.txt") == edited
  })
}

test "an edit is still an edit once a withdrawal has kept a record of it" with scenarios {
  with_archive(() => {
    publish_reel()
    put("public/reel.txt", "rewritten\n")
    intact = contents_of("private/transcripts/reel.json")
    delete("private/transcripts/reel.json")
    expect run("withdraw ann@0:50-1:00").exit_code == 1
    if each(false, true) { put("private/transcripts/reel.json", intact) }
    expect left_alone(fix(2, "two")) == ["reel.txt"]
    expect contents_of("public/reel.txt") == "rewritten\n"
  })
}

test "an export that comes back is updated by any correction, or listed if it's edited"
    with scenarios {
  with_archive(() => {
    publish_reel()
    if each(false, true) { delete("private/exports") }  // So it's an older archive.
    backup = contents_of("public/reel.txt")
    _ = fix(2, "two")
    present = contents_of("public/reel.txt")
    expect present.starts_with("two\n")

    put("public/reel.txt", backup)
    expect updated(fix(5, "five")) == ["reel.txt"] and contents_of("public/reel.txt") == present
    put("public/reel.txt", backup + "a footnote\n")
    expect left_alone(fix(5, "five")) == ["reel.txt"]
  })
}

test "an export that's replaced gets other interviews' present words too" with scenarios {
  with_archive(() => {
    publish_reel()
    (record, file) = (contents_of("private/transcripts/reel.json"), contents_of("public/reel.txt"))
    _ = fix(2, "Bob's two", "bob")
    put("private/transcripts/reel.json", record)
    if each(false, true) { put("public/reel.txt", file) }
    _ = fix(2, "two")
    expect contents_of("public/reel.txt") == "two\n\nBob's two\n\nann says 0\n"
  })
}

test "an untraced export is left alone, and listed if it has the old words" with scenarios {
  with_archive(() => {
    publish_reel()
    if each(false, true) { delete("private/exports") }
    before = contents_of("public/reel.txt")
    delete("private/transcripts/reel.json")
    if each(false, true) { _ = succeed("cut reel bob@0:00-0:10") }
    expect left_alone(fix(1, "one")).is_empty()
    expect left_alone(fix(2, "two")) == ["reel.txt"] and contents_of("public/reel.txt") == before
  })
}

test "so is one whose excerpt was made again, or whose own record is damaged" with scenarios {
  with_archive(() => {
    publish_reel()
    before = contents_of("public/reel.txt")
    if each(false, true) {
      delete("private/transcripts/reel.json")
      _ = succeed("cut reel {each("ann", "bob")}@0:20-0:30")
    } else {
      put("private/exports/reel.txt.json", "")
    }

    expect left_alone(fix(2, "two")) == ["reel.txt"] and contents_of("public/reel.txt") == before
  })
}

test "people's own files are neither changed nor listed" with scenarios {
  with_archive(() => {
    names: List<Text> = ["ann.txt", "index.html", "quote.txt"]
    for name in names { put("public/{name}", "ann says 2\n") }
    expect fix(2, "two").ends_with("updated: none\n\nPublic files left alone: none\n")
    expect names.all(name => contents_of("public/{name}") == "ann says 2\n")
  })
}

test "a file with a closed passage is left for its withdrawal, whose own files never change"
    with scenarios {
  with_archive(() => {
    publish_reel()
    before = contents_of("public/reel.txt")
    _ = succeed("withdraw {each("ann@0:02-0:03", "bob@0:22-0:23")}")
    put("public/reel.txt", before)
    kept = everything().filter(((path, _)) => path.contains("withdrawals"))

    expect left_alone(fix(2, "two")) == ["reel.txt"] and contents_of("public/reel.txt") == before
    expect everything().filter(((path, _)) => path.contains("withdrawals")) == kept
    expect listed(succeed("withdraw ann@0:22-0:23"), "Pulled") == ["reel.txt"]
  })
}

test "a file that can't be replaced is named, and the same command finishes" with scenarios {
  with_archive(() => {
    publish_reel()
    _ = succeed("export reel")
    deny(["a/public/reel.txt"])
    _ = fix(1, "one")
    write_fix([(2, "two")])
    outcome = run("correct ann fix.vtt")
    expect (outcome.exit_code, outcome.stdout) == (1, "")
    expect outcome.stderr.starts_with("narrator: can't correct public/reel.txt: ")
    expect contents_of("public/reel.vtt").contains("\ntwo\n")

    deny([])
    expect updated(succeed("correct ann fix.vtt")) == ["reel.txt"]
  })
}
