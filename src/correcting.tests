// What a correction does to transcripts and jobs, and when it's refused.
import server/scenarios { write_file }
import ./helpers {
  answer, start_review, contents_of, delete, deny, entries, everything, fix, interview, listed,
  names_in, put, refused, run, succeed, with_archive, words_in, write_fix,
}

fn make_excerpts() {
  for command in [
    "cut harbor ann@0:20-0:40",
    "combine harbor-2 bob@0:20-0:30 harbor harbor@0:00-0:10",
    "cut opening ann@0:00-0:10",
  ] {
    _ = succeed(command)
  }
}

test "a correction reaches excerpts of excerpts, and says what it changed" with scenarios {
  with_archive(() => {
    make_excerpts()
    write_fix([(5, "five"), (0, "ann says 0"), (2, "two")])
    report = succeed("correct ann fix.vtt")
    expect entries(report, "Cues corrected")
      == ["ann@00:00:20.000-00:00:30.000", "ann@00:00:50.000-00:01:00.000"]
    expect entries(report, "Excerpts updated") == ["harbor", "harbor-2"]
    expect words_in("harbor-2") == ["bob says 2", "two", "ann says 3", "two"]
    expect words_in("ann")[2] == "two"
    expect succeed("correct ann fix.vtt")
      .starts_with("Cues corrected: none\n\nExcerpts updated: none\n")
  })
}

test "a stale cue is skipped and named, unless it's a revert" with scenarios {
  with_archive(() => {
    make_excerpts()
    _ = fix(2, "two")
    write_file("stale.vtt", interview("ann").replace("ann says 3", "three"))
    outcome = run("correct ann stale.vtt")
    expect outcome.exit_code == 0 and outcome.stderr.lines().size == 1
    expect outcome.stderr.contains("skipped ann@00:00:20.000-00:00:30.000")
    expect words_in("harbor") == ["two", "three"]

    _ = succeed("correct ann ann.vtt --revert")
    expect words_in("harbor") == ["ann says 2", "ann says 3"]
  })
}

test "a refusal changes nothing" with scenarios {
  with_archive(() => {
    make_excerpts()
    _ = succeed("export opening")
    _ = succeed("withdraw ann@0:12-0:15")
    write_fix([(0, "zero")])
    write_fix([(0, "zero"), (0, "again")], "twice.vtt")
    write_fix([(0, "zero"), (1, "one")], "closed.vtt")
    write_file("extra.vtt", interview("cy") + "\n01:00.000 --> 01:10.000\nmore\n")
    write_file("empty.vtt", "WEBVTT\n")
    before = everything()

    (arguments, exit_code, message) = each(
      ("ann closed.vtt", 3, "this uses ann@00:00:12.000-00:00:15.000, which the narrator has"),
      ("ann extra.vtt", 1, "ann has no cue at exactly 00:01:00.000-00:01:10.000"),
      ("ann twice.vtt", 1, "give as many cues at 00:00:00.000-00:00:10.000 as ann has"),
      ("ann empty.vtt", 1, "there are no words in that file"),
      ("ann a/public/opening.vtt", 1, "that file was exported"),
      ("opening fix.vtt", 1, "opening is an excerpt"),
      ("cy fix.vtt", 1, "there's no transcript named cy"),
    )

    outcome = run("correct {arguments}")
    expect (outcome.exit_code, outcome.stdout) == (exit_code, "")
    expect outcome.stderr.contains(message) and everything() == before
  })
}

test "a withdrawn cue may be given as it is, or stale, but can't be reverted" with scenarios {
  with_archive(() => {
    _ = fix(1, "one")
    _ = succeed("withdraw ann@0:12-0:15")
    write_fix([(0, "zero"), (1, each("one", "ann says 1"))])
    expect entries(run("correct ann fix.vtt").stdout, "Cues") == ["ann@00:00:00.000-00:00:10.000"]
    expect run("correct ann ann.vtt --revert").exit_code == 3
  })
}

test "a transcript that's damaged or out of reach is named, and the same command finishes"
    with scenarios {
  with_archive(() => {
    make_excerpts()
    record = "private/transcripts/harbor.json"
    intact = contents_of(record)
    if each(false, true) { put(record, "") } else { deny(["a/{record}"]) }
    write_fix([(2, "two")])
    outcome = run("correct ann fix.vtt")
    expect (outcome.exit_code, outcome.stdout) == (1, "")
    [first, second, ..] = outcome.stderr.lines() else panic("it's named twice")
    expect first.starts_with("narrator: can't compare that file with harbor: a/{record}")
    expect second.starts_with("narrator: can't correct harbor: a/{record}")
    expect words_in("harbor-2")[1] == "two"

    deny([])
    put(record, intact)
    expect succeed("correct ann fix.vtt")
      .starts_with("Cues corrected: none\n\nExcerpts updated:\n  harbor\n")
    expect words_in("harbor")[0] == "two"
  })
}

test "an interview that's put back from before a correction gets it again" with scenarios {
  with_archive(() => {
    backup = contents_of("private/transcripts/ann.json")
    _ = fix(2, "two")
    put("private/transcripts/ann.json", backup)
    expect entries(fix(3, "three"), "Cues").size == 2 and words_in("ann")[2] == "two"
  })
}

test "a job whose draft has a corrected cue has to be run again, and the others go on"
    with scenarios {
  with_archive(() => {
    make_excerpts()
    command = each("export harbor", "cut x harbor-2@0:10-0:20", "combine x bob ann")
    outdated = start_review(command)
    bystander = start_review("export opening")
    _ = fix(2, "two")
    if each(false, true) { delete("private/transcripts/ann.json") }

    expect answer(outdated, "y") == 1 and answer(bystander, "y") == 0
    expect outdated.stderr().ends_with(
      "ann@00:00:20.000-00:00:30.000 has been corrected since this job began, so run it again\n"
    )
    expect names_in("public") == ["opening.vtt"] and run("show x").exit_code == 1
    expect names_in("private/jobs").is_empty()
  })
}

test "a job that's both outdated and withdrawn is on the receipt, and exits with 3" with scenarios {
  with_archive(() => {
    exporter = start_review("export ann")
    _ = fix(2, "two")
    expect listed(succeed("withdraw ann@0:22-0:25"), "Jobs stopped") == ["export ann.vtt"]
    expect answer(exporter, "y") == 3
  })
}

test "a job has the new words, even from an excerpt that doesn't yet" with scenarios {
  with_archive(() => {
    make_excerpts()
    backup = contents_of("private/transcripts/harbor.json")
    _ = fix(2, "two")
    put("private/transcripts/harbor.json", backup)
    _ = succeed("cut x harbor@0:00-0:10")
    _ = succeed("export harbor --format txt")
    expect words_in("x") == ["two"] and contents_of("public/harbor.txt") == "two\n\nann says 3\n"
  })
}

test "a damaged list of corrections holds up just the work that quotes its interview"
    with scenarios {
  with_archive(() => {
    _ = fix(2, "two")
    put("private/corrections/ann.json", "")
    for command in ["export ann", "correct ann fix.vtt"] {
      expect run(command).stderr.contains("corrections/ann.json is damaged")
    }

    _ = succeed("export bob")
    _ = succeed("withdraw ann@0:00-0:10")
    delete("private/corrections/ann.json")
    expect run("correct ann ann.vtt").stderr.contains("skipped ann@00:00:20.000")
  })
}

test "a cut or an add may be repeated in the present wording" with scenarios {
  with_archive(() => {
    make_excerpts()
    _ = fix(2, "two")
    make_excerpts()
    write_file("whole.vtt", interview("ann").replace("ann says 2", "two"))
    _ = succeed("add ann whole.vtt")
    expect run("add ann ann.vtt") == refused("ann already exists, with other contents")
  })
}

test "another interview's file is refused even if its list of corrections is damaged"
    with scenarios {
  with_archive(() => {
    _ = fix(2, "two")
    put("private/corrections/ann.json", "")
    expect run("correct bob ann.vtt").stderr.contains("words of ann")
    expect words_in("bob")[0] == "bob says 0"
  })
}

// What a file gives for one of Bob's cues. He has had Ann's words for his last cue.
type Given = left_out | own | fresh | anns_first | anns_middle | anns_present | anns_next | cys

type Givens = List<Given> where it.size <= 6

fn Given.words(self, cue: Int) -> Text? {
  match self {
    :left_out => none
    :own => "bob says {cue}"
    :fresh => "fresh {cue}"
    :anns_first => "ann says {cue}"
    :anns_middle => "ann said {cue}"
    :anns_present => "ann has said {cue}"
    :anns_next => "ann says {cue + 1}"
    :cys => "cy says {cue}"
  }
}

test "a file is refused just if over half its cues would change to one other interview's words" (
  first: Given,
  givens: Givens,
  reverts: Bool,
) with scenarios {
  set_time_limit(120s)
  with_archive(() => {
    write_file("cy.vtt", interview("cy"))
    _ = succeed("add cy cy.vtt") + succeed("export bob")
    _ = succeed("cut late ann@0:10-1:00")  // This has `anns_next` at Bob's times.
    for words in ["ann said 5", "ann has said 5"] { _ = fix(5, words, "bob") }
    for verb in ["said", "has said"] {
      write_file("fix.vtt", interview("ann").replace("says", verb))
      _ = succeed("correct ann fix.vtt")
    }

    var cues = List<(Int, Text)>(), of_ann = 0, of_cy = 0
    for position, given in ([first] + givens).first_items(6) {
      cue = 5 - position
      cues.push((cue, given.words(cue) else continue))
      is_no_change =
        cue == 5 and (given is :anns_present or (given is :anns_middle and not reverts))
      if given is :anns_first | :anns_middle | :anns_present and not is_no_change { of_ann += 1 }
      if given is :cys { of_cy += 1 }
    }

    if cues.is_empty() { return }
    write_fix(cues.map(((cue, words)) => (cue, words[..])))
    before = everything()
    outcome = run("correct bob fix.vtt{if reverts { " --revert" } else { "" }}")
    is_refused = 2 * max(of_ann, of_cy) > cues.size
    expect outcome.exit_code == if is_refused { 1 } else { 0 }
    if not is_refused { return }
    expect everything() == before
    expect outcome.stderr.contains("words of {if of_ann > of_cy { "ann" } else { "cy" }}")
  })
}
