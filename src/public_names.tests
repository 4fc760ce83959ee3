// Exports under names of people's own choosing.
import server/scenarios { write_file }
import ./helpers {
  answer, contents_of, delete, deny, edit_by_hand, entries, everything, fix, interview, listed,
  names_in, put, refused, run, start_review, succeed, with_archive, with_readme_archive,
}

const withdraw_cue_2 = "withdraw ann@0:22-0:23"
const trace_cue_2 = "trace ann@0:22-0:23"
const take2_record = "private/transcripts/take2.json"
const winter_entry = "winter.txt at 00:00:00.000-00:00:10.000"

// Publishes an excerpt that has the passage.
fn publish_winter() {
  _ = succeed("cut take2 ann@0:20-0:30")
  _ = succeed("export take2 --as winter --format txt")
}

test "a public name is reviewed, repeated, refused to another and given to a recut" with scenarios {
  with_readme_archive(() => {
    expect succeed("cut smith-take2 ann@0:20-0:30") == ""
    reviewed = start_review("export smith-take2 --as winter --format txt")
    [job] = entries(succeed("status"), "Running jobs") else panic("one job is running")
    expect job.starts_with("export winter.txt (process ") and job.ends_with(", from smith-take2)")
    expect reviewed.stderr().contains("Go ahead with public/winter.txt?")
    expect answer(reviewed, "n") == 1

    expect succeed("export smith-take2 --as winter --format txt") == ""
    expect succeed("export smith-take2 --format txt --as winter") == ""
    before = everything()
    expect run("export ann --as winter --format txt")
      == refused("public/winter.txt already exists, with other contents")
    expect run("export ann --as ../winter").exit_code == 2
    expect succeed("status")
      == "Archive: a\n\nTranscripts:\n  ann\n  smith-take2\n\nRunning jobs: none\n\nWithdrawals: none\n"
    expect everything() == before and names_in("public") == ["winter.txt"]
    expect contents_of("public/winter.txt") == "Ann: The harbor froze that year.\n"

    _ = succeed("export ann --as winter")
    expect contents_of("public/winter.vtt").count("<v Ann>") == 3
    expect run("show winter") == refused("there's no transcript named winter")

    delete("public/winter.txt")
    _ = succeed("cut take3 ann@0:00-0:10")
    _ = succeed("export take3 --as winter --format txt")
    expect contents_of("public/winter.txt") == "Ann: We sailed at dawn.\n"

    first = start_review("export ann --as voices")
    second = start_review("export take3 --as voices")
    expect answer(first, "y") == 0 and answer(second, "y") == 1
    expect contents_of("public/voices.vtt").count("<v Ann>") == 3
  })
}

test "a public name follows the rules for a transcript's" with scenarios {
  with_archive(() => {
    longest = "n".repeat(200)
    for name in ["winter.vtt", "a/b", "..", "hiver-glacé", "{longest}n", ""] {
      expect run("export ann --as={name}").exit_code == 2
    }

    expect run("export ann --as").exit_code == 2 and names_in("public").is_empty()
    _ = succeed("combine {longest.upper_ascii()} ann")
    _ = succeed("export {longest.upper_ascii()} --as {longest}")
    expect listed(succeed(withdraw_cue_2), "Pulled") == ["{longest}.vtt"]
  })
}

test "a file is the same under any name, and its own name is the same as none" with scenarios {
  with_archive(() => {
    format = each("vtt", "txt")
    _ = succeed("cut take2 ann@0:20-0:40")
    _ = succeed("export take2 --as winter --format {format}")
    expect names_in("public") == ["winter.{format}"]
    expect not contents_of("public/winter.{format}").contains("take2")

    _ = succeed("export take2 --format {format}")
    expect contents_of("public/winter.{format}") == contents_of("public/take2.{format}")
    before = everything()
    _ = succeed("export take2 --as take2 --format {format}")
    expect everything() == before
  })
}

test "a withdrawal goes by a file's transcript, and lists files and jobs by their public names"
    with scenarios {
  with_archive(() => {
    publish_winter()
    for arguments in ["take2 --as bob", "take2 --as winter", "bob --as ann", "bob --as take2"] {
      _ = succeed("export {arguments}")
    }

    if each(false, true) { _ = succeed("cut winter bob@0:00-0:10") }
    is_edited = each(false, true)
    if is_edited {
      for name in names_in("public") { edit_by_hand(name) }
    }

    stopped = start_review("export take2 --as spring")
    bystander = start_review("export bob --as ann --format txt")
    preview = succeed(trace_cue_2)
    receipt = succeed(withdraw_cue_2)
    expect listed(receipt, "Pulled") == ["bob.vtt", "winter.vtt", "winter.txt"]
    expect entries(receipt, "Pulled").has(winter_entry)
    expect entries(preview, "Public files") == entries(receipt, "Pulled")
    expect listed(receipt, "Jobs stopped") == ["export spring.vtt"]
    expect receipt.contains("not checked:\n  ann.vtt\n  take2.vtt\n") == is_edited
    expect stopped.wait_for_exit(1s) == 3 and answer(bystander, "y") == 0
    expect names_in("public") == ["ann.txt", "ann.vtt", "take2.vtt"]
    expect run("export take2 --as summer").exit_code == 3
  })
}

test "a correction reaches a transcript under each of its names, and no other's file"
    with scenarios {
  with_archive(() => {
    publish_winter()
    for arguments in ["take2 --as bob", "take2 --as edited", "bob --as take2"] {
      _ = succeed("export {arguments} --format txt")
    }

    edit_by_hand("edited.txt")
    for words in ["too", "two"] {
      report = fix(2, words)
      expect entries(report, "Public files updated") == ["bob.txt", "winter.txt"]
      expect entries(report, "Public files left alone") == ["edited.txt"]
      expect contents_of("public/winter.txt") == "{words}\n"
    }

    if each(false, true) { edit_by_hand("winter.txt") }
    expect listed(succeed(withdraw_cue_2), "Pulled") == ["bob.txt", "edited.txt", "winter.txt"]
  })
}

test "a file whose transcript is lost can't be traced to one of its own name" with scenarios {
  with_archive(() => {
    publish_winter()
    _ = succeed("cut winter ann@0:20-0:30")
    intact = contents_of(take2_record)
    if each(false, true) { put(take2_record, "") } else { delete(take2_record) }
    for command in [trace_cue_2, withdraw_cue_2] {
      outcome = run(command)
      expect outcome.exit_code == 1 and outcome.stderr.contains("can't trace public/winter.txt")
    }

    is_put_back = each(false, true)
    if is_put_back { put(take2_record, intact) } else { delete("public/winter.txt") }
    expect entries(succeed("resume"), "Pulled").has(winter_entry) == is_put_back
  })
}

test "a name that's used again belongs to its new transcript, until the old file comes back"
    with scenarios {
  with_archive(() => {
    publish_winter()
    backup = contents_of("public/winter.txt")
    delete("public/winter.txt")
    _ = succeed("export bob --as winter --format txt")
    if each(false, true) { edit_by_hand("winter.txt") }
    expect entries(succeed(withdraw_cue_2), "Pulled").is_empty()

    put("public/winter.txt", backup)
    expect entries(succeed("withdraw bob@0:00-0:10"), "Pulled").is_empty()
    expect succeed(withdraw_cue_2).ends_with("Pulled from the public folder:\n  {winter_entry}\n")
  })
}

test "a pulled file whose positions weren't kept gets those of its own transcript" with scenarios {
  with_archive(() => {
    _ = succeed("cut take2 ann@0:20-0:30")
    _ = succeed("export take2 --as ann")
    put("private/transcripts/bob.json", "")
    expect run(withdraw_cue_2).exit_code == 1
    for file in ["transcripts/bob.json", "withdrawals/1/positions.json"] {
      delete("private/{file}")
    }

    expect entries(succeed("resume"), "Pulled") == ["ann.vtt at 00:00:00.000-00:00:10.000"]
  })
}

test "without their records, files aren't pulled for their names alone, and hold up the receipt"
    with scenarios {
  with_archive(() => {
    publish_winter()
    for arguments in ["bob --as ann", "take2"] { _ = succeed("export {arguments}") }
    is_damaged = each(false, true)
    records = names_in("private/exports").map(name => "private/exports/{name}")
    intact = records.map(record => (copy record, contents_of(record)))
    if is_damaged {
      for record in records { put(record, "") }
    } else {
      deny(["a/private/exports"])
    }

    outcome = run(withdraw_cue_2)
    expect (outcome.exit_code, outcome.stdout) == (1, "")
    expect outcome.stderr.contains("can't trace public/winter.txt") == is_damaged
    expect names_in("public") == ["ann.vtt", "winter.txt"]

    deny([])
    for (record, contents) in intact { put(record, contents) }
    expect listed(succeed("resume"), "Pulled") == ["take2.vtt", "winter.txt"]
  })
}

test "an unedited file is pulled though the record of its name is damaged" with scenarios {
  with_archive(() => {
    publish_winter()
    put("private/exports/winter.txt.json", "")
    expect entries(succeed(trace_cue_2), "Public files") == [winter_entry]
    expect entries(succeed(withdraw_cue_2), "Pulled") == [winter_entry]
  })
}

// Makes an excerpt with the passage's words, from another interview.
fn cut_twin() {
  write_file("cy.vtt", interview("cy").replace("cy says 2", "ann says 2"))
  _ = succeed("add cy cy.vtt")
  _ = succeed("cut twin cy@0:20-0:30")
}

test "another transcript that makes the same file doesn't take it over, even in an older archive"
    with scenarios {
  with_archive(() => {
    cut_twin()
    _ = succeed("cut take2 ann@0:20-0:30")
    name = each("take2", "winter")
    _ = succeed("export take2 --as {name} --format txt")
    if name == "take2" and each(false, true) { delete("private/exports") }
    _ = succeed("export twin --as {name} --format txt")
    if each(false, true) { edit_by_hand("{name}.txt") }
    expect listed(succeed(withdraw_cue_2), "Pulled") == ["{name}.txt"]
  })
}

test "an older export that comes back isn't taken for an edit of its name's next file"
    with scenarios {
  with_archive(() => {
    _ = succeed("export ann")
    backup = contents_of("public/ann.vtt")
    for path in ["private/exports", "public/ann.vtt"] { delete(path) }
    _ = succeed("export bob --as ann")
    if each(false, true) { _ = fix(0, "zero") }

    put("public/ann.vtt", backup)
    expect listed(succeed("withdraw bob@0:00-0:10"), "Pulled").is_empty()
    expect listed(succeed(withdraw_cue_2), "Pulled") == ["ann.vtt"]
  })
}

test "an edited file that was pulled is known if it comes back, whoever has had its name since"
    with scenarios {
  with_archive(() => {
    publish_winter()
    edit_by_hand("winter.txt")
    pulled = contents_of("public/winter.txt")
    put("private/transcripts/cy.json", "")
    expect run(withdraw_cue_2).exit_code == 1 and names_in("public").is_empty()

    _ = succeed("export bob --as winter --format txt")
    delete("private/transcripts/cy.json")
    expect entries(succeed("resume"), "Pulled") == [winter_entry]
    expect contents_of("public/winter.txt").starts_with("bob says 0")

    put("public/winter.txt", pulled)
    expect succeed(withdraw_cue_2).contains("Addendum 1") and names_in("public").is_empty()
  })
}

test "taking out is enough for each damaged transcript that had one public name" with scenarios {
  with_archive(() => {
    for name in ["take2", "take3"] {
      _ = succeed("cut {name} bob@0:00-0:10")
      _ = succeed("export {name} --as winter")
      put("private/transcripts/{name}.json", "")
      expect run(withdraw_cue_2).stderr.contains("can't trace public/winter.vtt")
      delete("public/winter.vtt")
    }

    expect entries(succeed("resume"), "Pulled").is_empty()
  })
}
