import file_details
import io
import server/scenarios { CommandResult, main_host, read_file }
import ./helpers {
  ann_record, answer, contents_of, delete, deny, listed, names_in, put, refused, run, start_review,
  succeed, with_archive,
}

const withdraw_cues_2_and_3 = "withdraw ann@0:25-0:35"
const closed = "this uses ann@00:00:25.000-00:00:35.000, which the narrator has withdrawn"

test "a withdrawn passage is closed to new work, by any route" with scenarios {
  with_archive(() => {
    _ = succeed("cut harbor ann@0:20-0:50")
    _ = succeed("combine voices bob harbor")
    _ = succeed(withdraw_cues_2_and_3)
    for command in [
      "export ann",
      "export voices --format txt",
      "cut x ann@0:20-0:30",
      "cut x voices@1:10-1:20",
      "combine x bob harbor",
    ] {
      expect run(command) == refused(closed, exit_code: 3)
    }

    expect names_in("public").is_empty()
  })
}

test "the rest of the interview stays open, even through a closed excerpt" with scenarios {
  with_archive(() => {
    _ = succeed("cut harbor ann@0:20-0:50")
    _ = succeed(withdraw_cues_2_and_3)
    _ = succeed("combine rest ann@0:00-0:20 harbor@0:20-0:30 bob@0:20-0:40")
    _ = succeed("export rest")
  })
}

test "show leaves out withdrawn words" with scenarios {
  with_archive(() => {
    _ = succeed(withdraw_cues_2_and_3)
    hidden = "  [closed by withdrawal 1]"
    expect succeed("show ann").lines().filter(line => line.starts_with(" "))
      == ["  ann says 0", "  ann says 1", hidden, hidden, "  ann says 4", "  ann says 5"]
  })
}

test "a passage that must be a mistake isn't withdrawn" with scenarios {
  with_archive(() => {
    _ = succeed("cut harbor ann@0:20-0:50")
    expect run("withdraw anne@0:00-0:10") == refused("there's no transcript named anne")
    expect run("withdraw ann@1:00-2:00")
      == refused("there are no words in ann@00:01:00.000-00:02:00.000")
    expect run("withdraw harbor@0:00-0:10")
      == refused("harbor is an excerpt. Use show to see where its words were said")
    expect run(each("withdraw ann", "withdraw ann@0:30-0:20")).exit_code == 2
    expect succeed("status").ends_with("Withdrawals: none\n")
    _ = succeed("export ann")
  })
}

test "nothing is published while the ledger is lost or damaged" with scenarios {
  with_archive(() => {
    _ = succeed(withdraw_cues_2_and_3)
    exporter = start_review("export bob")
    if each(true, false) {
      put("private/withdrawals.json", "\{}")
    } else {
      delete("private/withdrawals.json")
    }

    _ = succeed("init")
    expect run("withdraw bob@0:00-0:10").exit_code == 1
    expect run("export ann").exit_code == 1
    expect answer(exporter, "y") == 1
    expect names_in("public").is_empty()
  })
}

test "an old copy of the ledger opens no passage, and hands nobody another's receipt"
    with scenarios {
  with_archive(() => {
    ledger_file = "private/withdrawals.json"
    backup = contents_of(ledger_file)
    _ = succeed(withdraw_cues_2_and_3)
    put(ledger_file, backup)

    expect run(each("export ann", "withdraw bob@0:00-0:10"))
      == refused("a/{ledger_file} is damaged: it lacks withdrawal 1, so it may be an old copy")
    expect names_in("public").is_empty() and contents_of(ledger_file) == backup
  })
}

test "whichever ledger is put back, receipts stay true and each goes to its own passage"
    with scenarios {
  with_archive(() => {
    ledger_file = "private/withdrawals.json"
    passages = ["ann@00:00:00.000-00:00:10.000", "bob@00:00:00.000-00:00:10.000"]
    var versions = List<Text>()
    for passage in passages {
      versions.push(contents_of(ledger_file))
      _ = succeed("withdraw {passage}")
    }

    latest = contents_of(ledger_file)
    put(ledger_file, each(versions))
    for name in ["ann", "bob"] {
      expect not run("show {name}").stdout.contains("says 0")
      expect run("export {name}").exit_code != 0 and names_in("public").is_empty()
    }

    for passage in ["ann@00:00:50.000-00:01:00.000", passages[1], passages[0]] {
      outcome = run("withdraw {passage}")
      expect outcome.exit_code != 0 or outcome.stdout.contains("Passage:  {passage}\n")
    }

    put(ledger_file, latest)
    expect succeed("withdraw bob@0:50-1:00").starts_with("Receipt for withdrawal 3\nPassage:  bob@")
  })
}

// Publishes the passage at three depths, beside two excerpts that don't have it.
fn publish_excerpts() {
  for command in [
    "cut harbor ann@0:20-0:50",
    "combine voices bob@0:20-0:30 harbor",
    "cut short voices@0:20-0:40",
    "cut ending voices@0:30-0:40",
    "export harbor",
    "export short",
    "export short --format txt",
    "export ending",
    "export bob",
  ] {
    _ = succeed(command)
  }
}

test "the receipt lists what was pulled, and where the passage was in it" with scenarios {
  with_archive(() => {
    publish_excerpts()
    put("public/index.html", "")
    was_public = contents_of("public/short.txt")
    receipt = succeed(withdraw_cues_2_and_3)

    expect receipt.starts_with(
      "Receipt for withdrawal 1\nPassage:  ann@00:00:25.000-00:00:35.000\nClosed:   20"
    )
    expect receipt.cut_text("\n\n").1 == """
      Pulled from the public folder:
        harbor.vtt at 00:00:00.000-00:00:20.000
        short.vtt at 00:00:00.000-00:00:10.000
        short.txt at 00:00:00.000-00:00:10.000

      Jobs stopped: none

      Kept private from now on:
        ann at 00:00:20.000-00:00:40.000
        harbor at 00:00:00.000-00:00:20.000 (made from ann@00:00:20.000-00:00:50.000)
        short at 00:00:00.000-00:00:10.000 (made from voices@00:00:20.000-00:00:40.000)
        voices at 00:00:10.000-00:00:30.000 (made from bob@00:00:20.000-00:00:30.000 harbor)

      In the public folder, but not managed and not checked:
        index.html

      """
    expect names_in("public") == ["bob.vtt", "ending.vtt", "index.html"]
    expect contents_of("private/withdrawals/1/pulled/short.txt") == was_public
    expect contents_of("private/withdrawals/1/receipt.txt") == receipt
  })
}

test "the name of a file that isn't managed can't add a line to a receipt" with scenarios {
  with_archive(() => {
    put("public/notes\n  ann.vtt", "")
    expect listed(succeed(withdraw_cues_2_and_3), "In the public folder").size == 1
  })
}

test "a copy made by hand is listed as not checked, even once a transcript has its name"
    with scenarios {
  with_archive(() => {
    publish_excerpts()
    put("public/clip.vtt", contents_of("public/harbor.vtt"))
    _ = succeed("cut clip bob@0:00-0:10")
    expect listed(succeed(withdraw_cues_2_and_3), "In the public folder") == ["clip.vtt"]
  })
}

test "what can't be read under an export's name is listed, and holds up no receipt" with scenarios {
  with_archive(() => {
    target: Path = each("bob.vtt", "nowhere", ".", "/tmp")
    main_host().run_function(() => file_details.make_symlink(target, "a/public/bob.vtt"))
    outcome = run(withdraw_cues_2_and_3)
    expect outcome.exit_code == 0 and listed(outcome.stdout, "In the public folder") == ["bob.vtt"]
  })
}

// What people do to an archive without the program. Each u8 picks one of `file_names`.
type Meddling =
  | copy_file(from: u8, to: u8)
  | quote_passage(u8)
  | redo_excerpt(is_replaced: Bool)  // Harbor's transcript is deleted, and perhaps cut anew.

type Meddlings = List<Meddling> where it.size <= 4

const file_names: List<Text> = [
  "harbor.vtt", "short.txt", "ending.vtt", "ending.txt", "bob.vtt", "voices.vtt", "other.vtt",
]

fn pick_file(choice: u8) -> Text { "public/{file_names[Int(choice) % file_names.size]}" }
fn text_of(choice: u8) -> Text { read_file("a/{pick_file(choice)}") else "" }

fn meddle(meddling: Meddling) {
  match meddling {
    :copy_file(from, to) => put(pick_file(to), text_of(from))
    :quote_passage(to) => put(pick_file(to), "{text_of(to)}ann says 2")
    :redo_excerpt(is_replaced) => {
      delete("private/transcripts/harbor.json")
      if is_replaced { _ = succeed("cut harbor bob@0:00-0:10") }
    }
  }
}

test "whatever was done by hand, a receipt warns of each file left that isn't a true export" (
  meddlings: Meddlings,
) with scenarios {
  set_time_limit(120s)
  with_archive(() => {
    publish_excerpts()
    put("public/index.html", "")
    clean = ["bob.vtt", "ending.vtt"].map(name => (name, contents_of("public/{name}")))
    for meddling in meddlings { meddle(meddling) }

    if meddlings.any(meddling => meddling is :redo_excerpt(_)) {
      expect_held_up(withdraw_cues_2_and_3, "public/harbor.vtt")
      delete("public/harbor.vtt")
    }

    preview = succeed("trace ann@0:25-0:35")
    receipt = succeed(withdraw_cues_2_and_3)
    doubtful = names_in("public").filter(name => {
      not clean.any(((exported, contents)) => {
        name == exported and contents_of("public/{name}") == contents
      })
    })

    expect listed(receipt, "In the public folder") == doubtful
    expect listed(preview, "In the public folder") == doubtful
  })
}

test "a repeat keeps the same receipt, and pulls a file that was put back by hand" with scenarios {
  with_archive(() => {
    publish_excerpts()
    receipt = succeed(withdraw_cues_2_and_3)
    put("public/harbor.vtt", "from a backup")
    scenarios.wait(1h)
    addendum =
      succeed(withdraw_cues_2_and_3).strip_prefix("{receipt}\n") else panic("the receipt changed")
    expect listed(addendum, "Pulled") == ["harbor.vtt"]
    expect names_in("public") == ["bob.vtt", "ending.vtt"]
    expect succeed("resume") == ""
  })
}

test "a file that's pulled again doesn't erase the one that was pulled before" with scenarios {
  with_archive(() => {
    publish_excerpts()
    versions = ["corrected by hand", "shortened by hand", "from a backup"]
    for version in versions {
      put("public/harbor.vtt", version)
      _ = succeed(withdraw_cues_2_and_3)
    }

    kept = ["harbor.vtt", "harbor.vtt.2", "harbor.vtt.3"].map(name => {
      contents_of("private/withdrawals/1/pulled/{name}")
    })

    expect kept == versions.map(version => "{version}")
  })
}

test "a second withdrawal lists only the files that it pulled itself" with scenarios {
  with_archive(() => {
    publish_excerpts()
    _ = succeed(withdraw_cues_2_and_3)
    expect listed(succeed("withdraw ann@0:30-9:00"), "Pulled") == ["ending.vtt"]
  })
}

// Empties a file, and returns what it held.
fn damage(file: Str) -> Text {
  intact = contents_of(file)
  put(file, "")
  intact
}

// Runs a command that has to leave the first withdrawal unfinished, and name the cause.
fn expect_held_up(command: Str, cause: Str) {
  outcome = run(command)
  expect (outcome.exit_code, outcome.stdout) == (1, "")
  expect outcome.stderr.contains("until you run resume") and outcome.stderr.contains(cause)
  expect read_file("a/private/withdrawals/1/receipt.txt") is none
}

test "a damaged transcript holds up the receipt, but not the other files" with scenarios {
  with_archive(() => {
    publish_excerpts()
    record = "private/transcripts/harbor.json"
    intact = damage(record)

    expect_held_up(withdraw_cues_2_and_3, "a/{record}")
    expect names_in("public") == ["bob.vtt", "ending.vtt", "harbor.vtt"]
    expect run("export short") == refused(closed, exit_code: 3)
    expect succeed("status").ends_with("(closed, but not finished: run resume)\n")

    put(record, intact)
    expect listed(succeed("resume"), "Pulled") == ["harbor.vtt", "short.vtt", "short.txt"]
  })
}

test "a job whose source is damaged holds up the receipt, and nothing else" with scenarios {
  with_archive(() => {
    publish_excerpts()
    approved = start_review("export voices")
    unanswered = start_review("cut reel voices@0:10-0:20")
    bystander = start_review("cut late voices@0:30-0:40")
    traceable = start_review("export ann")
    record = "private/transcripts/voices.json"
    intact = damage(record)

    expect_held_up(withdraw_cues_2_and_3, "a/{record}")
    expect names_in("public") == ["bob.vtt", "ending.vtt"]
    expect traceable.wait_for_exit(1s) == 3
    expect answer(approved, "y") == 3

    put(record, intact)
    receipt = succeed("resume")
    expect listed(receipt, "Pulled") == ["harbor.vtt", "short.vtt", "short.txt"]
    expect listed(receipt, "Jobs stopped").sorted()
      == ["cut reel", "export ann.vtt", "export voices.vtt"]
    expect unanswered.wait_for_exit(1s) == 3
    expect answer(bystander, "y") == 0
    expect names_in("public") == ["bob.vtt", "ending.vtt"]
  })
}

test "a job whose own record is damaged holds up the receipt, and nothing else" with scenarios {
  with_archive(() => {
    publish_excerpts()
    exporter = start_review("export voices")
    record = "private/jobs/{names_in("private/jobs")[0]}/job.json"
    intact = damage(record)

    expect_held_up(withdraw_cues_2_and_3, "a/{record}")
    expect names_in("public") == ["bob.vtt", "ending.vtt"]

    put(record, intact)
    expect listed(succeed("resume"), "Jobs stopped") == ["export voices.vtt"]
    expect exporter.wait_for_exit(1s) == 3
  })
}

test "a job whose folder can't be opened holds up the receipt, and nothing else" with scenarios {
  with_archive(() => {
    publish_excerpts()
    hidden = start_review("export voices")
    folder = "a/private/jobs/{names_in("private/jobs")[0]}"
    traceable = start_review("export ann")
    deny([folder])  // So it is to other accounts, if its editor's umask is 077.

    expect_held_up(withdraw_cues_2_and_3, folder)
    expect names_in("public") == ["bob.vtt", "ending.vtt"]
    expect traceable.wait_for_exit(1s) == 3

    deny([])
    expect listed(succeed("resume"), "Jobs stopped").sorted()
      == ["export ann.vtt", "export voices.vtt"]
    expect hidden.wait_for_exit(1s) == 3
  })
}

test "a file that can't be moved holds up the receipt, but not the other files" with scenarios {
  with_archive(() => {
    publish_excerpts()
    deny(["a/public/harbor.vtt"])

    expect_held_up(withdraw_cues_2_and_3, "a/public/harbor.vtt")
    expect names_in("public") == ["bob.vtt", "ending.vtt", "harbor.vtt"]

    deny([])
    expect listed(succeed("resume"), "Pulled") == ["harbor.vtt", "short.vtt", "short.txt"]
  })
}

// Without one of these, a withdrawal can't close its passage, take its turn or find any file.
const essentials: List<Text> = [
  "private",
  "private/locks",
  "private/locks/finishing",
  "private/transcripts",
  "private/withdrawals",
  "private/withdrawals.json",
  "public",
]

test "whatever else is out of reach, each file that can be traced and moved is pulled"
    with scenarios {
  set_time_limit(120s)
  with_archive(() => {
    publish_excerpts()
    _ = start_review("export voices")
    paths = main_host().run_function(() => io.walk("a", _ => true).map(entry => copy entry.name))
    path = each(paths.filter(path => not essentials.has(path)))
    deny(["a/{path}"])
    outcome = run(withdraw_cues_2_and_3)

    stuck = ["harbor.vtt", "short.txt", "short.vtt"].filter(file => {
      path == "public/{file}" or path == "private/transcripts/{file.cut('.').0}.json"
    })

    expect names_in("public") == ["bob.vtt", "ending.vtt"] + stuck.map(file => "{file}")
    if not stuck.is_empty() { expect (outcome.exit_code, outcome.stdout) == (1, "") }
  })
}

// Does what a failed withdrawal's message says will finish it.
fn follow_advice(failed: CommandResult) {
  advice = failed.stderr.cut_text("may still be public until you ").1.map(rest => rest.cut('\n').0)
  _ = succeed(match advice {
    some("run resume") => "resume"
    some("withdraw it again") => withdraw_cues_2_and_3
    else => panic("there's no advice in {failed.stderr}")
  })
}

test "the advice of a repeat that failed gets its file pulled" with scenarios {
  with_archive(() => {
    publish_excerpts()
    _ = succeed(withdraw_cues_2_and_3)
    put("public/harbor.vtt", "from a backup")
    deny(["a/public/harbor.vtt"])
    failed = run(withdraw_cues_2_and_3)

    deny([])
    follow_advice(failed)
    expect names_in("public") == ["bob.vtt", "ending.vtt"]
  })
}

test "whatever holds up a withdrawal, first or repeated, its advice finishes it" with scenarios {
  with_archive(() => {
    publish_excerpts()
    if each(false, true) {
      _ = succeed(withdraw_cues_2_and_3)
      put("public/harbor.vtt", "from a backup")
    }

    obstacle = each(
      "public",
      "private/jobs",
      "private/locks/finishing",
      "private/transcripts/harbor.json",
      "private/withdrawals/1",
    )

    deny(["a/{obstacle}"])
    failed = run(withdraw_cues_2_and_3)
    deny([])
    follow_advice(failed)
    expect names_in("public") == ["bob.vtt", "ending.vtt"]
    expect succeed("status").ends_with("(finished)\n")
  })
}

test "a damaged or lost interview holds up the receipt, but not its excerpts" with scenarios {
  with_archive(() => {
    publish_excerpts()
    _ = succeed("export ann")
    exporter = start_review("export voices")
    intact = damage(ann_record)
    is_lost = each(false, true)
    if is_lost { delete(ann_record) }

    for command in [withdraw_cues_2_and_3, "resume"] {
      expect_held_up(
        command,
        if is_lost { "wasn't found in its own interview" } else { "a/{ann_record}" },
      )
      expect names_in("public") == ["ann.vtt", "bob.vtt", "ending.vtt"]
    }

    expect exporter.wait_for_exit(1s) == 3
    expect run("export short") == refused(closed, exit_code: 3)

    put(ann_record, intact)
    receipt = succeed("resume")
    expect listed(receipt, "Pulled") == ["ann.vtt", "harbor.vtt", "short.vtt", "short.txt"]
    expect listed(receipt, "Jobs stopped") == ["export voices.vtt"]
  })
}

test "a passage is closed even if only its damaged interview has it" with scenarios {
  with_archive(() => {
    exporter = start_review("export ann")
    _ = damage(ann_record)
    expect_held_up(withdraw_cues_2_and_3, "ann.json")
    expect answer(exporter, "y") == 3
    expect names_in("public").is_empty()
  })
}

test "a mistake that damage hid is refused once that's mended, and set aside" with scenarios {
  with_archive(() => {
    _ = succeed("cut harbor ann@0:20-0:50")
    (name, mistake) = each(
      ("ann", "there are no words in ann@00:02:00.000-00:03:00.000"),
      ("harbor", "harbor is an excerpt. Use show to see where its words were said"),
    )
    record = "private/transcripts/{name}.json"
    intact = damage(record)
    expect_held_up("withdraw {name}@2:00-3:00", "a/{record}")

    put(record, intact)
    expect run("resume") == refused(mistake)
    expect succeed("resume") == ""
    expect succeed("status").ends_with("(refused as a likely mistake)\n")
    expect run("withdraw {name}@2:00-3:00") == refused(mistake)
    _ = succeed("export {name}")
  })
}

test "jobs that use the passage are stopped, and the others go on" with scenarios {
  with_archive(() => {
    publish_excerpts()
    exporter = start_review("export voices")
    editor = start_review("combine reel bob@0:00-0:10 short")
    bystander = start_review("cut late voices@0:30-0:40")

    receipt = succeed(withdraw_cues_2_and_3)
    expect listed(receipt, "Jobs stopped").sorted() == ["combine reel", "export voices.vtt"]
    expect receipt.contains("  combine reel at 00:00:10.000-00:00:20.000 (process ")
    for job in [exporter, editor] {
      expect job.wait_for_exit(1s) == 3
      expect job.stderr().ends_with("narrator: a withdrawal has stopped this job\n")
    }

    expect answer(bystander, "y") == 0
    expect names_in("public") == ["bob.vtt", "ending.vtt"]
    expect run("show reel") == refused("there's no transcript named reel")
    expect names_in("private/jobs").is_empty()
  })
}

test "a job that's approved just after the receipt doesn't publish" with scenarios {
  with_archive(() => {
    exporter = start_review("export ann")
    expect listed(succeed(withdraw_cues_2_and_3), "Jobs stopped") == ["export ann.vtt"]
    expect answer(exporter, "y") == 3
    expect names_in("public").is_empty()
  })
}

test "a job that died earlier is cleared away, and isn't said to have been stopped" with scenarios {
  with_archive(() => {
    exporter = start_review("export ann")
    exporter.signal(:kill)
    expect exporter.wait_for_exit(1s) == 137
    expect listed(succeed(withdraw_cues_2_and_3), "Jobs stopped").is_empty()
    expect names_in("private/jobs").is_empty()
  })
}

test "a withdrawal that can't be finished doesn't keep resume from the next" with scenarios {
  with_archive(() => {
    publish_excerpts()
    record = "private/transcripts/ending.json"
    intact = damage(record)
    for command in [withdraw_cues_2_and_3, "withdraw bob@0:00-0:10"] {
      expect_held_up(command, "a/{record}")
    }

    put(record, intact)
    delete(ann_record)

    outcome = run("resume")
    expect outcome.exit_code == 1 and outcome.stdout.starts_with("Receipt for withdrawal 2\n")
    expect listed(outcome.stdout, "Pulled") == ["bob.vtt"]
  })
}

test "the longest name can be published and pulled" with scenarios {
  with_archive(() => {
    name = "n".repeat(200)
    expect run("cut {name}n ann@0:20-0:50").exit_code == 2
    _ = succeed("cut {name} ann@0:20-0:50")
    _ = succeed("export {name}")
    expect listed(succeed(withdraw_cues_2_and_3), "Pulled") == ["{name}.vtt"]
  })
}

test "trace finds what a withdrawal would, and closes nothing" with scenarios {
  with_archive(() => {
    publish_excerpts()
    exporter = start_review("export voices")
    _ = start_review("export ending --format txt")

    preview = succeed("trace ann@0:25-0:35")
    expect listed(preview, "Public files") == ["harbor.vtt", "short.vtt", "short.txt"]
    expect listed(preview, "Jobs") == ["export voices.vtt"]
    expect listed(preview, "Transcripts") == ["ann", "harbor", "short", "voices"]
    expect answer(exporter, "y") == 0
    expect names_in("public").size == 6
  })
}

test "status lists the transcripts, running jobs and withdrawals" with scenarios {
  with_archive(() => {
    _ = succeed(withdraw_cues_2_and_3)
    _ = start_review("combine reel bob ann@0:00-0:10")

    status = succeed("status")
    expect listed(status, "Transcripts") == ["ann", "bob"]
    expect listed(status, "Running jobs") == ["combine reel"]
    expect status.contains(", from bob ann@00:00:00.000-00:00:10.000)\n")
    expect status.ends_with("Withdrawals:\n  1 ann@00:00:25.000-00:00:35.000 (finished)\n")
  })
}

test "a dead job's folder that can't be removed doesn't hold up a withdrawal" with scenarios {
  with_archive(() => {
    publish_excerpts()
    put("private/jobs/dead/draft", "")
    main_host().run_function(() => file_details.chmod("a/private/jobs/dead", 0o555))

    outcome = run(withdraw_cues_2_and_3)
    expect outcome.exit_code == 0 and outcome.stderr.contains("a job's folder is left")
    expect names_in("public") == ["bob.vtt", "ending.vtt"]
  })
}
