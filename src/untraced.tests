// Exports whose transcripts have been damaged, lost or made again.
import server/scenarios { read_file }
import ./helpers {
  ann_record, answer, contents_of, delete, deny, during, entries, fix, interview, listed,
  middle_record, names_in, publish_middle, put, run, start_review, succeed, trace_cue_1,
  with_archive, withdraw_cue_1,
}

// No command here makes this many file operations, as `during` checks.
const last_operation = 200

// Runs a command that has to name just these files, each with both ways out, and give no receipt.
fn expect_untraced(command: Str, file_names: [Text]) {
  outcome = run(command)
  named = outcome.stderr.lines().filter_map(line => {
    (file_name, rest) = (try line.strip_prefix("narrator: can't trace public/")).cut(':')
    expect (rest else "").ends_with("Put the record back, or take the file out of public/")
    "{file_name}"
  })

  expect (outcome.exit_code, outcome.stdout) == (1, "") and named == file_names
}

test "an export whose excerpt was deleted holds up the receipt, and robots.txt doesn't"
    with scenarios {
  with_archive(() => {
    format = each("vtt", "txt")
    publish_middle(format)
    intact = contents_of(middle_record)
    _ = succeed("export ann")
    put("public/robots.txt", "")
    delete(middle_record)

    expect_untraced(trace_cue_1, ["middle.{format}"])
    expect_untraced(withdraw_cue_1, ["middle.{format}"])
    expect names_in("public") == ["middle.{format}", "robots.txt"]
    expect read_file("a/private/withdrawals/1/receipt.txt") is none
    expect run("export ann").exit_code == 3

    put(middle_record, intact)
    receipt = succeed("resume")
    expect listed(receipt, "Pulled") == ["ann.vtt", "middle.{format}"]
    expect listed(receipt, "In the public folder") == ["robots.txt"]
  })
}

test "so does one whose excerpt is damaged, or has other cues, until it's put back or taken out"
    with scenarios {
  with_archive(() => {
    publish_middle("txt")
    intact = contents_of(middle_record)
    put(middle_record, "damaged\n")
    expect_untraced(withdraw_cue_1, ["middle.txt"])

    delete(middle_record)
    _ = succeed("cut middle ann@0:00-0:10")
    for command in ["resume", trace_cue_1] { expect_untraced(command, ["middle.txt"]) }
    expect succeed("status")
      .ends_with("  1 ann@00:00:12.000-00:00:15.000 (closed, but not finished: run resume)\n")

    if each(true, false) {
      put(middle_record, intact)
      expect entries(succeed("resume"), "Pulled") == ["middle.txt at 00:00:00.000-00:00:10.000"]
    } else {
      delete("public/middle.txt")
      expect entries(succeed("resume"), "Pulled").is_empty()
    }
  })
}

// What people do to one excerpt and its files. A u8 picks one of whatever there is.
type Event =
  | export(is_text: Bool)
  | take_out(is_text: Bool)
  | edit_by_hand(is_text: Bool)
  | write_own(is_text: Bool)  // under a name that was never exported
  | restore_backup(u8)
  | damage
  | lose
  | recut(u8)

type Events = List<Event> where it.size <= 10

// Only the first two have the passage. The last two make the same text file.
const cuts: List<Text> = [
  "ann@0:10-0:30", "ann@0:00-0:20", "bob@0:10-0:30", "ann@0:30-0:50", "ann@0:25-0:50",
]

// `cut` is the one that it was exported from, or none if it's someone's own.
data Published { cut: Int?, is_edited: Bool = false, is_backup: Bool = false }

// `cut` is none while the record is lost or damaged.
data Excerpt {
  cut: Int? = none,
  is_damaged: Bool = false,
  public: Map<Text, Published> = Map(),
  backups: List<(Text, Text, Int)> = [],
}

fn file_named(is_text: Bool) -> Text {
  if is_text { "middle.txt" } else { "middle.vtt" }
}

fn Excerpt.export(edit self, file_name: Text) {
  outcome = run("export middle --format {file_name.trim_prefix("middle.")}")
  if @public.has(file_name) { return }  // Whether it's refused or a repeat, the file is as it was.
  expect (outcome.exit_code == 0) == (@cut is not none)
  cut = @cut else return
  @public[file_name] = Published { cut }

  // Nothing could tell apart two backups with the same contents.
  contents = contents_of("public/{file_name}")
  @backups.retain(((_, earlier, _)) => earlier != contents)
  @backups.push((file_name, contents, cut))
}

fn Excerpt.undergo(edit self, event: Event) {
  match event {
    :export(is_text) => @export(file_named(is_text))
    :take_out(is_text) => {
      delete("public/{file_named(is_text)}")
      _ = @public.swap_remove(file_named(is_text))
    }
    :edit_by_hand(is_text) => {
      edit file = @public.get(file_named(is_text)) else return
      if file.is_backup { return }  // That couldn't be told from an edit of the latest export.
      put("public/{file_named(is_text)}", contents_of("public/{file_named(is_text)}") + "edited")
      file.is_edited = true
    }
    :write_own(is_text) => {
      if @backups.any(((name, _, _)) => name == file_named(is_text)) { return }
      put("public/{file_named(is_text)}", "WEBVTT\n\nNOTE Exported by narrator\n")
      @public[file_named(is_text)] = Published { cut: none }
    }
    :restore_backup(choice) => {
      if @backups.is_empty() { return }
      (file_name, contents, cut) = @backups[Int(choice) % @backups.size]
      put("public/{file_name}", contents)
      @public[file_name] = Published { cut, is_backup: true }
    }
    :damage | :lose => {
      if event is :damage { put(middle_record, "") } else { delete(middle_record) }
      @cut = none
      @is_damaged = event is :damage
    }
    :recut(choice) => {
      cut = Int(choice) % cuts.size
      delete(middle_record)
      expect run("cut middle {cuts[cut]}").exit_code == 0
      @cut = cut
      @is_damaged = false
    }
  }
}

test "whatever became of an excerpt, a receipt waits for just the exports that lost their source" (
  first_cut: u8,
  is_text: Bool,
  events: Events,
) with scenarios {
  set_time_limit(120s)
  with_archive(() => {
    var excerpt = Excerpt {}
    opening: List<Event> = [:recut(first_cut), :export(is_text)]
    for event in opening + events { excerpt.undergo(event) }

    has_passage = excerpt.cut is some(0 | 1)
    left = if has_passage { List<Text>() } else { excerpt.public.keys().sorted() }
    untraced = left.filter(name => excerpt.public[name].cut is some(cut) and excerpt.cut != cut)
    if not untraced.is_empty() or excerpt.is_damaged {
      for command in [trace_cue_1, withdraw_cue_1] { expect_untraced(command, untraced) }
      expect names_in("public") == left
      for name in untraced { delete("public/{name}") }
      if untraced.is_empty() { delete(middle_record) }  // Damage alone still has to be mended.
    }

    put("public/robots.txt", "")
    unchecked = left.filter(name => {
      file = excerpt.public[name]
      not untraced.has(name) and (file.cut is none or file.is_edited)
    })

    expect listed(succeed(withdraw_cue_1), "In the public folder") == unchecked + ["robots.txt"]
    expect names_in("public") == left.filter(name => not untraced.has(name)) + ["robots.txt"]
  })
}

test "the same words from another place don't trace an export, even if it's repeated"
    with scenarios {
  with_archive(() => {
    publish_middle("txt")
    another = interview("cy").replace("cy says 1", "ann says 1").replace("cy says 2", "ann says 2")
    scenarios.write_file("fixed.vtt", another)
    _ = succeed("add fixed fixed.vtt")
    delete(middle_record)
    _ = succeed("cut middle fixed@0:10-0:30")
    if each(false, true) { _ = succeed("export middle --format txt") }
    expect_untraced(withdraw_cue_1, ["middle.txt"])
  })
}

test "every such file is named, and all else is stopped and pulled" with scenarios {
  with_archive(() => {
    publish_middle("vtt")
    for arguments in ["middle --format txt", "bob", "ann", "ann --format txt"] {
      _ = succeed("export {arguments}")
    }

    exporter = start_review("export ann")
    delete(middle_record)
    put("private/transcripts/bob.json", "")
    is_stuck = each(false, true)
    if is_stuck { deny(["a/public/ann.txt"]) }

    untraced: List<Text> = ["bob.vtt", "middle.txt", "middle.vtt"]
    expect_untraced(withdraw_cue_1, untraced)
    expect names_in("public").filter(name => not is_stuck or name != "ann.txt") == untraced
    expect exporter.wait_for_exit(1s) == 3
  })
}

test "whatever interrupts an export, a file that it published is known" with scenarios {
  set_time_limit(120s)
  with_archive(() => {
    _ = succeed("cut middle ann@0:10-0:30")
    _ = simulate(() => run("export middle --format txt"))
    scenarios.power_loss()
    delete(middle_record)
    if names_in("public").is_empty() {
      _ = succeed(withdraw_cue_1)
    } else {
      expect_untraced(withdraw_cue_1, ["middle.txt"])
    }
  })
}

test "of two cuts that race to one public name, the file is traced to the winner" with scenarios {
  set_time_limit(120s)
  with_archive(() => {
    _ = succeed("cut middle ann@0:10-0:30")
    (_, rival) = during("export middle --format txt", last_operation, () => {
      delete(middle_record)
      _ = succeed("cut middle bob@0:10-0:30")
      began = Clock.monotonic()
      _ = run("export middle --format txt")
      Clock.monotonic() - began
    }, patience: 1h)

    time_taken = rival else return
    expect time_taken < 1s
    if contents_of("public/middle.txt").contains("ann says") {
      expect_untraced(withdraw_cue_1, ["middle.txt"])
    } else {
      expect not succeed(withdraw_cue_1).contains("middle.txt")
    }
  })
}

test "a record that's put back during a withdrawal lets no receipt past its file" with scenarios {
  set_time_limit(120s)
  with_archive(() => {
    publish_middle("txt")
    intact = contents_of(middle_record)
    delete(middle_record)
    (outcome, _) =
      during(withdraw_cue_1, last_operation, () => put(middle_record, intact), patience: 1m)

    expect (outcome.exit_code == 0) == names_in("public").is_empty()
  })
}

test "an export whose own record is damaged can't be traced until it's repeated" with scenarios {
  with_archive(() => {
    _ = succeed("export bob")
    records = names_in("private/exports").filter(name => name.ends_with(".json"))
    put("private/exports/{each(records)}", "")
    expect_untraced(withdraw_cue_1, ["bob.vtt"])
    _ = succeed("export bob")
    expect not succeed("resume").contains("bob.vtt")
  })
}

test "taking out a damaged excerpt's files is enough, but only for that excerpt" with scenarios {
  with_archive(() => {
    publish_middle("txt")
    _ = succeed("export middle")
    bob = contents_of("private/transcripts/bob.json")
    for record in [middle_record, "private/transcripts/bob.json"] { put(record, "") }
    expect_untraced(withdraw_cue_1, ["middle.txt", "middle.vtt"])

    delete("public/middle.txt")
    expect_untraced("resume", ["middle.vtt"])
    delete("public/middle.vtt")
    expect run("resume").stderr.contains("bob.json is damaged")

    put("private/transcripts/bob.json", bob)
    receipt = succeed("resume")
    expect listed(receipt, "Pulled").is_empty() and succeed(withdraw_cue_1) == receipt
    expect run("withdraw bob@0:00-0:10").stderr.contains("middle.json is damaged")
  })
}

type Mishap = damaged | lost | renamed | made_again

fn spoil_ann(mishap: Mishap) {
  if mishap is :damaged { return put(ann_record, "") }
  delete(ann_record)
  if mishap is :renamed { _ = succeed("add anne ann.vtt") }
  if mishap is :made_again {
    scenarios.write_file("other.vtt", "WEBVTT\n\n00:00.000 --> 00:05.000\nHello\n")
    _ = succeed("add ann other.vtt")
  }
}

test "the withdrawn interview's own export closes the passage, and has both ways out"
    with scenarios {
  with_archive(() => {
    format = each("vtt", "txt")
    _ = succeed("export ann --format {format}")
    intact = contents_of(ann_record)
    spoil_ann(each(Mishap.all))

    for command in [trace_cue_1, withdraw_cue_1, "resume"] {
      expect_untraced(command, ["ann.{format}"])
    }

    expect succeed("status").ends_with("(closed, but not finished: run resume)\n")
    is_put_back = each(true, false)
    if is_put_back { put(ann_record, intact) } else { delete("public/ann.{format}") }
    expect listed(succeed("resume"), "Pulled").size == if is_put_back { 1 } else { 0 }
    expect names_in("public").is_empty() and succeed("status").ends_with("(finished)\n")

    put(ann_record, intact)
    expect run("export ann").exit_code == 3
  })
}

test "so does an excerpt's export, when the excerpt and the interview are both lost"
    with scenarios {
  with_archive(() => {
    publish_middle("txt")
    intact = contents_of(ann_record)
    for record in [ann_record, middle_record] { delete(record) }
    expect_untraced(withdraw_cue_1, ["middle.txt"])

    put(ann_record, intact)
    expect run("export ann").exit_code == 3
  })
}

test "an untraced file doesn't turn a mistake into a withdrawal" with scenarios {
  with_archive(() => {
    publish_middle("txt")
    delete(middle_record)
    if each(false, true) { _ = succeed("cut middle bob@0:00-0:10") }
    for mistake in ["anne@0:12-0:15", "ann@2:00-3:00", "middle@0:00-0:10"] {
      expect run("withdraw {mistake}").exit_code == 1
    }

    expect succeed("status").ends_with("Withdrawals: none\n")
  })
}

test "a mistake that an untraced interview hid is refused once that's put back" with scenarios {
  with_archive(() => {
    _ = succeed("export ann")
    intact = contents_of(ann_record)
    spoil_ann(each(Mishap.all))
    expect_untraced("withdraw ann@2:00-3:00", ["ann.vtt"])

    put(ann_record, intact)
    expect run("resume").stderr.contains("there are no words in")
    expect succeed("status").ends_with("(refused as a likely mistake)\n")
  })
}

// Leaves the archive as the program did before it recorded exports.
fn forget_exports() {
  delete("private/exports")
  scenarios.wait(1m)
  if each(false, true) { _ = succeed("init") }
}

test "an older archive's WebVTT export is known by its note, and its text export isn't"
    with scenarios {
  with_archive(() => {
    publish_middle("vtt")
    _ = succeed("export middle --format txt")
    forget_exports()
    _ = succeed("export bob")
    delete(middle_record)
    if each(false, true) { _ = succeed("cut middle ann@0:20-0:30") }

    expect_untraced(withdraw_cue_1, ["middle.vtt"])
    delete("public/middle.vtt")
    expect listed(succeed("resume"), "In the public folder") == ["middle.txt"]
  })
}

test "an older export is named if its transcript is damaged, or once it's been repeated"
    with scenarios {
  with_archive(() => {
    publish_middle("txt")
    forget_exports()
    if each(false, true) {
      put(middle_record, "")
    } else {
      _ = succeed("export middle --format txt")
      delete(middle_record)
    }

    expect_untraced(withdraw_cue_1, ["middle.txt"])
  })
}

test "an older export holds up nothing while its transcript is sound, even if it's edited"
    with scenarios {
  with_archive(() => {
    publish_middle("vtt")
    _ = succeed("export bob")
    forget_exports()
    put("public/middle.vtt", contents_of("public/middle.vtt").replace("says", "said"))
    expect listed(succeed("withdraw ann@0:50-1:00"), "In the public folder") == ["middle.vtt"]
  })
}

test "resume also finishes a repeat that an untraced file held up" with scenarios {
  with_archive(() => {
    publish_middle("txt")
    intact = contents_of(middle_record)
    exported = contents_of("public/middle.txt")
    receipt = succeed(withdraw_cue_1)
    put("public/middle.txt", exported)
    delete(middle_record)
    expect_untraced(withdraw_cue_1, ["middle.txt"])
    expect succeed("status").ends_with("(closed, but not finished: run resume)\n")

    if each(true, false) { put(middle_record, intact) } else { delete("public/middle.txt") }
    expect succeed("resume").starts_with(receipt) and names_in("public").is_empty()
    expect succeed("status").ends_with("(finished)\n") and succeed("resume") == ""
  })
}

test "once an export has left, it's known if it comes back, and a notice in its place isn't ours"
    with scenarios {
  with_archive(() => {
    publish_middle("txt")
    if each(false, true) { put("public/middle.txt", "ann says 1, edited") }
    export = contents_of("public/middle.txt")
    if each(false, true) {
      _ = succeed(withdraw_cue_1)
      delete(middle_record)
    } else {
      delete(middle_record)
      expect_untraced(withdraw_cue_1, ["middle.txt"])
      delete("public/middle.txt")
      _ = succeed("resume")
    }

    put("public/middle.txt", "This excerpt has been withdrawn.")
    expect listed(succeed("withdraw bob@0:00-0:10"), "In the public folder") == ["middle.txt"]
    put("public/middle.txt", export)
    expect_untraced("withdraw bob@0:10-0:20", ["middle.txt"])
  })
}

test "a stopped job whose source is gone doesn't block the way out" with scenarios {
  with_archive(() => {
    publish_middle("txt")
    exporter = start_review("export middle")
    if each(false, true) { delete(middle_record) } else { put(middle_record, "") }
    expect_untraced(withdraw_cue_1, ["middle.txt"])
    expect answer(exporter, "y") == 3

    delete("public/middle.txt")
    [stopped] = entries(succeed("resume"), "Jobs stopped") else panic("one job was stopped")
    expect stopped.starts_with("export middle.vtt at times that are no longer known (process ")
  })
}

test "an export in an older wording is still traced, even to an excerpt that's cut again"
    with scenarios {
  with_archive(() => {
    file_name = file_named(each(false, true))
    if each(false, true) { _ = fix(1, "won") }
    publish_middle(file_name.cut('.').1 else panic("it has an extension"))
    backup = contents_of(middle_record)
    is_edited = each(false, true)
    older = contents_of("public/{file_name}") + if is_edited { "edited" } else { "" }
    _ = fix(1, "one")
    match each("kept", "cut again", "put back", "interview lost") {
      "cut again" => {
        delete(middle_record)
        _ = succeed("cut middle ann@0:10-0:30")
      }
      "put back" => put(middle_record, backup)
      "interview lost" => delete(ann_record)
      else => {}
    }

    put("public/{file_name}", older)
    expect succeed("withdraw bob@0:00-0:10").contains(file_name) == is_edited
    _ = run(withdraw_cue_1)
    expect contents_of("private/withdrawals/2/pulled/{file_name}") == older
  })
}

test "other words from the same place aren't a correction, if no correction gave them"
    with scenarios {
  with_archive(() => {
    _ = succeed("export ann")
    delete(ann_record)
    scenarios.write_file("retyped.vtt", interview("ann").replace("says 5", "says five"))
    _ = succeed("add ann retyped.vtt")
    expect_untraced("withdraw bob@0:00-0:10", ["ann.vtt"])
  })
}

test "a correction doesn't change what file times say of an older export" with scenarios {
  with_archive(() => {
    publish_middle("vtt")
    is_edited = each(false, true)
    if is_edited {
      put("public/middle.vtt", contents_of("public/middle.vtt") + "edited")
    }

    forget_exports()
    is_remade = each(false, true)
    if is_remade {
      delete(middle_record)
      _ = succeed("cut middle ann@0:10-0:20")
    }

    for words in ["won", "one"] {
      scenarios.wait(1m)
      _ = fix(1, words)
    }

    if is_remade {
      return expect_untraced("withdraw ann@0:50-1:00", ["middle.vtt"])
    }

    expect succeed("withdraw ann@0:50-1:00").contains("middle.vtt") == is_edited
  })
}
