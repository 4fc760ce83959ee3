// Files that come back changed, after their export was pulled or taken out.
import server/scenarios { CommandResult }
import ./helpers {
  contents_of, delete, edit_by_hand, entries, fix, listed, names_in, put, run, succeed, trace_cue_1,
  with_archive, with_readme_archive, withdraw_cue_1,
}

// Publishes the interview as winter.vtt and withdraws from it. Returns the file and the receipt.
fn pull_winter() -> (Text, Text) {
  _ = succeed("export ann --as winter")
  (contents_of("public/winter.vtt"), succeed(withdraw_cue_1))
}

test "a repeat pulls a file that has come back with other line ends" with scenarios {
  with_readme_archive(() => {
    (winter, receipt) = pull_winter()
    put("public/winter.vtt", winter.replace("\n", "\r\n"))
    preview = succeed(trace_cue_1)
    expect entries(preview, "Public files") == ["winter.vtt at 00:00:10.000-00:00:20.000"]
    expect not preview.contains("not checked")

    addendum = succeed(withdraw_cue_1).strip_prefix("{receipt}\nAddendum 1 ") else ""
    expect entries(addendum, "Pulled") == entries(preview, "Public files")
    expect names_in("public").is_empty()
  })
}

test "another withdrawal pulls one in which the withdrawn cue was blanked" with scenarios {
  with_readme_archive(() => {
    (winter, _) = pull_winter()
    put("public/winter.vtt", winter.replace("<v Ann>My brother hid the money.", "[withdrawn]"))
    expect entries(succeed("withdraw ann@0:02-0:03"), "Pulled")
      == ["winter.vtt at 00:00:00.000-00:00:10.000"]
  })
}

test "the name's next export ends that, and a repeat names the file that it didn't check"
    with scenarios {
  with_readme_archive(() => {
    (_, receipt) = pull_winter()
    _ = succeed("cut safe ann@0:20-0:30") + succeed("export safe --as winter")
    edit_by_hand("winter.vtt")
    warning = "narrator: public/winter.vtt isn't exactly an export, and wasn't checked\n"
    expect run(withdraw_cue_1) == CommandResult { stdout: receipt, stderr: warning }
    expect names_in("public") == ["winter.vtt"]
  })
}

test "whatever interrupts the name's next export, a changed file still goes with the one that got it"
    with scenarios {
  set_time_limit(120s)
  with_archive(() => {
    _ = succeed("export ann --as winter") + succeed(withdraw_cue_1)
    _ = simulate(() => run("export bob --as winter"))
    was_published = not names_in("public").is_empty()
    is_withdrawn = was_published and each(false, true)
    if is_withdrawn { _ = succeed("withdraw bob@0:00-0:10") }

    put("public/winter.vtt", "changed")
    _ = succeed(if was_published { "withdraw bob@0:00-0:10" } else { withdraw_cue_1 })
    expect names_in("public").is_empty()
  })
}

test "a changed file holds up nothing, and corrections ignore it" with scenarios {
  with_archive(() => {
    _ = succeed("cut middle ann@0:10-0:30") + succeed("export middle --as winter")
    changed = contents_of("public/winter.vtt") + "a footnote\n"
    _ = succeed(withdraw_cue_1)
    put("public/winter.vtt", changed)
    if each(false, true) {
      _ = succeed(withdraw_cue_1)
      put("public/winter.vtt", changed)
    }

    expect fix(2, "two").ends_with("updated: none\n\nPublic files left alone: none\n")
    delete("private/transcripts/middle.json")
    if each(false, true) { put("private/exports/winter.vtt.former", "") }
    expect listed(succeed("withdraw ann@0:20-0:30"), "In the public folder") == ["winter.vtt"]
    expect contents_of("public/winter.vtt") == changed
  })
}

test "a changed file is listed with its last export's positions, and not its namesake's"
    with scenarios {
  with_archive(() => {
    _ = succeed("cut middle ann@0:10-0:30") + succeed("export middle --as ann")
    _ = succeed(withdraw_cue_1)
    put("public/ann.vtt", "changed")
    expect entries(succeed("withdraw ann@0:22-0:23"), "Pulled")
      == ["ann.vtt at 00:00:10.000-00:00:20.000"]
  })
}

// Each of these excerpts is the one of Ann's cues that has its position. The last has the very name
// that they're all published under.
const takes: List<Text> = ["take0", "take1", "take2", "winter"]

type Take = Int where 0 <= it <= 3

// What happens to winter.txt. A u8 picks one of its exports so far.
type Event =
  | publish(Take)  // in place of whatever is there
  | take_out
  | take_out_as_untraced
  | bring_back(u8)
  | bring_back_changed
  | empty_pulled_folders
  | forget_newer_records
  | withdraw(Take)

type Events = List<Event> where it.size <= 12
type Public = nothing | exact(Take) | changed

// `is_free` is whether a withdrawal has seen the name's file leave since its last export.
data Address {
  public: Public = :nothing,
  exported: List<Take> = [],
  withdrawn: Set<Take> = Set(),
  is_free: Bool = false,
  changes: Int = 0,
}

fn passage_of(cue: Int) -> Text { "ann@0:{cue}2-0:{cue}3" }

// Leaves just the records that the program kept before it pulled changed files.
fn forget_newer_records() {
  for name in names_in("private/exports") {
    is_older = name is "all-recorded" | "winter.txt.json" or name.trim_suffix(".json").size == 64
    if not is_older { delete("private/exports/{name}") }
  }
}

fn Address.take_out(edit self) {
  delete("public/winter.txt")
  @public = :nothing
}

fn Address.withdraw(edit self, cue: Take) {
  is_due = match @public {
    :nothing => false
    :exact(source) => source == cue
    :changed => @exported.last() == cue or (@is_free and takes[cue] == "winter")
  }

  preview = succeed("trace {passage_of(cue)}")
  expect entries(preview, "Public files").size == if is_due { 1 } else { 0 }
  outcome = run("withdraw {passage_of(cue)}")
  if is_due {
    @public = :nothing
    @is_free = true
  }

  expect outcome.exit_code == 0 and names_in("public").is_empty() == (@public is :nothing)
  expect preview.contains("not checked") == (@public is :changed)
  expect outcome.stderr.contains("winter.txt") == (@public is :changed and @withdrawn.has(cue))
  @withdrawn.add(cue)
}

fn Address.undergo(edit self, event: Event) {
  match event {
    :publish(cue) => {
      if @withdrawn.has(cue) { return }
      @take_out()
      _ = succeed("export {takes[cue]} --as winter --format txt")
      @exported.push(cue)
      @public = :exact(cue)
      @is_free = false
    }
    :take_out => @take_out()
    :take_out_as_untraced => {
      :exact(cue) = copy @public else return
      record = "private/transcripts/{takes[cue]}.json"
      intact = contents_of(record)
      delete(record)
      expect run("withdraw bob@0:00-0:10").exit_code == 1
      @take_out()
      _ = succeed("resume")
      put(record, intact)
      @is_free = true
    }
    :bring_back(choice) => {
      cue = @exported[Int(choice) % @exported.size]
      put("public/winter.txt", "ann says {cue}\n")
      @public = :exact(cue)
    }
    :bring_back_changed => {
      @changes += 1
      put("public/winter.txt", "change {@changes}\n")
      @public = :changed
    }
    :empty_pulled_folders => for number in names_in("private/withdrawals") {
      folder = "private/withdrawals/{number}/pulled"
      for name in names_in(folder) { delete("{folder}/{name}") }
    }
    :forget_newer_records => forget_newer_records()
    :withdraw(cue) => @withdraw(cue)
  }
}

test "in an older archive, a name has still gone to an export whose transcript is lost"
    with scenarios {
  with_archive(() => {
    _ = succeed("export ann --as winter --format txt") + succeed(withdraw_cue_1)
    _ = succeed("cut bees bob@0:00-0:10") + succeed("export bees --as winter --format txt")
    if each(false, true) {
      _ = succeed("withdraw bob@0:00-0:10")
      delete("private/transcripts/bees.json")
    } else {
      delete("private/transcripts/bees.json")
      expect run(withdraw_cue_1).exit_code == 1
      delete("public/winter.txt")
      _ = succeed("resume")
    }

    forget_newer_records()
    put("public/winter.txt", "changed")
    expect run(withdraw_cue_1).exit_code == 0 and names_in("public") == ["winter.txt"]

    _ = succeed("cut bees bob@0:10-0:20")
    expect listed(succeed("withdraw bob@0:10-0:20"), "Pulled") == ["winter.txt"]
  })
}

test "an older export is found in any wording, even if the pulled file was moved back"
    with scenarios {
  with_archive(() => {
    _ = fix(0, "nought") + succeed("export ann --as winter --format txt")
    _ = succeed(withdraw_cue_1) + fix(0, "zero")
    delete("private/withdrawals/1/pulled/winter.txt")
    forget_newer_records()
    put("public/winter.txt", "changed")
    expect succeed(withdraw_cue_1).contains("Addendum 1") and names_in("public").is_empty()
  })
}

test "if an older archive has lost its files' times, each of a name's exports counts"
    with scenarios {
  with_archive(() => {
    for narrator in ["bob", "ann"] {
      delete("public/winter.txt")
      _ = succeed("export {narrator} --as winter --format txt")
    }

    _ = succeed(withdraw_cue_1)
    forget_newer_records()
    scenarios.wait(1m)
    for name in names_in("private/exports") {
      put("private/exports/{name}", contents_of("private/exports/{name}"))
    }

    put("public/winter.txt", "changed")
    _ = succeed(each(withdraw_cue_1, "withdraw bob@0:00-0:10"))
    expect names_in("public").is_empty()
  })
}

test "whatever became of a name, a changed file under it goes with the last export's passage" (
  first: Take,
  events: Events,
  is_older: Bool,
) with scenarios {
  set_time_limit(120s)
  with_archive(() => {
    for cue, name in takes { _ = succeed("cut {name} ann@0:{cue}0-0:{cue + 1}0") }
    var address = Address {}
    opening: List<Event> = [:publish(first), :withdraw(first)]
    for event in opening + events { address.undergo(event) }

    if is_older { forget_newer_records() }
    for cue in 0..4 {
      address.undergo(:bring_back_changed)
      address.withdraw(cue)
    }
  })
}
