// Records in private/exports/ that are damaged, and put back from a backup.
import codec
import sha256
import server/scenarios
import ./helpers {
  contents_of, delete, edit_by_hand, entries, fix, listed, names_in, publish_middle, put, run,
  succeed, with_archive, withdraw_cue_1,
}

// Has a withdrawal held up by an edited file whose name's record is damaged. Returns that record.
fn get_held_up(file_name: Str) -> Text {
  edit_by_hand(file_name)
  intact = contents_of("private/exports/{file_name}.json")
  put("private/exports/{file_name}.json", "damaged\n")
  outcome = run(withdraw_cue_1)
  expect outcome.exit_code == 1 and outcome.stderr.contains("can't trace public/{file_name}")
  intact
}

test "once its record is back, resume pulls an edited file that has the passage" with scenarios {
  with_archive(() => {
    publish_middle()
    put("private/exports/middle.vtt.json", get_held_up("middle.vtt"))
    expect entries(succeed("resume"), "Pulled") == ["middle.vtt at 00:00:00.000-00:00:10.000"]
    expect names_in("public").is_empty()
  })
}

test "an innocent one stays, and holds up neither that withdrawal nor a later one" with scenarios {
  with_archive(() => {
    _ = succeed("export bob")
    put("private/exports/bob.vtt.json", get_held_up("bob.vtt"))
    for command in ["resume", "withdraw ann@0:00-0:10"] {
      expect listed(succeed(command), "In the public folder") == ["bob.vtt"]
    }
  })
}

// Publishes a file with the passage and an innocent one, under their own names or others.
fn publish(is_renamed: Bool, is_edited: Bool) {
  _ = succeed("cut middle ann@0:10-0:30")
  for (name, other) in [("middle", "winter"), ("bob", "ann")] {
    public_name = if is_renamed { other } else { name }
    _ = succeed("export {name} --as {public_name}")
    if is_edited { edit_by_hand("{public_name}.vtt") }
  }
}

// Returns what a report lists, and then what later commands do with the files, even one that comes
// back after its name has gone to another.
fn aftermath(report: Str, originals: [(Text, Text)]) -> List<Text> {
  var seen = [report.cut_text("\n\n").1 else ""].map(text => "{text}")
  seen.push(fix(1, "Bob's one", "bob"))
  for round, command in ["withdraw ann@0:00-0:10", "withdraw ann@0:20-0:30"] {
    seen.push("{succeed(command).cut_text("\n\n").1 else ""}{names_in("public")}")
    if round > 0 { continue }
    for (file_name, contents) in originals {
      delete("public/{file_name}")
      _ = succeed("export bob --as {file_name.trim_suffix(".vtt")}")
      put("public/{file_name}", contents)
    }
  }

  seen
}

test "whichever record was damaged, once it's back all goes as if it never had been"
    with scenarios {
  set_time_limit(120s)
  (is_renamed, is_edited) = (each(false, true), each(false, true))
  (record_number, damage) = (each(0..8), each("", "damaged\n"))
  var outcomes = List<List<Text>>()
  for is_damaged in [false, true] {
    with_archive(() => {
      publish(is_renamed, is_edited)
      originals = names_in("public").map(name => (copy name, contents_of("public/{name}")))
      records = ["exports", "transcripts"].flat_map(folder => {
        names_in("private/{folder}").map(name => "private/{folder}/{name}")
      })

      expect records.size == 8
      intact = contents_of(records[record_number])
      if is_damaged { put(records[record_number], damage) }
      first = run(withdraw_cue_1)
      if first.exit_code != 0 { expect is_damaged and run("resume").exit_code == 1 }
      put(records[record_number], intact)
      outcomes.push(aftermath(first.stdout + succeed("resume"), originals))
    })
  }

  expect outcomes[0] == outcomes[1]
}

test "an edited file that was taken out instead still gets past no receipt" with scenarios {
  with_archive(() => {
    _ = succeed("cut middle ann@0:10-0:30") + succeed("export middle --as winter")
    intact = get_held_up("winter.vtt")
    edited = contents_of("public/winter.vtt")
    delete("public/winter.vtt")
    _ = succeed("resume")

    is_used_again = each(false, true)
    if is_used_again { _ = succeed("export bob --as winter") }
    put("public/winter.vtt", edited)
    expect run("withdraw ann@0:50-1:00").stderr.contains("can't trace public/winter.vtt")
    if is_used_again {
      expect run(withdraw_cue_1).exit_code == 1
      expect listed(succeed("withdraw bob@0:00-0:10"), "Pulled") == ["winter.vtt"]
    } else if each(false, true) {
      put("private/exports/winter.vtt.json", intact)
      expect listed(succeed("resume"), "In the public folder") == ["winter.vtt"]
    } else {
      expect succeed(withdraw_cue_1).contains("Addendum 1") and names_in("public").is_empty()
    }
  })
}

fn hash(text: Str) -> Text { codec.hex(sha256.sha256(text)) }

test "the record helps too if an older version of the program was held up" with scenarios {
  with_archive(() => {
    _ = succeed("cut middle ann@0:10-0:30")
    name = each("middle", "bob")
    _ = succeed("export {name} --as winter")
    intact = get_held_up("winter.vtt")

    // This is what that version saved.
    notes = "private/withdrawals/1/untraced"
    note = contents_of("{notes}/{names_in(notes)[0]}")
    for path in [notes, "private/exports/winter.vtt.unknown"] { delete(path) }
    put("{notes}/{hash("winter.vtt winter")}.json", note)
    put("private/exports/{hash("winter.vtt\n{contents_of("public/winter.vtt")}")}.json", "")

    if each(false, true) {
      expect run("resume").stderr.contains("winter.vtt.json is damaged")
    }

    put("private/exports/winter.vtt.json", intact)
    title = if name == "bob" { "In the public folder" } else { "Pulled" }
    expect listed(succeed("resume"), title) == ["winter.vtt"]
    _ = succeed("withdraw ann@0:00-0:10")
  })
}
