// Records in private/exports/ that are damaged, and put back from a backup.
import server/scenarios
import ./helpers { contents_of, entries, listed, names_in, put, run, succeed, with_archive }

const withdraw_passage = "withdraw ann@0:12-0:15"

fn edit_by_hand(file_name: Str) {
  put("public/{file_name}", contents_of("public/{file_name}") + "NOTE edited\n")
}

// Has a withdrawal held up by an edited file whose name's record is damaged. Returns that record.
fn get_held_up(file_name: Str) -> Text {
  edit_by_hand(file_name)
  intact = contents_of("private/exports/{file_name}.json")
  put("private/exports/{file_name}.json", "damaged\n")
  outcome = run(withdraw_passage)
  expect outcome.exit_code == 1 and outcome.stderr.contains("can't trace public/{file_name}")
  intact
}

test "once its record is back, resume pulls an edited file that has the passage" with scenarios {
  with_archive(() => {
    _ = succeed("cut middle ann@0:10-0:30") + succeed("export middle")
    put("private/exports/middle.vtt.json", get_held_up("middle.vtt"))
    expect entries(succeed("resume"), "Pulled") == ["middle.vtt at 00:00:00.000-00:00:10.000"]
    expect names_in("public").is_empty()
  })
}

test "an innocent one stays, and holds up neither that withdrawal nor a later one" with scenarios {
  with_archive(() => {
    _ = succeed("export bob")
    put("private/exports/bob.vtt.json", get_held_up("bob.vtt"))
    for command in ["resume", "withdraw ann@0:00-0:10"] {
      expect listed(succeed(command), "In the public folder") == ["bob.vtt"]
    }
  })
}
