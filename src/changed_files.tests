// Files that come back changed, after their export was pulled or taken out.
import server/scenarios { CommandResult }
import ./helpers { contents_of, entries, names_in, put, run, succeed, with_readme_archive }

const withdraw_passage = "withdraw ann@0:12-0:15"

// Publishes the interview as winter.vtt and withdraws from it. Returns the file and the receipt.
fn pull_winter() -> (Text, Text) {
  _ = succeed("export ann --as winter")
  (contents_of("public/winter.vtt"), succeed(withdraw_passage))
}

test "a repeat pulls a file that has come back with other line ends" with scenarios {
  with_readme_archive(() => {
    (winter, receipt) = pull_winter()
    put("public/winter.vtt", winter.replace("\n", "\r\n"))
    preview = succeed("trace ann@0:12-0:15")
    expect entries(preview, "Public files") == ["winter.vtt at 00:00:10.000-00:00:20.000"]
    expect not preview.contains("not checked")

    addendum = succeed(withdraw_passage).strip_prefix("{receipt}\nAddendum 1 ") else ""
    expect entries(addendum, "Pulled") == entries(preview, "Public files")
    expect names_in("public").is_empty()
  })
}

test "another withdrawal pulls one in which the withdrawn cue was blanked" with scenarios {
  with_readme_archive(() => {
    (winter, _) = pull_winter()
    put("public/winter.vtt", winter.replace("<v Ann>My brother hid the money.", "[withdrawn]"))
    expect entries(succeed("withdraw ann@0:02-0:03"), "Pulled")
      == ["winter.vtt at 00:00:00.000-00:00:10.000"]
  })
}

test "the name's next export ends that, and a repeat names the file that it didn't check"
    with scenarios {
  with_readme_archive(() => {
    (_, receipt) = pull_winter()
    _ = succeed("cut safe ann@0:20-0:30") + succeed("export safe --as winter")
    put("public/winter.vtt", contents_of("public/winter.vtt") + "a footnote\n")
    warning = "narrator: public/winter.vtt isn't exactly an export, and wasn't checked\n"
    expect run(withdraw_passage) == CommandResult { stdout: receipt, stderr: warning }
    expect names_in("public") == ["winter.vtt"]
  })
}
