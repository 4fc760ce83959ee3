// Exports whose transcripts have been damaged, lost or made again.
import server/scenarios { read_file }
import ./helpers { contents_of, delete, entries, listed, names_in, put, run, succeed, with_archive }

const withdraw_passage = "withdraw ann@0:12-0:15"
const trace_passage = "trace ann@0:12-0:15"
const middle_record = "private/transcripts/middle.json"

// Publishes an excerpt that has the passage, and returns its record.
fn publish_middle(format: Str) -> Text {
  _ = succeed("cut middle ann@0:10-0:30")
  _ = succeed("export middle --format {format}")
  contents_of(middle_record)
}

// Runs a command that has to name just these files, each with both ways out, and give no receipt.
fn expect_untraced(command: Str, file_names: [Text]) {
  outcome = run(command)
  named = outcome.stderr.lines().filter_map(line => {
    (file_name, rest) = (try line.strip_prefix("narrator: can't trace public/")).cut(':')
    expect (rest else "").ends_with("Put the record back, or take the file out of public/")
    "{file_name}"
  })

  expect (outcome.exit_code, outcome.stdout) == (1, "") and named == file_names
}

test "an export whose excerpt was deleted holds up the receipt, and robots.txt doesn't"
    with scenarios {
  with_archive(() => {
    format = each("vtt", "txt")
    intact = publish_middle(format)
    _ = succeed("export ann")
    put("public/robots.txt", "")
    delete(middle_record)

    expect_untraced(trace_passage, ["middle.{format}"])
    expect_untraced(withdraw_passage, ["middle.{format}"])
    expect names_in("public") == ["middle.{format}", "robots.txt"]
    expect read_file("a/private/withdrawals/1/receipt.txt") is none
    expect run("export ann").exit_code == 3

    put(middle_record, intact)
    receipt = succeed("resume")
    expect listed(receipt, "Pulled") == ["ann.vtt", "middle.{format}"]
    expect listed(receipt, "In the public folder") == ["robots.txt"]
  })
}

test "so does one whose excerpt is damaged, or has other cues, until it's put back or taken out"
    with scenarios {
  with_archive(() => {
    intact = publish_middle("txt")
    put(middle_record, "damaged\n")
    expect_untraced(withdraw_passage, ["middle.txt"])

    delete(middle_record)
    _ = succeed("cut middle ann@0:00-0:10")
    for command in ["resume", trace_passage] { expect_untraced(command, ["middle.txt"]) }
    expect succeed("status")
      .ends_with("  1 ann@00:00:12.000-00:00:15.000 (closed, but not finished: run resume)\n")

    if each(true, false) {
      put(middle_record, intact)
      expect entries(succeed("resume"), "Pulled") == ["middle.txt at 00:00:00.000-00:00:10.000"]
    } else {
      delete("public/middle.txt")
      expect entries(succeed("resume"), "Pulled").is_empty()
    }
  })
}
