// Which passages are refused as likely mistakes, once an interview has been lost and added again.
import server/scenarios { write_file }
import ./helpers {
  ann_record, contents_of, cut_ann_short, delete, entries, listed, names_in, publish_middle, put,
  refused, run, start_review, succeed, trace_cue_1, with_readme_archive, withdraw_cue_1,
}

test "a passage that only an excerpt still has can be withdrawn" with scenarios {
  with_readme_archive(() => {
    publish_middle()
    exporter = start_review("export middle --format txt")
    cut_ann_short()
    receipt = succeed(withdraw_cue_1)
    expect entries(receipt, "Pulled") == ["middle.vtt at 00:00:00.000-00:00:10.000"]
    expect listed(receipt, "Jobs stopped") == ["export middle.txt"]
    expect exporter.wait_for_exit(1s) == 3 and run("export middle").exit_code == 3
    expect run("withdraw ann@0:40-0:45")
      == refused("there are no words in ann@00:00:40.000-00:00:45.000")
  })
}

test "trace finds it too" with scenarios {
  with_readme_archive(() => {
    publish_middle()
    cut_ann_short()
    expect succeed(trace_cue_1) == """
      Passage: ann@00:00:12.000-00:00:15.000

      Public files that have it:
        middle.vtt at 00:00:00.000-00:00:10.000

      Jobs that use it: none

      Transcripts that have it:
        middle at 00:00:00.000-00:00:10.000 (made from ann@00:00:10.000-00:00:30.000)

      """
  })
}

type Successor = cut_short | other_times | an_excerpt
type History = none_before | held_up | refused

// Gives the lost interview's name to a transcript that lacks its last two cues.
fn replace_ann(successor: Successor) {
  if successor is :cut_short { return cut_ann_short() }
  write_file("other.vtt", "WEBVTT\n\n01:00.000 --> 01:10.000\nHello\n")
  if successor is :other_times {
    _ = succeed("add ann other.vtt")
  } else {
    _ = succeed("add cy other.vtt") + succeed("combine ann cy")
  }
}

test "whatever has the interview's name, a passage is a mistake just if no transcript has it"
    with scenarios {
  with_readme_archive(() => {
    publish_middle()
    _ = succeed("cut late middle@0:10-0:20") + succeed("export late --as winter")
    (passage, files): (Str, List<Text>) = each(
      ("ann@0:12-0:15", ["middle.vtt"]),
      ("ann@0:29-0:45", ["middle.vtt", "winter.vtt"]),
      ("ann@0:30-0:45", []),
    )

    // The earlier runs are made while no transcript can be found.
    history = each(History.all)
    records = ["middle", "late"].map(name => "private/transcripts/{name}.json")
    intact = records.map(record => (copy record, contents_of(record)))
    for record in records + ["{ann_record}"] { delete(record) }
    if history is not :none_before { expect run("withdraw {passage}").exit_code == 1 }
    replace_ann(each(Successor.all))
    if history is :refused { expect run("resume").exit_code == 1 }
    for (record, contents) in intact { put(record, contents) }

    is_resumable = history is :held_up or (history is :refused and not files.is_empty())
    expect succeed("status").contains("not finished") == is_resumable
    finish: Text = if is_resumable and each(false, true) { "resume" } else { "withdraw {passage}" }
    for (command, title) in [("trace {passage}", "Public files"), (finish, "Pulled")] {
      if files.is_empty() {
        expect run(command).exit_code == 1
      } else {
        expect listed(succeed(command), title) == files
      }
    }

    expect names_in("public").size == 2 - files.size and succeed("resume") == ""
    expect run("export middle").exit_code == if files.is_empty() { 0 } else { 3 }
  })
}

test "a lost interview still holds up the receipt, and trace says the same" with scenarios {
  with_readme_archive(() => {
    publish_middle()
    delete(ann_record)
    for command in [trace_cue_1, withdraw_cue_1, "resume"] {
      outcome = run(command)
      expect outcome.exit_code == 1 and outcome.stderr.contains("wasn't found in its own interview")
    }

    cut_ann_short()
    expect listed(succeed("resume"), "Pulled") == ["middle.vtt"]
  })
}

test "a transcript that can't be read is named, and keeps a passage from being set aside"
    with scenarios {
  with_readme_archive(() => {
    publish_middle()
    record = "private/transcripts/middle.json"
    intact = contents_of(record)
    for lost in [record, ann_record] { delete(lost) }
    expect run(withdraw_cue_1).exit_code == 1
    cut_ann_short()
    put(record, "")
    for command in [trace_cue_1, "resume", "resume"] {
      outcome = run(command)
      expect outcome.exit_code == 1 and outcome.stderr.contains("can't tell whether a transcript")
    }

    put(record, intact)
    expect listed(succeed("resume"), "Pulled") == ["middle.vtt"]
  })
}
