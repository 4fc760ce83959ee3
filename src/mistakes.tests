// Which passages are refused as likely mistakes, once an interview has been lost and added again.
import server/scenarios { write_file }
import ./helpers {
  dawn, delete, entries, listed, refused, run, start_review, succeed, with_readme_archive,
}

const withdraw_passage = "withdraw ann@0:12-0:15"
const trace_passage = "trace ann@0:12-0:15"
const ann_record = "private/transcripts/ann.json"

fn publish_middle() {
  _ = succeed("cut middle ann@0:10-0:30") + succeed("export middle")
}

fn cut_ann_short() {
  delete(ann_record)
  write_file("part.vtt", "WEBVTT\n{dawn}")
  _ = succeed("add ann part.vtt")
}

test "a passage that only an excerpt still has can be withdrawn" with scenarios {
  with_readme_archive(() => {
    publish_middle()
    exporter = start_review("export middle --format txt")
    cut_ann_short()
    receipt = succeed(withdraw_passage)
    expect entries(receipt, "Pulled") == ["middle.vtt at 00:00:00.000-00:00:10.000"]
    expect listed(receipt, "Jobs stopped") == ["export middle.txt"]
    expect exporter.wait_for_exit(1s) == 3 and run("export middle").exit_code == 3
    expect run("withdraw ann@0:40-0:45")
      == refused("there are no words in ann@00:00:40.000-00:00:45.000")
  })
}

test "trace finds it too" with scenarios {
  with_readme_archive(() => {
    publish_middle()
    cut_ann_short()
    expect succeed(trace_passage) == """
      Passage: ann@00:00:12.000-00:00:15.000

      Public files that have it:
        middle.vtt at 00:00:00.000-00:00:10.000

      Jobs that use it: none

      Transcripts that have it:
        middle at 00:00:00.000-00:00:10.000 (made from ann@00:00:10.000-00:00:30.000)

      """
  })
}
