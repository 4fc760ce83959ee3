// Which withdrawals `resume` finishes, and `status` lists as not finished.
import io
import tasks
import server/scenarios { main_host, start_command, write_file }
import ./helpers {
  contents_of, dawn, delete, listed, names_in, put, run, succeed, with_readme_archive,
}

const withdraw_passage = "withdraw ann@0:12-0:15"
const ann_record = "private/transcripts/ann.json"
const middle_record = "private/transcripts/middle.json"
const not_finished = "closed, but not finished: run resume"

// Returns the public file.
fn publish_middle() -> Text {
  _ = succeed("cut middle ann@0:10-0:30") + succeed("export middle")
  contents_of("public/middle.vtt")
}

// Returns what `status` says of the withdrawal.
fn state() -> Text {
  (succeed("status").cut_last('(').1 else "").trim_suffix(")\n")
}

fn hold_lock(name: Str, duration: Duration) {
  main_host().run_function(() => {
    _lock = io.lock("a/private/locks/{name}/", shared: true)
    _ = tasks.sleep(duration)
  })
}

// Starts the withdrawal, and interrupts it as it waits for this lock.
fn interrupt_at(lock: Str) {
  _ = tasks.all(
    () => hold_lock(lock, 5s),
    () => {
      scenarios.wait(1s)
      withdrawal = start_command("a {withdraw_passage}")
      expect withdrawal.wait_for_exit(1s) is none
      withdrawal.signal(:int)
      expect withdrawal.wait_for_exit(1s) == 130
    },
  )
}

test "resume finishes a repeat that was interrupted as it waited" with scenarios {
  with_readme_archive(() => {
    middle = publish_middle()
    receipt = succeed(withdraw_passage)
    put("public/middle.vtt", middle)
    interrupt_at(each("gate", "finishing"))
    expect state() == not_finished

    addendum = succeed("resume").strip_prefix("{receipt}\nAddendum 1 ") else ""
    expect listed(addendum, "Pulled") == ["middle.vtt"] and names_in("public").is_empty()
    expect state() == "finished" and succeed("resume") == ""
  })
}

// Has the passage closed while its transcripts are lost, and then refused. Returns their records.
fn get_refused() -> (Text, Text) {
  records = (contents_of(ann_record), contents_of(middle_record))
  for record in [ann_record, middle_record] { delete(record) }
  expect run(withdraw_passage).exit_code == 1
  write_file("part.vtt", "WEBVTT\n{dawn}")
  _ = succeed("add ann part.vtt")
  expect run("resume").stderr.contains("there are no words in")
  expect state() == "refused as a likely mistake"
  records
}

test "resume finishes a withdrawal that was refused, and later accepted and held up"
    with scenarios {
  with_readme_archive(() => {
    _ = publish_middle()
    (ann, middle) = get_refused()
    put(ann_record, ann)
    expect run(withdraw_passage).stderr.contains("can't trace public/middle.vtt")
    expect state() == not_finished
    put(middle_record, middle)
    expect state() == not_finished

    receipt = succeed("resume")
    expect receipt.starts_with("Receipt for") and listed(receipt, "Pulled") == ["middle.vtt"]
    expect names_in("public").is_empty() and state() == "finished"
  })
}
