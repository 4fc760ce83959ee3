// Which withdrawals `resume` finishes, and `status` lists as not finished.
import io
import tasks
import server/scenarios { main_host, power_loss, start_command }
import ./helpers {
  ann_record, contents_of, cut_ann_short, delete, during, hold_lock, kill_during, listed,
  middle_record, names_in, publish_middle, put, run, succeed, with_readme_archive, withdraw_cue_1,
}

const not_finished = "closed, but not finished: run resume"

// Returns what `status` says of the withdrawal.
fn state() -> Text {
  (succeed("status").cut_last('(').1 else "").trim_suffix(")\n")
}

// Starts the withdrawal, and interrupts it as it waits for this lock.
fn interrupt_at(lock: Str) {
  _ = tasks.all(
    () => hold_lock(lock, 5s),
    () => {
      scenarios.wait(1s)
      withdrawal = start_command("a {withdraw_cue_1}")
      expect withdrawal.wait_for_exit(1s) is none
      withdrawal.signal(:int)
      expect withdrawal.wait_for_exit(1s) == 130
    },
  )
}

test "resume finishes a repeat that was interrupted as it waited" with scenarios {
  with_readme_archive(() => {
    publish_middle()
    middle = contents_of("public/middle.vtt")
    receipt = succeed(withdraw_cue_1)
    put("public/middle.vtt", middle)
    interrupt_at(each("gate", "finishing"))
    expect state() == not_finished

    addendum = succeed("resume").strip_prefix("{receipt}\nAddendum 1 ") else ""
    expect listed(addendum, "Pulled") == ["middle.vtt"] and names_in("public").is_empty()
    expect state() == "finished" and succeed("resume") == ""
  })
}

// Has the passage closed while its transcripts are lost, and then refused. Returns their records.
fn get_refused() -> (Text, Text) {
  records = (contents_of(ann_record), contents_of(middle_record))
  for record in [ann_record, middle_record] { delete(record) }
  expect run(withdraw_cue_1).exit_code == 1
  cut_ann_short()
  expect run("resume").stderr.contains("there are no words in")
  expect state() == "refused as a likely mistake"
  records
}

test "resume finishes a withdrawal that was refused, and later accepted and held up"
    with scenarios {
  with_readme_archive(() => {
    publish_middle()
    (ann, middle) = get_refused()
    put(ann_record, ann)
    expect run(withdraw_cue_1).stderr.contains("can't trace public/middle.vtt")
    expect state() == not_finished
    put(middle_record, middle)
    expect state() == not_finished

    receipt = succeed("resume")
    expect receipt.starts_with("Receipt for") and listed(receipt, "Pulled") == ["middle.vtt"]
    expect names_in("public").is_empty() and state() == "finished"
  })
}

test "a passage that was seen in a transcript isn't set aside when its transcripts have gone"
    with scenarios {
  with_readme_archive(() => {
    publish_middle()
    middle = contents_of("public/middle.vtt")
    is_repeat = each(false, true)
    if is_repeat {
      _ = succeed(withdraw_cue_1)
      put("public/middle.vtt", middle)
      delete(ann_record)
    }

    delete(middle_record)
    expect run(withdraw_cue_1).exit_code == 1
    cut_ann_short()
    for _ in 0..2 {
      expect run("resume").stderr.contains("can't trace public/middle.vtt")
    }

    expect state() == not_finished

    delete("public/middle.vtt")
    expect succeed("resume").starts_with("Receipt for") and state() == "finished"
    expect run(withdraw_cue_1).stderr.contains("there are no words in") and state() == "finished"
  })
}

// No withdrawal here makes this many file operations, as `during` and `kill_during` check.
const last_operation = 250

type Ending = never_run | finished | refused | held_up

// Leaves middle.vtt public and every record sound, after earlier runs that ended this way.
fn come_from(ending: Ending) {
  publish_middle()
  middle = contents_of("public/middle.vtt")
  records = (contents_of(ann_record), contents_of(middle_record))
  match ending {
    :never_run => {}
    :finished => _ = succeed(withdraw_cue_1)
    :refused => _ = get_refused()
    :held_up => {
      delete(middle_record)
      expect run(withdraw_cue_1).exit_code == 1
    }
  }

  put(ann_record, records.0)
  put(middle_record, records.1)
  put("public/middle.vtt", middle)
}

// A withdrawal only takes its turn once it has accepted its passage.
fn has_turn() -> Bool {
  main_host().run_function(() => {
    _probe = io.lock("a/private/locks/finishing/", wait: 0s) catch _ { return true }
    false
  })
}

// After this, the file has gone, and the last document lists it.
fn expect_resume_to_finish() {
  was_finished = state() == "finished"
  expect succeed("resume").is_empty() == was_finished
  expect state() == "finished" and names_in("public").is_empty()
  documents = names_in("private/withdrawals/1").filter(name => name.ends_with(".txt"))
  expect documents.count(name => contents_of("private/withdrawals/1/{name}").contains("middle.vtt"))
    == names_in("private/withdrawals/1/pulled").size
}

test "however earlier runs ended, and wherever an accepted one is killed, resume finishes it"
    with scenarios {
  set_time_limit(120s)
  with_readme_archive(() => {
    come_from(each(Ending.all))
    was_accepted = kill_during(withdraw_cue_1, last_operation, has_turn)
    if was_accepted == false { return }
    expect_resume_to_finish()
  })
}

test "a run that's about to finish doesn't count for a later one that's killed" with scenarios {
  set_time_limit(120s)
  with_readme_archive(() => {
    publish_middle()
    middle = contents_of("public/middle.vtt")
    if each(false, true) { _ = succeed(withdraw_cue_1) }
    _ = during(withdraw_cue_1, last_operation, () => {
      if not has_turn() { return }
      put("public/middle.vtt", middle)
      later = start_command("a {withdraw_cue_1}")
      expect later.wait_for_exit(5s) is none
      later.signal(:kill)
    }, patience: 1m)

    power_loss()
    _ = succeed("resume")
    expect state() == "finished" and names_in("public").is_empty()
  })
}

test "nor does one that has finished, for a later one that waited and is then killed"
    with scenarios {
  with_readme_archive(() => {
    come_from(:finished)
    _ = tasks.all(
      () => hold_lock("finishing", 5s),
      () => {
        scenarios.wait(1s)
        waiting = start_command("a {withdraw_cue_1}")
        expect waiting.wait_for_exit(1s) is none
        waiting.signal(:stop)
        scenarios.wait(5s)
        _ = succeed("resume")
        expect state() == "finished"

        put("public/middle.vtt", "changed")
        _ = tasks.all(
          () => hold_lock("gate", 5s),
          () => {
            scenarios.wait(1s)
            waiting.signal(:cont)
            expect waiting.wait_for_exit(1s) is none
            waiting.signal(:kill)
          },
        )
      },
    )

    expect_resume_to_finish()
  })
}
