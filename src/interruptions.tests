// A withdrawal under kills, power cuts and failing disks, and in races with other commands.
import sim
import tasks
import server/scenarios { power_loss, read_file, start_command, write_file }
import ./helpers {
  answer, during, hold_lock, interview, kill_during, listed, names_in, run, start_review, succeed,
  with_archive,
}

const withdraw_all_of_cue_2 = "withdraw ann@0:20-0:30"
const withdrawn_words = "ann says 2"
const receipt_file = "a/private/withdrawals/1/receipt.txt"

// No command here makes this many file operations, as `during` and `kill_during` check.
const last_operation = 200

fn publish_three_excerpts() {
  for command in [
    "cut harbor ann@0:20-0:50",
    "cut short harbor@0:00-0:10",
    "cut ending harbor@0:10-0:30",
    "export harbor",
    "export short",
    "export ending",
  ] {
    _ = succeed(command)
  }
}

// This reads the files as a visitor would, and asks nothing of the program's own tracing.
fn is_public(words: Str) -> Bool {
  names_in("public").any(name => (read_file("a/public/{name}") else "").contains(words))
}

fn is_closed() -> Bool { not succeed("show ann").contains(withdrawn_words) }

test "whatever interrupts a withdrawal, the passage stays closed and it can be finished"
    with scenarios {
  set_time_limit(120s)
  with_archive(() => {
    publish_three_excerpts()
    exporter = start_review("export ann")
    outcome = simulate(() => run(withdraw_all_of_cue_2))
    if outcome.exit_code == 0 { expect read_file(receipt_file) == outcome.stdout }
    if read_file(receipt_file) is not none { expect not is_public(withdrawn_words) }

    if not is_closed() {
      // It ended before it had done anything, so there's nothing to resume.
      expect outcome.exit_code != 0 and names_in("public").size == 3
      _ = succeed(withdraw_all_of_cue_2)
    }

    expect run("export ann").exit_code == 3
    _ = succeed("resume")

    receipt = succeed(withdraw_all_of_cue_2)
    if exporter.wait_for_exit(1m) is not some(137 | 143) {  // The fault may have ended it too.
      expect exporter.exit_code() == 3 and listed(receipt, "Jobs stopped") == ["export ann.vtt"]
    }

    power_loss()
    expect read_file(receipt_file) == receipt
    expect listed(receipt, "Pulled") == ["harbor.vtt", "short.vtt"]
    expect names_in("public") == ["ending.vtt"]
    expect run("export short").exit_code == 3
  })
}

test "a job can't publish after an interrupted withdrawal, and is still on its receipt"
    with scenarios {
  set_time_limit(120s)
  with_archive(() => {
    exporter = start_review("export ann")
    _ = kill_during(withdraw_all_of_cue_2, last_operation, () => {})
    was_closed = is_closed()
    expect answer(exporter, "y") == if was_closed { 3 } else { 0 }
    expect is_public(withdrawn_words) == not was_closed

    receipt = succeed(withdraw_all_of_cue_2)
    expect listed(receipt, if was_closed { "Jobs stopped" } else { "Pulled" }).size == 1
    expect listed(receipt, if was_closed { "Pulled" } else { "Jobs stopped" }).is_empty()
    expect not is_public(withdrawn_words)

    power_loss()
    expect read_file(receipt_file) == receipt and is_closed() and not is_public(withdrawn_words)
  })
}

// An export that races with a withdrawal is either published and pulled, or it never publishes.
fn expect_accounted_for(exit_code: Int, receipt: Str, file_name: Text) {
  expect exit_code is 0 | 3
  expect listed(receipt, "Pulled").has(file_name) == (exit_code == 0)
  if exit_code == 0 {
    expect not listed(receipt, "Jobs stopped").has("export {file_name}")
  }
}

test "a withdrawal may come at any point in an export" with scenarios {
  set_time_limit(120s)
  with_archive(() => {
    (export, receipt) = during("export ann", last_operation, () => {
      printed = succeed(withdraw_all_of_cue_2)
      expect not is_public(withdrawn_words)
      printed
    })

    expect_accounted_for(export.exit_code, receipt else succeed(withdraw_all_of_cue_2), "ann.vtt")
    expect names_in("public").is_empty()
  })
}

test "an export may come at any point in a withdrawal" with scenarios {
  set_time_limit(120s)
  with_archive(() => {
    (withdrawal, exports) = during(withdraw_all_of_cue_2, last_operation, () => {
      (run("export ann").exit_code, run("export bob").exit_code)
    })

    (ann_code, bob_code) = exports else return
    expect_accounted_for(ann_code, withdrawal.stdout, "ann.vtt")
    expect bob_code == 0 and names_in("public") == ["bob.vtt"]
  })
}

test "an excerpt that's made and published during a withdrawal isn't called unmanaged"
    with scenarios {
  set_time_limit(120s)
  with_archive(() => {
    (withdrawal, _) = during(
      withdraw_all_of_cue_2,
      last_operation,
      () => succeed("cut opening ann@0:00-0:20") + succeed("export opening"),
    )

    expect withdrawal.exit_code == 0 and not withdrawal.stdout.contains("opening")
  })
}

test "wherever an add is killed, its words can't come in twice" with scenarios {
  set_time_limit(120s)
  with_archive(() => {
    write_file("cy.vtt", interview("cy"))
    _ = kill_during("add one cy.vtt", last_operation, () => {})
    was_added = run("show one").exit_code == 0
    expect run("add two cy.vtt").exit_code == if was_added { 1 } else { 0 }
  })
}

test "a job that's suspended at any point holds up no other job" with scenarios {
  set_time_limit(120s)
  with_archive(() => {
    suspended = each("export ann", "cut harbor ann@0:20-0:50")
    (outcome, time_taken) = during(suspended, last_operation, () => {
      began = Clock.monotonic()
      _ = succeed("combine reel ann bob")
      _ = succeed("export ann --format txt")
      Clock.monotonic() - began
    }, patience: 1h)

    if time_taken is some(duration) { expect duration < 1s }
    expect outcome.exit_code == 0
  })
}

test "a withdrawal waits for a job in the gate, and later jobs can't get ahead of it"
    with scenarios {
  with_archive(() => {
    _ = tasks.all(
      () => hold_lock("gate", 5s),
      () => {
        scenarios.wait(1s)
        withdrawal = start_command("a {withdraw_all_of_cue_2}")
        expect withdrawal.wait_for_exit(1s) is none and is_closed()
        latecomer = start_command("a export bob")
        expect latecomer.wait_for_exit(1s) is none and read_file(receipt_file) is none
        expect withdrawal.wait_for_exit(5s) == 0 and latecomer.wait_for_exit(1s) == 0
      },
    )
  })
}

test "editors, exporters and two withdrawals all work at once" with scenarios {
  set_time_limit(120s)
  with_archive(() => {
    publish_three_excerpts()
    commands: List<Text> = [
      withdraw_all_of_cue_2,
      "withdraw ann@0:00-0:25",
      "export ann",
      "export short --format txt",
      "combine reel bob short",
      "export ending --format txt",
    ]
    outcomes = simulate(only: [], () => {
      sim.set_max_delay(50ms)
      tasks.map(commands, command => run(command))
    })

    expect outcomes[0].exit_code == 0 and outcomes[1].exit_code == 0 and outcomes[5].exit_code == 0
    expect names_in("public") == ["ending.txt", "ending.vtt"]
    expect run("export reel").exit_code == if outcomes[4].exit_code == 0 { 3 } else { 1 }

    // Each file that was ever public is on just one of the receipts.
    var published: List<Text> = ["harbor.vtt", "short.vtt"]
    if outcomes[2].exit_code == 0 { published.push("ann.vtt") }
    if outcomes[3].exit_code == 0 { published.push("short.txt") }
    pulled = listed(outcomes[0].stdout, "Pulled") + listed(outcomes[1].stdout, "Pulled")
    expect pulled.sorted() == published.sorted()
  })
}
