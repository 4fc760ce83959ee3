// Exports that want one public name, in races and under kills, power cuts and failing disks.
import sim
import tasks
import server/scenarios { power_loss }
import ./helpers {
  contents_of, delete, deny, during, edit_by_hand, listed, names_in, run, succeed, with_archive,
}

// No command here makes this many file operations, as `during` checks.
const last_operation = 250

fn export_of(narrator: Str) -> Text { "export {narrator} --as voices --format txt" }

// Leaves the name free, with a record of Bob's export.
fn use_name() {
  _ = succeed(export_of("bob"))
  delete("public/voices.txt")
}

// Returns whose words the file has, as a visitor would tell.
fn speaker() -> Text { contents_of("public/voices.txt").cut(' ').0 }

// Only the withdrawal of the one who speaks in the file pulls it.
fn expect_traced() {
  (narrator, other) = if speaker() == "ann" { ("ann", "bob") } else { ("bob", "ann") }
  expect listed(succeed("withdraw {other}@0:00-0:10"), "Pulled").is_empty()
  expect listed(succeed("withdraw {narrator}@0:00-0:10"), "Pulled") == ["voices.txt"]
}

// The file may be named as untraced, but it's never pulled for another, or left past a receipt.
fn expect_no_harm() {
  (narrator, other) = if speaker() == "ann" { ("ann", "bob") } else { ("bob", "ann") }
  _ = run("withdraw {other}@0:00-0:10")
  expect names_in("public") == ["voices.txt"]
  outcome = run("withdraw {narrator}@0:00-0:10")
  expect (outcome.exit_code == 0) == names_in("public").is_empty()
  if outcome.exit_code == 0 { return }

  expect outcome.stderr.contains("can't trace public/voices.txt")
  delete("public/voices.txt")
  _ = succeed("resume")
}

test "of two exports that race to one name, neither waits, and one gets it and keeps it"
    with scenarios {
  set_time_limit(120s)
  with_archive(() => {
    if each(false, true) { use_name() }
    (ann, rival) = during(export_of("ann"), last_operation, () => {
      began = Clock.monotonic()
      outcome = run(export_of("bob"))
      expect Clock.monotonic() - began < 1s
      outcome
    })

    bob = rival else return
    (winner, loser) = if speaker() == "ann" { (ann, bob) } else { (bob, ann) }
    expect winner.exit_code == 0 and loser.exit_code == 1 and loser.stderr.contains("voices.txt")
    edit_by_hand("voices.txt")
    expect_traced()
  })
}

test "many exports want one name at once" with scenarios {
  set_time_limit(120s)
  with_archive(() => {
    narrators: List<Text> = ["ann", "bob", "ann", "bob"]
    outcomes = simulate(only: [], () => {
      sim.set_max_delay(50ms)
      tasks.map(narrators, narrator => run(export_of(narrator)))
    })

    expect outcomes.map(outcome => outcome.exit_code)
      == narrators.map(narrator => if narrator == speaker() { 0 } else { 1 })
    edit_by_hand("voices.txt")
    expect_traced()
  })
}

test "an export that breaks off after it lost a race does the winner's file no harm"
    with scenarios {
  set_time_limit(120s)
  with_archive(() => {
    _ = during(export_of("ann"), last_operation, () => {
      // Its rename fails without saying why, so it can no more tidy up than if it were killed.
      if run(export_of("bob")).exit_code == 0 { deny(["a/public"]) }
    })

    deny([])
    edit_by_hand("voices.txt")
    expect_no_harm()
  })
}

test "whatever interrupts an export under a name that's used again, its file is traced"
    with scenarios {
  set_time_limit(120s)
  with_archive(() => {
    use_name()
    outcome = simulate(() => run(export_of("ann")))
    power_loss()
    is_repeated = names_in("public").is_empty() or each(false, true)
    if is_repeated { _ = succeed(export_of("ann")) }
    is_edited = each(false, true)
    if is_edited { edit_by_hand("voices.txt") }
    if outcome.exit_code == 0 or is_repeated or not is_edited {
      expect_traced()
    } else {
      expect_no_harm()
    }
  })
}

test "a name may be taken again at any point in the withdrawal that frees it" with scenarios {
  set_time_limit(120s)
  with_archive(() => {
    _ = succeed(export_of("ann"))
    (withdrawal, rival) =
      during("withdraw ann@0:50-1:00", last_operation, () => run(export_of("bob")))
    expect withdrawal.exit_code == 0 and listed(withdrawal.stdout, "Pulled") == ["voices.txt"]
    if rival?.exit_code != 0 { return }
    edit_by_hand("voices.txt")
    expect_traced()
  })
}
