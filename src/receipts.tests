// What a receipt and its addenda say was pulled.
import sim
import tasks
import server/scenarios { CommandResult, power_loss }
import ./helpers {
  contents_of, delete, entries, kill_at, middle_record, names_in, put, run, succeed, with_archive,
  withdraw_cue_1,
}

const pulled_folder = "private/withdrawals/1/pulled"
const ann_entry = "ann.vtt at 00:00:10.000-00:00:20.000"
const middle_entry = "middle.vtt at 00:00:00.000-00:00:10.000"

fn publish() {
  for command in ["cut middle ann@0:10-0:30", "export ann", "export middle"] {
    _ = succeed(command)
  }
}

fn move(from: Str, to: Str) {
  put(to, contents_of(from))
  delete(from)
}

// Expects `printed` to be what was printed before, and then one addendum with this body.
fn expect_addendum(printed: Str, before: Str, number: Int, body: Str) {
  rest = printed.strip_prefix("{before}\nAddendum {number} to withdrawal 1\nFinished: 20")
  expect rest.map(text => text.cut_text("Z\n\n").1) == "Pulled from the public folder:\n{body}"
}

test "a repeat that pulls a file lists it in an addendum, and one that doesn't adds none"
    with scenarios {
  with_archive(() => {
    publish()
    move("public/middle.vtt", "middle.vtt")
    receipt = succeed(withdraw_cue_1)
    expect entries(receipt, "Pulled") == [ann_entry]

    move("middle.vtt", "public/middle.vtt")
    second = succeed(withdraw_cue_1)
    expect_addendum(second, receipt, 1, "  {middle_entry}\n")
    expect succeed(withdraw_cue_1) == second

    put("public/ann.vtt", contents_of("{pulled_folder}/ann.vtt"))
    put("public/robots.txt", "")
    fourth = succeed(withdraw_cue_1)
    unchecked = "In the public folder, but not managed and not checked:\n  robots.txt\n"
    expect_addendum(fourth, second, 2, "  {ann_entry}\n\n{unchecked}")

    power_loss()
    warning = "narrator: public/robots.txt isn't exactly an export, and wasn't checked\n"
    expect run(withdraw_cue_1) == CommandResult { stdout: fourth, stderr: warning }
    expect contents_of("private/withdrawals/1/receipt.txt") == receipt
  })
}

test "a file that was pulled is on the receipt, even if its transcript has gone since"
    with scenarios {
  with_archive(() => {
    publish()
    _ = succeed("cut opening ann@0:00-0:20") + succeed("cut ending ann@0:40-1:00")
    put("private/transcripts/bob.json", "")
    expect run(withdraw_cue_1).exit_code == 1 and names_in("public").is_empty()

    for name in ["bob", "middle"] { delete("private/transcripts/{name}.json") }
    if each(false, true) {
      put(middle_record, contents_of("private/transcripts/{each("opening", "ending")}.json"))
    }

    expect entries(succeed("resume"), "Pulled") == [ann_entry, middle_entry]
  })
}

test "whatever interrupts a repeat, its files end up on one addendum that lasts" with scenarios {
  set_time_limit(120s)
  with_archive(() => {
    publish()
    receipt = succeed(withdraw_cue_1)
    move("{pulled_folder}/middle.vtt", "public/middle.vtt")
    outcome = simulate(() => run(withdraw_cue_1))
    if outcome.exit_code == 0 {
      power_loss()
      expect outcome.stdout == "{receipt}\n" + contents_of("private/withdrawals/1/addendum-1.txt")
    }

    printed = succeed(withdraw_cue_1)
    expect_addendum(printed, receipt, 1, "  {middle_entry}\n")
    power_loss()
    expect succeed(withdraw_cue_1) == printed and names_in("public").is_empty()
  })
}

test "repeats that run at once share one addendum" with scenarios {
  set_time_limit(120s)
  with_archive(() => {
    publish()
    receipt = succeed(withdraw_cue_1)
    put("public/middle.vtt", "from a backup")
    printed = simulate(only: [], () => {
      sim.set_max_delay(50ms)
      tasks.map([1, 2, 3], _ => succeed(withdraw_cue_1))
    })

    for text in printed { expect_addendum(text, receipt, 1, "  {middle_entry}\n") }
  })
}

test "a damaged tally holds up the addendum, but not the pull" with scenarios {
  with_archive(() => {
    publish()
    receipt = succeed(withdraw_cue_1)
    tally = "private/withdrawals/1/tally-0.json"
    intact = contents_of(tally)
    put(tally, "")
    move("{pulled_folder}/middle.vtt", "public/middle.vtt")
    expect run(withdraw_cue_1).stderr.contains("{tally} is damaged")
    expect names_in("public").is_empty()

    if each(true, false) { put(tally, intact) } else { delete(tally) }
    expect_addendum(succeed(withdraw_cue_1), receipt, 1, "  {middle_entry}\n")
  })
}

// Leaves the withdrawal's folder as the program did before there were addenda.
fn forget_accounts() {
  for name in names_in("private/withdrawals/1") {
    if name is not "pulled" | "stopped" | "receipt.txt" { delete("private/withdrawals/1/{name}") }
  }

  scenarios.wait(1m)
}

test "an older archive gets an addendum only for what its receipt left out" with scenarios {
  with_archive(() => {
    publish()
    delete("public/middle.vtt")
    put("public/middle.txt", "")
    if each(false, true) {
      // The receipt lists it once, though it was pulled twice.
      put("private/transcripts/cy.json", "")
      expect run(withdraw_cue_1).exit_code == 1
      delete("private/transcripts/cy.json")
      put("public/middle.txt", "")
    }

    receipt = succeed(withdraw_cue_1)
    forget_accounts()
    expect succeed(withdraw_cue_1) == receipt

    // These are what an older repeat would have pulled.
    for name in ["middle.vtt", "middle.txt.3"] { put("{pulled_folder}/{name}", "") }
    move("{pulled_folder}/ann.vtt", "public/ann.vtt")
    is_lost = each(false, true)
    if is_lost { delete(middle_record) }
    place = if is_lost { "times that are no longer known" } else { "00:00:00.000-00:00:10.000" }

    printed = succeed(withdraw_cue_1)
    body = "  {ann_entry}\n  middle.vtt at {place}\n  middle.txt at {place}\n"
    expect_addendum(printed, receipt, 1, body)
    expect succeed(withdraw_cue_1) == printed
  })
}

// A u8 picks one of `files`, or a file operation.
type Step =
  | copy_back(u8)
  | move_back(u8)  // out of the withdrawal's own folder
  | lose_excerpt
  | withdraw
  | withdraw_past_damage
  | withdraw_and_die(u8)
  | withdraw_another

type Steps = List<Step> where it.size <= 12

const files: List<Text> = ["ann.vtt", "ann.txt", "middle.vtt", "middle.txt"]

// Watches the public folder as a visitor would. `owed` is what has left it since the last success.
data Witness { originals: Map<Text, Text>, printed: Text = "", owed: Set<Text> = Set() }

fn Witness.watch(edit self, action: fn()) {
  before = names_in("public")
  action()
  after = names_in("public")
  @owed.extend(before.filter(name => not after.has(name)))
}

fn Witness.withdraw(edit self, was_interrupted: Bool) {
  var printed = ""
  @watch(() => { printed = succeed(withdraw_cue_1) })
  added = printed.strip_prefix(@printed) else panic("what was printed before has changed")
  parts = added.split_text("\nAddendum ").filter(part => not part.is_empty())
  found = parts.flat_map(part => entries(part, "Pulled"))
  wanted = @owed.map(name => {
    (if name.starts_with("ann") { ann_entry } else { middle_entry }).replace(
      "vtt",
      name.last_bytes(3),
    )
  })

  expect Set.of(found) == Set.of(wanted)
  if not was_interrupted { expect found.size == wanted.size and parts.size <= 1 }
  for addendum in printed.split_text("\nAddendum ").list()[1..] {
    expect not entries(addendum, "Pulled").is_empty()
  }

  @printed = printed
  @owed = Set()
}

fn Witness.bring_back(self, file_name: Str) {
  put(middle_record, @originals[middle_record])
  put("public/{file_name}", @originals["public/{file_name}"])
}

test "whatever comes back or interrupts, what's newly listed is just what has left the public folder" (
  steps: Steps,
) with scenarios {
  set_time_limit(120s)
  with_archive(() => {
    publish()
    for name in ["ann", "middle", "bob"] { _ = succeed("export {name} --format txt") }
    paths = files.map(name => "public/{name}") + ["{middle_record}"]
    var witness = Witness { originals: Map.of(paths, path => (copy path, contents_of(path))) }
    delete("public/middle.txt")

    var was_interrupted = false
    for step in steps + [Step.withdraw, Step.withdraw] {
      match step {
        :copy_back(choice) => witness.bring_back(files[Int(choice) % files.size])
        :move_back(choice) => {
          // Until a file has been listed, that folder is the only sign that it was pulled.
          if was_interrupted { continue }
          file_name = files[Int(choice) % files.size]
          delete("{pulled_folder}/{file_name}")
          witness.bring_back(file_name)
        }
        :lose_excerpt => {
          if not names_in("public").any(name => name.starts_with("middle")) {
            delete(middle_record)
          }
        }
        :withdraw => {
          witness.withdraw(was_interrupted)
          was_interrupted = false
        }
        :withdraw_past_damage => {
          put("private/transcripts/cy.json", "")
          witness.watch(() => { expect run(withdraw_cue_1).exit_code == 1 })
          delete("private/transcripts/cy.json")
          was_interrupted = true
        }
        :withdraw_and_die(operation) => {
          witness.watch(() => {
            _ = kill_at(withdraw_cue_1, Int(operation) + 1, () => {})
          })

          was_interrupted = true
        }
        :withdraw_another => if not witness.printed.is_empty() {
          _ = succeed("withdraw ann@0:10-0:11")
        }
      }
    }
  })
}
