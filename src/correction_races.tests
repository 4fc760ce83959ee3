// A correction under kills, power cuts and failing disks, and in races with other commands.
import sim
import tasks
import server/scenarios { power_loss, read_file }
import ./helpers {
  contents_of, delete, during, entries, listed, names_in, run, succeed, with_archive, words_in,
  write_fix,
}

const correct_ann = "correct ann fix.vtt"
const old_harbor = "ann says 2\n\nann says 3\n"
const new_harbor = "two\n\nann says 3\n"

// No command here makes this many file operations, as `during` checks.
const last_operation = 400

fn publish_harbor() {
  _ = succeed("cut harbor ann@0:20-0:40")
  _ = succeed("export harbor --format txt")
  write_fix([(2, "two")])
}

// This reads the files as they are, and asks nothing of the program's own tracing.
fn has_old_words(folder: Str) -> Bool {
  if folder == "public" {
    return names_in(folder).any(name => contents_of("public/{name}").contains("ann says 2"))
  }

  names_in(folder).any(name => {
    name.strip_suffix(".json") is some(stem) and words_in(stem).has("ann says 2")
  })
}

fn is_all_corrected() -> Bool {
  not has_old_words("public") and not has_old_words("private/transcripts")
}

test "whatever interrupts a correction, visitors see a whole file, and the same command finishes"
    with scenarios {
  set_time_limit(120s)
  with_archive(() => {
    publish_harbor()
    if each(false, true) { delete("private/exports") }  // So it's an older archive.
    outcome = simulate(() => run(correct_ann))
    expect names_in("public") == ["harbor.txt"]
    seen = contents_of("public/harbor.txt")
    expect seen == old_harbor or seen == new_harbor

    report = if outcome.exit_code == 0 { outcome.stdout } else { succeed(correct_ann) }
    power_loss()
    expect entries(report, "Public files left alone").is_empty()
    expect contents_of("public/harbor.txt") == new_harbor and is_all_corrected()
  })
}

test "whatever interrupts a correction, a withdrawal finds the passage, and only there"
    with scenarios {
  set_time_limit(120s)
  with_archive(() => {
    publish_harbor()
    _ = simulate(() => run(correct_ann))
    expect not succeed("withdraw ann@0:50-1:00").contains("harbor")

    is_same_cue = each(false, true)
    receipt = succeed(if is_same_cue { "withdraw ann@0:22-0:23" } else { "withdraw ann@0:32-0:33" })
    expect listed(receipt, "Pulled") == ["harbor.txt"]
    exit_code = run(correct_ann).exit_code
    expect exit_code == 0 or (is_same_cue and exit_code == 3)
    expect names_in("public").is_empty()
  })
}

test "a withdrawal may come at any point in a correction" with scenarios {
  set_time_limit(120s)
  with_archive(() => {
    publish_harbor()
    (correction, receipt) = during(correct_ann, last_operation, () => {
      printed = succeed("withdraw ann@0:32-0:33")
      expect names_in("public").is_empty()
      printed
    })

    expect listed(receipt else return, "Pulled") == ["harbor.txt"]
    expect correction.exit_code == 0 and names_in("public").is_empty() and is_all_corrected()
  })
}

test "a correction may come at any point in a withdrawal, and holds up no receipt" with scenarios {
  set_time_limit(120s)
  with_archive(() => {
    publish_harbor()
    _ = succeed("export ann")
    (withdrawal, report) =
      during("withdraw ann@0:50-1:00", last_operation, () => succeed(correct_ann))
    expect withdrawal.exit_code == 0 and not withdrawal.stdout.contains("harbor")
    expect names_in("public") == ["harbor.txt"]
    if report is not none { expect is_all_corrected() }
  })
}

test "a correction may come at any point in a job" with scenarios {
  set_time_limit(120s)
  with_archive(() => {
    publish_harbor()
    command = each("export harbor", "cut short harbor@0:00-0:10")
    (job, report) = during(command, last_operation, () => succeed(correct_ann))
    if report is none { return }
    expect job.exit_code == 0 or (job.exit_code == 1 and job.stderr.contains("run it again"))
    expect is_all_corrected()
  })
}

test "a job may come at any point in a correction" with scenarios {
  set_time_limit(120s)
  with_archive(() => {
    publish_harbor()
    (correction, jobs) = during(correct_ann, last_operation, () => {
      tasks.map(["export harbor", "cut short harbor@0:00-0:10"], command => run(command))
    })

    for job in jobs else [] {
      expect job.exit_code == 0 or (job.exit_code == 1 and job.stderr.contains("run it again"))
    }

    expect correction.exit_code == 0 and is_all_corrected()
  })
}

test "two corrections at once both take effect" with scenarios {
  set_time_limit(120s)
  with_archive(() => {
    _ = succeed("combine reel ann@0:20-0:40 bob@0:30-0:40")
    _ = succeed("export reel --format txt")
    write_fix([(2, "two")])
    write_fix([(3, "three")], "other.vtt")
    other = each("ann", "bob")
    (first, second) =
      during(correct_ann, last_operation, () => succeed("correct {other} other.vtt"))
    if second is none { return }

    expected: List<Text> = if other == "ann" {
      ["two", "three", "bob says 3"]
    } else {
      ["two", "ann says 3", "three"]
    }

    expect first.exit_code == 0 and words_in("reel") == expected
    expect contents_of("public/reel.txt") == "{expected.join("\n\n")}\n"
  })
}

test "correctors, editors, exporters and a withdrawal all work at once" with scenarios {
  set_time_limit(120s)
  with_archive(() => {
    publish_harbor()
    _ = succeed("export ann")
    write_fix([(3, "three")], "other.vtt")
    commands: List<Text> = [
      correct_ann,
      "correct ann other.vtt",
      "withdraw ann@0:00-0:10",
      "export harbor",
      "combine reel bob harbor",
    ]
    outcomes = simulate(only: [], () => {
      sim.set_max_delay(50ms)
      tasks.map(commands, command => run(command))
    })

    expect outcomes[..3].all(outcome => outcome.exit_code == 0)
    expect listed(outcomes[2].stdout, "Pulled") == ["ann.vtt"]
    expect read_file("a/public/ann.vtt") is none and is_all_corrected()
    expect contents_of("public/harbor.txt") == "two\n\nthree\n"
  })
}
