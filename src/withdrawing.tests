import io
import server/scenarios { main_host, write_file }
import ./helpers { names_in, refused, run, succeed, with_archive }

const withdraw_passage = "withdraw ann@0:25-0:35"  // This touches Ann's cues 2 and 3.
const closed = "this uses ann@00:00:25.000-00:00:35.000, which the narrator has withdrawn"

test "a withdrawn passage is closed to new work, by any route" with scenarios {
  with_archive(() => {
    _ = succeed("cut harbor ann@0:20-0:50")
    _ = succeed("combine voices bob harbor")
    _ = succeed(withdraw_passage)
    for command in [
      "export ann",
      "export voices --format txt",
      "cut x ann@0:20-0:30",
      "cut x voices@1:10-1:20",
      "combine x bob harbor",
    ] {
      expect run(command) == refused(closed, exit_code: 3)
    }

    expect names_in("public").is_empty()
  })
}

test "the rest of the interview stays open, even through a closed excerpt" with scenarios {
  with_archive(() => {
    _ = succeed("cut harbor ann@0:20-0:50")
    _ = succeed(withdraw_passage)
    _ = succeed("combine rest ann@0:00-0:20 harbor@0:20-0:30 bob@0:20-0:40")
    _ = succeed("export rest")
  })
}

test "show leaves out withdrawn words" with scenarios {
  with_archive(() => {
    _ = succeed(withdraw_passage)
    hidden = "  [closed by withdrawal 1]"
    expect succeed("show ann").lines().filter(line => line.starts_with(" "))
      == ["  ann says 0", "  ann says 1", hidden, hidden, "  ann says 4", "  ann says 5"]
  })
}

test "a passage that must be a mistake isn't withdrawn" with scenarios {
  with_archive(() => {
    _ = succeed("cut harbor ann@0:20-0:50")
    expect run("withdraw anne@0:00-0:10") == refused("there's no transcript named anne")
    expect run("withdraw ann@1:00-2:00")
      == refused("there are no words in ann@00:01:00.000-00:02:00.000")
    expect run("withdraw harbor@0:00-0:10")
      == refused("harbor is an excerpt. Use show to see where its words were said")
    expect run(each("withdraw ann", "withdraw ann@0:30-0:20")).exit_code == 2
    _ = succeed("export ann")
  })
}

test "nothing is published while the ledger is lost or damaged" with scenarios {
  with_archive(() => {
    _ = succeed(withdraw_passage)
    if each(true, false) {
      write_file("a/private/withdrawals.json", "\{}")
    } else {
      main_host().run_function(() => io.remove("a/private/withdrawals.json"))
    }

    _ = succeed("init")
    expect run("withdraw bob@0:00-0:10").exit_code == 1
    expect run("export ann").exit_code == 1
    expect names_in("public").is_empty()
  })
}
