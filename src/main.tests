// These tests run the real main on a simulated machine.
import server/scenarios { check_all_or_nothing, check_concurrent, write_file }
import ./helpers { interview, refused, run, set_up, succeed }

fn with_archive(scene: fn()) {
  scenarios.run(main, autostart: false, () => {
    set_up()
    scene()
  })
}

test "only init works outside an archive" with scenarios {
  scenarios.run(main, autostart: false, () => {
    expect run("show ann") == refused("that folder isn't an archive. Make one with init")
    expect run("").exit_code == 2
  })
}

test "an interview is kept, even through a second init" with scenarios {
  with_archive(() => {
    _ = succeed("init")
    expect succeed("show ann")
      .starts_with("00:00:00.000-00:00:10.000 from ann@00:00:00.000-00:00:10.000\n  ann says 0\n")
  })
}

test "add may be repeated, but replaces nothing" with scenarios {
  with_archive(() => {
    _ = succeed("add ann ann.vtt")
    write_file("cy.vtt", interview("cy"))
    expect run("add ann cy.vtt") == refused("ann already exists, with other contents")
  })
}

test "bad names and bad files are refused" with scenarios {
  with_archive(() => {
    write_file("empty.vtt", "WEBVTT\n")
    write_file("untimed.vtt", "WEBVTT\n\nhello\n")
    write_file("a/private/transcripts/bob.json", "\{")
    expect run("add ../cy ann.vtt").exit_code == 2
    expect run("add cy empty.vtt") == refused("there are no words in that file")
    expect run("add cy untimed.vtt") == refused("line 3: these words have no times")
    expect run("add cy cy.vtt") == refused("cy.vtt: no such file or folder")
    expect run("show cy") == refused("there's no transcript named cy")
    expect run("show bob").stderr.contains("bob.json is damaged")
  })
}

test "whatever fails, an interview is added whole or not at all" with scenarios {
  with_archive(() => {
    write_file("cy.vtt", interview("cy"))
    check_all_or_nothing("a add cy cy.vtt", reads: ["a show cy"])
  })
}

test "of two interviews that are added under one name, only one gets it" with scenarios {
  with_archive(() => {
    for narrator in ["cy", "di"] { write_file("{narrator}.vtt", interview(narrator)) }
    check_concurrent("a add new cy.vtt", "a add new di.vtt", reads: ["a show new"])
  })
}
