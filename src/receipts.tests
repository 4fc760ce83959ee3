// What a receipt and its addenda say was pulled.
import server/scenarios { power_loss }
import ./helpers { contents_of, delete, entries, names_in, put, run, succeed, with_archive }

const withdraw_passage = "withdraw ann@0:12-0:15"
const pulled_folder = "private/withdrawals/1/pulled"
const ann_entry = "ann.vtt at 00:00:10.000-00:00:20.000"
const middle_entry = "middle.vtt at 00:00:00.000-00:00:10.000"

fn publish() {
  for command in ["cut middle ann@0:10-0:30", "export ann", "export middle"] {
    _ = succeed(command)
  }
}

fn move(from: Str, to: Str) {
  put(to, contents_of(from))
  delete(from)
}

// Expects `printed` to be what was printed before, and then one addendum with this body.
fn expect_addendum(printed: Str, before: Str, number: Int, body: Str) {
  rest = printed.strip_prefix("{before}\nAddendum {number} to withdrawal 1\nFinished: 20")
  expect rest.map(text => text.cut_text("Z\n\n").1) == "Pulled from the public folder:\n{body}"
}

test "a repeat that pulls a file lists it in an addendum, and one that doesn't adds none"
    with scenarios {
  with_archive(() => {
    publish()
    move("public/middle.vtt", "middle.vtt")
    receipt = succeed(withdraw_passage)
    expect entries(receipt, "Pulled") == [ann_entry]

    move("middle.vtt", "public/middle.vtt")
    second = succeed(withdraw_passage)
    expect_addendum(second, receipt, 1, "  {middle_entry}\n")
    expect succeed(withdraw_passage) == second

    put("public/ann.vtt", contents_of("{pulled_folder}/ann.vtt"))
    put("public/robots.txt", "")
    fourth = succeed(withdraw_passage)
    unchecked = "In the public folder, but not managed and not checked:\n  robots.txt\n"
    expect_addendum(fourth, second, 2, "  {ann_entry}\n\n{unchecked}")

    power_loss()
    expect succeed(withdraw_passage) == fourth
    expect contents_of("private/withdrawals/1/receipt.txt") == receipt
  })
}

test "a file that was pulled is on the receipt, even if its transcript has gone since"
    with scenarios {
  with_archive(() => {
    publish()
    put("private/transcripts/bob.json", "")
    expect run(withdraw_passage).exit_code == 1 and names_in("public").is_empty()

    for name in ["bob", "middle"] { delete("private/transcripts/{name}.json") }
    if each(false, true) {
      _ = succeed("cut middle {each("ann@0:00-0:10", "ann@0:00-0:20")}")
    }

    expect entries(succeed("resume"), "Pulled") == [ann_entry, middle_entry]
  })
}
