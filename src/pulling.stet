// Moves the public files that have a withdrawal's passage into its own folder. pulls.stet keeps
// account of them there.
import io
import ./archive { Archive }
import ./bookkeeping
import ./ledger { Withdrawal }
import ./pulls { Tally }
import ./survey { Survey }

// Returns how many it pulled.
pub fn pull_files(archive: Archive, withdrawal: Withdrawal, found: Survey) -> Size {
  // Each public file of each transcript that was found is moved, and no other is touched.
  claim if succeeds {
    last Survey.affected_files(searched, _) returned wanted
      and searched == found
      and every file in wanted { was_pulled(withdrawal, file.file_name) }
  }

  claim before io.rename_new(from, _, _) {
    last Survey.affected_files(searched, _) returned wanted
      and searched == found
      and any file in wanted { from == archive.public_file(file.file_name) }
  }

  // One file that won't move doesn't keep the others public.
  claim after Survey.affected_files returned wanted {
    every file in wanted {
      io.rename_new(from: archive.public_file(file.file_name)) called
    }
  }

  claim never uses files except [
    files.read,
    ledger.withdrawals,
    pulls.note_positions,
    bookkeeping.remember_contents,
    io.rename_new,
    io.sync,
  ]

  // The moves are synced, even those of an earlier run.
  claim if succeeds {
    io.sync(archive.pulled_folder(withdrawal)) returned _
      and io.sync(archive.public_folder()) returned _
  }

  // Trouble with the accounts keeps no file public. The receipt needs the tally, and will report
  // it.
  tally: Tally? = pulls.tally(archive, withdrawal) catch _ { none }
  affected = found.affected_files(archive)
  var failures = List<io.Error>()
  pulls.note_positions(archive, withdrawal, affected) catch e { failures.push(e) }
  for done, file in affected {
    invariant every earlier in affected[..done] {
      io.rename_new(from: archive.public_file(earlier.file_name)) called
        and (was_pulled(withdrawal, earlier.file_name) or not failures.is_empty())
    }

    bookkeeping.remember_contents(archive, file.file_name) catch e { failures.push(e) }
    version = unlisted_version(tally, file.file_name)
    pull_file(archive, withdrawal, file.file_name, version) catch e { failures.push(e) }
  }

  if failures.first() is some(failure) { fail failure }

  // An earlier run may have moved a file, and been killed before its syncs.
  io.sync(archive.pulled_folder(withdrawal))
  io.sync(archive.public_folder())
  affected.size
}

// A listed version may be free, if that copy was moved back, but a pull under it would never be
// listed. Without the tally, the clock gives a version that's higher than any before.
fn unlisted_version(tally: Tally?, file_name: Str) -> Int {
  if tally is some(known) { known.version_of(file_name) + 1 } else { Clock.now().ms() }
}

// The name may be taken, by a file that came back or by a move that a power cut left with both
// names. Later ones become NAME.vtt.2 and so on.
fn pull_file(archive: Archive, withdrawal: Withdrawal, file_name: Str, first_version: Int) {
  claim if succeeds { io.rename_new returned _ }
  claim io.rename_new(from: archive.public_file(file_name)) called

  claim before io.rename_new(from, to, durable) {
    from == archive.public_file(file_name)
      and any version: Int {
        version >= first_version and to == archive.pulled_file(withdrawal, file_name, version)
      }
      and durable
  }

  public_file = archive.public_file(file_name)
  var version = first_version
  loop {
    pulled_file = archive.pulled_file(withdrawal, file_name, version)
    io.rename_new(public_file, pulled_file) catch io.Error { reason: :exists, .. } {
      version += 1
      continue
    }

    return
  }
}

spec fn was_pulled(withdrawal: Withdrawal, file_name: Str) -> Bool {
  pull_file(withdrawal: withdrawal, file_name: file_name) returned _
}
