// The list of withdrawals. A passage is closed from the moment that it's in the list, and nothing
// is ever taken out, so no interruption can open it again.
import io
import json { Json }
import ./archive { Archive, decode_record, read_record }
import ./refusal { Refusal }
import ./tracing { carries, has_passage }
import ./transcript { Cue, Passage }

pub data Withdrawal { number: Int, passage: Passage, closed: Moment }

data Ledger { withdrawals: List<Withdrawal> }

Ledger is Json { is_saved = true }

pub fn empty() -> Text { json.encode(Ledger { withdrawals: [] }) }

// A ledger that's missing or out of date is a failure, since to trust it would open passages.
pub fn withdrawals(archive: Archive) -> List<Withdrawal> {
  claim if succeeds {
    last read_record<Ledger>(file) returned saved
      and file == archive.ledger_file()
      and result == saved.withdrawals
      and io.sync_parent(archive.ledger_file()) returned _
  }

  // A withdrawal gets its folder once it's in the ledger, so these have to be listed first.
  begun = archive.withdrawal_numbers()
  ledger = read_record<Ledger>(archive.ledger_file())
  known = Set.of(ledger.withdrawals.map(withdrawal => withdrawal.number))
  if begun.first_where(number => not known.has(number)) is some(lacking) {
    reason = "it lacks withdrawal {lacking}, so it may be an old copy"
    fail Refusal.damaged("{archive.ledger_file()}", reason)
  }

  // A withdrawal may have been killed before its sync. Once anyone has seen that its passage is
  // closed, a power cut mustn't open it.
  io.sync_parent(archive.ledger_file())
  ledger.withdrawals
}

// Closes the passage, durably. If it was closed before, this returns that withdrawal.
pub fn close(archive: Archive, passage: Passage) -> Withdrawal {
  claim if succeeds {
    result.passage == passage and last withdrawals returned saved and saved.has(result)
  }

  claim never uses files except [withdrawals, io.update]

  _ = withdrawals(archive)  // An old copy would give out a number that's taken.
  file = archive.ledger_file()
  now = Clock.now()
  io.update(file, contents => {
    // What's saved has every withdrawal that was read.
    claim if succeeds {
      any decode_record<Ledger>(_, _) returned had {
        any json.encode<Ledger>(saved) returned text {
          result == text.bytes
            and every withdrawal in had.withdrawals { saved.withdrawals.has(withdrawal) }
        }
      }
    }

    var ledger = decode_record<Ledger>(file, contents else fail io.error(file, :missing))
    ledger.add(passage, now)
    json.encode(ledger).into_bytes()
  })

  withdrawals(archive).first_where(withdrawal => withdrawal.passage == passage)
    else fail Refusal.damaged("{file}", "it was replaced during the withdrawal")
}

fn Ledger.add(edit self, passage: Passage, now: Moment) {
  // The passage ends up closed, and no other is opened or renumbered.
  claim any withdrawal in @withdrawals { withdrawal.passage == passage }
  claim every withdrawal in old @withdrawals { @withdrawals.has(withdrawal) }

  if @withdrawals.any(withdrawal => withdrawal.passage == passage) { return }
  @withdrawals.push(Withdrawal { number: @withdrawals.size + 1, passage, closed: now })
}

pub spec fn is_open(cues: [Cue], withdrawals: [Withdrawal]) -> Bool {
  every withdrawal in withdrawals { not has_passage(cues, withdrawal.passage) }
}

// Returns the first withdrawal that forbids these cues.
pub fn forbidding(cues: [Cue], withdrawals: [Withdrawal]) -> Withdrawal? {
  claim (result is none) == is_open(cues, withdrawals)
  claim if result is some(found) { withdrawals.has(found) and has_passage(cues, found.passage) }

  withdrawals.first_where(withdrawal => cues.any(cue => carries(cue, withdrawal.passage)))
}
