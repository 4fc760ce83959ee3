// Reads what's in an archive and what's going on there, and changes nothing.
import ./archive { Archive }
import ./ledger { Withdrawal }
import ./progress { State }
import ./registry { Job }
import ./transcript { Name }

pub data Status { transcripts: List<Name>, jobs: List<Job>, withdrawals: List<(Withdrawal, State)> }

pub fn of(archive: Archive) -> Status {
  Status {
    transcripts: archive.transcript_names(),
    jobs: registry.running(archive),
    withdrawals: ledger.withdrawals(archive)
      .map(withdrawal => { (copy withdrawal, progress.state_of(archive, withdrawal)) }),
  }
}
