// Withdrawals that got their receipts before there were addenda.
//
// They lack a tally, so only the receipt's own text says which pulls have been listed. The same
// serves for a tally that has been deleted.
import file_details
import io
import time
import ../archive { Archive }
import ../ledger { Withdrawal }
import ../pulls { Tally }
import ../refusal { Refusal }
import ../reports { pulled_title }

// The receipt gives the names. A second version of one of those was listed only if it was moved
// before the receipt was finished.
pub fn tally_from_receipt(archive: Archive, withdrawal: Withdrawal) -> Tally {
  file = archive.receipt_file(withdrawal)
  (finished, file_names) =
    read_receipt(io.read_text(file)) else fail Refusal.damaged("{file}", "it isn't a receipt")
  named = Tally { versions: Map.of(file_names, file_name => (copy file_name, 1)) }
  if Clock.now() < finished { return named }  // The clock was set back, so file times say nothing.
  named.including(pulls.all(archive, withdrawal).filter(pull => {
    kept = archive.pulled_file(withdrawal, pull.file_name, pull.version)
    moved = file_details.metadata(kept, follow: false)?.changed
    named.versions.has(pull.file_name) and moved is some(when) and when.moment() < finished
  }))
}

// Returns when a receipt was finished, and the files that it lists as pulled.
fn read_receipt(text: Str) -> (Moment, List<Text>)? {
  finished =
    try text.lines().filter_map(line => time.parse(try line.strip_prefix("Finished: "))).first()
  pulled = try text.split_text("\n\n").first_where(part => part.starts_with(pulled_title))
  (finished, pulled.lines()[1..].map(line => copy line.trim().cut(' ').0))
}
