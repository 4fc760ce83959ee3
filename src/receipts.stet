// Issues a withdrawal's receipt and addenda, which are read off its folder.
import io
import json
import ./archive { Archive }
import ./ledger { Withdrawal }
import ./pulls
import ./registry
import ./reports { Findings }
import ./survey { AffectedFile, Survey }

// Issues the receipt, or if there is one, an addendum for any files that aren't listed yet. Returns
// the receipt and all its addenda.
pub fn issue_receipt(
  archive: Archive,
  withdrawal: Withdrawal,
  found: Survey,
  unchecked: [Text],
) -> Text {
  // Each lists the unlisted files in this withdrawal's folder, and a receipt has the jobs that are
  // there.
  claim before reports.receipt(subject, findings, _) {
    subject == withdrawal
      and are_unlisted(withdrawal, findings.files)
      and findings.transcripts == found.appearances
  }

  claim before reports.receipt(_, findings, _) {
    any registry.stopped_by(_, stopper) returned stopped {
      stopper == withdrawal and findings.drafts.map(draft => draft.job) == stopped
    }
  }

  claim before reports.addendum(subject, _, files, _, _) {
    subject == withdrawal and are_unlisted(withdrawal, files) and not files.is_empty()
  }

  // No file that's unlisted stays so.
  claim if succeeds {
    last pulls.with_positions returned files
      and are_unlisted(withdrawal, files)
      and (files.is_empty() or io.save_new returned _)
  }

  claim if succeeds { read_documents(withdrawal: withdrawal) returned result }

  number = archive.document_count(withdrawal)
  tally = pulls.tally(archive, withdrawal)
  pulled = pulls.all(archive, withdrawal)
  files = pulls.with_positions(archive, withdrawal, tally.unlisted(pulled), pulled, found)
  if number == 0 or not files.is_empty() {
    document = if number == 0 {
      stopped = registry.stopped_by(archive, withdrawal)
      drafts = survey.stopped_drafts(archive, stopped, withdrawal.passage)
      findings = Findings { files, drafts, transcripts: found.appearances, unchecked }
      reports.receipt(withdrawal, findings, Clock.now())
    } else {
      reports.addendum(withdrawal, number, files, unchecked, Clock.now())
    }

    io.save(archive.tally_file(withdrawal, number), json.encode(tally.including(pulled)))
    io.save_new(archive.document_file(withdrawal, number), document)
  }

  read_documents(archive, withdrawal)
}

// Whether these are just the files in the withdrawal's folder that its tally doesn't have.
spec fn are_unlisted(withdrawal: Withdrawal, files: [AffectedFile]) -> Bool {
  last pulls.tally(_, counted) returned tally
    and last pulls.all(_, puller) returned pulled
    and counted == withdrawal
    and puller == withdrawal
    and every pull in pulled {
      if pull.version > tally.version_of(pull.file_name) {
        any file in files { file.file_name == pull.file_name }
      }
    }
    and every file in files {
      any pull in pulled {
        pull.file_name == file.file_name and pull.version > tally.version_of(pull.file_name)
      }
    }
}

fn read_documents(archive: Archive, withdrawal: Withdrawal) -> Text {
  // Nobody is given a document that a power cut could take back.
  claim before io.read_text(file, _) {
    io.sync_parent(archive.receipt_file(withdrawal)) returned _
      and any number: Int { file == archive.document_file(withdrawal, number) }
  }

  // An earlier run may have been killed before this.
  io.sync_parent(archive.receipt_file(withdrawal))
  var documents = List<Text>()
  for number in 0..archive.document_count(withdrawal) {
    documents.push(io.read_text(archive.document_file(withdrawal, number)))
  }

  documents.join("\n")
}
