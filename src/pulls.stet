// Keeps account of the files that a withdrawal has pulled, and of which ones it has yet to list.
//
// Its documents are the receipt, which is number 0, and then the addenda. Each is saved after a
// tally of what's listed up to it, and that tally only counts once the document is there.
import io
import json { Json }
import ./archive { Archive, read_record }
import ./bookkeeping
import ./formats
import ./identifying
import ./ledger { Withdrawal }
import ./legacy/before_tallies
import ./survey { AffectedFile, Survey }
import ./timing { Span }

// A file in pulled/. Those with one public name have rising versions.
pub data Pull { file_name: Text, version: Int }

// The highest version that has been listed, for each public name.
pub data Tally { versions: Map<Text, Int> }

pub Tally is Json { is_saved = true }

// Where the passage was in each file as it was pulled. Its transcript may not last until it's
// listed.
data Positions { by_file: Map<Text, List<Span>> }

Positions is Json { is_saved = true }

pub fn Tally.version_of(self, file_name: Str) -> Int { @versions.get(file_name) else 0 }

pub fn Tally.unlisted(self, pulls: [Pull]) -> List<Text> {
  claim every pull in pulls {
    if pull.version > @version_of(pull.file_name) { result.has(pull.file_name) }
  }

  claim every name in result {
    any pull in pulls { pull.file_name == name and pull.version > @version_of(name) }
  }

  fresh = pulls.filter(pull => pull.version > @version_of(pull.file_name))
  Set.of(fresh.map(pull => copy pull.file_name)).keys()
}

pub fn Tally.including(self, pulls: [Pull]) -> Tally {
  // Nothing is listed twice.
  claim every pull in pulls { pull.version <= result.version_of(pull.file_name) }
  claim every name: Text { @version_of(name) <= result.version_of(name) }

  var tally = copy self
  for pull in pulls {
    tally.versions[pull.file_name] = max(tally.version_of(pull.file_name), pull.version)
  }

  tally
}

pub fn all(archive: Archive, withdrawal: Withdrawal) -> List<Pull> {
  claim if succeeds {
    last io.list_names(folder) returned names
      and folder == archive.pulled_folder(withdrawal)
      and result == names.filter_map(name => parse_pull(name))
  }

  io.list_names(archive.pulled_folder(withdrawal)).filter_map(name => parse_pull(name))
}

// Reads a name that `Archive.pulled_file` made.
fn parse_pull(name: Str) -> Pull? {
  if formats.parse_file_name(name) is not none { return Pull { file_name: name, version: 1 } }
  (file_name, version) = name.cut_last('.')
  _ = try formats.parse_file_name(file_name)
  Pull { file_name, version: try (try version).to_int() }
}

expect parse_pull("ann.vtt.12") == Pull { file_name: "ann.vtt", version: 12 }
expect parse_pull("ann.vtt.bak") is none and parse_pull("notes.2") is none

pub fn tally(archive: Archive, withdrawal: Withdrawal) -> Tally {
  documents = archive.document_count(withdrawal)
  if documents == 0 { return Tally { versions: Map() } }
  read_record<Tally>(
    archive.tally_file(withdrawal, documents - 1)
  ) catch io.Error { reason: :missing, .. } {
    before_tallies.tally_from_receipt(archive, withdrawal)
  }
}

// Frees the names of the files that have been pulled since the last document, for people's own use.
pub fn release_names(archive: Archive, withdrawal: Withdrawal) {
  for file_name in tally(archive, withdrawal).unlisted(all(archive, withdrawal)) {
    bookkeeping.release_name(archive, file_name)
  }
}

pub fn note_positions(archive: Archive, withdrawal: Withdrawal, files: [AffectedFile]) {
  if files.is_empty() { return }
  var positions = noted_positions(archive, withdrawal)
  for file in files { positions.by_file[file.file_name] = file.positions }
  io.save(archive.positions_file(withdrawal), json.encode(positions))
}

// A file can be listed without its positions, so damage to them holds up nothing.
fn noted_positions(archive: Archive, withdrawal: Withdrawal) -> Positions {
  read_record<Positions>(archive.positions_file(withdrawal)) catch e {
    if e is io.Error(failure) and failure.reason is not :missing { fail failure }
    Positions { by_file: Map() }
  }
}

// Returns these pulled files with their positions, which are empty if nothing says where they were.
pub fn with_positions(
  archive: Archive,
  withdrawal: Withdrawal,
  file_names: [Text],
  pulled: [Pull],
  found: Survey,
) -> List<AffectedFile> {
  claim if succeeds {
    every name in file_names {
      any file in result { file.file_name == name }
    }
  }

  claim if succeeds {
    every file in result { file_names.has(file.file_name) }
  }

  noted = noted_positions(archive, withdrawal).by_file
  survey.in_listing_order(file_names.map(file_name => {
    positions =
      noted.get(file_name) else traced_positions(archive, withdrawal, file_name, pulled, found)
    AffectedFile { file_name, positions }
  }))
}

// Returns where the passage is now, in the transcript of the last file to be pulled by this name.
fn traced_positions(
  archive: Archive,
  withdrawal: Withdrawal,
  file_name: Str,
  pulled: [Pull],
  found: Survey,
) -> List<Span> {
  versions = pulled.filter(pull => pull.file_name == file_name).map(pull => pull.version)
  version = versions.max() else return []
  kept = archive.pulled_file(withdrawal, file_name, version)
  name = identifying.transcript_of(archive, file_name, kept) else return []
  found.appearance_of(name)?.positions else []
}
