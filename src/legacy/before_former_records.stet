// Archives in which a name was freed before there were former records.
//
// They lack exports/FILE.former, so nothing says what was last exported under that name. It's
// worked out from the records that go by contents, and from their times. The same serves for a
// former record that's damaged.
//
// The file may be someone's own, so whatever can't be read is passed over, and holds up nothing.
import io
import ../archive { Archive }
import ../exports { Source }
import ../formats
import ../holds
import ../inspection
import ../ledger { Withdrawal }
import ../pulls
import ../records/by_contents { Digest, digest_of, read_digest }
import ../transcript { Name, fingerprint }

// A transcript that has been exported under this name, and when.
data Use { file_name: Text, transcript: Name, time: Moment, is_misdated: Bool = false }

// What the withdrawals have seen of some names.
data Departures {
  file_names: Set<Text> = Set(),  // those that any has pulled, or named as untraced
  pulled: List<Use> = [],
  untraced: List<Use> = [],  // These have only their withdrawal's time.
}

// Returns the files whose names last had an export of a wanted transcript, each with that
// transcript.
pub fn last_exports(archive: Archive, file_names: Set<Text>, wanted: Set<Name>) -> Map<Text, Name> {
  uses = last_uses(archive, file_names, wanted).filter(use => wanted.has(use.transcript))
  Map.of(uses, use => (copy use.file_name, copy use.transcript))
}

// Leaves out the names that no wanted transcript has had, which spares reading all the others.
fn last_uses(archive: Archive, file_names: Set<Text>, wanted: Set<Name>) -> List<Use> {
  withdrawals = ledger.withdrawals(archive)
  var seen = Departures {}
  for withdrawal in withdrawals { seen.add(archive, withdrawal, file_names) }
  if seen.file_names.is_empty() { return [] }

  sources = all_sources(archive)
  of_wanted = uses_by(archive, wanted.keys(), seen.file_names.keys(), sources, withdrawals)
    + (seen.pulled + seen.untraced).filter(use => wanted.has(use.transcript))
  suspects = Set.of(of_wanted.map(use => copy use.file_name)).keys()
  recorded =
    seen.pulled + uses_by(archive, archive.transcript_names(), suspects, sources, withdrawals)
  suspects.flat_map(file_name => {
    var uses = recorded.filter(use => use.file_name == file_name)
    for noted in seen.untraced {
      if noted.file_name == file_name and not uses.any(use => use.transcript == noted.transcript) {
        uses.push(noted)
      }
    }

    newest = uses.map(use => use.time).max()
    if uses.any(use => use.is_misdated) { uses } else { uses.filter(use => newest == use.time) }
  })
}

fn Departures.add(edit self, archive: Archive, withdrawal: Withdrawal, file_names: Set<Text>) {
  var names = pulls.tally(archive, withdrawal).versions.keys() catch _ { List<Text>() }
  for pull in pulls.all(archive, withdrawal) catch _ { List<pulls.Pull>() } {
    if not file_names.has(pull.file_name) { continue }
    names.push(pull.file_name)
    kept = archive.pulled_file(withdrawal, pull.file_name, pull.version)
    digest = (read_digest(pull.file_name, kept) catch _ { none }) else continue
    if recorded_use(archive, pull.file_name, digest) is some(use) { @pulled.push(use) }
  }

  for file in holds.all(archive, withdrawal) catch _ { List<inspection.Untraced>() } {
    names.push(file.file_name)
    if file.source is not none and file_names.has(file.file_name) {
      @untraced.push(Use {
        file_name: file.file_name,
        transcript: file.transcript,
        time: withdrawal.closed,
      })
    }
  }

  @file_names.extend(names.filter(name => file_names.has(name)))
}

fn all_sources(archive: Archive) -> List<Source> {
  io.list_names(archive.exports_folder()).filter_map(name => {
    if not name.ends_with(".json") { return none }
    exports.read_source("{archive.exports_folder()}/{name}") catch _ { none }
  })
}

// A record doesn't say which name it's for, and a pulled file may have been moved back. So this
// makes the transcripts' exports again, in each recorded wording, and looks them up by these names.
fn uses_by(
  archive: Archive,
  transcripts: [Name],
  file_names: [Text],
  sources: [Source],
  withdrawals: [Withdrawal],
) -> List<Use> {
  renamed = Set.of(sources.filter_map(source => copy source.transcript))
  var uses = List<Use>()
  for name in transcripts {
    possible = file_names.filter(file => renamed.has(name) or file.starts_with("{name}."))
    if possible.is_empty() { continue }
    cues = archive.transcript(name).cues catch _ { continue }
    present = fingerprint(cues)
    var wordings = List<Source>()
    for source in sources {
      if source.fingerprint == present { wordings.push_unique(source) }
    }

    // Nothing is exported once it's closed, so a record that's newer has been copied since.
    closed = ledger.forbidding(cues, withdrawals)?.closed
    for source in wordings {
      exported = exports.as_exported(source, copy cues)
      for file_name in possible {
        (_, format) = formats.parse_file_name(file_name) else continue
        digest = digest_of(file_name, format.write(exported))
        use = recorded_use(archive, file_name, digest) else continue
        uses.push(Use { ..use, is_misdated: closed is some(time) and time < use.time })
      }
    }
  }

  uses
}

fn recorded_use(archive: Archive, file_name: Str, digest: Digest) -> Use? {
  (stem, _) = try formats.parse_file_name(file_name)
  record = archive.contents_record(digest)
  (source, stat) = (exports.read_source(record), io.stat(record)) catch _ { return none }
  Use { file_name, transcript: exports.owner(try source, stem), time: (try stat).modified.moment() }
}
