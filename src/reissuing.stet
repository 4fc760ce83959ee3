// Brings one public export up to date with an interview's corrections, unless it has to be left
// alone.
import file_details
import io
import ./archive { Archive, Gate }
import ./bookkeeping
import ./exports { Export, Source }
import ./formats { Format }
import ./identifying
import ./inspection
import ./ledger
import ./legacy/before_records
import ./refusal { Refusal }
import ./transcript { Cue, Name }
import ./wordings { Corrections }

// A file is unaffected if it's someone's own, or isn't in an earlier wording of the interview.
pub type Outcome = unaffected | updated | left_alone

// What a public file has, or is to have.
data Edition { cues: List<Cue>, contents: Text }

fn Edition.of(format: Format, take cues: List<Cue>) -> Edition {
  contents = format.write(cues)
  Edition { cues, contents }
}

pub fn reissue(
  archive: Archive,
  file_name: Str,
  interview: Name,
  corrections: Corrections,
) -> Outcome {
  // What takes a file's place is the export of the cues that it was traced to, in their present
  // wording. So those are the cues that are checked against the closed list.
  claim before republish(_, replaced, _, present, _) {
    replaced.file_name == file_name
      and formats.parse_file_name(file_name) is some((_, written_as))
      and present.contents == written_as.write(present.cues)
      and last inspection.traced_cues(_, traced, _, _) returned some(found)
      and traced == replaced
      and last wordings.load_for returned rest
      and present.cues == rest.apply(corrections.apply(found))
  }

  claim never uses files except [files.read, republish]

  (stem, format) = formats.parse_file_name(file_name) else return :unaffected
  source = identifying.source_of(archive, file_name) catch Refusal(_) {
    return judge_untraced(archive, file_name, format, none, corrections)
  }

  if source is some(known) and not known.interviews.has(interview) { return :unaffected }
  export = Export { file_name, transcript: exports.owner(source, stem) }
  is_managed = source is not none
  if not is_managed and before_records.applies_to(archive) {
    return before_records.reissue(archive, export, format, interview, corrections)
  }

  cues = inspection.traced_cues(archive, export, format, source) else {
    if not is_managed { return :unaffected }
    return judge_untraced(archive, file_name, format, source, corrections)
  }

  if not corrections.concern(cues) { return :unaffected }
  update(archive, Traced { export, format, source, cues, is_managed }, interview, corrections)
}

// A public file, and the cues of its transcript. One that isn't managed is still replaced if it's
// exactly their export, but is otherwise someone's own.
pub data Traced {
  export: Export,
  format: Format,
  source: Source?,
  cues: List<Cue>,
  is_managed: Bool,
}

pub fn update(
  archive: Archive,
  take file: Traced,
  interview: Name,
  corrections: Corrections,
) -> Outcome {
  Traced { export, format, source, cues, is_managed } = take file
  contents = read_public(archive, export.file_name) else return :unaffected
  others = wordings.load_for(archive, cues, other_than: interview)
  present = Edition.of(format, others.apply(corrections.apply(cues)))
  if contents == present.contents.bytes { return :unaffected }

  exported = Edition.of(format, exports.as_exported(source, cues))
  is_outdated = format.write(corrections.apply(exported.cues)) != exported.contents
  if contents == exported.contents.bytes {
    if not is_outdated { return :unaffected }
    has_record = source is some(known) and not known.is_edited
    return republish(archive, export, exported, present, has_record)
  }

  // An edited file counts as the latest export, though it may have been made from an earlier one.
  has_earlier_words = earlier_wordings_in(contents, format, corrections)
    > earlier_wordings_in(present.contents, format, corrections)
  if is_managed and (is_outdated or has_earlier_words) { :left_alone } else { :unaffected }
}

// Without its cues there are only the file's words to go by, and an edit may have changed those.
pub fn judge_untraced(
  archive: Archive,
  file_name: Str,
  format: Format,
  source: Source?,
  corrections: Corrections,
) -> Outcome {
  contents = read_public(archive, file_name) else return :unaffected
  is_edited = source is some(known) and known.is_edited
  if is_edited or earlier_wordings_in(contents, format, corrections) > 0 {
    :left_alone
  } else {
    :unaffected
  }
}

// Counts the cues' earlier wordings whose lines are all in this file.
fn earlier_wordings_in(contents: [u8], format: Format, corrections: Corrections) -> Int {
  lines = Set.of(lines_of(contents.utf8_lossy()))
  var count = 0
  for _, history in corrections.by_place {
    present = format.words(history.words)
    count += history.earlier.count(words => {
      earlier = format.words(words)
      earlier != present and lines_of(earlier).all(line => lines.has(line))
    })
  }

  count
}

fn lines_of(text: Str) -> List<Text> { text.lines().map(line => copy line.trim()) }

// Returns none if the file has gone, as it may have to a withdrawal.
fn read_public(archive: Archive, file_name: Str) -> List<u8>? {
  file = file_details.open_regular_file(archive.public_file(file_name)) catch e {
    if e.reason is :missing { return none }
    fail e
  }

  file.read_all()
}

// The draft is private, so no interruption leaves part of a file where visitors could see it.
fn republish(
  archive: Archive,
  export: Export,
  exported: Edition,
  present: Edition,
  has_record: Bool,
) -> Outcome {
  claim before hand_in(_, _, replaced, _, checked, _) {
    replaced == export
      and checked == present
      and last io.stage(_, staged, at, _) returned _
      and staged == present.contents.bytes
      and at == archive.correction_draft()
  }

  draft = archive.correction_draft()
  io.remove(draft, durable: false)  // An earlier run may have left one.
  io.stage(archive.public_file(export.file_name), present.contents, at: draft, durable: false)
  outcome = hand_in(archive, archive.share_gate(), export, exported, present, has_record)
  io.remove(draft, durable: false)
  outcome
}

// It borrows the gate, so a withdrawal that this check misses can't pull the file until the rename
// is over.
fn hand_in(
  archive: Archive,
  _gate: Gate,
  export: Export,
  exported: Edition,
  present: Edition,
  has_record: Bool,
) -> Outcome {
  // No withdrawn passage is published, and nothing is until its source is on disk.
  claim before io.rename(from, to, durable) {
    from == archive.correction_draft()
      and to == archive.public_file(export.file_name)
      and durable
      and last ledger.withdrawals returned withdrawals
      and ledger.is_open(present.cues, withdrawals)
      and bookkeeping.record(archive, export, present.contents, present.cues) returned _
  }

  // A file is only replaced if it has just been seen as it was exported.
  claim before io.rename(_, _, _) {
    last read_public(_, seen) returned some(contents)
      and seen == export.file_name
      and contents == exported.contents.bytes
  }

  claim if succeeds { (result is :updated) == (io.rename returned _) }
  claim never uses files except [files.read, io.sync_parent, bookkeeping.record, io.rename]

  if ledger.forbidding(present.cues, ledger.withdrawals(archive)) is not none { return :left_alone }

  // Without a record of its own, the old file would look like a hand edit of the new one.
  if not has_record {
    bookkeeping.record(archive, export, exported.contents, exported.cues)
  }

  bookkeeping.record(archive, export, present.contents, present.cues)

  // People take no lock to edit a file or take it out, so this comes as late as it can.
  contents = read_public(archive, export.file_name) else return :unaffected
  if contents != exported.contents.bytes { return :left_alone }
  io.rename(archive.correction_draft(), archive.public_file(export.file_name))
  :updated
}
