// The wording of what the commands print.
import printf
import time
import ./inspection { Untraced }
import ./ledger { Withdrawal }
import ./progress { State }
import ./registry { Job }
import ./status { Status }
import ./survey { Appearance, AffectedFile, Draft }
import ./timing { Span }
import ./transcript { Cue, Passage, Piece }

// Each cue's place and origin, and then its words, unless they've been withdrawn.
pub fn listing(cues: [Cue], withdrawals: [Withdrawal]) -> Text {
  var text = ""
  for cue in cues {
    text.add("{cue.at} from {cue.origin}\n")
    if ledger.forbidding([cue], withdrawals) is some(withdrawal) {
      text.add("  [closed by withdrawal {withdrawal.number}]\n")
    } else {
      for line in cue.words.lines() { text.add("  {line}\n") }
    }
  }

  text
}

// Where a passage was found.
pub data Findings {
  files: List<AffectedFile>,
  drafts: List<Draft>,
  transcripts: List<Appearance>,
  unchecked: List<Text>,
}

pub const pulled_title = "Pulled from the public folder"

// A receipt may be handed to others, so it has none of the narrator's words.
pub fn receipt(withdrawal: Withdrawal, findings: Findings, now: Moment) -> Text {
  heading = """
    Receipt for withdrawal {withdrawal.number}
    Passage:  {withdrawal.passage}
    Closed:   {time.format(withdrawal.closed)}
    Finished: {time.format(now)}

    """
  heading
    + section(pulled_title, findings.files.map(describe_file))
    + section("Jobs stopped", findings.drafts.map(describe_draft))
    + section("Kept private from now on", findings.transcripts.map(describe_appearance))
    + unchecked_section(findings.unchecked)
}

pub fn addendum(
  withdrawal: Withdrawal,
  number: Int,
  files: [AffectedFile],
  unchecked: [Text],
  now: Moment,
) -> Text {
  "Addendum {number} to withdrawal {withdrawal.number}\nFinished: {time.format(now)}\n"
    + section(pulled_title, files.map(describe_file))
    + unchecked_section(unchecked)
}

pub fn preview(passage: Passage, findings: Findings) -> Text {
  "Passage: {passage}\n"
    + section("Public files that have it", findings.files.map(describe_file))
    + section("Jobs that use it", findings.drafts.map(describe_draft))
    + section("Transcripts that have it", findings.transcripts.map(describe_appearance))
    + unchecked_section(findings.unchecked)
}

// What one run of a correction changed, and the exports that it left in an earlier wording.
pub data Changes {
  cues: List<Passage> = [],
  excerpts: List<Text> = [],
  files: List<Text> = [],
  left_alone: List<Text> = [],
}

pub fn correction(changes: Changes) -> Text {
  sections = section("Cues corrected", changes.cues.map(cue => "{cue}"))
    + section("Excerpts updated", changes.excerpts)
    + section("Public files updated", changes.files)
    + section("Public files left alone", changes.left_alone)
  sections.trim_start()
}

pub fn untraced(file: Untraced) -> Text {
  "can't trace public/{file.file_name}: {printf.replace_control_chars(file.problem)}. "
    + "Put the record back, or take the file out of public/"
}

pub fn unchecked(file_name: Str) -> Text {
  "public/{printf.replace_control_chars(file_name)} isn't exactly an export, and wasn't checked"
}

pub fn status(root: Path, found: Status) -> Text {
  jobs = found.jobs.map(job => {
    "{command_of(job)} (process {job.process}, from {list_pieces(job.pieces)})"
  })

  withdrawals = found.withdrawals.map(((withdrawal, state)) => {
    "{withdrawal.number} {withdrawal.passage} ({describe_state(state)})"
  })

  "Archive: {root}\n"
    + section("Transcripts", found.transcripts.map(name => "{name}"))
    + section("Running jobs", jobs)
    + section("Withdrawals", withdrawals)
}

table describe_state(state: State) -> Str {
  :unfinished => "closed, but not finished: run resume"
  :finished   => "finished"
  :refused    => "refused as a likely mistake"
}

fn section(title: Str, lines: [Text]) -> Text {
  if lines.is_empty() { return "\n{title}: none\n" }
  "\n{title}:\n" + lines.map(line => "  {line}\n").join("")
}

fn unchecked_section(file_names: [Text]) -> Text {
  if file_names.is_empty() { return "" }
  section(
    "In the public folder, but not managed and not checked",
    file_names.map(name => printf.replace_control_chars(name)),
  )
}

fn describe_file(file: AffectedFile) -> Text { "{file.file_name} {at(file.positions)}" }

fn describe_draft(draft: Draft) -> Text {
  "{command_of(draft.job)} {at(draft.positions)} (process {draft.job.process})"
}

fn command_of(job: Job) -> Text {
  match job.task {
    :cut => "cut {job.name}"
    :combine => "combine {job.name}"
    :export(format) => "export {format.file_name(job.name)}"
  }
}

fn describe_appearance(appearance: Appearance) -> Text {
  place = "{appearance.name} {at(appearance.positions)}"
  if appearance.pieces.is_empty() { return place }
  "{place} (made from {list_pieces(appearance.pieces)})"
}

fn list_pieces(pieces: [Piece]) -> Text { pieces.map(piece => "{piece}").join(" ") }

fn at(positions: [Span]) -> Text {
  if positions.is_empty() { return "at times that are no longer known" }
  "at " + positions.map(span => "{span}").join(", ")
}
