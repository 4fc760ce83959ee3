// The command line. Each command is a process of its own, and any number may share an archive.
import cli
import io
import system
import ./archive as archives
import ./bookkeeping
import ./correcting
import ./formats { Format }
import ./inspection
import ./interviews
import ./jobs
import ./ledger
import ./previewing
import ./progress
import ./pulling
import ./receipts
import ./refusal { Refusal }
import ./registry { Task }
import ./reissuing
import ./reports
import ./status
import ./stopping
import ./survey
import ./transcript { Name, Passage, Piece }
import ./webvtt
import ./withdrawing
import ./wordings

// Only a job's output, a correction and a withdrawal's moves change a public file. The rest just
// read.
claim never uses archives.Archive.public_file except [
  jobs.output_of,
  pulling.pull_files,
  reissuing.reissue,
  inspection.inspect,
  survey.Survey.affected_files,
  bookkeeping.release_name,
  bookkeeping.remember_contents,
]

claim never uses archives.Archive.public_folder except [
  archives.Archive.public_file,
  pulling.pull_files,
  survey.Survey.affected_files,
  correcting.spread,
  inspection.inspect,
]

// The only ways to register a job and to hand in its work are past the checks in the gate.
claim never uses registry.register except [jobs.admit]
claim never uses io.rename_new except [jobs.hand_in, pulling.pull_file]

// No other move replaces a file, so none can erase anyone's work.
claim never uses io.rename except [reissuing.hand_in]

// The only way to new words is past the check for withdrawn cues.
claim never uses wordings.save except [correcting.commit]

// Nothing else names the closed list, which has to keep every passage.
claim never uses archives.Archive.ledger_file except [
  archives.create,
  ledger.withdrawals,
  ledger.close,
]

// The only way to a receipt or an addendum is through all of a withdrawal's steps.
claim never uses receipts.issue_receipt except [withdrawing.finish]
claim never uses withdrawing.finish except [withdrawing.withdraw]
claim never uses reports.receipt except [receipts.issue_receipt]
claim never uses reports.addendum except [receipts.issue_receipt]

// A run's mark only goes with a receipt or a refusal.
claim never uses progress.clear_marks except [withdrawing.finish, progress.set_aside]

// A job is only stopped by a withdrawal that has traced it, or by its own check.
claim never uses registry.stop except [stopping.stop_if_affected, jobs.hand_in]

// Jobs only ever share the gate, so they don't wait for each other.
claim never uses archives.Archive.clear_gate except [stopping.stop_jobs, correcting.wait_for_jobs]

// Cuts, combines and publishes oral histories, and takes back what a narrator withdraws.
data Options { archive: cli.File, command: Command }

type Command =
  | init  // make the archive
  | add(name: Name, file: cli.File)  // add an interview from a WebVTT file
  | correct(interview: Name, file: cli.File, Correct)  // fix its words wherever they're quoted
  | cut(name: Name, piece: Stretch, Edit)  // make an excerpt of SOURCE@FROM-TO
  | combine(name: Name, pieces: Pieces, Edit)  // make one of several, each SOURCE or SOURCE@FROM-TO
  | export(name: Name, Export)  // put a transcript in the public folder
  | trace(passage: Passage)  // find INTERVIEW@FROM-TO everywhere, and change nothing
  | withdraw(passage: Passage)  // take back INTERVIEW@FROM-TO
  | resume  // finish any withdrawals that were interrupted
  | status  // list the transcripts, running jobs and withdrawals
  | show(name: Name)  // print a transcript, with each cue's origin

data Correct {
  revert: Bool,  // take a wording that a cue had earlier
}

data Edit {
  review: Bool,  // show the draft, and ask before saving it
}

data Export {
  format: Format = :vtt,
  public_name: Name?,  // name the file PUBLIC, and not after the transcript
  review: Bool,        // show the draft, and ask before publishing it
}

type Stretch = Piece where it.span is not none, "needs times, as in ann@12:00-15:30"
type Pieces = List<Piece> where it.size > 0

Options is cli.Cli { archive as "ARCHIVE", command as "COMMAND" }
Export is cli.Cli { format as "--format", public_name as "--as PUBLIC" }

// Runs a command, reports any failure, and returns the exit code.
fn run_in(root: Path, command: Command) -> u8 {
  dispatch(root, command) catch e {
    match e {
      Refusal(refusal) => report(refusal.exit_code(), refusal.message())
      webvtt.Invalid(invalid) => report(1, "line {invalid.line_number}: {invalid.problem.message}")
      io.Error(failure) => report(1, failure.unquoted())
    }
  }
}

fn dispatch(root: Path, command: Command) -> u8 {
  if command is :init { archives.create(root) }
  archive = archives.open(root)
  match command {
    :init => {}
    :add(name, file) => interviews.add(archive, name, io.read_text(file.path()))
    :correct(name, file, options) => {
      changes = correcting.correct(archive, name, io.read_text(file.path()), options.revert)
      io.write_stdout(reports.correction(changes))
    }
    :cut(name, piece, options) => jobs.run(archive, Task.cut, name, [piece], options.review)
    :combine(name, pieces, options) => jobs.run(archive, Task.combine, name, pieces, options.review)
    :export(name, options) => {
      whole = Piece { source: name, span: none }
      public_name = options.public_name else name
      jobs.run(archive, Task.export(options.format), public_name, [whole], options.review)
    }
    :trace(passage) =>
      io.write_stdout(reports.preview(passage, previewing.preview(archive, passage)))
    :withdraw(passage) => io.write_stdout(withdrawing.withdraw(archive, passage))
    :resume => return resume(root, progress.unfinished(archive))
    :status => io.write_stdout(reports.status(root, status.of(archive)))
    :show(name) => {
      io.write_stdout(reports.listing(archive.transcript(name).cues, ledger.withdrawals(archive)))
    }
  }

  0
}

// One withdrawal that can't be finished doesn't hold up the others.
fn resume(root: Path, unfinished: [ledger.Withdrawal]) -> u8 {
  var exit_code: u8 = 0
  for withdrawal in unfinished {
    exit_code = max(exit_code, run_in(root, :withdraw(withdrawal.passage)))
  }

  exit_code
}

fn report(exit_code: u8, message: Str) -> u8 {
  io.report(exit_code, "narrator: {system.unquoted_line(message)}")
}

pub fn main() -> u8 {
  options = cli.read<Options>("narrator") catch e { return cli.report(e) }
  run_in(options.archive.path(), options.command)
}
