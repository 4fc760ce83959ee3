// An archive named a, on a simulated machine, for the tests that run the real main.
import io
import sim
import system
import tasks
import server/scenarios { CommandResult, HostProcess, becomes_true, run_command, start_command }
import ./main as program

// An interview of six cues, ten seconds each. The words of Ann's third are "ann says 2".
pub fn interview(narrator: Str) -> Text {
  var text = "WEBVTT\n"
  for cue in 0..6 {
    text.add("\n00:{cue}0.000 --> {end_of(cue)}.000\n{narrator} says {cue}\n")
  }

  text
}

fn end_of(cue: Int) -> Text {
  if cue == 5 { "01:00" } else { "00:{cue + 1}0" }
}

pub fn run(arguments: Str) -> CommandResult { run_command("a {arguments}") }

// Runs a command that has to succeed quietly, and returns what it printed.
pub fn succeed(arguments: Str) -> Text {
  outcome = run(arguments)
  expect (outcome.exit_code, outcome.stderr) == (0, "")
  outcome.stdout
}

pub fn refused(message: Str, exit_code: Int = 1) -> CommandResult {
  CommandResult { exit_code, stderr: "narrator: {message}\n" }
}

// Runs a scene on an archive that has interviews of Ann and Bob.
pub fn with_archive(scene: fn()) {
  scenarios.run(program.main, autostart: false, () => {
    set_up()
    scene()
  })
}

fn set_up() {
  _ = succeed("init")
  for narrator in ["ann", "bob"] {
    scenarios.write_file("{narrator}.vtt", interview(narrator))
    _ = succeed("add {narrator} {narrator}.vtt")
  }
}

// Each command is named for the cues of Ann's that it touches, counted from 0.
pub const withdraw_cue_1 = "withdraw ann@0:12-0:15"
pub const trace_cue_1 = "trace ann@0:12-0:15"

pub const ann_record = "private/transcripts/ann.json"
pub const middle_record = "private/transcripts/middle.json"

// Publishes an excerpt of Ann's cues 1 and 2.
pub fn publish_middle(format: Str = "vtt") {
  _ = succeed("cut middle ann@0:10-0:30") + succeed("export middle --format {format}")
}

pub const dawn = "\n00:00.000 --> 00:10.000\n<v Ann>We sailed at dawn.\n"
pub const brother = "\n00:10.000 --> 00:20.000\n<v Ann>My brother hid the money.\n"
pub const harbor = "\n00:20.000 --> 00:30.000\n<v Ann>The harbor froze that year.\n"

// Runs a scene on an archive that has just README.md's interview, as the owner's examples do.
pub fn with_readme_archive(scene: fn()) {
  scenarios.run(program.main, autostart: false, () => {
    scenarios.write_file("ann.vtt", "WEBVTT\n{dawn}{brother}{harbor}")
    expect succeed("init") + succeed("add ann ann.vtt") == ""
    scene()
  })
}

// Loses that interview, and adds it again from a file that has only its first cue.
pub fn cut_ann_short() {
  delete(ann_record)
  scenarios.write_file("part.vtt", "WEBVTT\n{dawn}")
  _ = succeed("add ann part.vtt")
}

// Writes fix.vtt, with new words for some of those six cues.
pub fn write_fix(cues: [(Int, Str)], file: Str = "fix.vtt") {
  blocks = cues.map(((cue, words)) => "\n00:{cue}0.000 --> {end_of(cue)}.000\n{words}\n")
  scenarios.write_file(file, "WEBVTT\n{blocks.join("")}")
}

// Gives one cue new words, and returns what that printed.
pub fn fix(cue: Int, words: Str, arguments: Str = "ann") -> Text {
  write_fix([(cue, words)])
  succeed("correct {arguments} fix.vtt")
}

pub fn words_in(name: Str) -> List<Text> {
  succeed("show {name}").lines().filter_map(line => copy try line.strip_prefix("  "))
}

// Every file and folder in the archive, with its contents.
pub fn everything() -> List<(Text, Text?)> {
  paths = scenarios.main_host().run_function(() => {
    io.walk("a", _ => true).map(entry => (copy entry.name, entry.stat.kind is :file))
  })

  paths.map(((path, is_file)) => (copy path, if is_file { contents_of(path) } else { none }))
}

// Keeps every command from these files and folders, and from no others.
pub fn deny(paths: [Text]) {
  scenarios.main_host().edit_disk(disk => { disk.denied = copy paths })
}

// Lists a folder of the archive, hidden files and all.
pub fn names_in(folder: Str) -> List<Text> {
  scenarios.main_host().run_function(() => {
    io.list_names(system.any_path("a/{folder}")) catch e { panic("can't list {folder}: {e}") }
  })
}

// These do what a person might, without the program. Their paths start in the archive.
pub fn contents_of(file: Str) -> Text {
  scenarios.read_file("a/{file}") else panic("there's no {file}")
}

pub fn put(file: Str, contents: Str) { scenarios.write_file("a/{file}", contents) }

pub fn delete(file: Str) {
  scenarios.main_host().run_function(() => io.remove_tree(system.any_path("a/{file}")))
}

pub fn edit_by_hand(file_name: Str) {
  put("public/{file_name}", contents_of("public/{file_name}") + "a footnote\n")
}

// Returns the lines of one section of a report.
pub fn entries(report: Str, title: Str) -> List<Text> {
  section = report.split_text("\n\n").first_where(part => part.starts_with(title))
    else panic("there's no section {title} in {report}")
  section.lines()[1..].map(line => copy line.trim())
}

// Returns what one section of a report lists, without the details.
pub fn listed(report: Str, title: Str) -> List<Text> {
  entries(report, title).map(entry => copy entry.cut_text(" at ").0.cut_text(" (").0)
}

// Starts a job, and returns once it's waiting for its reviewer.
pub fn start_review(arguments: Str) -> HostProcess {
  job = start_command("a {arguments} --review")
  expect becomes_true(1m, () => job.stderr().contains("[y/N]"))
  job
}

// Answers a review, and returns the job's exit code.
pub fn answer(job: HostProcess, line: Str) -> Int? {
  job.type_text("{line}\n")
  job.wait_for_exit(1m)
}

// Pauses a command at each of its file operations in turn, and runs `meanwhile` there. The command
// waits for that for up to `patience`. The second result is none if it had ended by then.
//
// It has to make fewer than `last_operation`, so that none is left out.
pub fn during<T: Owned>(
  command: Str,
  last_operation: Int,
  meanwhile: concurrent fn() -> T,
  patience: Duration = 2s,
) -> (CommandResult, T?) {
  operation = each(1..=last_operation)
  outcomes = sim.pause_at_file_operation(operation, patience, () => run(command), _ => meanwhile())
  if operation == last_operation { expect outcomes.1 is none }
  outcomes
}

// Kills a command at each of its file operations in turn, as `during` pauses one.
pub fn kill_during<T: Owned>(command: Str, last_operation: Int, look: concurrent fn() -> T) -> T? {
  operation = each(1..=last_operation)
  seen = kill_at(command, operation, look)
  if operation == last_operation { expect seen is none }
  seen
}

// Returns what `look` saw just before the kill, or none if the command had ended by then.
pub fn kill_at<T: Owned>(command: Str, operation: Int, look: concurrent fn() -> T) -> T? {
  process = start_command("a {command}")
  (_, seen) = sim.pause_at_file_operation(
    operation,
    1m,
    () => process.wait_for_exit(2m),
    _ => {
      found = look()
      process.signal(:kill)
      found
    },
  )

  seen
}

// Plays a command that's suspended while it shares this lock.
pub fn hold_lock(name: Str, duration: Duration) {
  scenarios.main_host().run_function(() => {
    _lock = io.lock("a/private/locks/{name}/", shared: true)
    _ = tasks.sleep(duration)
  })
}
