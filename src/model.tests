// Runs random histories through the real main, beside a model that knows cues only by their first
// words. The model calls none of the program's code.
import server/scenarios { HostProcess, read_file, write_file }
import ./helpers { answer, delete, entries, names_in, run, start_review, succeed, with_archive }

// Times are in milliseconds.
data Stretch { start: Int, end: Int }

// A u8 picks one of whatever there is so far. A range runs from one of a transcript's cues to
// another, and each of its edges may be moved off the cue's, a little or a long way.
data Range { first: u8, last: u8, start: Nudge = :exact, end: Nudge = :exact }

table Nudge   | ms: Int {
  exact       | 0
  just_before | -1
  just_after  | 1
  before      | -5000
  after       | 5000
  long_after  | 70_000
}

data Part { source: u8, range: Range? }
type Parts = List<Part> where 1 <= it.size <= 6

type Ending = approve | decline | kill

type Step =
  | cut(source: u8, range: Range, waits: Bool)
  | combine(parts: Parts, waits: Bool)
  | export(source: u8, is_text: Bool, waits: Bool, public_name: u8?)
  | take_out(file: u8)
  | end_review(job: u8, ending: Ending)
  | withdraw(interview: u8, range: Range)
  | correct(interview: u8, range: Range, wording: u8, reverts: Bool)

type Steps = List<Step> where it.size <= 16

// With so few values, cues often overlap, touch or start together.
type Tick = Int where 0 <= it <= 11
type Timings = List<(Tick, Tick)> where it.size <= 4

// Cy's cues always have a late start, a pause, a tie, an overlap, one inside another, one of a
// millisecond and two with the same times, and aren't in order.
const awkward_times: List<(Int, Int)> = [
  (30_000, 50_000),
  (2000, 8000),
  (15_000, 25_000),
  (15_000, 15_001),
  (20_000, 31_000),
  (35_000, 40_000),
  (15_000, 25_000),
]

// There are few, so that exports often want the same one. All but the first are transcripts' names,
// or soon will be.
const public_names: List<Text> = ["winter", "ann", "excerpt2", "excerpt6"]

// A combine stops taking parts at this size, or each step could multiply it.
const enough_lines = 40

data Line { at: Stretch, said: Text, words: Text }
data Script { lines: List<Line>, made_from: Text = "" }

// What a job makes: a public file if `is_export`, and otherwise a transcript.
data Work { verb: Text, name: Text, is_export: Bool, script: Script, draft: List<Text> = [] }

data Model {
  transcripts: Map<Text, Script> = Map(),
  public: Map<Text, Script> = Map(),
  waiting: List<(Work, HostProcess)> = [],
  withdrawn: Map<Text, Int> = Map(),        // The first withdrawal to take each cue's words.
  wordings: Map<Text, List<Text>> = Map(),  // What each cue has been changed to, in order.
  receipts: Map<Text, Text> = Map(),
  names_used: Int = 0,
}

fn clock(ms: Int) -> Text {
  fields = [ms / 3_600_000, ms / 60_000 % 60, ms / 1000 % 60]
  "{fields.map(field => field.zero_pad(2)).join(":")}.{(ms % 1000).zero_pad(3)}"
}

fn Stretch.text(self, between: Str = "-") -> Text { "{clock(@start)}{between}{clock(@end)}" }

fn Range.within(self, lines: [Line]) -> Stretch {
  (first, last) = (lines[Int(@first) % lines.size].at, lines[Int(@last) % lines.size].at)
  start = max(min(first.start, last.start) + @start.ms, 0)
  Stretch { start, end: max(max(first.end, last.end) + @end.ms, start + 1) }
}

fn Model.pick(self, choice: u8) -> Text { @transcripts.keys()[Int(choice) % @transcripts.size] }

fn Model.says(self, line: Line) -> Text { @wordings.get(line.words)?.last() else line.words }

fn Model.draft_of(self, script: Script) -> List<Text> { script.lines.map(line => @says(line)) }

// `add` has been run already.
fn Model.note_interview(edit self, name: Text, times: [(Int, Int)]) {
  var lines = List<Line>()
  for number, (start, end) in times {
    at = Stretch { start, end }
    lines.push(Line { at, said: "{name}@{at.text()}", words: "{name} says {number}" })
  }

  @transcripts[name] = Script { lines: lines.sorted_by(line => line.at.start) }
}

fn Model.add_interview(edit self, name: Text, times: [(Int, Int)]) {
  var text = "WEBVTT\n"
  for number, (start, end) in times {
    text.add("\n{clock(start)} --> {clock(end)}\n{name} says {number}\n")
  }

  write_file("{name}.vtt", text)
  _ = succeed("add {name} {name}.vtt")
  @note_interview(name, times)
}

fn Model.splice(edit self, verb: Text, parts: [Part], waits: Bool) {
  var pieces = List<Text>(), lines = List<Line>(), has_empty_piece = false
  for part in parts {
    if lines.size >= enough_lines { break }
    source = @pick(part.source)
    all = @transcripts[source].lines
    wanted = part.range.map(range => range.within(all))
    pieces.push(if wanted is some(stretch) { "{source}@{stretch.text()}" } else { source })

    (from, to) = (wanted?.start else 0, wanted?.end else Int.max_value())
    inside = all.filter(line => from <= line.at.start and line.at.end <= to)
    if inside.is_empty() { has_empty_piece = true }
    shift = (lines.map(line => line.at.end).max() else 0) - from
    for line in inside {
      at = Stretch { start: line.at.start + shift, end: line.at.end + shift }
      lines.push(Line { ..line, at })
    }
  }

  @names_used += 1
  name = "excerpt{@names_used}"
  script = Script { lines, made_from: pieces.join(" ") }
  command = "{verb} {name} {script.made_from}"
  if has_empty_piece {
    expect run(command).exit_code == 1
  } else {
    @run_job(command, Work { verb, name, is_export: false, script }, waits)
  }
}

fn Model.export(edit self, source: u8, is_text: Bool, waits: Bool, public_name: u8?) {
  name = @pick(source)
  chosen = public_name.map(choice => copy public_names[Int(choice) % public_names.size])
  option: Text = if chosen is some(stem) { " --as {stem}" } else { "" }
  format = if is_text { "txt" } else { "vtt" }
  script = Script { lines: @transcripts[name].lines }
  work = Work { verb: "export", name: "{chosen else name}.{format}", is_export: true, script }
  @run_job("export {name} --format {format}{option}", work, waits)
}

fn Model.take_out(edit self, choice: u8) {
  if @public.is_empty() { return }
  name = @public.keys()[Int(choice) % @public.size]
  delete("public/{name}")
  _ = @public.swap_remove(name)
}

fn Model.contents(self, file_name: Str, script: Script) -> Text {
  if file_name.ends_with(".txt") {
    return script.lines.map(line => "{@says(line)}\n").join("\n")
  }

  cues = script.lines.map(line => "\n{line.at.text(" --> ")}\n{@says(line)}\n")
  "WEBVTT\n\nNOTE Exported by narrator\n" + cues.join("")
}

// Whether a public file has this export's name, and other contents.
fn Model.is_taken(self, work: Work) -> Bool {
  work.is_export
    and @public.get(work.name) is some(there)
    and @contents(work.name, there) != @contents(work.name, work.script)
}

fn Model.run_job(edit self, command: Str, take work: Work, waits: Bool) {
  if work.script.lines.any(line => @withdrawn.has(line.words)) {
    expect run(if waits { "{command} --review" } else { "{command}" }).exit_code == 3
  } else if waits {
    draft = @draft_of(work.script)
    @waiting.push((Work { ..work, draft }, start_review(command)))
  } else if @is_taken(work) {
    outcome = run(command)
    expect outcome.exit_code == 1 and outcome.stderr.contains(work.name)
  } else {
    outcome = run(command)
    expect outcome.exit_code == 0 and (outcome.stderr.is_empty() or not work.is_export)
    @keep(work)
  }
}

fn Model.keep(edit self, work: Work) {
  edit made = if work.is_export { @public } else { @transcripts }
  _ = made.get_or_insert(work.name, work.script)
}

fn Model.end_review(edit self, choice: u8, ending: Ending) {
  if @waiting.is_empty() { return }
  (work, job) = @waiting.remove(Int(choice) % @waiting.size)
  match ending {
    :approve if work.draft != @draft_of(work.script) => expect answer(job, "y") == 1
    :approve if @is_taken(work) => expect answer(job, "y") == 1
    :approve => {
      expect answer(job, "y") == 0
      @keep(work)
    }
    :decline => expect answer(job, "n") == 1
    :kill => {
      job.signal(:kill)
      expect job.wait_for_exit(1s) == 137
    }
  }
}

fn Script.has_any(self, words: Set<Text>) -> Bool { @lines.any(line => words.has(line.words)) }

// Says where each run of these words is, as a receipt does.
fn Script.places(self, words: Set<Text>) -> Text {
  runs = @lines.split_where(line => not words.has(line.words)).filter(run => not run.is_empty())
  stretches = runs.map(run => {
    start = run.map(line => line.at.start).min() else panic("a run isn't empty")
    end = run.map(line => line.at.end).max() else panic("a run isn't empty")
    Stretch { start, end }.text()
  })

  "at {stretches.join(", ")}"
}

// Returns a report's entry for each of these scripts that has the words, sorted.
fn entries_for(scripts: Map<Text, Script>, words: Set<Text>) -> List<Text> {
  scripts
    .filter_map((name, script) => {
      if not script.has_any(words) { return none }
      source = if script.made_from.is_empty() { "" } else { " (made from {script.made_from})" }
      "{name} {script.places(words)}{source}"
    })
    .sorted()
}

// `titles` are those of the report's sections on files, jobs and transcripts.
fn Model.check_report(self, report: Str, titles: [Str], words: Set<Text>) {
  stopped = @waiting.filter(((work, _)) => work.script.has_any(words))
  expect entries(report, titles[0]).sorted() == entries_for(@public, words)
  expect entries(report, titles[1]).map(entry => copy entry.cut_text(" (process ").0).sorted()
    == stopped.map(((work, _)) => "{work.verb} {work.name} {work.script.places(words)}").sorted()
  expect entries(report, titles[2]).sorted() == entries_for(@transcripts, words)
  expect not report.contains(" says ") and not report.contains("not managed")
}

fn Model.withdraw(edit self, choice: u8, range: Range) {
  interview = @pick(choice % 3)
  lines = copy @transcripts[interview].lines
  taken = range.within(lines)
  passage = "{interview}@{taken.text()}"
  touched = lines.filter(line => max(line.at.start, taken.start) < min(line.at.end, taken.end))
  if touched.is_empty() {
    expect run("withdraw {passage}").exit_code == 1
    return
  }

  words = Set.of(touched.map(line => copy line.words))
  @check_report(succeed("trace {passage}"), ["Public files", "Jobs", "Transcripts"], words)
  receipt = succeed("withdraw {passage}")
  if @receipts.get(passage) is some(first_receipt) {
    expect receipt == first_receipt
    return
  }

  @receipts[passage] = receipt
  expect receipt.starts_with("Receipt for withdrawal {@receipts.size}\nPassage:  {passage}\n")
  @check_report(receipt, ["Pulled", "Jobs stopped", "Kept private"], words)

  for line in touched { _ = @withdrawn.get_or_insert(line.words, @receipts.size) }
  for (work, job) in @waiting {
    if work.script.has_any(words) { expect job.wait_for_exit(1s) == 3 }
  }

  @public.retain((_, script) => not script.has_any(words))
  @waiting.retain(((work, _)) => not work.script.has_any(words))
}

// Each cue in the range is given in one of three wordings, of which the first is its original.
fn Model.correct(edit self, choice: u8, range: Range, wording: u8, reverts: Bool) {
  interview = @pick(choice % 3)
  lines = copy @transcripts[interview].lines
  given = range.within(lines)
  var text = "WEBVTT\n", changes = List<(Line, Text)>(), stale = List<Line>()
  for number, line in lines.filter(
    line => given.start <= line.at.start and line.at.end <= given.end
  ) {
    version = (Int(wording) + number) % 3
    words: Text = if version == 0 { line.words } else { "{line.words}, take {version}" }
    text.add("\n{line.at.text(" --> ")}\n{words}\n")
    if words == @says(line) { continue }
    was_said = version == 0 or (@wordings.get(line.words) is some(had) and had.has(words))
    if was_said and not reverts { stale.push(line) } else { changes.push((line, words)) }
  }

  write_file("fix.vtt", text)
  outcome = run("correct {interview} fix.vtt{if reverts { " --revert" } else { "" }}")
  changed = Set.of(changes.map(((line, _)) => copy line.words))
  is_closed = changed.any(words => @withdrawn.has(words))
  expect outcome.exit_code == if text == "WEBVTT\n" { 1 } else if is_closed { 3 } else { 0 }
  if outcome.exit_code != 0 { return }

  for (line, words) in changes { @wordings.get_or_insert(line.words, []).push(words) }
  expect outcome.stderr.lines().size == stale.size
  expect stale.all(line => outcome.stderr.contains(line.said))
  expect entries(outcome.stdout, "Cues") == changes.map(((line, _)) => copy line.said)
  expect entries(outcome.stdout, "Excerpts")
    == names_with(@transcripts, changed).filter(name => name != interview)
  expect entries(outcome.stdout, "Public files updated") == names_with(@public, changed)
  expect outcome.stdout.ends_with("\nPublic files left alone: none\n")
}

fn names_with(scripts: Map<Text, Script>, words: Set<Text>) -> List<Text> {
  scripts.keys().filter(name => scripts[name].has_any(words)).sorted()
}

fn Model.check_public_folder(self) {
  expect names_in("public") == @public.keys().sorted()
  for name, script in @public {
    expect not script.lines.any(line => @withdrawn.has(line.words))
    expect read_file("a/public/{name}") == @contents(name, script)
  }
}

fn Model.check_transcripts(self) {
  expect names_in("private/transcripts") == @transcripts.map((name, _) => "{name}.json").sorted()
  for name, script in @transcripts {
    shown = script.lines.map(line => {
      closed = @withdrawn.get(line.words).map(number => "[closed by withdrawal {number}]")
      "{line.at.text()} from {line.said}\n  {closed else @says(line)}\n"
    })

    expect succeed("show {name}") == shown.join("")
  }
}

fn Model.take_step(edit self, step: Step) {
  match step {
    :cut(source, range, waits) => @splice("cut", [Part { source, range }], waits)
    :combine(parts, waits) => @splice("combine", parts, waits)
    :export(source, is_text, waits, public_name) => @export(source, is_text, waits, public_name)
    :take_out(file) => @take_out(file)
    :end_review(job, ending) => @end_review(job, ending)
    :withdraw(interview, range) => @withdraw(interview, range)
    :correct(interview, range, wording, reverts) => @correct(interview, range, wording, reverts)
  }

  @check_public_folder()
}

// Short histories seldom get far, so each starts with an excerpt of an excerpt, one that uses the
// same words many times, public files in both formats and under other names, and a waiting job of
// each kind. Transcripts 0, 1 and 2 are Cy, Ann and Bob.
fn opening() -> List<Step> {
  part = Part { source: 0, range: Range { first: 0, last: 3 } }
  of_ann = Part { source: 1, range: Range { first: 2, last: 4 } }
  of_bob = Part { source: 2, range: Range { first: 0, last: 1 } }
  [
    :combine([of_ann, of_bob, part], false),
    :cut(3, Range { first: 1, last: 7 }, false),
    :combine([part, of_ann, Part { source: 0, range: none }, of_bob, part, of_ann], false),
    :export(4, false, false, none),
    :export(5, true, false, none),
    :export(2, false, false, 1),
    :export(4, true, false, 0),
    :cut(4, Range { first: 0, last: 4 }, true),
    :combine([of_bob, Part { source: 4, range: none }], true),
    :export(3, true, true, none),
    :export(0, true, true, 0),
  ]
}

test "any history ends as the model says" (
  timings: Timings,
  steps: Steps,
  last_passage: (u8, Range),
) with scenarios {
  set_time_limit(120s)
  with_archive(() => {
    var model = Model {}
    drawn = timings.map(((one, other)) => (min(one, other) * 5000, max(one, other) * 5000 + 5000))
    model.add_interview("cy", awkward_times + drawn)
    for name in ["ann", "bob"] {
      model.note_interview(name, List.filled_by(6, cue => (cue * 10_000, cue * 10_000 + 10_000)))
    }

    for step in opening() + steps { model.take_step(step) }

    // Whatever the history left public or waiting meets one more withdrawal.
    model.take_step(:withdraw(last_passage.0, last_passage.1))
    while not model.waiting.is_empty() { model.take_step(:end_review(0, :approve)) }
    model.check_transcripts()
  })
}
