// Runs random histories through the real main, beside a model that knows cues only by their words.
import server/scenarios { HostProcess, read_file }
import ./helpers { answer, listed, names_in, run, start_review, succeed, with_archive }

// Times are multiples of five seconds, so they fall both on cues' edges and inside them.
type Tick = Int where 0 <= it <= 11
data Range { first: Tick, last: Tick }

// A u8 picks one of the transcripts so far.
type Step =
  | combine(first: (u8, Range), second: (u8, Range)?)
  | export(u8)
  | begin_export(u8)
  | approve_exports
  | withdraw(is_ann: Bool, range: Range)

type Steps = List<Step> where it.size <= 16

data Line { second: Int, words: Text }  // Each lasts for ten seconds.

data Model {
  transcripts: Map<Text, List<Line>> = Map(),
  withdrawn: Set<Text> = Set(),
  public: Set<Text> = Set(),
  waiting: List<(Text, HostProcess)> = [],
}

fn Range.start(self) -> Int { min(@first, @last) * 5 }
fn Range.end(self) -> Int { max(@first, @last) * 5 + 5 }
fn Range.text(self) -> Text { "{clock(@start())}-{clock(@end())}" }
fn clock(seconds: Int) -> Text { "{seconds / 60}:{(seconds % 60).zero_pad(2)}" }

fn Model.pick(self, choice: u8) -> Text { @transcripts.keys()[Int(choice) % @transcripts.size] }
fn Model.is_closed(self, lines: [Line]) -> Bool { lines.any(line => @withdrawn.has(line.words)) }

fn Model.combine(edit self, pieces: [(u8, Range)]) {
  name = "excerpt{@transcripts.size}"
  var command = "combine {name}", lines = List<Line>(), has_empty_piece = false
  for (choice, range) in pieces {
    source = @pick(choice)
    command.add(" {source}@{range.text()}")
    shift = (lines.last()?.second else -10) + 10 - range.start()
    inside = @transcripts[source].filter(line => range.start() <= line.second <= range.end() - 10)
    if inside.is_empty() { has_empty_piece = true }
    for line in inside { lines.push(Line { ..line, second: line.second + shift }) }
  }

  exit_code = if has_empty_piece { 1 } else if @is_closed(lines) { 3 } else { 0 }
  expect run(command).exit_code == exit_code
  if exit_code == 0 { @transcripts[name] = lines }
}

fn Model.export(edit self, name: Text, waits: Bool) {
  if @is_closed(@transcripts[name]) {
    expect run("export {name}").exit_code == 3
  } else if waits {
    @waiting.push((name, start_review("export {name}")))
  } else {
    _ = succeed("export {name}")
    @public.add(name)
  }
}

fn Model.approve_exports(edit self) {
  for (name, job) in replace(edit @waiting, []) {
    expect answer(job, "y") == 0
    @public.add(name)
  }
}

fn Model.withdraw(edit self, narrator: Str, range: Range, edit receipts: Set<Text>) {
  for second in range.start()..range.end() { @withdrawn.add("{narrator} says {second / 10}") }
  closed = Set.of(@transcripts.keys().filter(name => @is_closed(@transcripts[name])))
  pulled = @public.intersection(closed).map(name => "{name}.vtt")
  stopped = @waiting.filter(((name, _)) => closed.has(name))

  receipt = succeed("withdraw {narrator}@{range.text()}")
  if receipts.add(receipt) {  // A repeat gets the receipt that it got before.
    expect listed(receipt, "Pulled").sorted() == pulled.sorted()
    expect listed(receipt, "Jobs stopped").sorted()
      == stopped.map(((name, _)) => "export {name}.vtt").sorted()
  }

  for (_, job) in stopped { expect job.wait_for_exit(1s) == 3 }
  @public = @public.difference(closed)
  @waiting.retain(((name, _)) => not closed.has(name))
}

fn Model.check_public_folder(self) {
  expect names_in("public") == @public.map(name => "{name}.vtt").sorted()
  for name in @public {
    var expected = "WEBVTT\n\nNOTE Exported by narrator\n"
    for line in @transcripts[name] {
      expect not @withdrawn.has(line.words)
      times = "00:0{clock(line.second)}.000 --> 00:0{clock(line.second + 10)}.000"
      expected.add("\n{times}\n{line.words}\n")
    }

    expect read_file("a/public/{name}.vtt") == expected
  }
}

test "any history ends as the model says" (steps: Steps) with scenarios {
  set_time_limit(120s)
  with_archive(() => {
    var model = Model {}, receipts = Set<Text>()
    for narrator in ["ann", "bob"] {
      model.transcripts[narrator] =
        List.filled_by(6, cue => { Line { second: cue * 10, words: "{narrator} says {cue}" } })
    }

    // Short histories seldom get as far as an excerpt of an excerpt, so each starts with one.
    model.combine([(0, Range { first: 4, last: 9 }), (1, Range { first: 0, last: 3 })])
    model.combine([(2, Range { first: 2, last: 7 })])
    for step in steps {
      match step {
        :combine(first, none) => model.combine([first])
        :combine(first, some(second)) => model.combine([first, second])
        :export(choice) => model.export(model.pick(choice), waits: false)
        :begin_export(choice) => model.export(model.pick(choice), waits: true)
        :approve_exports => model.approve_exports()
        :withdraw(is_ann, range) => {
          model.withdraw(if is_ann { "ann" } else { "bob" }, range, edit receipts)
        }
      }

      model.check_public_folder()
    }
  })
}
