// A job's life: it registers its sources, writes a private draft, and moves that into place. It
// holds no lock in between but its own, so it may take as long as it likes.
import io
import json
import ./archive { Archive, Gate, accept_repeat }
import ./bookkeeping
import ./exports { Export }
import ./ledger
import ./records/latest
import ./records/pending
import ./records/unknown_edits
import ./refusal { Refusal }
import ./registry { Job, Registration, Task }
import ./reports
import ./review
import ./splicing { lies_in, said }
import ./transcript { Cue, Name, Piece, Transcript }
import ./wordings

// The file that a job makes. `label` is what messages call it.
data Output { file: Path, label: Text, contents: Text, export: Export? = none }

pub fn run(archive: Archive, task: Task, name: Name, pieces: [Piece], wants_review: Bool) {
  // A public file is traced to one transcript, so an export has to be the whole of that.
  proved require if task is :export(_) { pieces.size == 1 and pieces[0].span is none }

  // A job registers as what it is, with the cues that its pieces make, in their present wording.
  claim before admit(_, _, registered, checked) {
    registered.task == task
      and registered.name == name
      and registered.pieces == pieces
      and last assemble(_, used, _) returned assembled
      and used == pieces
      and last wordings.load_for(_, quoted, left_out) returned corrections
      and quoted == assembled
      and left_out is none
      and checked == corrections.apply(assembled)
  }

  // The cues that are checked are the ones that are written, and no draft precedes registration.
  claim before hand_in(_, _, registration, checked, written) {
    any admit(_, _, registered, admitted) returned _ {
      admitted == checked and output_of(job: registered, cues: checked) returned written
    } and io.save(registration.draft_file(), written.contents.bytes) returned _
  }

  // The draft is the only file that it writes outside the gate.
  claim never uses files except [
    files.read,
    io.sync,
    Archive.share_gate,
    admit,
    save_draft,
    hand_in,
    Registration.end,
  ]

  claim before prepare(_, _, _, _) { admit returned _ }
  claim if succeeds { hand_in returned _ }

  job = registry.new_job(task, name, pieces)
  found = assemble(archive, pieces, (piece, cue) => {
    io.print_error("narrator: {piece} leaves out the cue at {cue.at}, which crosses its edge")
  })

  // A correction may have yet to reach the sources.
  cues = wordings.load_for(archive, found).apply(found)
  registration = start(archive, job, cues)
  output = output_of(archive, job, cues)
  prepare(registration, cues, output, wants_review) catch e {
    abandon(archive, registration)
    fail e
  }

  commit(archive, registration, cues, output)
}

// Works out the cues that these pieces make. A correction changes nothing in them but words.
pub fn assemble(archive: Archive, pieces: [Piece], on_left_out: fn(Piece, Cue)) -> List<Cue> {
  // It has every cue that any piece asks for, with its words and origin, and no other.
  claim if succeeds {
    every piece in pieces { has_piece(result, piece) }
  }

  claim if succeeds {
    every kept in result {
      any piece in pieces {
        any Archive.transcript(_, name) returned source {
          name == piece.source
            and any cue in source.cues { lies_in(cue, piece.span) and said(kept) == said(cue) }
        }
      }
    }
  }

  var cues = List<Cue>()
  for done, piece in pieces {
    invariant every earlier in pieces[..done] { has_piece(cues, earlier) }

    source = archive.transcript(piece.source).cues
    if piece.span is some(span) {
      for cue in splicing.cues_across_edges(source, span) { on_left_out(piece, cue) }
    }

    size_before = cues.size
    splicing.append(edit cues, source, piece.span)
    if cues.size == size_before { fail Refusal.no_words("{piece}") }
  }

  cues
}

// Whether this call has read the piece's source, and `cues` has all that the piece takes from it.
spec fn has_piece(cues: [Cue], piece: Piece) -> Bool {
  any Archive.transcript(_, name) returned source {
    name == piece.source and every cue in source.cues {
      if lies_in(cue, piece.span) {
        any kept in cues { said(kept) == said(cue) }
      }
    }
  }
}

fn output_of(archive: Archive, job: Job, cues: [Cue]) -> Output {
  // An export's name has no part in its contents.
  claim match job.task {
    :cut | :combine => result.file == archive.transcript_file(job.name)
      and json.spells(result.contents, Transcript { pieces: job.pieces, cues })
    :export(format) => result.file == archive.public_file(format.file_name(job.name))
      and result.contents == format.write(cues)
      and result.export
        == Export { file_name: format.file_name(job.name), transcript: job.pieces[0].source }
  }

  match job.task {
    :cut | :combine => {
      contents = json.encode(Transcript { pieces: job.pieces, cues })
      Output { file: archive.transcript_file(job.name), label: job.name, contents }
    }
    :export(format) => {
      file_name = format.file_name(job.name)
      contents = format.write(cues)
      file = archive.public_file(file_name)
      export = Export { file_name, transcript: job.pieces[0].source }
      Output { file, label: "public/{file_name}", contents, export }
    }
  }
}

fn start(archive: Archive, job: Job, cues: [Cue]) -> Registration {
  claim before admit(_, _, _, _) { io.sync(archive.transcripts_folder()) returned _ }

  // A source's maker may have been killed before its last sync. Without this, a power cut could
  // keep this job's work and lose the source that it's traced by.
  io.sync(archive.transcripts_folder())
  admit(archive, archive.share_gate(), job, cues)
}

// It borrows the gate, so no withdrawal can clear that between the check and the registration.
fn admit(archive: Archive, gate: Gate, job: Job, cues: [Cue]) -> Registration {
  claim before registry.register(_, _, registered) { registered == job and was_found_open(cues) }
  claim if succeeds { registry.register returned _ }
  claim if fails Refusal.closed(_) { not was_found_open(cues) }
  claim never uses files except [files.read, io.sync_parent, registry.register]

  if ledger.forbidding(cues, ledger.withdrawals(archive)) is some(withdrawal) {
    fail Refusal.closed(withdrawal)
  }

  registry.register(archive, gate, job)
}

// Whether this call has read the closed list, and the cues have none of its passages.
spec fn was_found_open(cues: [Cue]) -> Bool {
  last ledger.withdrawals returned withdrawals and ledger.is_open(cues, withdrawals)
}

// Whether this call has read the corrections to these cues, and they have all of them.
spec fn was_found_current(cues: [Cue]) -> Bool {
  last wordings.load_for(_, quoted, left_out) returned corrections
    and quoted == cues
    and left_out is none
    and corrections.outdated(cues).is_empty()
}

fn prepare(registration: Registration, cues: [Cue], output: Output, wants_review: Bool) {
  save_draft(registration, output)
  if wants_review {
    review.ask(registration, reports.listing(cues, []), output.label)
  }
}

fn save_draft(registration: Registration, output: Output) {
  claim before io.save(file, _, _) { file == registration.draft_file() }
  claim never uses files except [io.save]

  io.save(registration.draft_file(), output.contents)
}

fn abandon(archive: Archive, take registration: Registration) {
  gate = archive.share_gate() catch e { return registry.warn_of_leftovers(e) }
  registration.end(gate)
}

// The job ends inside the gate, so whoever has the gate alone never sees one that's half done.
fn commit(archive: Archive, take registration: Registration, cues: [Cue], output: Output) {
  claim Archive.share_gate.calls.size <= 1
  claim if succeeds { hand_in returned _ }

  gate = archive.share_gate()
  hand_in(archive, gate, registration, cues, output) catch e {
    registration.end(gate)
    fail e
  }

  registration.end(gate)
}

// It borrows the gate, so nobody can clear that between the checks and the rename.
fn hand_in(archive: Archive, gate: Gate, registration: Registration, cues: [Cue], output: Output) {
  claim before io.rename_new(from, to, durable) {
    was_found_open(cues) and from == registration.draft_file() and to == output.file and durable
  }

  // No draft goes ahead with words that have been corrected, and no other is refused for that.
  claim before io.rename_new(_, _, _) { was_found_current(cues) }
  claim if fails Refusal.outdated(_) { not was_found_current(cues) }

  // Nothing is published until its source is on disk.
  claim before io.rename_new(_, _, _) {
    if output.export is some(export) {
      bookkeeping.propose(archive, export, output.contents, cues, registration.id) returned _
    }
  }

  // An export that doesn't get its name never takes over that name's record.
  claim before latest.confirm(_, _, _) { io.rename_new returned _ }

  claim if succeeds { io.rename_new returned _ or accept_repeat returned _ }

  // Only a withdrawal of something that the job has is a reason to refuse it.
  claim if fails Refusal.closed(_) { not was_found_open(cues) }
  claim never uses files except [
    files.read,
    io.sync_parent,
    registry.stop,
    unknown_edits.stop_waiting,
    bookkeeping.propose,
    latest.confirm,
    pending.retract,
    bookkeeping.record_repeat,
    io.rename_new,
  ]

  // A passage may have been closed since the job started. If that withdrawal hasn't got as far as
  // the jobs, this one will be gone by then, so it puts itself on the receipt.
  if ledger.forbidding(cues, ledger.withdrawals(archive)) is some(withdrawal) {
    registry.stop(archive, gate, registration.id, withdrawal)
    fail Refusal.closed(withdrawal)
  }

  if wordings.load_for(archive, cues).outdated(cues).first() is some(place) {
    fail Refusal.outdated(place)
  }

  if output.export is some(export) { return publish(archive, registration, export, cues, output) }
  io.rename_new(registration.draft_file(), output.file) catch io.Error { reason: :exists, .. } {
    accept_repeat(output.file, output.contents, output.label, is_transcript: true)
  }
}

// It's a rename and not a save, whose temporary file a kill could leave in the public folder.
fn publish(
  archive: Archive,
  registration: Registration,
  export: Export,
  cues: [Cue],
  output: Output,
) {
  // A file that's there already mustn't be given this job's source, unless it's the same.
  if io.exists(output.file) { return repeat_export(archive, export, cues, output) }
  unknown_edits.stop_waiting(archive, export.file_name)
  source = bookkeeping.propose(archive, export, output.contents, cues, registration.id)
  io.rename_new(registration.draft_file(), output.file) catch io.Error { reason: :exists, .. } {
    pending.retract(archive, export.file_name, registration.id)
    return repeat_export(archive, export, cues, output)
  }

  latest.confirm(archive, export.file_name, source)
}

fn repeat_export(archive: Archive, export: Export, cues: [Cue], output: Output) {
  accept_repeat(output.file, output.contents, output.label)
  bookkeeping.record_repeat(archive, export, output.contents, cues)
}
