// The jobs that are running. Each has a folder of its own, so they can all register at once. A job
// keeps its folder locked, which tells it from one that has died, with no guess at process ids.
import codec
import file_details
import file_trees
import io
import json { Json }
import unix { Process }
import ./archive { Archive, Gate, read_record }
import ./formats { Format }
import ./ledger { Withdrawal }
import ./transcript { Name, Piece }

pub type Task = cut | combine | export(Format)

// `name` is what it makes: a transcript, or a public file without its extension.
pub data Job { task: Task, name: Name, pieces: List<Piece>, process: Int }

pub Job is Json { is_saved = true }

pub type Registration { pub readonly id: Text, folder: Path, _lock: io.Lock }

pub fn new_job(task: Task, name: Name, pieces: [Piece]) -> Job {
  Job { task, name, pieces, process: Process.pid() }
}

// Nothing is synced, since no job outlives a power cut.
pub fn register(archive: Archive, _gate: Gate, job: Job) -> Registration {
  id = "{job.process}-{codec.hex(Random.bytes(8))}"
  folder = folder_of(archive, id)
  file_details.make_folder(folder, 0o777, durable: false)
  lock = io.lock("{folder}/")
  io.save(record_in(folder), json.encode(job), durable: false)
  Registration { id, folder, _lock: lock }
}

fn folder_of(archive: Archive, id: Str) -> Path { "{archive.jobs_folder()}/{id}" }
fn record_in(folder: Path) -> Path { "{folder}/job.json" }

pub fn Registration.draft_file(self) -> Path { "{@folder}/draft" }

pub fn Registration.is_stopped(self) -> Bool { not io.exists(record_in(@folder)) }

// A failure to tidy up mustn't hide how the job itself ended.
pub fn Registration.end(take self, _gate: Gate) {
  io.remove_tree(@folder, durable: false) catch e { warn_of_leftovers(e) }
}

pub fn warn_of_leftovers(failure: io.Error) {
  io.print_error(
    "narrator: a job's folder is left for a later withdrawal to clear: {failure.unquoted()}"
  )
}

// Returns the jobs that are alive and haven't been stopped.
pub fn running(archive: Archive) -> List<Job> {
  ids(archive).filter_map(id => running_job(archive, id))
}

// Returns the ids of all the jobs that have a folder, running or not.
pub fn ids(archive: Archive) -> List<Text> {
  claim if succeeds { io.list_names(archive.jobs_folder()) returned result }

  io.list_names(archive.jobs_folder())
}

// Returns none if the job has died or been stopped.
pub fn running_job(archive: Archive, id: Str) -> Job? {
  folder = folder_of(archive, id)
  if not is_alive(folder) { return none }
  read_record<Job>(record_in(folder)) catch io.Error { reason: :missing, .. } { return none }
}

fn is_alive(folder: Path) -> Bool {
  _probe = io.lock("{folder}/", wait: 0s, shared: true) catch e {
    if e.reason is :busy | :missing | :not_folder { return e.reason is :busy }
    fail e
  }

  false
}

// Removes what dead jobs left, drafts included.
pub fn clear_dead(archive: Archive, gate: Gate) {
  proved require gate.is_clear  // A job that's registering looks dead for a moment.
  claim if fails { ids failed }

  for id in ids(archive) {
    // A folder that can't be opened may be a running job's. `running_job` will report it.
    folder = folder_of(archive, id)
    if is_alive(folder) catch _ { true } { continue }

    // A dead job can't publish, so leftovers that won't go are no reason to hold up a withdrawal.
    io.remove_tree(folder, durable: false) catch e { warn_of_leftovers(e) }
  }
}

// Moves a job's record to the withdrawal, for its receipt, unless the job has been stopped already.
// The job may end as soon as its record is gone, so the copy is made durable first.
pub fn stop(archive: Archive, _gate: Gate, id: Str, withdrawal: Withdrawal) {
  claim before io.remove(removed, _) {
    any io.read(from, _) returned contents {
      from == removed
        and any io.save(_, saved, durable) returned _ { saved == contents and durable }
    }
  }

  claim if succeeds {
    io.exists(record_in(folder_of(archive, id))) returned false
      or io.remove(record_in(folder_of(archive, id))) returned _
  }

  record = record_in(folder_of(archive, id))
  if not io.exists(record) { return }
  archive.make_withdrawal_folders(withdrawal)
  io.save("{archive.stopped_folder(withdrawal)}/{id}.json", io.read(record))
  io.remove(record, durable: false)
}

pub fn stopped_by(archive: Archive, withdrawal: Withdrawal) -> List<Job> {
  // There's a job for each record that was saved whole.
  claim if succeeds {
    any io.list_names(folder) returned names {
      folder == archive.stopped_folder(withdrawal)
        and result.size == names.count(name => not file_trees.is_unfinished(name))
    }
  }

  folder = archive.stopped_folder(withdrawal)
  names = io.list_names(folder).filter(name => not file_trees.is_unfinished(name))
  names.map(name => read_record<Job>("{folder}/{name}"))
}
