// The jobs that are running. Each has a folder of its own, so they can all register at once. A job
// keeps its folder locked, which tells it from one that has died, with no guess at process ids.
import codec
import file_details
import io
import json { Json }
import unix { Process }
import ./archive { Archive }
import ./formats { Format }
import ./transcript { Name, Piece }

pub type Task = cut | combine | export(Format)

pub data Job { task: Task, name: Name, pieces: List<Piece>, process: Int }

pub Job is Json { is_saved = true }

pub type Registration { id: Text, folder: Path, _lock: io.Lock }

pub fn new_job(task: Task, name: Name, pieces: [Piece]) -> Job {
  Job { task, name, pieces, process: Process.pid() }
}

// The caller shares the gate. Nothing is synced, since no job outlives a power cut.
pub fn register(archive: Archive, job: Job) -> Registration {
  id = "{job.process}-{codec.hex(Random.bytes(8))}"
  folder: Path = "{archive.jobs_folder()}/{id}"
  file_details.make_folder(folder, 0o777, durable: false)
  lock = io.lock("{folder}/")
  io.save(record_in(folder), json.encode(job), durable: false)
  Registration { id, folder, _lock: lock }
}

fn record_in(folder: Path) -> Path { "{folder}/job.json" }

pub fn Registration.draft_file(self) -> Path { "{@folder}/draft" }

// The caller shares the gate.
pub fn Registration.end(take self) { io.remove_tree(@folder, durable: false) }
