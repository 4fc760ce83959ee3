// Stops the running jobs that use a withdrawal's passage.
import io
import ./archive { Archive, Gate }
import ./jobs
import ./ledger { Withdrawal }
import ./refusal { message_of }
import ./registry
import ./survey
import ./tracing

// Once the gate has been empty, every job that gets in will see that the passage is closed. So
// after this no more files can come to have it, and the search for them can go on while other jobs
// do.
//
// Returns what was wrong with each job that couldn't be traced or stopped. Such a job can't publish
// the passage either, but a receipt might leave it out.
pub fn stop_jobs(archive: Archive, withdrawal: Withdrawal) -> List<Text> {
  claim before registry.ids(_) { Archive.clear_gate returned _ }
  claim if succeeds {
    Archive.clear_gate returned _ and io.sync(archive.stopped_folder(withdrawal)) returned _
  }

  // No job is passed over in silence.
  claim if succeeds and result.is_empty() {
    last registry.ids returned ids
      and every id in ids { stop_if_affected(id: id, withdrawal: withdrawal) returned _ }
  }

  // One job's trouble doesn't keep the withdrawal from going on.
  claim if fails {
    Archive.clear_gate failed or registry.clear_dead failed or registry.ids failed or io.sync failed
  }

  gate = archive.clear_gate()
  registry.clear_dead(archive, gate)
  var problems = List<Text>()
  for id in registry.ids(archive) {
    stop_if_affected(archive, gate, id, withdrawal) catch e {
      problems.push(message_of(() => fail e))
    }
  }

  io.sync(archive.stopped_folder(withdrawal))  // An earlier run may have been killed before this.
  problems
}

fn stop_if_affected(archive: Archive, gate: Gate, id: Str, withdrawal: Withdrawal) {
  // A running job is stopped if its work has the passage, whatever kind it is, and only then.
  claim if succeeds {
    last registry.running_job(_, asked) returned found
      and asked == id
      and if found is some(job) {
        last jobs.assemble(_, pieces, _) returned cues
          and pieces == job.pieces
          and (not tracing.has_passage(cues, withdrawal.passage)
            or registry.stop(id: id, withdrawal: withdrawal) returned _)
      }
  }

  claim before registry.stop(_, _, stopped, stopper) {
    stopped == id
      and stopper == withdrawal
      and last jobs.assemble returned cues
      and tracing.has_passage(cues, withdrawal.passage)
  }

  job = registry.running_job(archive, id) else return
  if not survey.draft_of(archive, job, withdrawal.passage).positions.is_empty() {
    registry.stop(archive, gate, id, withdrawal)
  }
}
