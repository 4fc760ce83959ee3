// Lets a person read a job's draft, and say whether it should go ahead.
import io
import tasks
import ./refusal { Refusal }
import ./registry { Registration }

const max_answer_bytes = 4096  // This is as long as a terminal's line can be.
const stop_poll_interval = 200ms

// Fails unless the answer is yes. If the job is stopped meanwhile, it doesn't wait for one.
pub fn ask(registration: Registration, draft: Str, label: Str) {
  io.write_stdout(draft)
  io.print_error("Go ahead with {label}? [y/N]")
  (is_approved, was_stopped) = tasks.race(read_approval, () => wait_for_stop(registration))
  if was_stopped { fail Refusal.stopped }
  if not is_approved { fail Refusal.declined }
}

// An answer that can't be read, like the end of the input, is no approval.
fn read_approval() -> Bool {
  line = io.read_stdin_line(max_answer_bytes) catch _ { none }
  answer = line else return false
  answer.utf8_lossy().trim().lower_ascii() is "y" | "yes"
}

// This only saves the reviewer's time, so a look that fails is just tried again. It's the check at
// the gate that keeps a stopped job from publishing.
fn wait_for_stop(registration: Registration) -> Bool {
  while tasks.sleep(stop_poll_interval) is :woke {
    if registration.is_stopped() catch _ { false } { return true }
  }

  false
}
