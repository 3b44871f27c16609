// Waits until the command ends or reaches a limit, and passes its output on meanwhile.
import exec
import tasks
import ./error_stream { ErrorStream }
import ./limits { Limit, Limits }
import ./relay { Relay }

pub type Event = ended(exec.StopResult) | reached(Limit) | canceled

pub fn run(
  child: exec.Child,
  limits: Limits,
  edit relay: Relay,
  edit errors: ErrorStream,
) -> Event {
  began = Clock.monotonic()
  var elapsed = 0s
  loop {
    time_left = limits.timeout.map(timeout => timeout - elapsed) else forever
    (_, end) = tasks.race(
      () => relay.run_until_canceled(edit errors),
      () => tasks.limit_waits(time_left, () => exec.wait_for_end(child)),
    )

    if end is not :timed_out { return :ended(end) }
    if tasks.is_canceled() { return :canceled }

    elapsed = Clock.monotonic() - began
    if limits.timeout is some(timeout) and elapsed >= timeout {
      // This program may be late, and the limits end when the command does.
      if not Exec.has_ended(child) { return :reached(:timeout) }
      last_end = exec.wait_for_end(child)
      return if last_end is :timed_out { :canceled } else { :ended(last_end) }
    }
  }
}
