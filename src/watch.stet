// Waits until the command ends or reaches a limit, and passes its output on meanwhile.
import exec
import tasks
import ./error_stream { ErrorStream }
import ./limits { Limit, Limits }
import ./output { Output }
import ./relay { Relay }

pub type Event = ended(exec.StopResult) | reached(Limit) | canceled

pub fn run(
  child: exec.Child,
  limits: Limits,
  edit relay: Relay,
  edit output: Output,
  edit errors: ErrorStream,
) -> Event {
  began = Clock.monotonic()
  var now = began, quiet_since = began
  loop {
    // Output can only put the next limit off, so there's no need to look before it's due.
    time_left = limits.next(began, quiet_since).map(due => due.at - now) else forever
    (_, end) = output.pass_on_during(
      () => tasks.race(
        () => relay.run_until_canceled(edit errors),
        () => tasks.limit_waits(time_left, () => exec.wait_for_end(child)),
      )
    )

    if end is not :timed_out { return :ended(end) }
    if tasks.is_canceled() { return :canceled }

    // This program may have been held up, and have missed some output or the command's end.
    now = Clock.monotonic()
    relay.catch_up(edit errors)
    output.catch_up()
    quiet_since = max(began, errors.outlet.idle_since(now))
    if output.outlet is some(outlet) { quiet_since = max(quiet_since, outlet.idle_since(now)) }

    if limits.reached(began, quiet_since, now) is some(limit) {
      if not Exec.has_ended(child) { return :reached(limit) }
      last_end = exec.wait_for_end(child)
      return if last_end is :timed_out { :canceled } else { :ended(last_end) }
    }
  }
}
