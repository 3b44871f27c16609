// Waits until the command ends or reaches a limit, and passes its output on meanwhile.
import exec
import tasks
import ./error_pipe
import ./error_relay { ErrorRelay }
import ./error_stream { ErrorStream }
import ./limits { Limit, Limits }
import ./output { Output }

pub type Event = ended(exec.StopResult) | reached(Limit) | canceled

pub fn run(
  child: exec.Child,
  limits: Limits,
  edit relay: ErrorRelay,
  edit output: Output,
  edit errors: ErrorStream,
) -> Event {
  claim relay.continues(old relay)
  claim before error_pipe.next(from, _) { (old relay).pipe == from }
  claim exec.wait_for_end returned _
  claim if result is :ended(end) { last exec.wait_for_end returned real and real == end }

  // A limit is only reported if it has been reached while the command was still running.
  claim before Limits.reached(used, _, _) { used == limits }
  claim if result is :reached(limit) {
    last Limits.reached returned some(real) and real == limit and last Exec.has_ended returned false
  }

  // Nothing is cut off sooner than its limit after it began, whatever is made of its output.
  claim if result is :reached(limit) {
    (if limit is :timeout { limits.timeout } else { limits.silence }) is some(length)
      and any Clock.monotonic returned first {
        any Clock.monotonic returned later { later - first >= length }
      }
  }

  // Once one has been reached, it doesn't wait for a command that's still running.
  claim before exec.wait_for_end(_) {
    not Limits.reached returned some(_) or last Exec.has_ended returned true
  }

  began = Clock.monotonic()
  var running_for = 0s, quiet_for = 0s
  loop {
    invariant relay.continues(old relay)

    // Output can only put the next limit off, so there's no need to look before it's due.
    time_left = limits.next(running_for, quiet_for)?.time_left else forever
    (_, end) = output.pass_on_during(
      () => tasks.race(
        () => relay.run_until_canceled(edit errors),
        () => tasks.limit_waits(time_left, () => exec.wait_for_end(child)),
      )
    )

    if end is not :timed_out { return :ended(end) }
    if tasks.is_canceled() { return :canceled }

    // This program may have been held up, and have missed some output or the command's end.
    now = Clock.monotonic()
    relay.catch_up(edit errors)
    output.catch_up()
    var quiet_since = max(began, errors.outlet.idle_since(now))
    if output.outlet is some(outlet) { quiet_since = max(quiet_since, outlet.idle_since(now)) }
    running_for = now - began
    quiet_for = now - quiet_since

    if limits.reached(running_for, quiet_for) is some(limit) {
      if not Exec.has_ended(child) { return :reached(limit) }
      last_end = exec.wait_for_end(child)
      return if last_end is :timed_out { :canceled } else { :ended(last_end) }
    }
  }
}
