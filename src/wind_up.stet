// Stops all that's left of a failed attempt, and reads its last error output.
import exec
import tasks
import ./classes { Delay }
import ./error_relay { ErrorRelay }
import ./error_stream { ErrorStream }
import ./explain
import ./leftovers { Leftovers }
import ./supervisor { Supervisor }
import ./watch

// How long output may go on arriving after the command has exited, as it does through a tee.
pub const settle_time = 1s

pub fn run(
  event: watch.Event,
  child: exec.Child,
  grace: Delay,
  edit relay: ErrorRelay,
  edit supervisor: Supervisor,
  edit errors: ErrorStream,
) {
  claim relay.continues(old relay)

  failed_at = Clock.monotonic()
  match event {
    :ended(_) => {
      await_late_output(failed_at, grace, edit relay, edit supervisor, edit errors)
      clean_up(grace, edit relay, edit supervisor.leftovers, edit errors)
    }
    :reached(_) => {
      cut_off(child.id(), grace, edit relay, edit supervisor, edit errors)
      await_late_output(failed_at, grace, edit relay, edit supervisor, edit errors)
    }
    :canceled => {
      _ = exec.stop(child, :term, grace)
      clean_up(grace, edit relay, edit supervisor.leftovers, edit errors)
    }
  }
}

// A slow filter may still hold the words that decide the class, so it gets the whole grace. A
// request to stop cuts that to the time to settle.
fn await_late_output(
  failed_at: MonotonicTime,
  grace: Delay,
  edit relay: ErrorRelay,
  edit supervisor: Supervisor,
  edit errors: ErrorStream,
) {
  claim relay.continues(old relay)

  relay.settle(failed_at + settle_time - Clock.monotonic(), edit errors)
  extra_time = failed_at + grace - Clock.monotonic()
  if extra_time > 0s {
    supervisor.until_stopped(() => relay.settle(extra_time, edit errors))
  }
}

// It reads ahead meanwhile, so that a stalled reader can't block the command's last words.
fn cut_off(
  child: exec.ChildId,
  grace: Delay,
  edit relay: ErrorRelay,
  edit supervisor: Supervisor,
  edit errors: ErrorStream,
) {
  claim relay.continues(old relay)

  tasks.cancel_when_with(
    edit supervisor,
    () => {
      relay.settle(forever, edit errors)
      relay.run_until_canceled(edit errors)
    },
    (edit stopping) => stopping.cut_off(child, grace),
  )
}

fn clean_up(
  grace: Delay,
  edit relay: ErrorRelay,
  edit leftovers: Leftovers,
  edit errors: ErrorStream,
) {
  claim relay.continues(old relay)

  if not leftovers.are_gone() {
    errors.say(explain.stopping_leftovers)

    // If this fails, the check before the next attempt finds that they aren't gone.
    tasks.cancel_when_with(
      edit leftovers,
      () => relay.run_until_canceled(edit errors),
      (edit left) => left.stop(grace) catch _ {},
    )
  }
}
