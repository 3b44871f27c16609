// Runs the command once.
import exec
import system
import tasks
import ./classes { Delay, Ending, FailureCode, FatalSignal, decides, matches }
import ./error_stream { ErrorStream }
import ./explain
import ./feeder
import ./input { Input, InputLost }
import ./leftovers { Leftovers }
import ./output { Output }
import ./phrases { Phrase, mentions }
import ./pipes { all_read }
import ./relay { Relay }
import ./requests { all_markers, honors }
import ./run_settings { RunSettings }
import ./supervisor { Supervisor }
import ./watch

// How long output may go on arriving after the command has exited, as it does through a tee.
const settle_time = 1s

// `phrase` is the one that put the failure in its class, if the class has phrases.
pub data Failure {
  ending: Ending,
  class_index: Size?,
  phrase: Phrase?,
  requested_wait: Delay,
  has_survivor: Bool,  // The command, or something that it started, couldn't be killed.
}

// Something that no retry would mend.
pub type Trouble = not_runnable | not_started(system.FsError)

// Returns none if the command succeeded. If it failed, what it left running is stopped.
pub fn run(
  settings: RunSettings,
  edit input: Input,
  edit output: Output,
  edit supervisor: Supervisor,
  edit errors: ErrorStream,
) -> Failure? {
  spec policy = settings.policy

  // The only other processes are the cat and the feeder that may outlive this program.
  claim start.calls.size <= 1
  claim never uses exec.start except [start, Relay.hand_over, feeder.start]

  // The latest look for leftovers is never one from before this attempt.
  claim if succeeds and result is not none { Leftovers.are_gone called }
  claim before Leftovers.are_gone(_) { exec.wait_for_end called }

  // Unless there's a survivor, the command has ended and nothing that it started is left.
  claim if succeeds and result is some(failure) and not failure.has_survivor {
    last Exec.has_ended returned true and last Leftovers.are_gone returned true
  }

  // It's cut off exactly when it has reached one of the limits.
  claim before watch.run(_, used, _, _, _) { used == settings.limits }
  claim before cut_off { last watch.run returned :reached(_) }
  claim after watch.run(_, _, _, _, _) returned :reached(_) { cut_off called }

  // It has succeeded exactly when it exited with 0 and wasn't cut off. Any other failure has the
  // command's own ending.
  claim if succeeds { (result?.ending is some(:cut_off(_))) == cut_off called }

  claim if succeeds {
    match result?.ending {
      none => last exec.wait_for_end returned :exited(0)
      some(:exited(code)) => last exec.wait_for_end returned :exited(real) and real == code
      some(:killed(number)) => last exec.wait_for_end returned :killed(real) and real == number
      some(:cut_off(limit)) => last watch.run returned :reached(real) and real == limit
    }
  }

  // What's read is the command's error output, and the pipe is drained once the command has ended.
  claim never uses Net.read except [pipes.next, feeder.start, Output.read]
  claim before pipes.next(from, _) {
    any Exec.stream(_, which) returned conn { which is :error and conn == from }
  }

  claim before Relay.finish(_, _) { exec.wait_for_end returned _ }
  claim if succeeds and result is not none { Relay.finish called and not Relay.hand_over called }

  // After a success, the rest of the input is handed over, or else there's a warning.
  claim if succeeds and result is none {
    last Input.hand_over returned true or ErrorStream.say(message: feeder.warning) called
  }

  // A failure's class is the first that matches its ending and all that was read.
  claim if succeeds and result is some(failure) {
    match failure.class_index {
      some(index) => decides(policy.classes, index, failure.ending, all_read())
      none => every class in policy.classes { not matches(class, failure.ending, all_read()) }
    }
  }

  // The explanation only quotes a phrase that the command said.
  claim if succeeds and result?.phrase is some(phrase) { mentions(all_read(), phrase) }

  // The requested wait is the shortest that honors each request in all that was read.
  claim if succeeds and result is some(failure) {
    last Clock.now returned now
      and any Clock.now returned began {
        every wait: Delay {
          (wait >= failure.requested_wait)
            == honors(wait, all_read().lower_ascii(), all_markers(policy.wait_markers), began, now)
        }
      }
  }

  (child, feed) = input.connect(stream => start(settings.command, stream, edit output))
  pipe = Exec.stream(child, :error) else panic("the error output is a pipe")
  var relay = Relay.new(pipe, settings.policy)
  event = supervisor.attend(child.id(), () => {
    input.feed_during(
      feed,
      () => watch.run(child, settings.limits, edit relay, edit output, edit errors),
    )
  })

  if event is :ended(:exited(0)) {
    output.pass_on_during(() => {
      if not input.hand_over(feed) { errors.say(feeder.warning) }
      relay.settle(settle_time, edit errors)
      _ = supervisor.until_stopped(() => errors.flush())
    })

    output.drain()
    relay.hand_over(edit errors)
    return none
  }

  if event is :reached(limit) { errors.say(explain.cutting_off(limit, settings.limits)) }

  output.pass_on_during(
    () => wind_up(event, child, settings.grace, edit relay, edit supervisor, edit errors)
  )
  output.drain()
  output.close()
  relay.finish(edit errors)

  ending: Ending = match event {
    :ended(end) => ending_of(end)
    :reached(limit) => :cut_off(limit)
    :canceled => fail InputLost {}  // Only an input that can't be read cuts the watch short.
  }

  // A survivor would see its input end when this program does. No retry will need the recording.
  has_survivor = supervisor.leftovers.any_remain(child.id())
  if has_survivor and not input.hand_over(feed) { errors.say(feeder.warning) }

  // The classifier has had what was read while the command ran, and all that came after.
  prove relay.classifier.output() == all_read()
  class_index = relay.classifier.classify(ending)
  phrase = if class_index is some(index) {
    relay.classifier.found_phrase(settings.policy.classes[index])
  } else {
    none
  }

  Failure { ending, class_index, phrase, requested_wait: relay.requested_wait(), has_survivor }
}

fn start(command: Command, input: exec.Stdio, edit output: Output) -> exec.Child {
  pipe = output.connect() catch reason { fail Trouble.not_started(reason) }

  // The command stays in this program's process group, so it can ask for a password on the
  // terminal, and Ctrl-Z suspends both.
  options = exec.Start {
    input,
    output: if pipe is some(write_end) { :conn(write_end.id()) } else { :inherit },
    error: :pipe,
    group: :inherit,
    passes_inherited_fds: true,
  }

  match exec.start(command, options) {
    :started(child) => child
    :not_runnable => fail Trouble.not_runnable
    :failed(reason) => fail Trouble.not_started(reason)
  }
}

// Stops all that's left of a failed attempt, and reads its last error output.
fn wind_up(
  event: watch.Event,
  child: exec.Child,
  grace: Delay,
  edit relay: Relay,
  edit supervisor: Supervisor,
  edit errors: ErrorStream,
) {
  claim relay.continues(old relay)

  failed_at = Clock.monotonic()
  match event {
    :ended(_) => {
      await_late_output(failed_at, grace, edit relay, edit supervisor, edit errors)
      clean_up(grace, edit relay, edit supervisor.leftovers, edit errors)
    }
    :reached(_) => {
      cut_off(child.id(), grace, edit relay, edit supervisor, edit errors)
      await_late_output(failed_at, grace, edit relay, edit supervisor, edit errors)
    }
    :canceled => {
      _ = exec.stop(child, :term, grace)
      clean_up(grace, edit relay, edit supervisor.leftovers, edit errors)
    }
  }
}

// A slow filter may still hold the words that decide the class, so it gets the whole grace. A
// request to stop cuts that to the time to settle.
fn await_late_output(
  failed_at: MonotonicTime,
  grace: Delay,
  edit relay: Relay,
  edit supervisor: Supervisor,
  edit errors: ErrorStream,
) {
  claim relay.continues(old relay)

  relay.settle(failed_at + settle_time - Clock.monotonic(), edit errors)
  extra_time = failed_at + grace - Clock.monotonic()
  if extra_time > 0s {
    supervisor.until_stopped(() => relay.settle(extra_time, edit errors))
  }
}

// It reads ahead meanwhile, so that a stalled reader can't block the command's last words.
fn cut_off(
  child: exec.ChildId,
  grace: Delay,
  edit relay: Relay,
  edit supervisor: Supervisor,
  edit errors: ErrorStream,
) {
  claim relay.continues(old relay)

  tasks.cancel_when_with(
    edit supervisor,
    () => {
      relay.settle(forever, edit errors)
      relay.run_until_canceled(edit errors)
    },
    (edit stopping) => stopping.cut_off(child, grace),
  )
}

fn clean_up(grace: Delay, edit relay: Relay, edit leftovers: Leftovers, edit errors: ErrorStream) {
  claim relay.continues(old relay)

  if not leftovers.are_gone() {
    errors.say(explain.stopping_leftovers)

    // If this fails, the check before the next attempt finds that they aren't gone.
    tasks.cancel_when_with(
      edit leftovers,
      () => relay.run_until_canceled(edit errors),
      (edit left) => left.stop(grace) catch _ {},
    )
  }
}

fn ending_of(end: exec.StopResult) -> Ending {
  match end {
    :exited(code) => :exited(FailureCode.of(code) else panic("a failure's code is from 1 to 255"))
    :killed(number) => :killed(FatalSignal.of(number) else panic("only these signals can kill"))
    :gone | :timed_out => panic("the command is waited for once, and until it ends")
  }
}
