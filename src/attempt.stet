// Runs the command once.
import exec
import system
import tasks
import ./classes { Delay, Ending, FailureCode, FatalSignal, decides, matches }
import ./error_stream { ErrorStream }
import ./feeder
import ./input { Input, InputLost }
import ./leftovers { Leftovers }
import ./phrases { Phrase, mentions }
import ./pipes { all_read }
import ./policy { Policy }
import ./relay { Relay }
import ./requests { all_markers, honors }
import ./supervisor { Supervisor }

// How long output may go on arriving after the command has exited, as it does through a tee.
const settle_time = 1s

// `phrase` is the one that put the failure in its class, if the class has phrases.
pub data Failure { ending: Ending, class_index: Size?, phrase: Phrase?, requested_wait: Delay }

// Something that no retry would mend.
pub type Trouble = not_runnable | not_started(system.FsError)

// Returns none if the command succeeded. If it failed, what it left running is stopped.
pub fn run(
  command: Command,
  policy: Policy,
  edit input: Input,
  edit supervisor: Supervisor,
  edit errors: ErrorStream,
) -> Failure? {
  // The only other processes are the cat and the feeder that may follow a success.
  claim start.calls.size <= 1
  claim never uses exec.start except [start, Relay.hand_over, feeder.start]

  // The latest look for leftovers is never one from before this attempt.
  claim if succeeds and result is not none { Leftovers.are_gone called }
  claim before Leftovers.are_gone(_) { exec.wait_for_end called }

  // It has succeeded exactly when it exited with 0, and a failure has the command's own ending.
  claim if succeeds {
    match result?.ending {
      none => last exec.wait_for_end returned :exited(0)
      some(:exited(code)) => last exec.wait_for_end returned :exited(real) and real == code
      some(:killed(number)) => last exec.wait_for_end returned :killed(real) and real == number
      some(:cut_off(_)) => false
    }
  }

  // What's read is the command's error output, and the pipe is drained once the command has ended.
  claim never uses Net.read except [pipes.next, feeder.start]
  claim before pipes.next(from, _) {
    any Exec.stream(_, which) returned conn { which is :error and conn == from }
  }

  claim before Relay.finish(_, _) { exec.wait_for_end returned _ }
  claim if succeeds and result is not none { Relay.finish called and not Relay.hand_over called }

  // After a success, the rest of the input is handed over, or else there's a warning.
  claim if succeeds and result is none {
    last Input.hand_over returned true or ErrorStream.say(message: feeder.warning) called
  }

  // A failure's class is the first that matches its ending and all that was read.
  claim if succeeds and result is some(failure) {
    match failure.class_index {
      some(index) => decides(policy.classes, index, failure.ending, all_read())
      none => every class in policy.classes { not matches(class, failure.ending, all_read()) }
    }
  }

  // The explanation only quotes a phrase that the command said.
  claim if succeeds and result?.phrase is some(phrase) { mentions(all_read(), phrase) }

  // The requested wait is the shortest that honors each request in all that was read.
  claim if succeeds and result is some(failure) {
    last Clock.now returned now
      and any Clock.now returned began {
        every wait: Delay {
          (wait >= failure.requested_wait)
            == honors(wait, all_read().lower_ascii(), all_markers(policy.wait_markers), began, now)
        }
      }
  }

  (child, feed) = input.connect(stream => start(command, stream))
  pipe = Exec.stream(child, :error) else panic("the error output is a pipe")
  var relay = Relay.new(pipe, policy)
  (_, end) = supervisor.attend(child.id(), () => {
    input.feed_during(feed, () => {
      tasks.race(() => relay.run_until_canceled(edit errors), () => exec.wait_for_end(child))
    })
  })

  // Only an input that can't be read cuts that wait short.
  if end is :timed_out {
    _ = exec.stop(child, :term, supervisor.leftovers.grace)
    clean_up(edit relay, edit supervisor.leftovers, edit errors)
    fail InputLost {}
  }

  if end is :exited(0) and not input.hand_over(feed) { errors.say(feeder.warning) }
  relay.settle(settle_time, edit errors)

  ending = ending_of(end) else {
    _ = supervisor.until_stopped(() => errors.flush())
    relay.hand_over(edit errors)
    return none
  }

  // A slow filter may still hold the words that decide the class, so it gets the rest of the grace.
  extra_time = supervisor.leftovers.grace - settle_time
  if extra_time > 0s {
    supervisor.until_stopped(() => relay.settle(extra_time, edit errors))
  }

  clean_up(edit relay, edit supervisor.leftovers, edit errors)

  // The classifier has had what was read while the command ran, and all that came after.
  prove relay.classifier.output() == all_read()
  class_index = relay.classifier.classify(ending)
  phrase = if class_index is some(index) {
    relay.classifier.found_phrase(policy.classes[index])
  } else {
    none
  }

  Failure { ending, class_index, phrase, requested_wait: relay.requested_wait() }
}

fn start(command: Command, input: exec.Stdio) -> exec.Child {
  // The command stays in this program's process group, so it can ask for a password on the
  // terminal, and Ctrl-Z suspends both.
  options = exec.Start {
    input,
    output: :inherit,
    error: :pipe,
    group: :inherit,
    passes_inherited_fds: true,
  }

  match exec.start(command, options) {
    :started(child) => child
    :not_runnable => fail Trouble.not_runnable
    :failed(reason) => fail Trouble.not_started(reason)
  }
}

fn clean_up(edit relay: Relay, edit leftovers: Leftovers, edit errors: ErrorStream) {
  claim relay.classifier.output() == (old relay.classifier).output() + all_read()

  if not leftovers.are_gone() {
    errors.say("stopping what the failed attempt left running")

    // If this fails, the check before the next attempt finds that they aren't gone.
    tasks.cancel_when_with(
      edit leftovers,
      () => relay.run_until_canceled(edit errors),
      (edit left) => left.stop() catch _ {},
    )
  }

  relay.finish(edit errors)
}

fn ending_of(end: exec.StopResult) -> Ending? {
  match end {
    :exited(0) => none
    :exited(code) => :exited(FailureCode.of(code) else panic("an exit code is one byte"))
    :killed(number) => :killed(FatalSignal.of(number) else panic("only these signals can kill"))
    :gone | :timed_out => panic("the command is waited for once, and until it ends")
  }
}
