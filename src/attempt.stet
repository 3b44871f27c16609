// Runs the command once.
import exec
import net
import system
import ./classes { Delay, Ending, FailureCode, FatalSignal, decides, matches }
import ./error_pipe { all_read }
import ./error_relay { ErrorRelay }
import ./error_stream { ErrorStream }
import ./explain
import ./feeder
import ./input { Input, InputLost }
import ./leftovers { Leftovers }
import ./limits { Limits }
import ./output { Output }
import ./phrases { Phrase, mentions }
import ./requests { all_wordings, honors }
import ./run_settings { RunSettings }
import ./supervisor { Supervisor }
import ./watch { Event }
import ./wind_up { settle_time }

// `phrase` is the one that put the failure in its class, if the class has phrases.
pub data Failure {
  ending: Ending,
  class_index: Size?,
  phrase: Phrase?,
  requested_wait: Delay,
  has_survivor: Bool,  // The command, or something that it started, couldn't be killed.
}

// Something that no retry would mend.
pub type Trouble = not_runnable | not_started(system.FsError)

// A command that has been started.
type Attempt {
  child: exec.Child,
  feed: net.Conn?,  // the pipe to its input, if that's played from a recording
  relay: ErrorRelay,
}

// Returns none if the command succeeded. If it failed, what it left running is stopped.
pub fn run(
  settings: RunSettings,
  edit input: Input,
  edit output: Output,
  edit supervisor: Supervisor,
  edit errors: ErrorStream,
) -> Failure? {
  spec policy = settings.policy

  // The only other processes are the cat and the feeder that may outlive this program.
  claim start_command.calls.size <= 1
  claim never uses exec.start except [start_command, ErrorRelay.hand_over, feeder.start_for_input]

  // The latest look for leftovers is never one from before this attempt.
  claim if succeeds and result is not none { Leftovers.are_gone called }
  claim before Leftovers.are_gone(_) { exec.wait_for_end called }

  // Unless there's a survivor, the command has ended and nothing that it started is left.
  claim if succeeds and result is some(failure) and not failure.has_survivor {
    last Exec.has_ended returned true and last Leftovers.are_gone returned true
  }

  // It's cut off exactly when it has reached one of the limits.
  claim before watch.run(_, used, _, _, _) { used == settings.limits }
  claim before wind_up.cut_off { last watch.run returned :reached(_) }
  claim after watch.run(_, _, _, _, _) returned :reached(_) { wind_up.cut_off called }

  // It has succeeded exactly when it exited with 0 and wasn't cut off. Any other failure has the
  // command's own ending.
  claim if succeeds {
    (result?.ending is some(:cut_off(_))) == wind_up.cut_off called
  }

  claim if succeeds {
    match result?.ending {
      none => last exec.wait_for_end returned :exited(0)
      some(:exited(code)) => last exec.wait_for_end returned :exited(real) and real == code
      some(:killed(number)) => last exec.wait_for_end returned :killed(real) and real == number
      some(:cut_off(limit)) => last watch.run returned :reached(real) and real == limit
    }
  }

  // What's read is the command's error output, and the pipe is drained once the command has ended.
  claim never uses Net.read except [error_pipe.next, feeder.start_for_input, Output.read]
  claim before error_pipe.next(from, _) {
    any Exec.stream(_, which) returned conn { which is :error and conn == from }
  }

  claim before ErrorRelay.finish(_, _) { exec.wait_for_end returned _ }
  claim if succeeds and result is not none {
    ErrorRelay.finish called and not ErrorRelay.hand_over called
  }

  // After a success, the rest of the input is handed over, or else there's a warning.
  claim if succeeds and result is none {
    last Input.hand_over returned true or ErrorStream.say(message: feeder.input_warning) called
  }

  // A failure's class is the first that matches its ending and all that was read.
  claim if succeeds and result is some(failure) {
    match failure.class_index {
      some(index) => decides(policy.classes, index, failure.ending, all_read())
      none => every class in policy.classes { not matches(class, failure.ending, all_read()) }
    }
  }

  // The explanation only quotes a phrase that the command said.
  claim if succeeds and result?.phrase is some(phrase) { mentions(all_read(), phrase) }

  // The requested wait is the shortest that honors each request in all that was read.
  claim if succeeds and result is some(failure) {
    last Clock.now returned now
      and any Clock.now returned began {
        every wait: Delay {
          (wait >= failure.requested_wait)
            == honors(wait, all_read().lower_ascii(), all_wordings(policy.wordings), began, now)
        }
      }
  }

  var attempt = Attempt.start(settings, input, edit output)
  event = attempt.watch(settings.limits, edit input, edit output, edit supervisor, edit errors)
  if event is :ended(:exited(0)) {
    attempt.finish_success(edit input, edit output, edit supervisor, edit errors)
    return none
  }

  attempt.finish_failure(event, settings.grace, edit output, edit supervisor, edit errors)
  ending = ending_of(event)

  // A survivor would see its input end when this program does. No retry will need the recording.
  has_survivor = supervisor.leftovers.any_remain(attempt.child.id())
  if has_survivor { hand_over_input(attempt.feed, edit input, edit errors) }

  // The classifier has had what was read while the command ran, and all that came after.
  prove attempt.relay.classifier.output() == all_read()
  classify(attempt.relay, ending, has_survivor)
}

fn Attempt.start(settings: RunSettings, input: Input, edit output: Output) -> Attempt {
  (child, feed) = input.connect(stream => start_command(settings.command, stream, edit output))
  pipe = Exec.stream(child, :error) else panic("the error output is a pipe")
  Attempt { child, feed, relay: ErrorRelay.new(pipe, settings.policy) }
}

fn start_command(command: Command, input: exec.Stdio, edit output: Output) -> exec.Child {
  pipe = output.connect() catch reason { fail Trouble.not_started(reason) }

  // The command stays in this program's process group, so it can ask for a password on the
  // terminal, and Ctrl-Z suspends both.
  options = exec.Start {
    input,
    output: if pipe is some(write_end) { :conn(write_end.id()) } else { :inherit },
    error: :pipe,
    group: :inherit,
    passes_inherited_fds: true,
  }

  match exec.start(command, options) {
    :started(child) => child
    :not_runnable => fail Trouble.not_runnable
    :failed(reason) => fail Trouble.not_started(reason)
  }
}

// Passes input, output and signals on until the command ends or reaches a limit.
fn Attempt.watch(
  edit self,
  limits: Limits,
  edit input: Input,
  edit output: Output,
  edit supervisor: Supervisor,
  edit errors: ErrorStream,
) -> Event {
  event = supervisor.attend(@child.id(), () => {
    input.feed_during(@feed, () => watch.run(@child, limits, edit @relay, edit output, edit errors))
  })

  if event is :reached(limit) { errors.say(explain.cutting_off(limit, limits)) }
  event
}

// What the command left running is left alone, and keeps its input and its error output.
fn Attempt.finish_success(
  edit self,
  edit input: Input,
  edit output: Output,
  edit supervisor: Supervisor,
  edit errors: ErrorStream,
) {
  output.pass_on_during(() => {
    hand_over_input(@feed, edit input, edit errors)
    @relay.settle(settle_time, edit errors)
    _ = supervisor.until_stopped(() => errors.flush())
  })

  output.drain()
  @relay.hand_over(edit errors)
}

// Stops what's left of the attempt, and then reads the last of both its outputs and closes them.
fn Attempt.finish_failure(
  edit self,
  event: Event,
  grace: Delay,
  edit output: Output,
  edit supervisor: Supervisor,
  edit errors: ErrorStream,
) {
  output.pass_on_during(() => {
    wind_up.run(event, @child, grace, edit @relay, edit supervisor, edit errors)
  })

  output.drain()
  output.close()
  @relay.finish(edit errors)
}

fn hand_over_input(feed: net.Conn?, edit input: Input, edit errors: ErrorStream) {
  if not input.hand_over(feed) { errors.say(feeder.input_warning) }
}

fn ending_of(event: Event) -> Ending {
  match event {
    :ended(:exited(code)) => {
      :exited(FailureCode.of(code) else panic("a failure's code is from 1 to 255"))
    }
    :ended(:killed(number)) => {
      :killed(FatalSignal.of(number) else panic("only these signals can kill"))
    }
    :ended(:gone | :timed_out) => panic("the command is waited for once, and until it ends")
    :reached(limit) => :cut_off(limit)
    :canceled => fail InputLost {}  // Only an input that can't be read cuts the watch short.
  }
}

fn classify(relay: ErrorRelay, ending: Ending, has_survivor: Bool) -> Failure {
  classifier = relay.classifier
  class_index = classifier.classify(ending)
  phrase = if class_index is some(index) {
    classifier.found_phrase(classifier.classes[index])
  } else {
    none
  }

  Failure { ending, class_index, phrase, requested_wait: relay.requested_wait(), has_survivor }
}
