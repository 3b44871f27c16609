// retry run --policy FILE [--deadline TIME] [--timeout TIME] [--silence TIME] [--grace TIME]
//   [--max-wait TIME] PROGRAM [ARGUMENT...]
// retry check --policy FILE
import cli
import exec
import io
import sockets
import system
import unix { SignalKind }
import ./attempt { Trouble }
import ./classes { Delay }
import ./deadline { Deadline }
import ./error_stream { ErrorStream }
import ./explain
import ./feeder
import ./hiding
import ./input { InputLost }
import ./leftovers { Leftovers }
import ./limits { Limits, TimeLimit }
import ./output { Output }
import ./policy { Policy }
import ./retries
import ./run_settings { RunSettings }
import ./supervisor { Supervisor, handled_signals, survive_command_signals }

// Retries a command according to the kind of failure that it had.
type Action =
  | run(program: cli.Setting, arguments: cli.Rest, RunOptions)  // run a command, and retry it
  | check(CheckOptions)  // check a policy, and exit with 1 if a class is hidden

data RunOptions {
  policy: cli.File,      // the failure classes, in order
  deadline: TimeLimit?,  // start no attempt once this much time has passed, as in 10m
  timeout: TimeLimit?,   // cut off an attempt whose command has run for this long
  silence: TimeLimit?,   // cut off an attempt that has written no output or errors for this long
  // how long to wait for a failed attempt's late error output (1s if it's less),
  // and then how long what it left running, or what's cut off, has to obey SIGTERM
  grace: Delay = 5s,
  // the longest wait before a retry: a longer delay is shortened to this,
  // and if the command asks for a longer wait, it isn't retried
  max_wait: Delay?,
}

data CheckOptions {
  policy: cli.File,  // the failure classes, in order
}

Action is cli.Cli

RunOptions is cli.Cli {
  policy as "-p --policy FILE"
  deadline as "-d --deadline TIME"
  timeout as "--timeout TIME"
  silence as "--silence TIME"
  grace as "--grace TIME"
  max_wait as "--max-wait TIME"
}

CheckOptions is cli.Cli { policy as "-p --policy FILE" }

// These are the codes that env and timeout use, to keep their own failures apart from a command's.
const own_failure: u8 = 125
const cannot_run: u8 = 126
const not_found: u8 = 127

// After a request to stop, how long a stalled reader may hold up the end of a successful run.
const last_flush_time = 5s

type BadPolicy { message: Text }

fn main() -> u8 {
  // Every attempt is made by one call of `retries.run`, and so its claims cover them all.
  claim retries.run.calls.size <= 1
  claim never uses exec.start except [retries.run, feeder.start_for_output]

  claim every perform(_, _) returned code { result == code }

  if feeder.inherited_socket() is some(socket) {
    survive_command_signals()
    return feeder.run(socket)
  }

  action = cli.read<Action>("retry") catch e {
    return if cli.report(e) == 0 { 0 } else { own_failure }
  }

  var errors = ErrorStream.new()
  exit_code = perform(action, edit errors) catch e {
    errors.say(e.message)
    own_failure
  }

  _ = errors.flush()
  exit_code
}

fn perform(action: Action, edit errors: ErrorStream) -> u8 {
  // A check passes exactly when the policy has no hidden class.
  claim if succeeds and action is :check(_) {
    last load returned rules
      and result == if hiding.hidden_classes(rules.classes).size > 0 { 1 } else { 0 }
  }

  // A run's exit code is passed on as it is.
  claim if succeeds and action is :run(_, _, _) { last run returned code and result == code }

  // The command is run under the policy that was loaded, and only after the warnings about it.
  claim before retries.run(settings: used) {
    last load returned rules and used.policy == rules and warn_about_hiding(rules: rules) called
  }

  // Its deadline, its limits, its longest wait and its grace are the ones on the command line.
  claim before retries.run(settings: used) {
    action is :run(_, _, options)
      and last Deadline.after(options.deadline) returned deadline
      and identical(used.deadline, deadline)
      and used.limits.timeout == options.timeout
      and used.limits.silence == options.silence
      and used.max_wait == options.max_wait
      and used.grace == options.grace
  }

  match action {
    :check(options) => {
      if warn_about_hiding(load(options.policy.path()), edit errors) { 1 } else { 0 }
    }
    :run(program, arguments, options) => {
      survive_command_signals()
      deadline = Deadline.after(options.deadline)
      rules = load(options.policy.path())
      _ = warn_about_hiding(rules, edit errors)
      settings = RunSettings {
        command: exec.any_program(program.setting(), arguments.texts()),
        policy: rules,
        deadline,
        limits: Limits { timeout: options.timeout, silence: options.silence },
        max_wait: options.max_wait,
        grace: options.grace,
      }

      run(settings, edit errors)
    }
  }
}

fn load(path: Path) -> Policy {
  text = io.read_text(path) catch e { fail BadPolicy { message: e.unquoted() } }
  policy.parse(text) catch e {
    fail BadPolicy { message: "{path.display()}:{e.line}: {e.message}" }
  }
}

// Returns whether there was anything to warn about.
fn warn_about_hiding(rules: Policy, edit errors: ErrorStream) -> Bool {
  spec hidden = hiding.hidden_classes(rules.classes)
  claim result == (hidden.size > 0)

  // It says the warning for each hidden class, and nothing else.
  claim ErrorStream.say.calls.size == hidden.size
  claim every warning in hiding.warnings(rules.classes) {
    ErrorStream.say(message: warning.describe(rules.classes)) called
  }

  warnings = hiding.warnings(rules.classes)
  for warning in warnings { errors.say(warning.describe(rules.classes)) }
  _ = errors.flush()
  not warnings.is_empty()
}

fn run(settings: RunSettings, edit errors: ErrorStream) -> u8 {
  // However the attempts end, it looks once more for a request to stop.
  claim after retries.run returned _ { Supervisor.is_stopping called }
  claim after retries.run failed _ { Supervisor.is_stopping called }

  // The exit code is 0 exactly when the command has succeeded, and its output wasn't lost here.
  claim (result == 0) == (retries.run returned :succeeded and Output.loss returned none)

  (exit_code, stop_signal) = sockets.receive_signals(handled_signals, signals => {
    var supervisor = Supervisor.new(signals, Leftovers.track())
    code = run_supervised(settings, edit supervisor, edit errors)
    (code, if supervisor.is_stopping() { supervisor.stop_signal } else { none })
  }) catch reason {
    errors.say(explain.lost_track(reason))
    return own_failure
  }

  signal = stop_signal else return exit_code
  end_on_request(signal, exit_code, edit errors)
}

fn run_supervised(
  settings: RunSettings,
  edit supervisor: Supervisor,
  edit errors: ErrorStream,
) -> u8 {
  var output = if settings.limits.silence is none {
    Output.untouched()
  } else {
    Output.through_pipe()
  }

  code = make_attempts(settings, edit output, edit supervisor, edit errors)
  is_written = flush_streams(edit output, edit supervisor, edit errors)

  // The command couldn't know that its output was lost, so it may have succeeded.
  if code == 0 and not is_written { own_failure } else { code }
}

// Returns the exit code that the attempts call for. If they couldn't go on, it says why.
fn make_attempts(
  settings: RunSettings,
  edit output: Output,
  edit supervisor: Supervisor,
  edit errors: ErrorStream,
) -> u8 {
  outcome = retries.run(settings, edit output, edit supervisor, edit errors) catch e {
    command = settings.command
    (code, message) = match e {
      Trouble(trouble) => (trouble_code(trouble, command), explain.not_started(trouble, command))
      InputLost(_) => (own_failure, explain.input_lost)
      io.Error(error) => (own_failure, explain.argument_unknown(error))
      system.FsError(reason) => (own_failure, explain.lost_track(reason))
    }

    errors.say(message)
    return code
  }

  match outcome {
    :succeeded => 0
    :gave_up(ending) => ending.exit_code()
    :never_ran => own_failure
  }
}

fn trouble_code(trouble: Trouble, command: Command) -> u8 {
  has_empty_name = command.words().is_empty()
  if has_empty_name or trouble is :not_started(:missing) { not_found } else { cannot_run }
}

// Waits for the readers of both streams, until a request to stop. Returns false if some standard
// output couldn't be written.
fn flush_streams(
  edit output: Output,
  edit supervisor: Supervisor,
  edit errors: ErrorStream,
) -> Bool {
  _ = supervisor.until_stopped(() => output.flush_with(edit errors))
  output.hand_over(edit errors)

  loss = output.loss()
  if loss is some(reason) { errors.say(explain.output_lost(reason)) }
  _ = supervisor.until_stopped(() => errors.flush())
  loss is none
}

// After a request to stop, a success is still a success, and any other run ends by the signal.
fn end_on_request(signal: SignalKind, exit_code: u8, edit errors: ErrorStream) -> u8 {
  if exit_code == 0 {
    errors.flush_or_drop(last_flush_time)
    return 0
  }

  errors.say(explain.request_to_stop(signal))

  // A shell only gives up on its script if the program ends by the signal. This also limits the
  // last flush to a few seconds.
  Signals.exit_with_signal(signal)
  signal.exit_code()
}
