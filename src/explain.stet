// Words what a run tells the user: each decision, and each reason why it can't go on. A warning is
// worded by the module that finds its cause.
import io
import system
import time
import unix { SignalKind }
import ./attempt { Failure, Trouble }
import ./classes { Ending }
import ./ledger { Decision, Ledger, Reason }
import ./limits { Limit, Limits }

// `ledger` is as it stands after the decision.
pub fn decision(
  number: Int,
  failure: Failure,
  decided: Decision,
  ledger: Ledger,
  limits: Limits,
) -> Text {
  var facts = "attempt {number} {describe_ending(failure.ending, limits)}"
  index = failure.class_index else return "{facts}, which matches no class: stopping"
  if failure.phrase is some(phrase) { facts.add(" and said \"{phrase}\"") }

  class = ledger.classes[index]
  used = ledger.accounts[index].retries_used
  allowed = if class.treatment is :retry(allowance) { allowance.retries } else { 0 }
  verdict = match decided {
    :retry(wait, reason) => "retry {used} of {allowed} in {describe_wait(wait, reason)}"
    :permanent => "stopping, because it's permanent"
    :allowance_spent =>
      "stopping, because its allowance of {allowed.with_noun("retry", "retries")} is spent"
    :too_late(wait, reason) =>
      "stopping, because a retry in {describe_wait(wait, reason)} would miss the deadline"
    :request_too_long(wait) =>
      "stopping, because a retry in {describe_wait(wait, :request)} would exceed --max-wait"
    :pipe_spent(path) => "stopping, because {path} is a pipe that can't be read again"
    :unmatched => panic("this failure has a class")
  }

  "{facts}, which is class {class.name}: {verdict}"
}

pub fn success(number: Int) -> Text { "attempt {number} succeeded" }

pub fn cutting_off(limit: Limit, limits: Limits) -> Text {
  "the attempt {describe_limit(limit, limits)}: cutting it off"
}

pub const stopping_leftovers = "stopping what the failed attempt left running"

pub fn survivor(number: Int, failure: Failure, limits: Limits) -> Text {
  ending = describe_ending(failure.ending, limits)
  "attempt {number} {ending}: stopping, because it left a process that can't be killed"
}

pub fn deadline_passed(number: Int) -> Text {
  "stopping, because the deadline passed before attempt {number} could start"
}

pub fn request_to_stop(signal: SignalKind) -> Text { "stopping, because of {signal_name(signal)}" }

pub fn not_started(trouble: Trouble, command: Command) -> Text {
  // std rejects such a command, and it then has no words.
  program = command.words().first() else return "can't run a command whose name is empty"
  match trouble {
    :not_runnable => "can't run {program}: it isn't a program, and has no #! line"
    :not_started(reason) => "can't run {program}: {reason}"
  }
}

pub const input_lost = "stopping, because standard input can't be read"

pub fn output_lost(reason: system.FsError) -> Text { "can't write standard output: {reason}" }

pub fn argument_unknown(error: io.Error) -> Text {
  "can't tell whether an argument is a pipe: {error}"
}

pub fn lost_track(reason: system.FsError) -> Text {
  "can't keep track of the command's processes: {reason}"
}

fn describe_ending(ending: Ending, limits: Limits) -> Text {
  match ending {
    :exited(code) => "exited with {code}"
    :killed(number) if SignalKind.of_number(number) is some(kind) => {
      "was killed by {signal_name(kind)}"
    }
    :killed(number) => "was killed by signal {number}"
    :cut_off(limit) => describe_limit(limit, limits)
  }
}

fn describe_limit(reached: Limit, limits: Limits) -> Text {
  (words, length) = match reached {
    :timeout => ("timed out after", limits.timeout)
    :silence => ("was silent for", limits.silence)
  }

  "{words} {time.format_duration(length else panic("only a limit that's set is reached"))}"
}

fn signal_name(signal: SignalKind) -> Text { "SIG{signal.name.upper_ascii()}" }

fn describe_wait(wait: Duration, reason: Reason) -> Text {
  length = time.format_duration(wait.round_up(1ms))
  match reason {
    :policy => length
    :request => "{length} (as the command asked)"
    :max_wait => "{length} (held to --max-wait)"
  }
}
