// Words each decision for the user.
import time
import ./attempt { Failure }
import ./ledger { Decision, Ledger, Reason }
import ./limits { Limits }

// `ledger` is as it stands after the decision.
pub fn decision(
  number: Int,
  failure: Failure,
  decided: Decision,
  ledger: Ledger,
  limits: Limits,
) -> Text {
  var facts = "attempt {number} {failure.ending.describe(limits)}"
  index = failure.class_index else return "{facts}, which matches no class: stopping"
  if failure.phrase is some(phrase) { facts.add(" and said \"{phrase}\"") }

  class = ledger.classes[index]
  used = ledger.accounts[index].retries_used
  allowed = if class.treatment is :retry(allowance) { allowance.retries } else { 0 }
  verdict = match decided {
    :retry(wait, reason) => "retry {used} of {allowed} in {describe_wait(wait, reason)}"
    :permanent => "stopping, because it's permanent"
    :allowance_spent =>
      "stopping, because its allowance of {allowed.with_noun("retry", "retries")} is spent"
    :too_late(wait, reason) =>
      "stopping, because a retry in {describe_wait(wait, reason)} would miss the deadline"
    :request_too_long(wait) =>
      "stopping, because a retry in {describe_wait(wait, :request)} would exceed --max-wait"
    :pipe_spent(path) => "stopping, because {path} is a pipe that can't be read again"
    :unmatched => panic("this failure has a class")
  }

  "{facts}, which is class {class.name}: {verdict}"
}

pub fn survivor(number: Int, failure: Failure, limits: Limits) -> Text {
  "attempt {number} {failure.ending.describe(limits)}: stopping, because it left a process that can't be killed"
}

fn describe_wait(wait: Duration, reason: Reason) -> Text {
  length = time.format_duration(wait.round_up(1ms))
  match reason {
    :policy => length
    :request => "{length} (as the command asked)"
    :max_wait => "{length} (held to --max-wait)"
  }
}
