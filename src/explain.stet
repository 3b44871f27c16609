// Words each decision for the user.
import time
import ./attempt { Failure }
import ./ledger { Decision, Ledger }

// `ledger` is as it stands after the decision.
pub fn decision(number: Int, failure: Failure, decided: Decision, ledger: Ledger) -> Text {
  var facts = "attempt {number} {failure.ending.describe()}"
  index = failure.class_index else return "{facts}, which matches no class: stopping"
  if failure.phrase is some(phrase) { facts.add(" and said \"{phrase}\"") }

  class = ledger.classes[index]
  used = ledger.accounts[index].retries_used
  allowed = if class.treatment is :retry(allowance) { allowance.retries } else { 0 }
  verdict = match decided {
    :retry(wait) => "retry {used} of {allowed} in {time.format_duration(wait)}"
    :permanent => "stopping, because it's permanent"
    :allowance_spent =>
      "stopping, because its allowance of {allowed.with_noun("retry", "retries")} is spent"
    :too_late(wait) =>
      "stopping, because a retry in {time.format_duration(wait)} would miss the deadline"
    :unmatched => panic("this failure has a class")
  }

  "{facts}, which is class {class.name}: {verdict}"
}
