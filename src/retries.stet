// The loop that runs attempts until one succeeds, or another would be pointless.
import tasks
import ./attempt
import ./classes { Ending }
import ./deadline { Deadline }
import ./error_stream { ErrorStream }
import ./explain
import ./ledger { Ledger }
import ./leftovers { Leftovers }
import ./policy { Policy }

pub type Outcome = succeeded | gave_up(Ending) | never_ran

pub fn run(
  command: Command,
  policy: Policy,
  deadline: Deadline,
  edit leftovers: Leftovers,
  edit errors: ErrorStream,
) -> Outcome {
  var ledger = Ledger.new(policy.classes), number = 1, outcome = Outcome.never_ran

  // A wait can last longer than was planned, as when this program is suspended.
  while not deadline.has_passed() {
    failure = attempt.run(command, policy, edit leftovers, edit errors) else {
      if number > 1 { errors.say("attempt {number} succeeded") }
      return :succeeded
    }

    outcome = :gave_up(failure.ending)
    if not leftovers.are_gone() {
      errors.say(
        "attempt {number} {failure.ending.describe()}: stopping, because it left a process that can't be killed"
      )
      return outcome
    }

    decision = ledger.decide(failure.class_index, failure.requested_wait, deadline.time_left())
    errors.say(explain.decision(number, failure, decision, ledger))
    :retry(wait) = decision else return outcome
    _ = tasks.sleep(wait)
    number += 1
  }

  errors.say("stopping, because the deadline passed before attempt {number} could start")
  outcome
}
