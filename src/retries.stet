// The loop that runs attempts until one succeeds, or another would be pointless.
import tasks
import ./attempt
import ./classes { Ending }
import ./error_stream { ErrorStream }
import ./explain
import ./ledger { Ledger }
import ./policy { Policy }

pub type Outcome = succeeded | gave_up(Ending)

pub fn run(command: Command, policy: Policy, edit errors: ErrorStream) -> Outcome {
  var ledger = Ledger.new(policy.classes), number = 1
  while attempt.run(command, policy, edit errors) is some(failure) {
    decision = ledger.decide(failure.class_index, failure.requested_wait, none)
    errors.say(explain.decision(number, failure, decision, ledger))
    :retry(wait) = decision else return :gave_up(failure.ending)
    _ = tasks.sleep(wait)
    number += 1
  }

  if number > 1 { errors.say("attempt {number} succeeded") }
  :succeeded
}
