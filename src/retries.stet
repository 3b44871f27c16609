// The loop that runs attempts until one succeeds, or another would be pointless.
import tasks
import ./attempt
import ./classes { Ending }
import ./deadline { Deadline }
import ./error_stream { ErrorStream }
import ./explain
import ./input { Input }
import ./ledger { Ledger }
import ./policy { Policy }
import ./supervisor { Supervisor }

pub type Outcome = succeeded | gave_up(Ending) | never_ran

pub fn run(
  command: Command,
  policy: Policy,
  deadline: Deadline,
  edit supervisor: Supervisor,
  edit errors: ErrorStream,
) -> Outcome {
  var input = Input.open()
  var ledger = Ledger.new(policy.classes), number = 1, outcome = Outcome.never_ran
  while not supervisor.is_stopping() {
    // A wait can last longer than was planned, as when this program is suspended.
    if deadline.has_passed() {
      errors.say("stopping, because the deadline passed before attempt {number} could start")
      break
    }

    failure = attempt.run(command, policy, edit input, edit supervisor, edit errors) else {
      if number > 1 { errors.say("attempt {number} succeeded") }
      return :succeeded
    }

    outcome = :gave_up(failure.ending)
    if not supervisor.leftovers.are_gone() {
      errors.say(explain.survivor(number, failure))
      break
    }

    if supervisor.is_stopping() { break }
    decision = ledger.decide(failure.class_index, failure.requested_wait, deadline.time_left())
    errors.say(explain.decision(number, failure, decision, ledger))
    :retry(wait) = decision else break
    if not supervisor.until_stopped(() => errors.flush()) { break }
    if supervisor.until_stopped(() => tasks.sleep(wait)) is not :woke { break }
    number += 1
  }

  outcome
}
