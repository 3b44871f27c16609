// The loop that runs attempts until one succeeds, or another would be pointless.
import exec
import ./attempt
import ./classes { Delay, Ending }
import ./deadline { Deadline }
import ./error_stream { ErrorStream }
import ./explain
import ./input { Input }
import ./ledger { Ledger, delay_after }
import ./leftovers { Leftovers }
import ./output { Output }
import ./piped_arguments { first_pipe }
import ./run_settings { RunSettings }
import ./supervisor { Supervisor }

pub type Outcome = succeeded | gave_up(Ending) | never_ran

// How many of the attempts so far have failed in the class at `index`.
spec fn failures_in(index: Int) -> Int {
  attempt.run.calls.count(call => {
    call.result is some(some(failure)) and failure.class_index is some(own) and own == index
  })
}

spec fn held_to(max_wait: Delay?, micros: Int) -> Int {
  if max_wait is some(ceiling) and micros > ceiling.micros() { ceiling.micros() } else { micros }
}

pub fn run(
  settings: RunSettings,
  edit output: Output,
  edit supervisor: Supervisor,
  edit errors: ErrorStream,
) -> Outcome {
  claim never uses exec.start except [attempt.run]

  // Every attempt runs under the user's own settings.
  claim before attempt.run(settings: used) { identical(used, settings) }

  // Each failure is put to the ledger as it was classified, under the user's own policy.
  claim before Ledger.decide(ledger, class_index, requested, _) {
    ledger.classes == settings.policy.classes
      and ledger.max_wait == settings.max_wait
      and last first_pipe(settings.command) returned pipe
      and ledger.pipe == pipe
      and last attempt.run returned some(failure)
      and class_index == failure.class_index
      and requested == failure.requested_wait
  }

  // Every attempt but the first was granted by a decision of its own, and follows the whole wait.
  claim before attempt.run {
    Ledger.decide.calls.size == attempt.run.calls.size
      and Supervisor.sleep.calls.size == attempt.run.calls.size
      and (attempt.run.calls.size == 0
        or (last Ledger.decide returned :retry(wait, _)
          and last Supervisor.sleep(_, wait, _) returned true))
  }

  // A wait is never counted from before its decision.
  claim before Supervisor.sleep(_, _, began) {
    after Ledger.decide(_, _, _, _) returned _ {
      any Clock.monotonic returned now { now == began }
    }
  }

  // The ledger is never started afresh, so its counts cover the whole run.
  claim before Ledger.decide(ledger, _, _, _) {
    ledger.retries_used() == attempt.run.calls.size - 1
  }

  // A retry is within the allowance of its failure's class. Its wait is the one that was requested,
  // or the delay that's due after the class's earlier failures and within `max_wait`, whichever is
  // longer.
  claim before Supervisor.sleep(_, wait, _) {
    last attempt.run returned some(failure)
      and failure.class_index is some(index)
      and settings.policy.classes.get(index)?.treatment is some(:retry(allowance))
      and failures_in(index) <= allowance.retries
      and wait.micros() == max(
        failure.requested_wait.micros(),
        held_to(settings.max_wait, delay_after(allowance, failures_in(index) - 1)),
      )
  }

  // No wait is longer than the user allowed, or shorter than the command asked.
  claim before Supervisor.sleep(_, wait, _) {
    if settings.max_wait is some(ceiling) { wait <= ceiling }
  }

  claim before Supervisor.sleep(_, wait, _) {
    last attempt.run returned some(failure) and wait >= failure.requested_wait
  }

  // A command is only run again if no pipe was found in its arguments.
  claim before attempt.run(settings: used) {
    attempt.run.calls.size == 0 or last first_pipe(used.command) returned none
  }

  // Nothing of the previous attempt is left.
  claim never uses Leftovers.track
  claim before attempt.run {
    attempt.run.calls.size == 0
      or (last Exec.has_ended returned true and last Leftovers.are_gone returned true)
  }

  // The deadline is checked for each attempt, after its wait.
  claim before attempt.run {
    last Deadline.has_passed(settings.deadline) returned false
      and Deadline.has_passed.calls.size == attempt.run.calls.size + 1
  }

  claim before Supervisor.sleep(_, _, _) {
    Deadline.has_passed.calls.size == attempt.run.calls.size
  }

  // It only gives up for lack of time by what's really left.
  claim before Ledger.decide(_, _, _, time_left) {
    last Deadline.time_left(settings.deadline) returned left and left == time_left
  }

  // A failure is never reported as a success.
  claim if succeeds { (result is :succeeded) == last attempt.run returned none }

  var input = Input.open()
  var ledger = Ledger.new(settings.policy.classes, settings.max_wait, first_pipe(settings.command))
  var number = 1, outcome = Outcome.never_ran
  while not supervisor.is_stopping() {
    invariant every index, account in ledger.accounts { account.retries_used == failures_in(index) }
    invariant ledger.retries_used() == attempt.run.calls.size
    invariant Ledger.decide.calls.size == attempt.run.calls.size
      and Supervisor.sleep.calls.size == attempt.run.calls.size
      and Deadline.has_passed.calls.size == attempt.run.calls.size
    invariant attempt.run.calls.size == 0
      or (ledger.pipe is none
        and last Exec.has_ended returned true
        and last Leftovers.are_gone returned true
        and last Ledger.decide returned :retry(wait, _)
        and last Supervisor.sleep(_, wait, _) returned true)

    // A wait can last longer than was planned, as when this program is suspended.
    if settings.deadline.has_passed() {
      errors.say(explain.deadline_passed(number))
      break
    }

    failure = attempt.run(settings, edit input, edit output, edit supervisor, edit errors) else {
      if number > 1 { errors.say(explain.success(number)) }
      return :succeeded
    }

    outcome = :gave_up(failure.ending)
    if failure.has_survivor {
      errors.say(explain.survivor(number, failure, settings.limits))
      break
    }

    if supervisor.is_stopping() { break }
    time_left = settings.deadline.time_left()
    decision = ledger.decide(failure.class_index, failure.requested_wait, time_left)
    decided_at = Clock.monotonic()
    errors.say(explain.decision(number, failure, decision, ledger, settings.limits))
    :retry(wait, _) = decision else break
    if not supervisor.until_stopped(() => output.flush_with(edit errors)) { break }
    if not supervisor.sleep(wait, began: decided_at) { break }
    number += 1
  }

  outcome
}
