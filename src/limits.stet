// The limits at which an attempt is cut off.
import time

pub type TimeLimit = Duration where it > 0s, "has to be above zero"

pub table Limit | wording: Str {
  timeout       | "timed out after"
  silence       | "was silent for"
}

pub data Limits { timeout: TimeLimit? = none, silence: TimeLimit? = none }

pub data Due { limit: Limit, at: MonotonicTime }

// The limit that an attempt will reach first if it writes no more, or the timeout in a tie.
pub fn Limits.next(self, began: MonotonicTime, quiet_since: MonotonicTime) -> Due? {
  timeout = @timeout.map(length => Due { limit: :timeout, at: began + length })
  silence =
    @silence.map(length => Due { limit: :silence, at: quiet_since + length }) else return timeout
  if timeout is some(due) and due.at <= silence.at { due } else { silence }
}

pub fn Limits.reached(
  self,
  began: MonotonicTime,
  quiet_since: MonotonicTime,
  now: MonotonicTime,
) -> Limit? {
  due = try @next(began, quiet_since)
  if due.at <= now { due.limit } else { none }
}

pub fn Limits.describe(self, reached: Limit) -> Text {
  length = match reached {
    :timeout => @timeout
    :silence => @silence
  }

  "{reached.wording} {time.format_duration(length else panic("only a limit that's set is reached"))}"
}
