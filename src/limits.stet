// The limits at which an attempt is cut off.

pub type TimeLimit = Duration where it > 0s, "has to be above zero"

pub type Limit = timeout | silence

pub data Limits { timeout: TimeLimit? = none, silence: TimeLimit? = none }

pub data Due { limit: Limit, time_left: Duration }

// The limit that an attempt will reach first if it writes no more, or the timeout in a tie.
pub fn Limits.next(self, running_for: Duration, quiet_for: Duration) -> Due? {
  timeout = @timeout.map(length => Due { limit: :timeout, time_left: length - running_for })
  silence = @silence.map(length => Due { limit: :silence, time_left: length - quiet_for })
    else return timeout
  if timeout is some(due) and due.time_left <= silence.time_left { due } else { silence }
}

pub fn Limits.reached(self, running_for: Duration, quiet_for: Duration) -> Limit? {
  spec is_overtime = @timeout is some(length) and running_for >= length
  spec is_silent = @silence is some(length) and quiet_for >= length
  claim (result is none) == not (is_overtime or is_silent)
  claim if result is some(:timeout) { is_overtime }
  claim if result is some(:silence) { is_silent }

  // Of two, it's the one that was passed longer ago, or the timeout in a tie.
  claim if is_overtime and is_silent and @timeout is some(timeout) and @silence is some(silence) {
    (result is some(:timeout)) == (running_for - timeout >= quiet_for - silence)
  }

  due = try @next(running_for, quiet_for)
  if due.time_left <= 0s { due.limit } else { none }
}
