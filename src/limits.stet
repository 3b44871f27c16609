// The limits at which an attempt is cut off.
import time

pub type TimeLimit = Duration where it > 0s, "has to be above zero"

pub table Limit | wording: Str {
  timeout       | "timed out after"
  silence       | "was silent for"
}

pub data Limits { timeout: TimeLimit? = none, silence: TimeLimit? = none }

pub fn Limits.describe(self, reached: Limit) -> Text {
  length = match reached {
    :timeout => @timeout
    :silence => @silence
  }

  "{reached.wording} {time.format_duration(length else panic("only a limit that's set is reached"))}"
}
