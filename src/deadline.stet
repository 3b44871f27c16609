// The time after which no attempt may start.
import unix

pub type Deadline { at: Duration? }

// With no `length`, it never comes.
pub fn Deadline.after(length: Duration?) -> Deadline {
  claim match length {
    some(span) => last time_since_boot returned now and result.at == now + span
    none => result.at is none
  }

  Deadline { at: length.map(span => time_since_boot() + span) }
}

pub fn Deadline.time_left(self) -> Duration? {
  claim match @at {
    some(at) => last time_since_boot returned now and result == at - now
    none => result is none
  }

  (try @at) - time_since_boot()
}

pub fn Deadline.has_passed(self) -> Bool {
  claim match @at {
    some(at) => last time_since_boot returned now and result == (now >= at)
    none => not result
  }

  @time_left() is some(left) and left <= 0s
}

// Unlike the date, this clock can't be set, and unlike the monotonic one, it goes on while the
// machine is suspended.
fn time_since_boot() -> Duration {
  claim last Process.read_clock(:since_boot) returned nanoseconds
    and result == nanoseconds / 1000 * 1us

  Process.read_clock(:since_boot) / 1000 * 1us
}
