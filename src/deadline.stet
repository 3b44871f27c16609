// The time after which no attempt may start.
import unix

pub type Deadline { at: Duration? }

// With no `length`, it never comes.
pub fn Deadline.after(length: Duration?) -> Deadline {
  Deadline { at: length.map(span => time_since_boot() + span) }
}

pub fn Deadline.time_left(self) -> Duration? { (try @at) - time_since_boot() }

pub fn Deadline.has_passed(self) -> Bool { @time_left() is some(left) and left <= 0s }

// Unlike the date, this clock can't be set, and unlike the monotonic one, it goes on while the
// machine is suspended.
fn time_since_boot() -> Duration { Process.read_clock(:since_boot) / 1000 * 1us }
