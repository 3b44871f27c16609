// This program's standard error, which carries both the command's errors and the explanations.
// What can't be written is dropped, since that's no reason to break off a deployment.
import printf
import tasks
import ./outlet { Outlet }

pub type ErrorStream { pub readonly outlet: Outlet, is_mid_line: Bool = false }

pub fn ErrorStream.new() -> ErrorStream { ErrorStream { outlet: Outlet.new(:error) } }

pub fn ErrorStream.add(edit self, bytes: [u8]) {
  if bytes.last() is some(last) { @is_mid_line = last != '\n' }
  @outlet.add(bytes)
}

// Adds a message, on a line of its own.
pub fn ErrorStream.say(edit self, message: Str) {
  line_break = if @is_mid_line { "\n" } else { "" }
  @add("{line_break}retry: {printf.replace_control_chars(message)}\n")
}

pub fn ErrorStream.flush(edit self, max_backlog: Size = 0) -> Bool { @outlet.flush(max_backlog) }

// Flushes for at most `time`, and drops what's left.
pub fn ErrorStream.flush_or_drop(edit self, time: Duration) {
  _ = tasks.limit_waits(time, () => @flush())
  _ = @outlet.take_backlog()
}
