// This program's standard error, which carries both the command's errors and the explanations.
import printf
import unix

pub type ErrorStream { is_mid_line: Bool }

pub fn ErrorStream.new() -> ErrorStream { ErrorStream { is_mid_line: false } }

// If nobody can be told, the bytes are dropped. That's no reason to break off a deployment.
pub fn ErrorStream.add(edit self, bytes: [u8]) {
  if bytes.last() is some(last) { @is_mid_line = last != '\n' }
  _ = Stderr.write(bytes)
}

// Adds a message, on a line of its own.
pub fn ErrorStream.say(edit self, message: Str) {
  line_break = if @is_mid_line { "\n" } else { "" }
  @add("{line_break}retry: {printf.replace_control_chars(message)}\n")
}
