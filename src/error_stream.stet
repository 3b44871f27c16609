// This program's standard error, which carries both the command's errors and the explanations.
// Adding to it never blocks, so that a reader who stalls can't keep a signal from being handled.
import exec
import net
import printf
import tasks
import unix

pub type ErrorStream {
  conn: net.ConnId?,  // none if the system only offers blocking writes
  backlog: List<u8> = [],
  is_mid_line: Bool = false,
}

pub fn ErrorStream.new() -> ErrorStream {
  ErrorStream { conn: if Exec.standard_stream(:error) is :ok(conn) { conn } else { none } }
}

pub fn ErrorStream.add(edit self, bytes: [u8]) {
  if bytes.last() is some(last) { @is_mid_line = last != '\n' }
  @backlog.extend(bytes)
  @send()
}

// Adds a message, on a line of its own.
pub fn ErrorStream.say(edit self, message: Str) {
  line_break = if @is_mid_line { "\n" } else { "" }
  @add("{line_break}retry: {printf.replace_control_chars(message)}\n")
}

// Waits until at most `max_backlog` bytes are unwritten. Returns false if it's canceled first,
// which loses nothing.
pub fn ErrorStream.flush(edit self, max_backlog: Size = 0) -> Bool {
  while @backlog.size > max_backlog and @conn is some(conn) {
    if Net.wait_for_any([], [conn]) is not :ready(_) { return false }
    @send()
  }

  true
}

// Flushes for at most `time`, and drops what's left.
pub fn ErrorStream.flush_or_drop(edit self, time: Duration) {
  _ = tasks.limit_waits(time, () => @flush())
  @backlog.clear()
}

// If nobody can be told, the bytes are dropped. That's no reason to break off a deployment.
fn ErrorStream.send(edit self) {
  conn = @conn else {
    _ = Stderr.write(@backlog)
    @backlog.clear()
    return
  }

  while not @backlog.is_empty() {
    match Net.write_some(conn, @backlog) {
      :sent(0) => return
      :sent(count) => @backlog.remove_range(0, count)
      :closed | :secured => @backlog.clear()
    }
  }
}
