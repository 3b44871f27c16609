// One of this program's two output streams. Adding to it never blocks, so that a reader who stalls
// can't keep a signal or a limit from being acted on.
import exec
import net

pub type Outlet {
  stream: exec.Stream,
  pub readonly conn: net.ConnId?,  // none if the system only offers blocking writes
  backlog: List<u8> = [],
  last_sent: MonotonicTime = MonotonicTime.distant_past(),
  pub readonly is_refusing: Bool = false,  // whether the latest write failed
}

pub fn Outlet.new(stream: exec.Stream) -> Outlet {
  Outlet { stream, conn: if Exec.standard_stream(stream) is :ok(conn) { conn } else { none } }
}

pub fn Outlet.add(edit self, bytes: [u8]) {
  @backlog.extend(bytes)
  @send()
}

// Waits until at most `max_backlog` bytes are unwritten. Returns false if it's canceled first,
// which loses nothing.
pub fn Outlet.flush(edit self, max_backlog: Size = 0) -> Bool {
  while @backlog.size > max_backlog and @conn is some(conn) {
    if Net.wait_for_any([], [conn]) is not :ready(_) { return false }
    @send()
  }

  true
}

pub fn Outlet.is_behind(self) -> Bool { not @backlog.is_empty() }

// When it last had anything to write, which is `now` if its reader is holding something up.
pub fn Outlet.idle_since(self, now: MonotonicTime) -> MonotonicTime {
  if @is_behind() { now } else { @last_sent }
}

pub fn Outlet.take_backlog(edit self) -> List<u8> { replace(edit @backlog, []) }

// If nobody can be told, the bytes are dropped.
fn Outlet.send(edit self) {
  conn = @conn else {
    if @stream is :error {
      _ = Stderr.write(@backlog)
    } else {
      Stdout.write(@backlog)
      @is_refusing = Stdout.flush() is :failed(_)
    }

    @backlog.clear()
    @last_sent = Clock.monotonic()
    return
  }

  @is_refusing = false
  while not @backlog.is_empty() {
    match Net.write_some(conn, @backlog) {
      :sent(0) => return
      :sent(count) => @backlog.remove_range(0, count)
      :closed | :secured => {
        @is_refusing = true
        @backlog.clear()
      }
    }
  }

  @last_sent = Clock.monotonic()
}
