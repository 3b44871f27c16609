// Gives every attempt the same standard input. Otherwise a retry would get only what the failed
// attempt left unread, and could succeed at deploying half a file.
import exec
import io
import net
import tasks

const read_size = 64 << 10

pub type Input =
  | device  // a terminal or /dev/null, which attempts just share
  | file(file: io.File, start: Int)
  | stream(Recording)

// What has been read so far from a pipe or a socket.
pub type Recording { pieces: List<List<u8>> = [], has_ended: Bool = false }

// Whatever can't be examined or opened again can still be recorded.
pub fn Input.open() -> Input {
  kind = io.stat("/dev/stdin")?.kind catch _ { none }
  if Terminal.is_terminal(:input) or kind is some(:char_device | :folder) { return :device }
  if kind is some(:file) and (reopen_file() catch _ { none }) is some(file) { return file }
  :stream(Recording {})
}

// The file is opened again to leave the caller's position alone, as `while read … < file` needs.
fn reopen_file() -> Input? {
  details = io.read_text("/proc/self/fdinfo/0")
  position = try details.lines().filter_map(line => line.strip_prefix("pos:")).first()
  :file(io.open("/dev/stdin"), try position.trim().to_int())
}

// Calls `start` with what the next attempt's input should be. Returns its result, and the pipe to
// feed if there is one.
//
// Dropping that pipe ends the input, so keep it while any process of a failed attempt could take a
// part for the whole. The child's own :pipe wouldn't do, since it's closed when the child ends.
pub fn Input.connect<R: Owned, E>(self, start: fn(exec.Stdio) -> R fails E) -> (R, net.Conn?) {
  match self {
    :device => (start(:inherit), none)
    :stream(_) => match Exec.pipe() {
      :ok(read_end, write_end) => (start(:conn(read_end.id())), write_end)
      :failed(_) => fail InputLost {}
    }
    :file(file, position) => match Exec.from_file(file.handle, position) {
      :ok(conn) => (start(:conn(conn.id())), none)
      :failed(_) => fail InputLost {}
    }
  }
}

pub data InputLost {}

// Runs `work` while it feeds the pipe from `connect`, which it closes only at the input's real end.
// If the input can't be read, `work` is canceled.
pub fn Input.feed_during<R: Owned>(edit self, feed: net.Conn?, work: fn() -> R) -> R {
  :stream(recording) = edit self else return work()
  pipe = feed?.id() else panic("a recording is played into a pipe")
  tasks.cancel_when_with(edit recording, work, (edit playing) => {
    playing.play(pipe) catch _ { return }
    _ = tasks.sleep(forever)
  })
}

// Reads more only as the child takes it, so an input that never ends holds nothing up.
fn Recording.play(edit self, pipe: net.ConnId) {
  var played = 0
  while played < @pieces.size or not @has_ended {
    if played < @pieces.size {
      if Net.write(pipe, @pieces[played]) is not :sent { return }
      played += 1
    } else {
      match Stdin.read(read_size) {
        :ok(piece) => @pieces.push(piece)
        :closed => @has_ended = true
        :timed_out | :canceled => return
        :failed(_) | :malformed => fail InputLost {}
      }
    }
  }

  Net.close(pipe)
}
