// Gives every attempt the same standard input. Otherwise a retry would get only what the failed
// attempt left unread, and could succeed at deploying half a file.
import exec
import io
import net
import tasks
import ./descriptors { kind_of, read_size }
import ./feeder

pub type Input =
  | device  // a terminal or /dev/null, which attempts just share
  | file(file: io.File, start: Int)
  | stream(Recording)

// What has been read so far from a pipe or a socket.
pub type Recording {
  pieces: List<List<u8>> = [],
  source: Source = :open,
  // The latest attempt's pipe has been given this many pieces, and this many bytes of the next.
  pieces_played: Size = 0,
  bytes_played: Size = 0,
}

// A socket only reports a failure once, and then seems to have ended, so that has to be remembered.
type Source = open | ended | broken

// Whatever can't be examined or opened again can still be recorded.
pub fn Input.open() -> Input {
  kind = kind_of(:input)
  if Terminal.is_terminal(:input) or kind is some(:char_device | :folder) { return :device }
  if kind is some(:file) and (reopen_file() catch _ { none }) is some(file) { return file }
  :stream(Recording {})
}

// The file is opened again to leave the caller's position alone, as `while read … < file` needs.
fn reopen_file() -> Input? {
  position = try descriptors.detail(0, "pos")
  :file(io.open("/dev/stdin"), try position.to_int())
}

// Calls `start` with what the next attempt's input should be. Returns its result, and the pipe to
// feed if there is one.
//
// Dropping that pipe ends the input, so keep it while any process of a failed attempt could take a
// part for the whole. The child's own :pipe wouldn't do, since it's closed when the child ends.
pub fn Input.connect<R: Owned, E>(self, start: fn(exec.Stdio) -> R fails E) -> (R, net.Conn?) {
  match self {
    :device => (start(:inherit), none)
    :stream(_) => match Exec.pipe() {
      :ok(read_end, write_end) => (start(:conn(read_end.id())), write_end)
      :failed(_) => fail InputLost {}
    }
    :file(file, position) => match Exec.from_file(file.handle, position) {
      :ok(conn) => (start(:conn(conn.id())), none)
      :failed(_) => fail InputLost {}
    }
  }
}

pub data InputLost {}

// Runs `work` while it feeds the pipe from `connect`, which it closes only at the input's real end.
// If the input can't be read, `work` is canceled.
pub fn Input.feed_during<R: Owned>(edit self, feed: net.Conn?, work: fn() -> R) -> R {
  :stream(recording) = edit self else return work()
  pipe = feed?.id() else panic("a recording is played into a pipe")
  tasks.cancel_when_with(edit recording, work, (edit playing) => {
    playing.play(pipe) catch _ { return }
    _ = tasks.sleep(forever)
  })
}

// Call this after the last attempt. If anything still holds the pipe from `connect`, leaves a
// feeder to give it the rest. Returns false if the rest is lost.
pub fn Input.hand_over(edit self, feed: net.Conn?) -> Bool {
  :stream(recording) = edit self else return true
  pipe = feed?.id() else panic("a recording is played into a pipe")
  if is_finished_with(pipe) { return true }
  if recording.source is :broken { return false }
  if not feeder.start_for_input(pipe, recording.take_unplayed(), recording.source is :ended) {
    return false
  }

  Net.close(pipe)
  true
}

// Whether the pipe has had all of the input, or has no reader left. That can only be waited for.
fn is_finished_with(pipe: net.ConnId) -> Bool {
  tasks.race(() => Net.wait_for_close(pipe), () => tasks.sleep(1ms)).0 is :closed
}

// Reads more only as the child takes it, so an input that never ends holds nothing up.
fn Recording.play(edit self, pipe: net.ConnId) {
  @pieces_played = 0
  @bytes_played = 0
  while @pieces_played < @pieces.size or @source is not :ended {
    if @pieces.get(@pieces_played) is some(piece) {
      (_, count) = net.write_counted(pipe, piece, idle: forever)
      if count < piece.size {
        @bytes_played = count
        return
      }

      @pieces_played += 1
    } else if @source is :broken {
      fail InputLost {}
    } else {
      match Stdin.read(read_size) {
        :ok(piece) => @pieces.push(piece)
        :closed => @source = :ended
        :timed_out | :canceled => return
        :failed(_) | :malformed => @source = :broken
      }
    }
  }

  Net.close(pipe)
}

fn Recording.take_unplayed(edit self) -> List<List<u8>> {
  var rest = @pieces.split_off(@pieces_played)
  if edit rest.first() is some(piece) { piece.remove_range(0, @bytes_played) }
  rest
}
