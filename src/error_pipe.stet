// Reads the pipe that carries the command's error output.
import net
import ./descriptors { read_size }

pub type Reading = piece(List<u8>) | nothing_yet | ended

// All that has been read so far, in order.
pub spec fn all_read() -> [u8] {
  next.calls.flat_map(call => if call.result is some(:piece(bytes)) { bytes } else { [] })
}

// If it `should_wait`, it only returns `:nothing_yet` when the task is canceled or out of time.
pub fn next(pipe: net.ConnId, should_wait: Bool) -> Reading {
  // It reads once, and returns just the bytes that the system gave it.
  claim Net.read.calls.size + Net.read_some.calls.size == 1
  claim (result is :piece(_)) == (Net.read returned :ok(_) or Net.read_some returned :ok(1..))
  claim (result is :ended)
    == (Net.read returned :closed | :malformed or Net.read_some returned :closed | :broken)
  claim if result is :piece(piece) {
    (every Net.read(from, bytes, _) returned _ { from == pipe and bytes == piece })
      and every Net.read_some(from, bytes, _) returned _ { from == pipe and bytes == piece }
  }

  var piece = List<u8>()
  piece.reserve(read_size)
  if should_wait {
    match Net.read(pipe, edit piece, read_size) {
      :ok(_) => :piece(piece)
      :timed_out | :canceled => :nothing_yet
      :closed | :malformed => :ended
    }
  } else {
    match Net.read_some(pipe, edit piece, read_size) {
      :ok(0) => :nothing_yet
      :ok(_) => :piece(piece)
      :closed | :broken => :ended
    }
  }
}
