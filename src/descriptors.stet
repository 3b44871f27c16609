// What the code for every stream needs to know about this process's open files.
import io
import system

// The most that's read from a stream at once.
pub const read_size = 64 << 10

// The most that Linux lets an ordinary process make a pipe hold.
pub const pipe_capacity = 1 << 20

pub type Stream = input | output

// Returns what kind of file a standard stream is, or none if the system won't say.
pub fn kind_of(stream: Stream) -> system.FileKind? {
  path: Path = match stream {
    :input => "/dev/stdin"
    :output => "/dev/stdout"
  }

  io.stat(path)?.kind catch _ { none }
}

// Returns one of the details that Linux lists for a descriptor, such as its "pos" or its "flags".
// It fails with `:missing` if the descriptor isn't open.
pub fn detail(number: Int, name: Str) -> Text? {
  for line in io.read_text("/proc/self/fdinfo/{number}").lines() {
    if line.cut(':') is (label, some(value)) and label == name { return value.trim() }
  }

  none
}
