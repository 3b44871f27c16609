// A feeder is a second copy of this program, which stays behind to carry one stream after this one
// has ended. It carries either of these:
// - the rest of a piped input, to what a success left running, or to what a failure left that can't
//   be killed
// - the rest of the command's standard output under --silence, to this program's reader
//
// It first writes the backlog, which is what this program had read and not yet passed on, and then
// copies its own standard input to its standard output. The backlog comes over a socket, on which
// the feeder answers that it has taken over.
//
// A cat wouldn't do: it couldn't take the backlog until that was read, and while its input was
// silent it wouldn't notice that its reader had gone.
import exec
import net
import sockets { Sockets }
import tasks
import ./descriptors { kind_of, read_size }

// The feeder's only argument, which is no part of the user's command line.
const argument = "--feed-leftovers"

pub const input_warning = "warning: what the command left running has lost the rest of its input"

// Starts a feeder that writes `recorded` to the pipe, and then the rest of the input unless that
// `has_ended`. Returns whether it has taken over.
pub fn start_for_input(pipe: net.ConnId, take recorded: List<List<u8>>, has_ended: Bool) -> Bool {
  // It only reads the feeder's answer, and so it takes nothing from the command's error output.
  claim before Net.read(from, _, _) { last Sockets.pair returned :ok(own, _) and from == own.id() }

  // Whoever reads this program's errors would have to wait for a feeder that held them open. So it
  // only does if it may have to warn, and reading a pipe can't fail.
  is_pipe = kind_of(:input) is some(:pipe)
  streams = exec.Start {
    input: if has_ended { :discard } else { :inherit },
    output: :conn(pipe),
    error: if has_ended or is_pipe { :discard } else { :inherit },
  }

  launch(streams, recorded)
}

// Starts a feeder that writes `unwritten` to standard output, and then the rest of any `source`.
pub fn start_for_output(source: net.ConnId?, take unwritten: List<u8>) -> Bool {
  input: exec.Stdio = if source is some(pipe) { :conn(pipe) } else { :discard }
  launch(exec.Start { input, output: :inherit }, [unwritten])
}

fn launch(streams: exec.Start, take backlog: List<List<u8>>) -> Bool {
  :ok(socket, other_end) = Sockets.pair() else return false
  options = exec.Start { ..streams, extra_fds: [other_end.id()], group: :new_session }
  command = exec.any_program("/proc/self/exe", [argument])
  if exec.start_detached(command, options) is not :started(_) { return false }
  for piece in take backlog {
    if Net.write(socket, piece) is not :sent { return false }
  }

  Net.shutdown(socket)
  var answer = List<u8>()
  Net.read(socket, edit answer, 1) is :ok(_)
}

// Returns the other end of `launch`'s socket, if this process is a feeder.
pub fn inherited_socket() -> net.Conn? {
  [only] = Env.args() else return none
  if only == argument and Exec.inherited("3") is :ok(socket) { socket } else { none }
}

// The feeder's main.
pub fn run(socket: net.Conn) -> u8 {
  :ok(sink) = Exec.standard_stream(:output) else return 1
  var backlog = Deque<List<u8>>()
  while (socket.next() catch _ { return 1 }) is some(piece) { backlog.push_back(piece) }

  // If nobody is there to be answered, the backlog may have been cut short.
  if Net.write(socket, "\n") is not :sent { return 1 }
  while backlog.pop_front() is some(piece) {
    if Net.write(sink, piece) is not :sent { return 0 }
  }

  // A socket would also seem closed if its reader had only stopped sending.
  if kind_of(:output) is some(:socket) { return copy_rest(sink) }
  tasks.cancel_when(() => copy_rest(sink), () => { _ = Net.wait_for_close(sink) })
}

// The warning is about input because reading a pipe can't fail, and output always comes from one.
fn copy_rest(sink: net.ConnId) -> u8 {
  loop {
    match Stdin.read(read_size) {
      :ok(piece) => if Net.write(sink, piece) is not :sent { return 0 }
      :closed | :timed_out | :canceled => return 0
      :failed(_) | :malformed => {
        _ = Stderr.write("retry: {input_warning}\n")
        return 1
      }
    }
  }
}
