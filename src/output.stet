// The command's standard output. It only comes through this program if silence has to be noticed.
import exec
import net
import system
import tasks
import ./descriptors { kind_of, pipe_capacity, read_size }
import ./error_stream { ErrorStream }
import ./feeder
import ./outlet { Outlet }

pub type Output {
  pub readonly outlet: Outlet?,  // none if the command writes to this program's own output
  pipe: net.Conn? = none,        // from the latest attempt, until it has ended
  is_to_pipe: Bool = false,
}

pub fn Output.untouched() -> Output { Output { outlet: none } }

pub fn Output.through_pipe() -> Output {
  Output { outlet: Outlet.new(:output), is_to_pipe: kind_of(:output) is some(:pipe) }
}

// Returns the pipe that the next attempt should write to, unless its output is untouched.
pub fn Output.connect(edit self) -> net.Conn? {
  conn = (try @outlet).conn
  match Exec.pipe() {
    :ok(read_end, write_end) => {
      // If the reader has gone already, even the command's first write has to fail.
      is_closed = @is_to_pipe and conn is some(own) and Net.peek(own) is not :quiet
      if not is_closed { @pipe = read_end }
      write_end
    }
    :failed(reason) => fail reason
  }
}

// Runs `work`, and meanwhile passes the output on.
pub fn Output.pass_on_during<R: Owned, E>(edit self, work: fn() -> R fails E) -> R {
  conn = (@outlet else return work()).conn

  // A socket would also seem closed if its reader had only stopped sending.
  watched = if @is_to_pipe { conn } else { none }
  tasks.cancel_when_with(edit self, work, (edit output) => {
    if watched is some(own) {
      (_, end) = tasks.race(() => output.run_until_canceled(), () => Net.wait_for_close(own))
      if end is :closed { output.close() }
    }

    output.run_until_canceled()
  })
}

// Passes on a piece that's in the pipe already, unless the reader is behind.
pub fn Output.catch_up(edit self) {
  if @outlet is some(outlet) and not outlet.is_behind() { _ = @read(should_wait: false) }
}

// Reads what's in the pipe already. Call this when the command has ended.
pub fn Output.drain(edit self) {
  var total = 0
  while total < pipe_capacity and @read(should_wait: false) is some(count) { total += count }
}

// Whatever writes to the pipe after this finds it broken.
pub fn Output.close(edit self) { @pipe = none }

// Flushes both streams at once, since their reader may want either first. Returns false if it's
// canceled first, which loses nothing.
pub fn Output.flush_with(edit self, edit errors: ErrorStream) -> Bool {
  @pass_on_during(() => errors.flush()) and @flush()
}

// Call this last. Leaves a feeder behind if the reader hasn't taken everything, or if what a
// success left running may write more.
pub fn Output.hand_over(edit self, edit errors: ErrorStream) {
  edit outlet = @outlet else return
  if @pipe is none and not outlet.is_behind() { return }
  if not feeder.start_for_output(@pipe?.id(), outlet.take_backlog()) {
    errors.say("warning: the rest of the command's standard output is lost")
  }

  @close()
}

// Why some of the output couldn't be written, if that wasn't just that its reader had gone.
pub fn Output.loss(self) -> system.FsError? {
  if @outlet is not none and Stdout.flush() is :failed(reason) and reason is not :closed {
    reason
  } else {
    none
  }
}

fn Output.flush(edit self) -> Bool {
  edit outlet = @outlet else return true
  was_behind = outlet.is_behind()
  if not outlet.flush() { return false }
  if was_behind and outlet.is_refusing { @close() }
  true
}

fn Output.run_until_canceled(edit self) {
  while @flush() and @read(should_wait: true) is not none {}
  _ = tasks.sleep(forever)
}

// Passes one piece on, and returns its size. It doesn't use `error_pipe.next`, since all that's
// read by that counts toward the class.
fn Output.read(edit self, should_wait: Bool) -> Int? {
  pipe = (try @pipe).id()
  var piece = List<u8>()
  piece.reserve(read_size)
  has_ended = if should_wait {
    Net.read(pipe, edit piece, read_size) is :closed | :malformed
  } else {
    Net.read_some(pipe, edit piece, read_size) is :closed | :broken
  }

  if has_ended { @close() }
  if piece.is_empty() { return none }
  edit outlet = @outlet else panic("an untouched output has no pipe")
  outlet.add(piece)
  if outlet.is_refusing { @close() }
  piece.size
}
