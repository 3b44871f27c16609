// Passes one attempt's error output on, and reads it on the way.
import exec
import net
import tasks
import ./classes { Classifier, Delay }
import ./descriptors { pipe_capacity }
import ./error_pipe { all_read }
import ./error_stream { ErrorStream }
import ./policy { Policy }
import ./requests { Requests, all_wordings, honors }

pub type ErrorRelay {
  pub readonly pipe: net.ConnId?,  // none once it has ended
  pub readonly classifier: Classifier,
  pub readonly requests: Requests,
}
  // Requests are looked for in the same output as phrases.
  claim @requests.output == @classifier.output().lower_ascii()

  // That output gets every byte that's read, once and in order, and nothing else.
  claim every pub method {
    @classifier.output() == (old @classifier).output() + all_read()
      and (@pipe is none or @pipe == old @pipe)
      and @classifier.classes == old @classifier.classes
      and @requests.wordings == old @requests.wordings
      and @requests.waits.began == old @requests.waits.began
  }

  // Until it's drained or handed over, the pipe is only closed when it has ended.
  claim every pub method except [finish, hand_over] {
    @pipe == old @pipe or error_pipe.next returned :ended
  }

// Whether it's the `earlier` relay, with all that has been read since.
pub spec fn ErrorRelay.continues(self, earlier: ErrorRelay) -> Bool {
  @classifier.output() == earlier.classifier.output() + all_read()
    and (@pipe is none or @pipe == earlier.pipe)
    and @classifier.classes == earlier.classifier.classes
    and @requests.wordings == earlier.requests.wordings
    and @requests.waits.began == earlier.requests.waits.began
}

pub fn ErrorRelay.new(pipe: net.ConnId, policy: Policy) -> ErrorRelay {
  claim result.classifier.classes == policy.classes and result.classifier.output().size == 0
  claim result.requests.wordings == all_wordings(policy.wordings)
  claim last Clock.now returned now and result.requests.waits.began == now
  claim result.pipe == pipe

  ErrorRelay {
    pipe,
    classifier: Classifier.new(policy.classes),
    requests: Requests.new(policy.wordings, Clock.now()),
  }
}

pub fn ErrorRelay.run_until_canceled(edit self, edit errors: ErrorStream) {
  @run(edit errors, max_backlog: 0)
  _ = tasks.sleep(forever)
}

// Call this when the command has exited or is being stopped. Other processes may keep the pipe
// open. It reads ahead of a slow reader, so that the last words aren't stuck in a tee when time is
// up.
pub fn ErrorRelay.settle(edit self, time: Duration, edit errors: ErrorStream) {
  tasks.limit_waits(time, () => @run(edit errors, max_backlog: 4 * pipe_capacity))
}

// Passes on a piece that's in the pipe already, unless the reader is behind.
pub fn ErrorRelay.catch_up(edit self, edit errors: ErrorStream) {
  if @pipe is some(pipe)
      and not errors.outlet.is_behind()
      and error_pipe.next(pipe, should_wait: false) is :piece(piece) {
    @pass_on(piece, edit errors)
  }
}

// Reads what's in the pipe already, and closes it.
pub fn ErrorRelay.finish(edit self, edit errors: ErrorStream) {
  claim old @pipe is none
    or (last error_pipe.next returned reading and reading is not :piece(_))
    or all_read().size >= pipe_capacity

  var total = 0
  while @pipe is some(pipe) and total < pipe_capacity {
    invariant total == all_read().size

    :piece(piece) = error_pipe.next(pipe, should_wait: false) else break
    @pass_on(piece, edit errors)
    total += piece.size
  }

  @close()
}

// If the pipe is still open, leaves a cat to copy it after this program ends. Otherwise a server
// that the command started would die of SIGPIPE at its next message.
pub fn ErrorRelay.hand_over(edit self, edit errors: ErrorStream) {
  pipe = @pipe.take() else return

  // PATH is the command's, and may lack the system's folders.
  copier = exec.any_program("/bin/sh", ["-c", "PATH=/usr/bin:/bin:$PATH; exec cat >&2"])
  options = exec.Start { input: :conn(pipe), error: :inherit, group: :new_session }
  if exec.start_detached(copier, options) is not :started(_) {
    errors.say("warning: what the command left running has lost its error output")
  }
}

// Runs until the output ends or the task is canceled, and can be called again to go on.
fn ErrorRelay.run(edit self, edit errors: ErrorStream, max_backlog: Size) {
  claim @pipe == old @pipe or (@pipe is none and last error_pipe.next returned :ended)
  claim before error_pipe.next(from, _) { old @pipe == from }
  claim @classifier.output() == (old @classifier).output() + all_read()

  while errors.flush(max_backlog) and @pipe is some(pipe) {
    invariant @pipe is none or @pipe == old @pipe
    invariant @classifier.output() == (old @classifier).output() + all_read()

    match error_pipe.next(pipe, should_wait: true) {
      :piece(piece) => @pass_on(piece, edit errors)
      :ended => @close()
      :nothing_yet => return
    }
  }
}

pub fn ErrorRelay.requested_wait(self) -> Delay {
  claim last Clock.now returned now and every wait: Delay {
    (wait >= result)
      == honors(wait, @requests.output, @requests.wordings, @requests.waits.began, now)
  }

  @requests.finish(Clock.now())
}

fn ErrorRelay.pass_on(edit self, piece: [u8], edit errors: ErrorStream) {
  @classifier.add(piece)
  @requests.add(piece)
  errors.add(piece)
}

fn ErrorRelay.close(edit self) {
  if @pipe.take() is some(pipe) { Net.close(pipe) }
}
