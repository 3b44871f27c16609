// Passes one attempt's error output on, and reads it on the way.
import net
import ./classes { Classifier, Delay }
import ./error_stream { ErrorStream }
import ./policy { Policy }
import ./requests { Requests }

const read_size = 64 << 10

pub type Relay {
  pipe: net.ConnId?,  // none once it has ended
  pub readonly classifier: Classifier,
  requests: Requests,
}

pub fn Relay.new(pipe: net.ConnId, policy: Policy) -> Relay {
  Relay {
    pipe,
    classifier: Classifier.new(policy.classes),
    requests: Requests.new(policy.wait_markers, Clock.now()),
  }
}

// Runs until the output ends or the task is canceled, and can be called again to go on.
pub fn Relay.run(edit self, edit errors: ErrorStream) {
  var piece = List<u8>()
  while @pipe is some(pipe) {
    piece.clear()
    match Net.read(pipe, edit piece, read_size) {
      :ok(_) => @pass_on(piece, edit errors)
      :closed | :malformed => @close()
      :timed_out | :canceled => return
    }
  }
}

pub fn Relay.requested_wait(edit self) -> Delay { @requests.finish(Clock.now()) }

fn Relay.pass_on(edit self, piece: [u8], edit errors: ErrorStream) {
  @classifier.add(piece)
  @requests.add(piece)
  errors.add(piece)
}

fn Relay.close(edit self) {
  if @pipe.take() is some(pipe) { Net.close(pipe) }
}
