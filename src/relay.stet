// Passes one attempt's error output on, and reads it on the way.
import net
import ./classes { Class, Classifier }
import ./error_stream { ErrorStream }

const read_size = 64 << 10

pub type Relay {
  pipe: net.ConnId?,  // none once it has ended
  pub readonly classifier: Classifier,
}

pub fn Relay.new(pipe: net.ConnId, classes: [Class]) -> Relay {
  Relay { pipe, classifier: Classifier.new(classes) }
}

// Runs until the output ends or the task is canceled, and can be called again to go on.
pub fn Relay.run(edit self, edit errors: ErrorStream) {
  var piece = List<u8>()
  while @pipe is some(pipe) {
    piece.clear()
    match Net.read(pipe, edit piece, read_size) {
      :ok(_) => @pass_on(piece, edit errors)
      :closed | :malformed => @close()
      :timed_out | :canceled => return
    }
  }
}

fn Relay.pass_on(edit self, piece: [u8], edit errors: ErrorStream) {
  @classifier.add(piece)
  errors.add(piece)
}

fn Relay.close(edit self) {
  if @pipe.take() is some(pipe) { Net.close(pipe) }
}
