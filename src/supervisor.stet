// Acts on signals while the rest of the program waits.
import exec
import sockets { SignalQueue, Signals }
import tasks
import unix { SignalKind }
import ./leftovers { Leftovers }

const stop_requests: List<SignalKind> = [:term, :int, :hup, :quit]

// These are only passed on to a running command, and mean nothing to this program.
const command_signals: List<SignalKind> = SignalKind.all.filter(kind => {
  kind is :usr1 | :usr2 | :alrm | :vtalrm | :prof | :xcpu | :io | :pwr
    or kind.number >= SignalKind.rt0.number
})

pub const handled_signals: List<SignalKind> = stop_requests + command_signals + [:chld]

// From now on, the command's signals can't end this process, even before or after its supervisor
// runs. Their queue is never read, and never released, which would leave a gap before the exit.
pub fn survive_command_signals() {
  _ = Signals.open_queue(command_signals) else panic("the main task can catch each of these")
}

pub type Supervisor {
  signals: read SignalQueue,
  pub leftovers: Leftovers,
  // The first signal that asked this program to stop.
  pub readonly stop_signal: SignalKind? = none,
}

pub fn Supervisor.new(signals: SignalQueue, take leftovers: Leftovers) -> Supervisor {
  Supervisor { signals, leftovers }
}

pub fn Supervisor.is_stopping(edit self) -> Bool {
  while @signals.next(wait: 0s) is some(signal) { @handle(signal) }
  @stop_signal is not none
}

// Runs `work`, and meanwhile passes signals on to the child.
pub fn Supervisor.attend<R: Owned>(edit self, child: exec.ChildId, work: fn() -> R) -> R {
  tasks.cancel_when_with(edit self, work, (edit supervisor) => {
    while supervisor.signals.next() is some(signal) {
      supervisor.handle(signal)
      if signal is not :chld { pass_on(signal, child) }
    }
  })
}

// Stops the child and all that it started, and meanwhile passes signals on to it.
// Whatever this fails to stop is found by the check after the attempt.
pub fn Supervisor.cut_off(edit self, child: exec.ChildId, grace: Duration) {
  signals = @signals
  (_, first_request) = tasks.race(
    () => @leftovers.stop(grace, child) catch _ {},
    () => {
      var first: SignalKind? = none
      while signals.next() is some(signal) {
        if signal is :chld { continue }  // `stop` does its own reaping.
        if stop_requests.has(signal) { first = first else signal }
        pass_on(signal, child)
      }

      first
    },
  )

  if first_request is some(signal) { @handle(signal) }
}

// Runs `work`, and cancels it if this program is asked to stop, or has been already.
pub fn Supervisor.until_stopped<R: Owned>(edit self, work: fn() -> R) -> R {
  tasks.cancel_when_with(edit self, work, (edit supervisor) => {
    while supervisor.stop_signal is none and supervisor.signals.next() is some(signal) {
      supervisor.handle(signal)
    }
  })
}

// Sleeps for what's left of a `time` that `began` earlier. Returns whether it slept for all of
// that.
pub fn Supervisor.sleep(edit self, time: Duration, began: MonotonicTime) -> Bool {
  claim last Clock.monotonic returned now
    and result == Timer.sleep(max(time - (now - began), 0s)) returned :woke

  time_left = max(time - (Clock.monotonic() - began), 0s)
  @until_stopped(() => Timer.sleep(time_left)) is :woke
}

fn Supervisor.handle(edit self, signal: SignalKind) {
  if signal is :chld {
    @leftovers.reap() catch _ {}  // The check after the attempt reaps again, and reports a failure.
  } else if stop_requests.has(signal) and @stop_signal is none {
    @stop_signal = signal
  }
}

// Sending fails if the child has just ended or has become another user. Either way, all that can be
// done is to wait for it.
fn pass_on(signal: SignalKind, child: exec.ChildId) {
  if not came_from_keyboard(signal) {
    _ = Exec.signal(child, signal, false)
    return
  }

  // A child in this program's group has had the signal too, and many deployment tools take a second
  // one as an order to quit without cleaning up. There's only a group with the child's ID if it has
  // moved to one of its own, as timeout does, and the terminal has then missed it.
  pid = Exec.pid(child)
  if pid > 1 { _ = ProcessControl.signal_group(pid, signal) }
}

// A terminal sends Ctrl-C and Ctrl-\ to its whole foreground group.
fn came_from_keyboard(signal: SignalKind) -> Bool {
  if signal is not :int | :quit { return false }
  :ok(terminal) = Exec.open_stream("/dev/tty", :reads) else return false
  Exec.foreground(terminal) is :ok(group) and group == Process.identity().process_group
}
