// The processes that an attempt leaves running when its command exits or is cut off.
//
// This program is a subreaper, so each of them becomes its child when its own parent ends, even if
// it has started a session of its own.
import exec
import io
import tasks
import unix { SignalKind }

const poll_interval = 10ms

// One that outlasts SIGKILL for this long is another user's, or is stuck in the kernel.
const kill_time = 5s

// A suspended process can't act on SIGTERM until it's continued.
const request_to_end: List<SignalKind> = [:term, :cont]

pub type Leftovers {
  // The children that this process had before it was this program, such as the tee in
  // `retry … 2> >(tee log)`. They're no part of any attempt.
  strangers: Set<Int>,
}
  // No process becomes a stranger later.
  claim every method {
    every pid in @strangers { (old @strangers).has(pid) }
  }

pub fn Leftovers.track() -> Leftovers {
  claim if succeeds {
    last Exec.adopted returned :ok(pids) and every pid in result.strangers { pids.has(pid) }
  }

  if Exec.adopt_orphans() is :failed(reason) { fail reason }
  Leftovers { strangers: Set.of(adopted()) }
}

// Collects those that have exited. Until then, they look alive to a script that polls with kill -0.
pub fn Leftovers.reap(edit self) {
  loop {
    match Exec.reap() {
      :exited(pid, _) | :killed(pid, _) => { _ = @strangers.swap_remove(pid) }
      :none_exited | :busy => return
      :failed(reason) => fail reason
    }
  }
}

pub fn Leftovers.are_gone(edit self) -> Bool {
  // It says yes exactly when the system's latest list of this program's children has only
  // strangers.
  claim if succeeds {
    last Exec.adopted returned :ok(pids) and result == every pid in pids { @strangers.has(pid) }
  }

  claim if succeeds and result { last Exec.unreaped returned :ok(pids) and pids.is_empty() }

  loop {
    @reap()
    if not @running().is_empty() { return false }

    // One that exited during the listing may have left a child that the listing missed.
    exited = match Exec.unreaped() {
      :ok(pids) => pids
      :failed(reason) => fail reason
    }

    if exited.is_empty() { return true }
  }
}

// Sends them SIGTERM, and SIGKILL after the `grace`. Returns when they're all gone, or when some
// can't be killed. A signal that's refused leaves its process in the list, where `are_gone` sees
// it. A `command` is stopped along with them.
pub fn Leftovers.stop(edit self, grace: Duration, command: exec.ChildId? = none) {
  var asked = @signal_all(command, request_to_end)
  grace_end = Clock.monotonic() + grace

  // Each one's own children turn up once it has ended, so this has to keep looking.
  while @any_remain(command) and Clock.monotonic() < grace_end {
    for pid in @running() {
      if asked.add(pid) { signal_child(pid, request_to_end) }
    }

    if tasks.sleep(poll_interval) is not :woke { return }
  }

  if not @any_remain(command) { return }
  _ = @signal_all(command, [:kill])
  kill_end = Clock.monotonic() + kill_time
  while tasks.sleep(poll_interval) is :woke
      and @any_remain(command)
      and Clock.monotonic() < kill_end {
    for pid in @running() { signal_child(pid, [:kill]) }
  }
}

// The command is looked at first, since its children are only listed once it has ended.
pub fn Leftovers.any_remain(edit self, command: exec.ChildId?) -> Bool {
  claim if succeeds { Leftovers.are_gone called }
  claim if succeeds and not result {
    (command is none or last Exec.has_ended returned true) and last Leftovers.are_gone returned true
  }

  is_running = command is some(child) and not Exec.has_ended(child)
  not @are_gone() or is_running
}

// Signals the whole tree, since a parent may be waiting for its child, and returns their IDs.
// It's listed first, which spares the helpers that they start to clean up. Parents are signaled
// before their children, or a script would go on to its next command.
fn Leftovers.signal_all(self, command: exec.ChildId?, signals: [SignalKind]) -> Set<Int> {
  children = @running()
  var roots = copy children
  if command is some(child) and not Exec.has_ended(child) { roots.push(Exec.pid(child)) }
  below = descendants(roots)

  if command is some(child) {
    for signal in signals { _ = Exec.signal(child, signal, false) }
  }

  for pid in children { signal_child(pid, signals) }
  for pid, start_time in below {
    for signal in signals { _ = ProcessControl.signal_exact(pid, start_time, signal) }
  }

  Set.of(children + below.keys())
}

fn signal_child(pid: Int, signals: [SignalKind]) {
  for signal in signals { _ = Exec.signal_adopted(pid, signal) }
}

fn Leftovers.running(self) -> List<Int> { adopted().filter(pid => not @strangers.has(pid)) }

fn adopted() -> List<Int> {
  match Exec.adopted() {
    :ok(pids) => pids
    :failed(reason) => fail reason
  }
}

// Returns the ID and the start time of each process below `roots`, with parents first. One that
// /proc doesn't show is left out, and is found later, when it's adopted.
fn descendants(roots: [Int]) -> Map<Int, Int> {
  var children = Map<Int, List<(Int, Int)>>()
  for name in io.list_names("/proc") catch _ { [] } {
    if name.to_int() is some(pid)
        and pid > 1
        and Machine.process(pid) is :ok(process)
        and process.start_time is some(start_time) {
      children.get_or_insert(process.parent, []).push((pid, start_time))
    }
  }

  var found = Map<Int, Int>(), parents = copy roots
  while parents.pop() is some(parent) {
    for (pid, start_time) in children.swap_remove(parent) else [] {
      found[pid] = start_time
      parents.push(pid)
    }
  }

  found
}
