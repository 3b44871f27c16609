// Requests to stop, and the signals that are only passed on.
import exec { Orphan, Script }
import sim
import unix { SignalKind }
import server/scenarios { start_command, wait, write_file }
import ../main { deploy_does, fails_with, hangs, with_tool }

with scenarios

// Sends a signal in the middle of each 10 s of a run, and returns its explanations.
fn signal_each_stage(signals: [SignalKind?]) -> Text {
  write_file("policy", "class any\n retries 2\n delay 10s\n growth 1")
  deploy_does([
    Script { code: 1, steps: [:sleep(10s), :stderr("busy")], ignores_signals: true },
    Script { ..hangs(), ignores_signals: true },
    Script { steps: [:sleep(10s), :stderr("done")], ignores_signals: true },
  ])

  process = start_command("run -p policy --grace 10s --timeout 20s deploy")
  wait(5s)
  Exec.orphans.push(Orphan { pid: 900, is_running: true, ignores_signals: true })
  for signal in signals {
    expect process.exit_code() is none
    if signal is some(kind) { process.signal(kind) }
    wait(10s)
  }

  expect process.exit_code() == 0
  process.stderr()
}

test "a request to stop is passed on, and its failure isn't retried" {
  signal = each(SignalKind.term, :int, :hup, :quit)
  with_tool(() => {
    write_file("policy", "class any\n retries 5\n delay 0s")
    deploy_does([Script { steps: [:sleep(1h)] }])
    process = start_command("run -p policy deploy")
    wait(5s)
    process.signal(signal)
    expect process.wait_for_exit(1s) == signal.exit_code()
    expect Exec.signals == [signal] and Exec.calls.size == 1
  })
}

test "after a request to stop, the command takes as long as it needs, and may still succeed" {
  (code, expected_code) = each((0, 0), (1, 143))
  with_tool(() => {
    deploy_does([Script { code, steps: [:sleep(1h)], ignores_signals: true }])
    process = start_command("run -p policy deploy")
    wait(5s)
    process.signal(:term)
    expect process.wait_for_exit(59m) is none
    expect process.wait_for_exit(2m) == expected_code and Exec.calls.size == 1
  })
}

test "a request to stop ends a wait" {
  with_tool(() => {
    deploy_does([fails_with(1, "Retry-After: 3600")])
    process = start_command("run -p policy deploy")
    wait(5s)
    process.signal(:term)
    expect process.wait_for_exit(1s) == 143 and Exec.calls.size == 1
    expect process.stderr().ends_with("retry: stopping, because of SIGTERM\n")
  })
}

test "SIGUSR1 reaches a healthy command, which finishes and has its say" {
  with_tool(() => {
    deploy_does([Script { steps: [:sleep(3s), :stderr("finished")], ignores_signals: true }])
    process = start_command("run -p policy deploy")
    wait(100ms)
    process.signal(:usr1)
    expect process.wait_for_exit(1m) == 0 and process.stderr() == "finished"
    expect Exec.signals == [:usr1]
  })
}

test "a command that dies of SIGUSR2 is classed as usual, and SIGALRM does nothing in the wait" {
  with_tool(() => {
    write_file("policy", "class poked\n signal USR2\n retries 1\n delay 2s")
    deploy_does([Script { steps: [:sleep(5s)] }, Script { steps: [:sleep(300ms)] }])
    process = start_command("run -p policy deploy")
    wait(100ms)
    process.signal(:usr2)
    wait(1s)
    process.signal(:alrm)
    expect process.wait_for_exit(1m) == 0
    expect process.stderr().lines() == [
      "retry: attempt 1 was killed by SIGUSR2, which is class poked: retry 1 of 1 in 2s",
      "retry: attempt 2 succeeded",
    ]
  })
}

test "a signal that's no request to stop reaches a running command, and changes nothing else" (
  _round: u64,
) {
  named: List<SignalKind> = [:usr1, :usr2, :alrm, :vtalrm, :prof, :xcpu, :io, :pwr]
  real_time = SignalKind.all.filter(kind => kind.number >= 34)

  // The stages are an attempt, its leftover's grace, a wait, an attempt that takes two, its own
  // grace, a wait and the last attempt.
  signals = List.filled_by(8, _ => sim.one_of<SignalKind?>([
    none,
    sim.one_of(named),
    sim.one_of(real_time),
  ]))

  var undisturbed = ""
  with_tool(() => { undisturbed = signal_each_stage(signals.map(_ => none)) })
  with_tool(() => {
    expect signal_each_stage(signals) == undisturbed
    expect Exec.signals.filter(kind => kind is not :term | :cont | :kill)
      == [0, 3, 4, 5, 7].filter_map(stage => signals[stage])
  })
}
