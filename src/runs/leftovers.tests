// What an attempt leaves running.
import exec { Orphan, Script }
import server/scenarios { start_command, wait }
import ../main { deploy_does, with_tool }

with scenarios

// Starts a run whose first attempt leaves a process that ignores SIGTERM, and exits at 10 s.
fn start_with_leftover(code: Int) -> scenarios.HostProcess {
  deploy_does([Script { code, steps: [:sleep(10s)] }])
  process = start_command("run -p policy --grace 1m deploy")
  wait(5s)
  Exec.orphans.push(Orphan { pid: 900, is_running: true, ignores_signals: true })
  process
}

test "the next attempt waits until what the last one left running has been killed" {
  with_tool(() => {
    process = start_with_leftover(1)
    wait(1m)
    expect Exec.calls.size == 1
    expect process.wait_for_exit(10s) == 0 and Exec.calls.size == 2 and Exec.orphans.is_empty()
  })
}

test "there's no next attempt if a leftover can't be killed" {
  with_tool(() => {
    // It's sent one SIGTERM and one SIGCONT, and then SIGKILL every 10 ms for 5 s.
    for _ in 0..502 { Exec.signal_adopted.answer_next(:failed(:denied)) }
    process = start_with_leftover(1)
    expect process.wait_for_exit(5m) == 1 and Exec.calls.size == 1
    expect process.stderr().ends_with("because it left a process that can't be killed\n")
  })
}

test "what a successful attempt left running is left alone" {
  with_tool(() => {
    expect start_with_leftover(0).wait_for_exit(10s) == 0
    expect Exec.signal_adopted.calls.is_empty()
  })
}

test "a request to stop isn't lost when a leftover can't be killed" {
  with_tool(() => {
    for _ in 0..502 { Exec.signal_adopted.answer_next(:failed(:denied)) }
    process = start_with_leftover(1)
    wait(30s)
    process.signal(:int)
    expect process.wait_for_exit(5m) == 130 and Exec.calls.size == 1
  })
}
