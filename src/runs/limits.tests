// Cutting an attempt off at --timeout or --silence.
import exec { Orphan, Script }
import server/scenarios { CommandResult, main_host, run_command, start_command, wait, write_file }
import ../main { deploy_does, hangs, time_command, with_tool }

with scenarios

const hangs_policy = """
  class quiet
    limit silence
    retries 1
    delay 10ms
  class slow
    limit timeout
    retries 1
    delay 10ms
  """

test "a class for limits is checked like any other" {
  with_tool(() => {
    write_file(
      "hidden",
      "{hangs_policy}\nclass hung\nlimit timeout silence\nphrase connecting\nretries 1",
    )
    expect run_command("check -p hidden") == CommandResult {
      exit_code: 1,
      stderr: "retry: warning: class hung can never decide: it's completely hidden by quiet, slow\n",
    }

    write_file("bad", "class late\n  limit deadline\n  retries 1\n")
    expect run_command("check -p bad") == CommandResult {
      exit_code: 125,
      stderr: "retry: bad:2: `deadline` isn't `timeout` or `silence`\n",
    }
  })
}

test "an attempt that times out is cut off and explained, and each has the whole timeout" {
  with_tool(() => {
    write_file("policy", hangs_policy)
    Exec.register("deploy", hangs())
    (result, took) = time_command("run -p policy --timeout 30s deploy")
    expect result.exit_code == 124 and took.seconds() == 60
    expect result.stderr.lines() == [
      "retry: the attempt timed out after 30s: cutting it off",
      "retry: attempt 1 timed out after 30s, which is class slow: retry 1 of 1 in 10ms",
      "retry: the attempt timed out after 30s: cutting it off",
      "retry: attempt 2 timed out after 30s, which is class slow: stopping, because its allowance of 1 retry is spent",
    ]
  })
}

test "an attempt that was cut off has failed by its limit, however it goes on to end" {
  (code, last_step, seconds) = each((0, 32s, 32), (124, 32s, 32), (0, 1h, 35))
  with_tool(() => {
    write_file("policy", "class ended\n exit 1-255\n signal TERM KILL\n retries 2")
    deploy_does([Script { code, steps: [:sleep(last_step)], ignores_signals: true }])
    (result, took) = time_command("run -p policy --timeout 30s deploy")
    expect result.exit_code == 124 and took.seconds() == seconds
    expect result.stderr.ends_with("timed out after 30s, which matches no class: stopping\n")
  })
}

test "what's written while an attempt is being stopped counts" {
  with_tool(() => {
    steps: List<exec.ScriptStep> = [
      :stderr("service un"),
      :sleep(33s),
      :stderr("available. Retry-After: 50"),
    ]
    deploy_does([Script { steps, ignores_signals: true }])
    result = run_command("run -p policy --timeout 30s deploy")
    expect result.exit_code == 0
    expect result.stderr.contains("class busy: retry 1 of 3 in 50s (as the command asked)")
  })
}

test "the timeout ends with the command, though its leftovers take longer" {
  with_tool(() => {
    deploy_does([Script { code: 1, steps: [:sleep(10s)] }])
    process = start_command("run -p policy --grace 1m --timeout 11s deploy")
    wait(5s)
    Exec.orphans.push(Orphan { pid: 900, is_running: true, ignores_signals: true })
    expect process.wait_for_exit(2m) == 0 and process.stderr().contains("attempt 1 exited with 1")
  })
}

test "a command that ended while the machine was paused isn't cut off" {
  with_tool(() => {
    deploy_does([Script { steps: [:sleep(10s)] }])
    process = start_command("run -p policy --timeout 30s deploy")
    wait(5s)
    main_host().pause(2m)
    expect process.wait_for_exit(5m) == 0 and process.stderr() == ""
  })
}

test "a request to stop, before or after the cut, reaches the command and ends the run" {
  moment = each(5s, 32s)
  with_tool(() => {
    write_file("policy", hangs_policy)
    deploy_does([Script { ..hangs(), ignores_signals: true }])
    process = start_command("run -p policy --timeout 30s deploy")
    wait(moment)
    process.signal(:hup)
    expect process.wait_for_exit(36s - moment) == 129 and Exec.calls.size == 1
    expect Exec.signals.has(:hup) and Exec.signals.last() == :kill
  })
}

test "there's no retry, and no endless wait, if the command can't be killed" {
  with_tool(() => {
    write_file("policy", hangs_policy)
    deploy_does([hangs()])
    for _ in 0..3 { Exec.signal.answer_next(:failed(:denied)) }  // SIGTERM, SIGCONT and SIGKILL
    process = start_command("run -p policy --timeout 30s deploy")
    expect process.wait_for_exit(41s) == 124 and Exec.calls.size == 1
    expect process.stderr().ends_with("because it left a process that can't be killed\n")
  })
}

test "the limit that's reached first decides, or the timeout in a tie" {
  (options, verdict, seconds) = each(
    ("--silence 10s", "was silent for 10s, which is class quiet", 20),
    ("--silence 10s --timeout 11s", "was silent for 10s, which is class quiet", 20),
    ("--silence 10s --timeout 10s", "timed out after 10s, which is class slow", 20),
    ("--silence 10s --timeout 9s", "timed out after 9s, which is class slow", 18),
  )

  with_tool(() => {
    write_file("policy", hangs_policy)
    Exec.register("deploy", hangs())
    (result, took) = time_command("run -p policy {options} deploy")
    expect result.exit_code == 124 and took.seconds() == seconds
    expect result.stderr.contains("attempt 2 {verdict}")
  })
}

test "a byte of error output starts the silence afresh" {
  with_tool(() => {
    deploy_does([
      Script { steps: [:sleep(9s), :stderr("."), :sleep(9s), :stderr("."), :sleep(1h)] },
    ])
    (result, took) = time_command("run -p policy --silence 10s deploy")
    expect result.exit_code == 124 and took.seconds() == 28
  })
}
