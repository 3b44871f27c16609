// Holding each wait to --max-wait.
import exec { Script }
import server/scenarios { CommandResult, run_command, write_file }
import ../main { deploy_does, fails_with, hangs, time_command, with_tool }

with scenarios

const patient_policy = """
  class denied
    phrase "access denied"
    permanent
  class busy
    exit 75
    retries 2
    delay 10m
  class flaky
    exit 7
    retries 2
    delay 50ms
    growth 10
    max-delay 80ms
  class hung
    limit timeout
    retries 1
    delay 1h
  """

test "--max-wait is in the help, and takes a time from zero up" {
  with_tool(() => {
    deploy_does([])
    expect run_command("run --help").stdout.contains("--max-wait TIME")
    for value in ["soon", "-1s", "''"] {
      result = run_command("run -p policy --max-wait {value} deploy")
      expect result.exit_code == 125 and result.stderr.contains("--max-wait")
    }

    expect Exec.calls.is_empty()
    for value in ["0s", "1m30s"] {
      expect run_command("run -p policy --max-wait {value} deploy") == CommandResult {}
    }

    expect Exec.calls.size == 2
  })
}

test "a growing delay is only said to be held once it's past --max-wait" {
  with_tool(() => {
    write_file("policy", "class busy\n exit 75\n retries 4\n delay 100ms")
    Exec.register("deploy", fails_with(75))
    result = run_command("run -p policy --max-wait 400ms deploy")
    expect result.exit_code == 75
    expect result.stderr.lines() == [
      "retry: attempt 1 exited with 75, which is class busy: retry 1 of 4 in 100ms",
      "retry: attempt 2 exited with 75, which is class busy: retry 2 of 4 in 200ms",
      "retry: attempt 3 exited with 75, which is class busy: retry 3 of 4 in 400ms",
      "retry: attempt 4 exited with 75, which is class busy: retry 4 of 4 in 400ms (held to --max-wait)",
      "retry: attempt 5 exited with 75, which is class busy: stopping, because its allowance of 4 retries is spent",
    ]
  })
}

test "--max-wait holds a first delay too, and a class keeps a lower max-delay" {
  with_tool(() => {
    write_file("policy", patient_policy)
    deploy_does([7, 75, 7, 75].map(code => fails_with(code)))
    result = run_command("run -p policy --max-wait 200ms deploy")
    expect result.exit_code == 0
    expect result.stderr.lines() == [
      "retry: attempt 1 exited with 7, which is class flaky: retry 1 of 2 in 50ms",
      "retry: attempt 2 exited with 75, which is class busy: retry 1 of 2 in 200ms (held to --max-wait)",
      "retry: attempt 3 exited with 7, which is class flaky: retry 2 of 2 in 80ms",
      "retry: attempt 4 exited with 75, which is class busy: retry 2 of 2 in 200ms (held to --max-wait)",
      "retry: attempt 5 succeeded",
    ]
  })
}

test "it's the shortened delay that's set against the deadline" {
  (deadline, code, seconds, verdict) = each(
    ("31s", 0, 30, "retry 1 of 2 in 30s (held to --max-wait)"),
    ("30s", 75, 0, "a retry in 30s (held to --max-wait) would miss the deadline"),
    ("20s", 75, 0, "a retry in 30s (held to --max-wait) would miss the deadline"),
  )

  with_tool(() => {
    write_file("policy", patient_policy)
    deploy_does([fails_with(75)])
    (result, took) = time_command("run -p policy --max-wait 30s --deadline {deadline} deploy")
    expect result.exit_code == code and took.seconds() == seconds
    expect result.stderr.contains("{verdict}\n")
  })
}

test "--max-wait 0s retries at once, after a cut too, and leaves the grace whole" {
  with_tool(() => {
    write_file("policy", patient_policy)
    busy = fails_with(75)
    deploy_does([busy, Script { ..hangs(), ignores_signals: true }, busy, busy])
    (result, took) = time_command("run -p policy --max-wait 0s --timeout 1s deploy")
    expect result.exit_code == 75 and Exec.calls.size == 4
    expect took.seconds() == 6
    expect result.stderr.contains("class hung: retry 1 of 1 in 0s (held to --max-wait)\n")
  })
}

test "under --max-wait, a requested wait is honored whole or there's no retry" {
  (requested, max_wait, attempts, seconds, verdict) = each(
    ("4", "5s", 2, 5, "retry 1 of 2 in 5s (held to --max-wait)"),
    ("5", "5s", 2, 5, "retry 1 of 2 in 5s (as the command asked)"),
    ("11m", "12m", 2, 660, "retry 1 of 2 in 11m0s (as the command asked)"),
    ("0", "0s", 2, 0, "retry 1 of 2 in 0s (held to --max-wait)"),
    ("2020-01-06T09:00:00Z", "5s", 2, 5, "retry 1 of 2 in 5s (held to --max-wait)"),
    ("1", "0s", 1, 0, "a retry in 1s (as the command asked) would exceed --max-wait"),
    ("5.000001", "5s", 1, 0, "a retry in 5.001s (as the command asked) would exceed --max-wait"),
    ("2099-01-06T09:00:00Z", "5s", 1, 0, "(as the command asked) would miss the deadline"),
  )

  with_tool(() => {
    write_file("policy", patient_policy)
    deploy_does([fails_with(75, "Retry-After: {requested}\n")])
    (result, took) = time_command("run -p policy --max-wait {max_wait} --deadline 1h deploy")
    expect Exec.calls.size == attempts and took.seconds() == seconds
    expect result.exit_code == if attempts == 1 { 75 } else { 0 }
    expect result.stderr.contains("{verdict}\n")
  })
}
