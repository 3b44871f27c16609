// These tests run the real main on a simulated machine.
import exec { Orphan, Script }
import sim
import time
import unix { SignalKind }
import server/scenarios { CommandResult, main_host, run_command, start_command, wait, write_file }
import ./model { Story }

with scenarios

const usual_policy = """
  wait-after "try again in"
  class usage
    exit 2
    permanent
  class busy
    phrase "service unavailable"
    retries 3
    delay 10s
    max-delay 30s
  class flaky
    exit 1
    retries 2
  """

fn with_tool(scene: fn()) {
  scenarios.run(main, autostart: false, files: [("policy", usual_policy)], scene)
}

// Also returns how long it took, on the simulated clock.
fn time_command(arguments: Str) -> (CommandResult, Duration) {
  began = Clock.monotonic()
  result = run_command(arguments)
  (result, Clock.monotonic() - began)
}

test "a policy is checked" {
  with_tool(() => {
    expect run_command("check -p policy") == CommandResult {}
    expect run_command("check -p absent")
      == CommandResult { exit_code: 125, stderr: "retry: absent: no such file or folder\n" }
    write_file("bad", "class a\n  retrys 3")
    expect run_command("check -p bad")
      == CommandResult { exit_code: 125, stderr: "retry: bad:2: `retrys` isn't a keyword\n" }
  })
}

test "a policy that lists a signal that can't kill is refused" {
  command = each("check -p policy", "run -p policy deploy")
  with_tool(() => {
    deploy_does([])
    write_file("policy", "class killed\n  signal KILL STOP\n  retries 1\n")
    expect run_command(command) == CommandResult {
      exit_code: 125,
      stderr: "retry: policy:2: signal `STOP` can't kill a command\n",
    }

    expect Exec.calls.is_empty()
  })
}

test "a mistake on the command line isn't taken for the command's exit code" {
  with_tool(() => {
    expect run_command("check --polcy policy").exit_code == 125
    expect run_command("run -p policy").exit_code == 125
    expect run_command("run -p policy --chek deploy").exit_code == 125
    expect run_command("run -p policy -d 0s deploy").exit_code == 125
    expect run_command("run -p policy --timeout 0s deploy").exit_code == 125
    expect run_command("run -p policy --silence 0s deploy").exit_code == 125
    expect run_command("--feed-leftovers").exit_code == 125
    expect run_command("--help").stdout.contains("usage")
  })
}

test "the help says what the grace covers, and has both limits" {
  with_tool(() => {
    help = run_command("run --help").stdout
    expect help.contains("late error output") and help.contains("SIGTERM")
    expect help.contains("--timeout TIME") and help.contains("--silence TIME")
  })
}

const hiding_policy = "class any\n retries 1\nclass usage\n exit 2\n permanent"

const hiding_warning =
  "retry: warning: class usage can never decide: it's completely hidden by any\n"

test "a hidden class fails the check" {
  with_tool(() => {
    write_file("policy", hiding_policy)
    expect run_command("check -p policy") == CommandResult { exit_code: 1, stderr: hiding_warning }
  })
}

test "each hidden class gets a warning that names the classes that hide it" {
  classes = [("a", "1"), ("b", "1"), ("c", "7"), ("d", "2"), ("e", "2 1"), ("f", "1-3")]
  with_tool(() => {
    write_file(
      "policy",
      classes.map(((name, codes)) => "class {name}\nexit {codes}\npermanent\n").join(""),
    )
    expect run_command("check -p policy").stderr.lines() == [
      "retry: warning: class b can never decide: it's completely hidden by a",
      "retry: warning: class e can never decide: it's completely hidden by a, d",
    ]
  })
}

const hangs_policy = """
  class quiet
    limit silence
    retries 1
    delay 10ms
  class slow
    limit timeout
    retries 1
    delay 10ms
  """

test "a class for limits is checked like any other" {
  with_tool(() => {
    write_file(
      "hidden",
      "{hangs_policy}\nclass hung\nlimit timeout silence\nphrase connecting\nretries 1",
    )
    expect run_command("check -p hidden") == CommandResult {
      exit_code: 1,
      stderr: "retry: warning: class hung can never decide: it's completely hidden by quiet, slow\n",
    }

    write_file("bad", "class late\n  limit deadline\n  retries 1\n")
    expect run_command("check -p bad") == CommandResult {
      exit_code: 125,
      stderr: "retry: bad:2: `deadline` isn't `timeout` or `silence`\n",
    }
  })
}

// Has the next runs of `deploy` play these scripts, and any later ones succeed.
fn deploy_does(scripts: [Script]) {
  Exec.register("deploy", Script {})
  for script in scripts { Exec.register_once("deploy", script) }
}

fn fails_with(code: Int, errors: Str = "") -> Script { Script { code, steps: [:stderr(errors)] } }

test "a command that succeeds runs once, with its own arguments, and nothing is added" {
  with_tool(() => {
    deploy_does([Script { steps: [:stderr("service unavailable")] }])
    expect run_command("run -p policy deploy --check 'a b'")
      == CommandResult { stderr: "service unavailable" }
    expect Exec.calls == [["deploy", "--check", "a b"]]
  })
}

test "each failure is treated by its class, and each decision is explained" {
  with_tool(() => {
    split = Script { code: 1, steps: [:stderr("Service Un"), :sleep(1s), :stderr("available")] }
    deploy_does([split, fails_with(1, "oops\n"), split])
    (result, took) = time_command("run -p policy deploy")
    expect result.exit_code == 0
      and result.stderr.lines() == [
        "Service Unavailable",
        `retry: attempt 1 exited with 1 and said "service unavailable", which is class busy: retry 1 of 3 in 10s`,
        "oops",
        "retry: attempt 2 exited with 1, which is class flaky: retry 1 of 2 in 1s",
        "Service Unavailable",
        `retry: attempt 3 exited with 1 and said "service unavailable", which is class busy: retry 2 of 3 in 20s`,
        "retry: attempt 4 succeeded",
      ]
    expect took.seconds() == 33
  })
}

test "it stops with the command's exit code when a retry would be pointless" {
  (code, attempts, verdict) = each(
    (2, 1, "which is class usage: stopping, because it's permanent"),
    (7, 1, "which matches no class: stopping"),
    (1, 3, "which is class flaky: stopping, because its allowance of 2 retries is spent"),
  )

  with_tool(() => {
    Exec.register("deploy", fails_with(code))
    result = run_command("run -p policy deploy")
    expect result.exit_code == code and Exec.calls.size == attempts
    expect result.stderr.ends_with("retry: attempt {attempts} exited with {code}, {verdict}\n")
  })
}

test "a command that can't start isn't retried, and a hidden class doesn't stop a run" {
  with_tool(() => {
    write_file("policy", hiding_policy)
    Exec.only_scripts = true
    expect run_command("run -p policy deplyo") == CommandResult {
      exit_code: 127,
      stderr: "{hiding_warning}retry: can't run deplyo: no such file or folder\n",
    }

    Exec.register("notes", Script { runnable: false })
    expect run_command("run -p policy notes").exit_code == 126
  })
}

test "a command with an empty name isn't found" {
  with_tool(() => {
    expect run_command("run -p policy '' now") == CommandResult {
      exit_code: 127,
      stderr: "retry: can't run a command whose name is empty\n",
    }
  })
}

test "a requested wait is honored once, and doesn't make a permanent failure retryable" {
  with_tool(() => {
    deploy_does([
      fails_with(1, "Try again in 5 minutes"),
      fails_with(1),
      fails_with(2, "Retry-After: 9"),
    ])
    (result, took) = time_command("run -p policy deploy")
    expect result.exit_code == 2 and took.seconds() == 302
    expect result.stderr.contains("retry 1 of 2 in 5m0s (as the command asked)\n")
    expect result.stderr.contains("retry 2 of 2 in 2s\n")
  })
}

const wordings_policy = """
  wait-after "try again in"
  wait-after "retry after"
  wait-after "retry_after"
  class busy
    exit 1
    retries 1
    delay 10ms
  """

test "the retry follows the wait that was written" {
  (errors, deadline, attempts, verdict) = each(
    ("try again in 500 milliseconds", "5m", 2, "retry 1 of 1 in 500ms (as the command asked)"),
    ("try again in 1 second 250 millis", "5m", 2, "retry 1 of 1 in 1.25s (as the command asked)"),
    ("retry after 2020-01-06T09:00:00Z: see the docs", "5m", 2, "retry 1 of 1 in 10ms"),
    ("retry after 2020-01-06 09:00:00 UTC: see the docs", "5m", 2, "retry 1 of 1 in 10ms"),
    ("retry after 2099-01-06T09:00:00Z: see the docs", "1h", 1, "would miss the deadline"),
    ("retry after 2099-01-06 09:00:00 UTC: see the docs", "1h", 1, "would miss the deadline"),
    ("Retry-After: 2099-01-06", "5m", 2, "retry 1 of 1 in 10ms"),
    ("try again in 14:30", "5s", 2, "retry 1 of 1 in 10ms"),
    ("try again in 1,500 ms", "5s", 2, "retry 1 of 1 in 10ms"),
    ("retry_after=12 limit=5", "5s", 1, "in 12s (as the command asked) would miss the deadline"),
  )

  with_tool(() => {
    write_file("policy", wordings_policy)
    Exec.register("deploy", fails_with(1, "{errors}\n"))
    result = run_command("run -p policy --deadline {deadline} deploy")
    expect result.stderr.contains("{verdict}\n")
    expect result.exit_code == 1 and Exec.calls.size == attempts
  })
}

test "a time that's five hours behind UTC isn't retried five hours early" {
  is_http_date = each(false, true)
  with_tool(() => {
    now = Clock.now()
    written = if is_http_date {
      "{time.format_http(now)}-0500"
    } else {
      "{time.format_ms(now)[..19].replace("T", " ")} UTC-05:00"
    }

    Exec.register("deploy", fails_with(1, "Retry-After: {written}\n"))
    result = run_command("run -p policy --deadline 4h deploy")
    expect result.exit_code == 1 and Exec.calls.size == 1
    expect result.stderr.ends_with("(as the command asked) would miss the deadline\n")
  })
}

test "it stops at once if the next retry would miss the deadline" {
  (errors, attempts, seconds, wait_text) = each(
    ("service unavailable", 2, 10, "20s"),
    ("Retry-After: 3600", 1, 0, "1h0m0s (as the command asked)"),
  )

  with_tool(() => {
    Exec.register("deploy", fails_with(1, errors))
    (result, took) = time_command("run -p policy --deadline 30s deploy")
    expect result.exit_code == 1 and Exec.calls.size == attempts
    expect result.stderr.ends_with("because a retry in {wait_text} would miss the deadline\n")
    expect took.seconds() == seconds
  })
}

test "an attempt that's running at the deadline may finish, but isn't retried" {
  code = each(0, 1)
  with_tool(() => {
    deploy_does([Script { code, steps: [:sleep(1h)] }])
    expect run_command("run -p policy -d 1m deploy").exit_code == code and Exec.calls.size == 1
  })
}

test "no attempt starts if the machine was paused past the deadline" {
  with_tool(() => {
    deploy_does([fails_with(1, "service unavailable")])
    process = start_command("run -p policy -d 1m deploy")
    wait(5s)
    main_host().pause(2m)
    expect process.wait_for_exit(5m) == 1 and Exec.calls.size == 1
    expect process.stderr().ends_with("the deadline passed before attempt 2 could start\n")
  })
}

// Starts a run whose first attempt leaves a process that ignores SIGTERM, and exits at 10 s.
fn start_with_leftover(code: Int) -> scenarios.HostProcess {
  deploy_does([Script { code, steps: [:sleep(10s)] }])
  process = start_command("run -p policy --grace 1m deploy")
  wait(5s)
  Exec.orphans.push(Orphan { pid: 900, is_running: true, ignores_signals: true })
  process
}

test "the next attempt waits until what the last one left running has been killed" {
  with_tool(() => {
    process = start_with_leftover(1)
    wait(1m)
    expect Exec.calls.size == 1
    expect process.wait_for_exit(10s) == 0 and Exec.calls.size == 2 and Exec.orphans.is_empty()
  })
}

test "there's no next attempt if a leftover can't be killed" {
  with_tool(() => {
    // It's sent one SIGTERM and one SIGCONT, and then SIGKILL every 10 ms for 5 s.
    for _ in 0..502 { Exec.signal_adopted.answer_next(:failed(:denied)) }
    process = start_with_leftover(1)
    expect process.wait_for_exit(5m) == 1 and Exec.calls.size == 1
    expect process.stderr().ends_with("because it left a process that can't be killed\n")
  })
}

test "what a successful attempt left running is left alone" {
  with_tool(() => {
    expect start_with_leftover(0).wait_for_exit(10s) == 0
    expect Exec.signal_adopted.calls.is_empty()
  })
}

test "a request to stop is passed on, and its failure isn't retried" {
  signal = each(SignalKind.term, :int, :hup, :quit)
  with_tool(() => {
    write_file("policy", "class any\n retries 5\n delay 0s")
    deploy_does([Script { steps: [:sleep(1h)] }])
    process = start_command("run -p policy deploy")
    wait(5s)
    process.signal(signal)
    expect process.wait_for_exit(1s) == signal.exit_code()
    expect Exec.signals == [signal] and Exec.calls.size == 1
  })
}

test "after a request to stop, the command takes as long as it needs, and may still succeed" {
  (code, expected_code) = each((0, 0), (1, 143))
  with_tool(() => {
    deploy_does([Script { code, steps: [:sleep(1h)], ignores_signals: true }])
    process = start_command("run -p policy deploy")
    wait(5s)
    process.signal(:term)
    expect process.wait_for_exit(59m) is none
    expect process.wait_for_exit(2m) == expected_code and Exec.calls.size == 1
  })
}

test "a request to stop ends a wait" {
  with_tool(() => {
    deploy_does([fails_with(1, "Retry-After: 3600")])
    process = start_command("run -p policy deploy")
    wait(5s)
    process.signal(:term)
    expect process.wait_for_exit(1s) == 143 and Exec.calls.size == 1
    expect process.stderr().ends_with("retry: stopping, because of SIGTERM\n")
  })
}

test "a request to stop isn't lost when a leftover can't be killed" {
  with_tool(() => {
    for _ in 0..502 { Exec.signal_adopted.answer_next(:failed(:denied)) }
    process = start_with_leftover(1)
    wait(30s)
    process.signal(:int)
    expect process.wait_for_exit(5m) == 130 and Exec.calls.size == 1
  })
}

test "SIGUSR1 reaches a healthy command, which finishes and has its say" {
  with_tool(() => {
    deploy_does([Script { steps: [:sleep(3s), :stderr("finished")], ignores_signals: true }])
    process = start_command("run -p policy deploy")
    wait(100ms)
    process.signal(:usr1)
    expect process.wait_for_exit(1m) == 0 and process.stderr() == "finished"
    expect Exec.signals == [:usr1]
  })
}

test "a command that dies of SIGUSR2 is classed as usual, and SIGALRM does nothing in the wait" {
  with_tool(() => {
    write_file("policy", "class poked\n signal USR2\n retries 1\n delay 2s")
    deploy_does([Script { steps: [:sleep(5s)] }, Script { steps: [:sleep(300ms)] }])
    process = start_command("run -p policy deploy")
    wait(100ms)
    process.signal(:usr2)
    wait(1s)
    process.signal(:alrm)
    expect process.wait_for_exit(1m) == 0
    expect process.stderr().lines() == [
      "retry: attempt 1 was killed by SIGUSR2, which is class poked: retry 1 of 1 in 2s",
      "retry: attempt 2 succeeded",
    ]
  })
}

fn hangs() -> Script { Script { steps: [:sleep(1h)] } }

test "an attempt that times out is cut off and explained, and each has the whole timeout" {
  with_tool(() => {
    write_file("policy", hangs_policy)
    Exec.register("deploy", hangs())
    (result, took) = time_command("run -p policy --timeout 30s deploy")
    expect result.exit_code == 124 and took.seconds() == 60
    expect result.stderr.lines() == [
      "retry: the attempt timed out after 30s: cutting it off",
      "retry: attempt 1 timed out after 30s, which is class slow: retry 1 of 1 in 10ms",
      "retry: the attempt timed out after 30s: cutting it off",
      "retry: attempt 2 timed out after 30s, which is class slow: stopping, because its allowance of 1 retry is spent",
    ]
  })
}

test "an attempt that was cut off has failed by its limit, however it goes on to end" {
  (code, last_step, seconds) = each((0, 32s, 32), (124, 32s, 32), (0, 1h, 35))
  with_tool(() => {
    write_file("policy", "class ended\n exit 1-255\n signal TERM KILL\n retries 2")
    deploy_does([Script { code, steps: [:sleep(last_step)], ignores_signals: true }])
    (result, took) = time_command("run -p policy --timeout 30s deploy")
    expect result.exit_code == 124 and took.seconds() == seconds
    expect result.stderr.ends_with("timed out after 30s, which matches no class: stopping\n")
  })
}

test "what's written while an attempt is being stopped counts" {
  with_tool(() => {
    steps: List<exec.ScriptStep> = [
      :stderr("service un"),
      :sleep(33s),
      :stderr("available. Retry-After: 50"),
    ]
    deploy_does([Script { steps, ignores_signals: true }])
    result = run_command("run -p policy --timeout 30s deploy")
    expect result.exit_code == 0
    expect result.stderr.contains("class busy: retry 1 of 3 in 50s (as the command asked)")
  })
}

test "the timeout ends with the command, though its leftovers take longer" {
  with_tool(() => {
    deploy_does([Script { code: 1, steps: [:sleep(10s)] }])
    process = start_command("run -p policy --grace 1m --timeout 11s deploy")
    wait(5s)
    Exec.orphans.push(Orphan { pid: 900, is_running: true, ignores_signals: true })
    expect process.wait_for_exit(2m) == 0 and process.stderr().contains("attempt 1 exited with 1")
  })
}

test "a command that ended while the machine was paused isn't cut off" {
  with_tool(() => {
    deploy_does([Script { steps: [:sleep(10s)] }])
    process = start_command("run -p policy --timeout 30s deploy")
    wait(5s)
    main_host().pause(2m)
    expect process.wait_for_exit(5m) == 0 and process.stderr() == ""
  })
}

test "a request to stop, before or after the cut, reaches the command and ends the run" {
  moment = each(5s, 32s)
  with_tool(() => {
    write_file("policy", hangs_policy)
    deploy_does([Script { ..hangs(), ignores_signals: true }])
    process = start_command("run -p policy --timeout 30s deploy")
    wait(moment)
    process.signal(:hup)
    expect process.wait_for_exit(36s - moment) == 129 and Exec.calls.size == 1
    expect Exec.signals.has(:hup) and Exec.signals.last() == :kill
  })
}

// Sends a signal in the middle of each 10 s of a run, and returns its explanations.
fn signal_each_stage(signals: [SignalKind?]) -> Text {
  write_file("policy", "class any\n retries 2\n delay 10s\n growth 1")
  deploy_does([
    Script { code: 1, steps: [:sleep(10s), :stderr("busy")], ignores_signals: true },
    Script { ..hangs(), ignores_signals: true },
    Script { steps: [:sleep(10s), :stderr("done")], ignores_signals: true },
  ])

  process = start_command("run -p policy --grace 10s --timeout 20s deploy")
  wait(5s)
  Exec.orphans.push(Orphan { pid: 900, is_running: true, ignores_signals: true })
  for signal in signals {
    expect process.exit_code() is none
    if signal is some(kind) { process.signal(kind) }
    wait(10s)
  }

  expect process.exit_code() == 0
  process.stderr()
}

test "a signal that's no request to stop reaches a running command, and changes nothing else" (
  _round: u64,
) {
  named: List<SignalKind> = [:usr1, :usr2, :alrm, :vtalrm, :prof, :xcpu, :io, :pwr]
  real_time = SignalKind.all.filter(kind => kind.number >= 34)

  // The stages are an attempt, its leftover's grace, a wait, an attempt that takes two, its own
  // grace, a wait and the last attempt.
  signals = List.filled_by(8, _ => sim.one_of<SignalKind?>([
    none,
    sim.one_of(named),
    sim.one_of(real_time),
  ]))

  var undisturbed = ""
  with_tool(() => { undisturbed = signal_each_stage(signals.map(_ => none)) })
  with_tool(() => {
    expect signal_each_stage(signals) == undisturbed
    expect Exec.signals.filter(kind => kind is not :term | :cont | :kill)
      == [0, 3, 4, 5, 7].filter_map(stage => signals[stage])
  })
}

test "there's no retry, and no endless wait, if the command can't be killed" {
  with_tool(() => {
    write_file("policy", hangs_policy)
    deploy_does([hangs()])
    for _ in 0..3 { Exec.signal.answer_next(:failed(:denied)) }  // SIGTERM, SIGCONT and SIGKILL
    process = start_command("run -p policy --timeout 30s deploy")
    expect process.wait_for_exit(41s) == 124 and Exec.calls.size == 1
    expect process.stderr().ends_with("because it left a process that can't be killed\n")
  })
}

test "the limit that's reached first decides, or the timeout in a tie" {
  (options, verdict, seconds) = each(
    ("--silence 10s", "was silent for 10s, which is class quiet", 20),
    ("--silence 10s --timeout 11s", "was silent for 10s, which is class quiet", 20),
    ("--silence 10s --timeout 10s", "timed out after 10s, which is class slow", 20),
    ("--silence 10s --timeout 9s", "timed out after 9s, which is class slow", 18),
  )

  with_tool(() => {
    write_file("policy", hangs_policy)
    Exec.register("deploy", hangs())
    (result, took) = time_command("run -p policy {options} deploy")
    expect result.exit_code == 124 and took.seconds() == seconds
    expect result.stderr.contains("attempt 2 {verdict}")
  })
}

test "a byte of error output starts the silence afresh" {
  with_tool(() => {
    deploy_does([
      Script { steps: [:sleep(9s), :stderr("."), :sleep(9s), :stderr("."), :sleep(1h)] },
    ])
    (result, took) = time_command("run -p policy --silence 10s deploy")
    expect result.exit_code == 124 and took.seconds() == 28
  })
}

const patient_policy = """
  class denied
    phrase "access denied"
    permanent
  class busy
    exit 75
    retries 2
    delay 10m
  class flaky
    exit 7
    retries 2
    delay 50ms
    growth 10
    max-delay 80ms
  class hung
    limit timeout
    retries 1
    delay 1h
  """

test "--max-wait is in the help, and takes a time from zero up" {
  with_tool(() => {
    deploy_does([])
    expect run_command("run --help").stdout.contains("--max-wait TIME")
    for value in ["soon", "-1s", "''"] {
      result = run_command("run -p policy --max-wait {value} deploy")
      expect result.exit_code == 125 and result.stderr.contains("--max-wait")
    }

    expect Exec.calls.is_empty()
    for value in ["0s", "1m30s"] {
      expect run_command("run -p policy --max-wait {value} deploy") == CommandResult {}
    }

    expect Exec.calls.size == 2
  })
}

test "a growing delay is only said to be held once it's past --max-wait" {
  with_tool(() => {
    write_file("policy", "class busy\n exit 75\n retries 4\n delay 100ms")
    Exec.register("deploy", fails_with(75))
    result = run_command("run -p policy --max-wait 400ms deploy")
    expect result.exit_code == 75
    expect result.stderr.lines() == [
      "retry: attempt 1 exited with 75, which is class busy: retry 1 of 4 in 100ms",
      "retry: attempt 2 exited with 75, which is class busy: retry 2 of 4 in 200ms",
      "retry: attempt 3 exited with 75, which is class busy: retry 3 of 4 in 400ms",
      "retry: attempt 4 exited with 75, which is class busy: retry 4 of 4 in 400ms (held to --max-wait)",
      "retry: attempt 5 exited with 75, which is class busy: stopping, because its allowance of 4 retries is spent",
    ]
  })
}

test "--max-wait holds a first delay too, and a class keeps a lower max-delay" {
  with_tool(() => {
    write_file("policy", patient_policy)
    deploy_does([7, 75, 7, 75].map(code => fails_with(code)))
    result = run_command("run -p policy --max-wait 200ms deploy")
    expect result.exit_code == 0
    expect result.stderr.lines() == [
      "retry: attempt 1 exited with 7, which is class flaky: retry 1 of 2 in 50ms",
      "retry: attempt 2 exited with 75, which is class busy: retry 1 of 2 in 200ms (held to --max-wait)",
      "retry: attempt 3 exited with 7, which is class flaky: retry 2 of 2 in 80ms",
      "retry: attempt 4 exited with 75, which is class busy: retry 2 of 2 in 200ms (held to --max-wait)",
      "retry: attempt 5 succeeded",
    ]
  })
}

test "it's the shortened delay that's set against the deadline" {
  (deadline, code, seconds, verdict) = each(
    ("31s", 0, 30, "retry 1 of 2 in 30s (held to --max-wait)"),
    ("30s", 75, 0, "a retry in 30s (held to --max-wait) would miss the deadline"),
    ("20s", 75, 0, "a retry in 30s (held to --max-wait) would miss the deadline"),
  )

  with_tool(() => {
    write_file("policy", patient_policy)
    deploy_does([fails_with(75)])
    (result, took) = time_command("run -p policy --max-wait 30s --deadline {deadline} deploy")
    expect result.exit_code == code and took.seconds() == seconds
    expect result.stderr.contains("{verdict}\n")
  })
}

test "--max-wait 0s retries at once, after a cut too, and leaves the grace whole" {
  with_tool(() => {
    write_file("policy", patient_policy)
    busy = fails_with(75)
    deploy_does([busy, Script { ..hangs(), ignores_signals: true }, busy, busy])
    (result, took) = time_command("run -p policy --max-wait 0s --timeout 1s deploy")
    expect result.exit_code == 75 and Exec.calls.size == 4
    expect took.seconds() == 6
    expect result.stderr.contains("class hung: retry 1 of 1 in 0s (held to --max-wait)\n")
  })
}

test "under --max-wait, a requested wait is honored whole or there's no retry" {
  (requested, max_wait, attempts, seconds, verdict) = each(
    ("4", "5s", 2, 5, "retry 1 of 2 in 5s (held to --max-wait)"),
    ("5", "5s", 2, 5, "retry 1 of 2 in 5s (as the command asked)"),
    ("11m", "12m", 2, 660, "retry 1 of 2 in 11m0s (as the command asked)"),
    ("0", "0s", 2, 0, "retry 1 of 2 in 0s (held to --max-wait)"),
    ("2020-01-06T09:00:00Z", "5s", 2, 5, "retry 1 of 2 in 5s (held to --max-wait)"),
    ("1", "0s", 1, 0, "a retry in 1s (as the command asked) would exceed --max-wait"),
    ("5.000001", "5s", 1, 0, "a retry in 5.001s (as the command asked) would exceed --max-wait"),
    ("2099-01-06T09:00:00Z", "5s", 1, 0, "(as the command asked) would miss the deadline"),
  )

  with_tool(() => {
    write_file("policy", patient_policy)
    deploy_does([fails_with(75, "Retry-After: {requested}\n")])
    (result, took) = time_command("run -p policy --max-wait {max_wait} --deadline 1h deploy")
    expect Exec.calls.size == attempts and took.seconds() == seconds
    expect result.exit_code == if attempts == 1 { 75 } else { 0 }
    expect result.stderr.contains("{verdict}\n")
  })
}

test "a retry gets all of the input, including what arrives late" {
  with_tool(() => {
    deploy_does([Script { code: 1, steps: [:read_until("one")] }, Script { steps: [:read_to_end] }])
    process = start_command("run -p policy deploy")
    process.type_text("one ")
    wait(1m)
    process.type_text("two")
    process.close_input()
    expect process.wait_for_exit(1s) == 0 and Exec.stdin_of(1) == "one two"
  })
}

// The simulated machine takes a little less than this to start a process.
const process_start_time = 10ms

// After a cut, retry lists the processes, and then looks every 10 ms to see if they've gone.
const cut_off_time = 20ms

test "a run under a drawn policy matches the model, attempt by attempt" (_round: u64) {
  story = Story.draw()
  scenarios.run(
    main,
    autostart: false,
    files: [("policy", story.policy())],
    other_programs: _ => {
      Console.print("{Clock.now().micros()}")
      story.act(Exec.calls.size - 1)
    },
    () => {
      (result, took) = time_command("run -p policy {story.options()} deploy")
      expected = story.expected_run()
      expect result.exit_code == expected.exit_code
      expect result.stderr.lines().filter_map(line => named_class(line)) == expected.classes
      expect result.stderr.count("(held to --max-wait)") == expected.held_delays

      starts = result.stdout.lines().map(line => (line.to_int() else panic("it's a time")) * 1us)
      expect starts.size == expected.starts.size
      for at in 1..starts.size {
        planned = expected.starts[at] - expected.starts[at - 1]
        slack = process_start_time + if story.hangs_at(at - 1) { cut_off_time } else { 0s }
        expect planned <= starts[at] - starts[at - 1] <= planned + slack
      }

      // It ends with its last attempt, and doesn't wait for a retry that won't come. retry's own
      // process has to start too.
      overhead = (starts.size + 1) * process_start_time + story.hang_count() * cut_off_time
      expect expected.end <= took <= expected.end + overhead
    },
  )
}

fn named_class(explanation: Str) -> Text? {
  (try explanation.cut_text("which is class ").1).cut(':').0
}
