// Running a command, and retrying it by its class.
import exec { Script }
import server/scenarios { CommandResult, run_command, start_command, wait }
import ../main { deploy_does, fails_with, time_command, with_tool }

with scenarios

test "a command that succeeds runs once, with its own arguments, and nothing is added" {
  with_tool(() => {
    deploy_does([Script { steps: [:stderr("service unavailable")] }])
    expect run_command("run -p policy deploy --check 'a b'")
      == CommandResult { stderr: "service unavailable" }
    expect Exec.calls == [["deploy", "--check", "a b"]]
  })
}

test "each failure is treated by its class, and each decision is explained" {
  with_tool(() => {
    split = Script { code: 1, steps: [:stderr("Service Un"), :sleep(1s), :stderr("available")] }
    deploy_does([split, fails_with(1, "oops\n"), split])
    (result, took) = time_command("run -p policy deploy")
    expect result.exit_code == 0
      and result.stderr.lines() == [
        "Service Unavailable",
        `retry: attempt 1 exited with 1 and said "service unavailable", which is class busy: retry 1 of 3 in 10s`,
        "oops",
        "retry: attempt 2 exited with 1, which is class flaky: retry 1 of 2 in 1s",
        "Service Unavailable",
        `retry: attempt 3 exited with 1 and said "service unavailable", which is class busy: retry 2 of 3 in 20s`,
        "retry: attempt 4 succeeded",
      ]
    expect took.seconds() == 33
  })
}

test "it stops with the command's exit code when a retry would be pointless" {
  (code, attempts, verdict) = each(
    (2, 1, "which is class usage: stopping, because it's permanent"),
    (7, 1, "which matches no class: stopping"),
    (1, 3, "which is class flaky: stopping, because its allowance of 2 retries is spent"),
  )

  with_tool(() => {
    Exec.register("deploy", fails_with(code))
    result = run_command("run -p policy deploy")
    expect result.exit_code == code and Exec.calls.size == attempts
    expect result.stderr.ends_with("retry: attempt {attempts} exited with {code}, {verdict}\n")
  })
}

test "a command with an empty name isn't found" {
  with_tool(() => {
    expect run_command("run -p policy '' now") == CommandResult {
      exit_code: 127,
      stderr: "retry: can't run a command whose name is empty\n",
    }
  })
}

test "a retry gets all of the input, including what arrives late" {
  with_tool(() => {
    deploy_does([Script { code: 1, steps: [:read_until("one")] }, Script { steps: [:read_to_end] }])
    process = start_command("run -p policy deploy")
    process.type_text("one ")
    wait(1m)
    process.type_text("two")
    process.close_input()
    expect process.wait_for_exit(1s) == 0 and Exec.stdin_of(1) == "one two"
  })
}
