// Starting no attempt after --deadline.
import exec { Script }
import server/scenarios { main_host, run_command, start_command, wait }
import ../main { deploy_does, fails_with, time_command, with_tool }

with scenarios

test "it stops at once if the next retry would miss the deadline" {
  (errors, attempts, seconds, wait_text) = each(
    ("service unavailable", 2, 10, "20s"),
    ("Retry-After: 3600", 1, 0, "1h0m0s (as the command asked)"),
  )

  with_tool(() => {
    Exec.register("deploy", fails_with(1, errors))
    (result, took) = time_command("run -p policy --deadline 30s deploy")
    expect result.exit_code == 1 and Exec.calls.size == attempts
    expect result.stderr.ends_with("because a retry in {wait_text} would miss the deadline\n")
    expect took.seconds() == seconds
  })
}

test "an attempt that's running at the deadline may finish, but isn't retried" {
  code = each(0, 1)
  with_tool(() => {
    deploy_does([Script { code, steps: [:sleep(1h)] }])
    expect run_command("run -p policy -d 1m deploy").exit_code == code and Exec.calls.size == 1
  })
}

test "no attempt starts if the machine was paused past the deadline" {
  with_tool(() => {
    deploy_does([fails_with(1, "service unavailable")])
    process = start_command("run -p policy -d 1m deploy")
    wait(5s)
    main_host().pause(2m)
    expect process.wait_for_exit(5m) == 1 and Exec.calls.size == 1
    expect process.stderr().ends_with("the deadline passed before attempt 2 could start\n")
  })
}
