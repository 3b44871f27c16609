// Waits that the command asks for.
import time
import server/scenarios { run_command, write_file }
import ../main { deploy_does, fails_with, time_command, with_tool }

with scenarios

const wordings_policy = """
  wait-after "try again in"
  wait-after "retry after"
  wait-after "retry_after"
  class busy
    exit 1
    retries 1
    delay 10ms
  """

test "a requested wait is honored once, and doesn't make a permanent failure retryable" {
  with_tool(() => {
    deploy_does([
      fails_with(1, "Try again in 5 minutes"),
      fails_with(1),
      fails_with(2, "Retry-After: 9"),
    ])
    (result, took) = time_command("run -p policy deploy")
    expect result.exit_code == 2 and took.seconds() == 302
    expect result.stderr.contains("retry 1 of 2 in 5m0s (as the command asked)\n")
    expect result.stderr.contains("retry 2 of 2 in 2s\n")
  })
}

test "the retry follows the wait that was written" {
  (errors, deadline, attempts, verdict) = each(
    ("try again in 500 milliseconds", "5m", 2, "retry 1 of 1 in 500ms (as the command asked)"),
    ("try again in 1 second 250 millis", "5m", 2, "retry 1 of 1 in 1.25s (as the command asked)"),
    ("retry after 2020-01-06T09:00:00Z: see the docs", "5m", 2, "retry 1 of 1 in 10ms"),
    ("retry after 2020-01-06 09:00:00 UTC: see the docs", "5m", 2, "retry 1 of 1 in 10ms"),
    ("retry after 2099-01-06T09:00:00Z: see the docs", "1h", 1, "would miss the deadline"),
    ("retry after 2099-01-06 09:00:00 UTC: see the docs", "1h", 1, "would miss the deadline"),
    ("Retry-After: 2099-01-06", "5m", 2, "retry 1 of 1 in 10ms"),
    ("try again in 14:30", "5s", 2, "retry 1 of 1 in 10ms"),
    ("try again in 1,500 ms", "5s", 2, "retry 1 of 1 in 10ms"),
    ("retry_after=12 limit=5", "5s", 1, "in 12s (as the command asked) would miss the deadline"),
  )

  with_tool(() => {
    write_file("policy", wordings_policy)
    Exec.register("deploy", fails_with(1, "{errors}\n"))
    result = run_command("run -p policy --deadline {deadline} deploy")
    expect result.stderr.contains("{verdict}\n")
    expect result.exit_code == 1 and Exec.calls.size == attempts
  })
}

test "a time that's five hours behind UTC isn't retried five hours early" {
  is_http_date = each(false, true)
  with_tool(() => {
    now = Clock.now()
    written = if is_http_date {
      "{time.format_http(now)}-0500"
    } else {
      "{time.format_ms(now)[..19].replace("T", " ")} UTC-05:00"
    }

    Exec.register("deploy", fails_with(1, "Retry-After: {written}\n"))
    result = run_command("run -p policy --deadline 4h deploy")
    expect result.exit_code == 1 and Exec.calls.size == 1
    expect result.stderr.ends_with("(as the command asked) would miss the deadline\n")
  })
}
