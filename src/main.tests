// These tests run the real main on a simulated machine.
import server/scenarios { CommandResult, run_command, write_file }

const usual_policy = """
  class usage
    exit 2
    permanent
  class busy
    phrase "service unavailable"
    retries 3
    delay 10s
    max-delay 30s
  class flaky
    exit 1
    retries 2
  """

fn with_tool(scene: fn()) {
  scenarios.run(main, autostart: false, files: [("policy", usual_policy)], scene)
}

test "a policy is checked" with scenarios {
  with_tool(() => {
    expect run_command("-p policy") == CommandResult {}
    expect run_command("-p absent")
      == CommandResult { exit_code: 125, stderr: "retry: absent: no such file or folder\n" }
    write_file("bad", "class a\n  retrys 3")
    expect run_command("-p bad")
      == CommandResult { exit_code: 125, stderr: "retry: bad:2: `retrys` isn't a keyword\n" }
  })
}

test "a mistake on the command line isn't taken for the command's exit code" with scenarios {
  with_tool(() => {
    expect run_command("--polcy policy").exit_code == 125
    expect run_command("--help").stdout.contains("usage")
  })
}

const hiding_policy = "class any\n retries 1\nclass usage\n exit 2\n permanent"

const hiding_warning =
  "retry: warning: class usage can never decide: it's completely hidden by any\n"

test "a hidden class fails the check" with scenarios {
  with_tool(() => {
    write_file("policy", hiding_policy)
    expect run_command("-p policy") == CommandResult { exit_code: 1, stderr: hiding_warning }
  })
}
