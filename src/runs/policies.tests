// Loading a policy, and the warnings about hidden classes.
import exec { Script }
import server/scenarios { CommandResult, run_command, write_file }
import ../main { deploy_does, with_tool }

with scenarios

const hiding_policy = "class any\n retries 1\nclass usage\n exit 2\n permanent"

const hiding_warning =
  "retry: warning: class usage can never decide: it's completely hidden by any\n"

test "a policy is checked" {
  with_tool(() => {
    expect run_command("check -p policy") == CommandResult {}
    expect run_command("check -p absent")
      == CommandResult { exit_code: 125, stderr: "retry: absent: no such file or folder\n" }
    write_file("bad", "class a\n  retrys 3")
    expect run_command("check -p bad")
      == CommandResult { exit_code: 125, stderr: "retry: bad:2: `retrys` isn't a keyword\n" }
  })
}

test "a policy that lists a signal that can't kill is refused" {
  command = each("check -p policy", "run -p policy deploy")
  with_tool(() => {
    deploy_does([])
    write_file("policy", "class killed\n  signal KILL STOP\n  retries 1\n")
    expect run_command(command) == CommandResult {
      exit_code: 125,
      stderr: "retry: policy:2: signal `STOP` can't kill a command\n",
    }

    expect Exec.calls.is_empty()
  })
}

test "a hidden class fails the check" {
  with_tool(() => {
    write_file("policy", hiding_policy)
    expect run_command("check -p policy") == CommandResult { exit_code: 1, stderr: hiding_warning }
  })
}

test "each hidden class gets a warning that names the classes that hide it" {
  classes = [("a", "1"), ("b", "1"), ("c", "7"), ("d", "2"), ("e", "2 1"), ("f", "1-3")]
  with_tool(() => {
    write_file(
      "policy",
      classes.map(((name, codes)) => "class {name}\nexit {codes}\npermanent\n").join(""),
    )
    expect run_command("check -p policy").stderr.lines() == [
      "retry: warning: class b can never decide: it's completely hidden by a",
      "retry: warning: class e can never decide: it's completely hidden by a, d",
    ]
  })
}

test "a command that can't start isn't retried, and a hidden class doesn't stop a run" {
  with_tool(() => {
    write_file("policy", hiding_policy)
    Exec.only_scripts = true
    expect run_command("run -p policy deplyo") == CommandResult {
      exit_code: 127,
      stderr: "{hiding_warning}retry: can't run deplyo: no such file or folder\n",
    }

    Exec.register("notes", Script { runnable: false })
    expect run_command("run -p policy notes").exit_code == 126
  })
}
