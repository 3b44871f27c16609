// The options and the help.
import server/scenarios { run_command }
import ../main { with_tool }

with scenarios

test "a mistake on the command line isn't taken for the command's exit code" {
  with_tool(() => {
    expect run_command("check --polcy policy").exit_code == 125
    expect run_command("run -p policy").exit_code == 125
    expect run_command("run -p policy --chek deploy").exit_code == 125
    expect run_command("run -p policy -d 0s deploy").exit_code == 125
    expect run_command("run -p policy --timeout 0s deploy").exit_code == 125
    expect run_command("run -p policy --silence 0s deploy").exit_code == 125
    expect run_command("--feed-leftovers").exit_code == 125
    expect run_command("--help").stdout.contains("usage")
  })
}

test "the help says what the grace covers, and has both limits" {
  with_tool(() => {
    help = run_command("run --help").stdout
    expect help.contains("late error output") and help.contains("SIGTERM")
    expect help.contains("--timeout TIME") and help.contains("--silence TIME")
  })
}
