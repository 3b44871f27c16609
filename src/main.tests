// Runs the real main on a simulated machine. This file has the setup and the comparison with the
// model, and runs/ has a file of cases for each subject.
import exec { Script }
import server/scenarios { CommandResult, run_command }
import ./model { Story }

with scenarios

// This is the file `policy`, until a test writes its own there.
const usual_policy = """
  wait-after "try again in"
  class usage
    exit 2
    permanent
  class busy
    phrase "service unavailable"
    retries 3
    delay 10s
    max-delay 30s
  class flaky
    exit 1
    retries 2
  """

pub fn with_tool(scene: fn()) {
  scenarios.run(main, autostart: false, files: [("policy", usual_policy)], scene)
}

// Also returns how long it took, on the simulated clock.
pub fn time_command(arguments: Str) -> (CommandResult, Duration) {
  began = Clock.monotonic()
  result = run_command(arguments)
  (result, Clock.monotonic() - began)
}

// Has the next runs of `deploy` play these scripts, and any later ones succeed.
pub fn deploy_does(scripts: [Script]) {
  Exec.register("deploy", Script {})
  for script in scripts { Exec.register_once("deploy", script) }
}

pub fn fails_with(code: Int, errors: Str = "") -> Script {
  Script { code, steps: [:stderr(errors)] }
}

pub fn hangs() -> Script { Script { steps: [:sleep(1h)] } }

// The simulated machine takes a little less than this to start a process.
const process_start_time = 10ms

// After a cut, retry lists the processes, and then looks every 10 ms to see if they've gone.
const cut_off_time = 20ms

fn named_class(explanation: Str) -> Text? {
  (try explanation.cut_text("which is class ").1).cut(':').0
}

test "a run under a drawn policy matches the model, attempt by attempt" (_round: u64) {
  story = Story.draw()
  scenarios.run(
    main,
    autostart: false,
    files: [("policy", story.policy())],
    other_programs: _ => {
      Console.print("{Clock.now().micros()}")
      story.act(Exec.calls.size - 1)
    },
    () => {
      (result, took) = time_command("run -p policy {story.options()} deploy")
      expected = story.expected_run()
      expect result.exit_code == expected.exit_code
      expect result.stderr.lines().filter_map(line => named_class(line)) == expected.classes
      expect result.stderr.count("(held to --max-wait)") == expected.held_delays

      starts = result.stdout.lines().map(line => (line.to_int() else panic("it's a time")) * 1us)
      expect starts.size == expected.starts.size
      for at in 1..starts.size {
        planned = expected.starts[at] - expected.starts[at - 1]
        slack = process_start_time + if story.hangs_at(at - 1) { cut_off_time } else { 0s }
        expect planned <= starts[at] - starts[at - 1] <= planned + slack
      }

      // It ends with its last attempt, and doesn't wait for a retry that won't come. retry's own
      // process has to start too.
      overhead = (starts.size + 1) * process_start_time + story.hang_count() * cut_off_time
      expect expected.end <= took <= expected.end + overhead
    },
  )
}
