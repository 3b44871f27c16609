// All that the command line and the policy say about one run.
import ./classes { Delay }
import ./deadline { Deadline }
import ./limits { Limits }
import ./policy { Policy }

pub data RunSettings {
  command: Command,
  policy: Policy,
  deadline: Deadline,
  limits: Limits,
  max_wait: Delay?,
  // How long a failure's late error output is waited for, and the time from SIGTERM to SIGKILL.
  grace: Delay,
}
