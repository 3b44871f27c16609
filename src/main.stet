// retry --policy FILE
//
// Checks a policy file.
import cli
import io
import system
import ./hiding
import ./policy

// Retries a command according to the kind of failure that it had.
data Options {
  policy_file: cli.File,  // the failure classes, in order
}

Options is cli.Cli { policy_file as "-p --policy FILE" }

// As with env and timeout, this keeps the wrapper's own failures apart from the command's.
const own_failure: u8 = 125

fn complain(message: Str) -> u8 {
  io.report(own_failure, "retry: {system.unquoted_line(message)}")
}

fn main() -> u8 {
  options = cli.read<Options>("retry") catch e {
    return if cli.report(e) == 0 { 0 } else { own_failure }
  }

  file = options.policy_file
  text = io.read_text(file.path()) catch e { return complain(e.unquoted()) }
  rules = policy.parse(text) catch e { return complain("{file.text()}:{e.line}: {e.message}") }
  warnings = hiding.warnings(rules.classes)
  for warning in warnings { io.print_error("retry: warning: {warning}") }
  if warnings.is_empty() { 0 } else { 1 }
}
