# retry
retry is a Linux program that runs a command, and tries it again according to the kind of failure that it had. A busy service is worth another try, but a mistyped option isn't.

You list classes of failure in a policy, and give each an allowance of retries and a growing delay. retry classifies each failed attempt, honors any wait that the command asks for, explains its decision, and stops when trying again is pointless.

## How to run it
Build it in this folder with `stet release -o out/retry`. This command always says that it's rate limited, so retry tries it three times:

    $ out/retry run --policy example.policy --deadline 10m sh -c 'echo "Rate limit: try again in 2s" >&2; exit 1'
    Rate limit: try again in 2s
    retry: attempt 1 exited with 1 and said "rate limit", which is class busy: retry 1 of 2 in 2s (as the command asked)
    Rate limit: try again in 2s
    retry: attempt 2 exited with 1 and said "rate limit", which is class busy: retry 2 of 2 in 2s (as the command asked)
    Rate limit: try again in 2s
    retry: attempt 3 exited with 1 and said "rate limit", which is class busy: stopping, because its allowance of 2 retries is spent

| Option | What it does |
|-|-|
| `--deadline 10m` | No attempt starts after this time, though a running one may finish. If a wait would reach it, retry stops at once. |
| `--max-wait 5s` | A longer delay is shortened to this, which may be `0s`. If the command asks for a longer wait, retry stops at once. |
| `--timeout 10m` | An attempt is cut off once its command has run for this long. |
| `--silence 30s` | An attempt is cut off once it has written nothing to either output for this long. |
| `--grace 5s` | retry waits this long for late error output, and between SIGTERM and SIGKILL. The default is 5s. |

The exit code is the last attempt's, or 128 plus its signal, or 124 if it was cut off. It's 125 if retry itself failed, 126 if the command can't be run and 127 if it wasn't found.

`out/retry check --policy example.policy` runs nothing. It warns about each class that earlier ones completely hide, and exits with 1 if there is one. `run` gives the same warnings, and goes on.

## The policy
This is example.policy. Values are quoted as in a shell, and `#` begins a comment.

    wait-after "try again in"

    class usage
      exit 2 64-66
      permanent

    class busy
      phrase "service unavailable"
      phrase "rate limit"
      retries 2
      delay 500ms
      growth 1.5
      max-delay 1m

    class killed
      signal KILL
      retries 1

The first class that matches a failure decides, and a failure that matches none isn't retried. A class matches if the attempt ended with one of its exit codes, signals or limits, and its error output has one of its phrases. Leave either kind out to accept anything.

| Line | Meaning |
|-|-|
| `exit 1 64-78` | These are exit codes. A script whose own child was killed exits with 128 plus the signal. |
| `signal KILL 11` | These are signals that killed the command itself. One that can't kill, such as STOP, is refused. |
| `limit timeout silence` | These are limits at which the attempt was cut off. Such an attempt matches no `exit` or `signal` line. |
| `phrase "text"` | This may be anywhere in the error output. The case of ASCII letters is ignored. |
| `permanent` | The class is never retried. Each class has either this or `retries`. |
| `retries 3` | The class is retried at most this often in the whole run. |
| `delay 1s`, `growth 2`, `max-delay 1m` | These are the first delay, what each next one is multiplied by, and their ceiling. The defaults are 1s, 2 and about 31 years. |
| `wait-after "text"` | This adds a wording that means `Retry-After:`. It goes before the first class. |

## What's proved, and what's only tested
The numbers are those of the rules in NOTES.md. A proof says nothing of a run that panics or never ends, and it believes what the system answers.

**The class (1, 9).** A failure's class is the first that matches its ending and all that was read from its error output, however that was split into reads. How long retry waits for late output, and passing it on, are only tested.

**Allowances (2, 3, 14).** A permanent or unmatched failure is never retried, and no class exceeds its allowance. Any other failure is granted a retry, unless the deadline, `--max-wait` or a pipe in the arguments rules it out. A command in which such a pipe was found never runs twice. Finding the pipe, and that a run goes on to decide and to retry, are only tested.

**One attempt at a time, and the deadline (4, 5).** These are checked before each attempt, and it's proved that the checks are made and obeyed. That they see all of an attempt's processes, stopping those, and that nothing waits between the check and the start are only tested.

**Delays (6, 13).** Each delay grows as the policy says, and is held to `--max-wait`. retry chooses that delay or the requested wait, whichever is longer, and never a wait above `--max-wait`. No retry comes before that wait has passed. That it comes no later than it has to is only tested.

**Warnings (7).** There's a warning for exactly those classes that have no failure left to decide, and it blames the classes that take their failures. `check` exits with 1 exactly when a policy that it could read has one. The list of signals that can kill is only tested.

**Requested waits (8).** Where the output is split never changes the wait, which is the longest of the requests that could be read. A valid timestamp that ends in `Z` or an offset like `+01:00` is read as written. A whole number that's joined by `-`, `:` or `/` to digits, a month or a week is never taken for a length. One with at most one word after it, and then nothing that could go on with the time, is in that word's unit or else in seconds. The size of each unit, which characters are letters, turning seconds into a wait, every other form of time, the characters before one and the limit of 128 bytes are only tested.

**Input after a success (10).** There's a warning unless the step that hands the input over reports that all is well. That the input then arrives, once and in order, is only tested.

**Limits (11, 12).** retry sets about cutting an attempt off exactly when its measurements show that a limit is reached and the command is still running. By then the attempt has run for at least that long. It's classed by the limit that it reached first, and is never a success. Noticing a limit on time, measuring the silence and stopping the processes are only tested.

**The exit code.** Once its options and its policy are accepted, a run only exits with 0 if its last attempt did, and wasn't cut off. The other codes are only tested.

Everything else is only tested, including reading the options and the policy, the messages, signals (15), and standard input and output.

## Details
NOTES.md has the rules that must always hold, and the finer points.

### Requested waits
A command requests a wait by writing `Retry-After:`, or one of the policy's wordings, and then a time on the same line of its error output. The retry comes after that wait or the class's delay, whichever is longer. Case is ignored, and spaces, tabs, `:`, `=` and quotes may come before the time. One quote may also come before the colon, as in `{"Retry-After": "30"}`.

| Form | Examples |
|-|-|
| A number of seconds | `30`, `0.25` |
| A length, in parts that may have spaces, commas or `and` between them | `1.5s`, `1m30s`, `1 hour, 2 minutes and 5 seconds` |
| An RFC 3339 timestamp, which may have a space for its `T`, and ` UTC` for its `Z` | `2027-01-06T10:00:00.5+01:00`, `2027-01-06 09:00:00 UTC` |
| A timestamp with a space before an offset like `-0500` or `-05:00`, but not `-05` | `2027-01-06 04:00:00 -0500 EST` |
| An HTTP date | `Wed, 06 Jan 2027 09:00:00 GMT`, `Wednesday, 06-Jan-27 09:00:00 GMT`, `Wed Jan  6 09:00:00 2027` |
| Either kind of date, with such an offset straight after `UTC` or `GMT` | `2027-01-06 09:00:00 UTC-05:00`, `Wed, 06 Jan 2027 09:00:00 GMT+0100` |

The units are:
- `ns`
- `us`, `µs` (with U+00B5 or U+03BC), `usec`, `microsecond`, `microseconds`
- `ms`, `msec`, `msecs`, `millis`, `millisecond`, `milliseconds`
- `s`, `sec`, `secs`, `second`, `seconds`
- `m`, `min`, `mins`, `minute`, `minutes`
- `h`, `hr`, `hrs`, `hour`, `hours`
- `d`, `day`, `days`, `w`, `week`, `weeks`, and `y` for 365 days

### Processes and signals
After a failure, retry reads the error output until it closes, or for the grace and at least a second. Then whatever the attempt left running gets SIGTERM, and SIGKILL after another grace. At a limit, the command and all that it started get SIGTERM at once. If something can't be killed, there's no retry. What a success leaves running is left alone.

SIGTERM, SIGINT, SIGHUP and SIGQUIT are requests to stop, which reach the command and end the retries. SIGUSR1, USR2, ALRM, VTALRM, PROF, XCPU, IO, PWR and the real-time signals are only passed on to the running command.

### Input and output
Every attempt gets the same standard input, unless that's a terminal, another character device or a file that changes. What a success leaves running gets all the rest of a piped input.

Standard output isn't searched, and is untouched without `--silence`. With it, it's a pipe, even on a terminal, and is passed on whole and in order. A feeder, which is a process named `exe --feed-leftovers`, may stay behind to carry the rest of either stream.

## Known limits
### Reading a time
- A time that can't be read, such as `.5s` or a date in `GMT-5`, is ignored.
- A number is ignored if `-`, `:`, `,` or `/` joins it to more digits and it begins no readable timestamp, as with `2020-01-06`, `14:30`, `5-10 seconds` and `1,500 ms`. So is one that `-`, `:` or `/` joins to a month's English name or an ISO week, as in `06-Jan-2027` and `2027-W01-3`.
- Any other number with no known unit is seconds. So `2 months` is 2s, `5-minute` is 5s, and the Unix time `1799218800` is 57 years.
- After a space or a comma, letters that run on into a longer word aren't a unit, so `30 us-east-1` is 30s and `5 minutes-ish` is 5s.
- A zone in brackets, even `(GMT-0800)`, isn't read, and nor is an offset that's set apart, as in `GMT -0500`. Such a time is taken to be in UTC.
- A time has to be shorter than 128 bytes, and the rest of a longer one isn't read.
- A wording also matches the end of a longer word, as `retry_after` does in `max_retry_after`.

### Streams
- A pipe on standard input is read ahead and kept in memory. So, as with ssh, add `< /dev/null` inside `… | while read`.
- A script that's piped to a shell ends at its first `retry`, unless that has `< /dev/null`.
- A pipe in the arguments, as from `<(…)`, can't be read again, so there's no retry. Use standard input or a file instead. A pipe that's given by its name, `<&3` or a variable isn't noticed.
- A command looks silent while it waits for input or buffers its output, as many do on a pipe. Try `stdbuf -oL` or `python3 -u`.
- What a slow filter, as in `exec 2> >(stamp)`, still holds after the grace may be lost, and a later class may then retry a permanent failure.
- With `2>&1` and a slow reader, lines can be torn, and the two streams can change order.
- Cutting off a password prompt leaves the terminal's echo off.

### Signals and processes
- The command can get SIGTERM twice when its whole group is signaled, as under `timeout`. A signal that's only passed on may arrive twice in the same way.
- A script that cleans up with `kill 0` is taken to ask retry to stop. Running it under `setsid` avoids that.
- In a terminal's foreground, SIGINT and SIGQUIT only reach the command from the keyboard, so `kill -INT` only ends the retries.
- The command doesn't inherit an ignored SIGPIPE or SIGXFSZ.
- An unbroken flood of real-time signals holds retry up, even past `--timeout`, until it stops.
- A child that retry inherited, as after `helper & exec retry …`, is spared, but its orphan may be stopped as if the attempt had left it.
- Starting a process takes a moment, in which the deadline can still pass.

## Finding your way in the code
Start at src/main.stet, which calls the loop in retries.stet. That runs each attempt with attempt.stet, decides with ledger.stet and words the decision with explain.stet.

The tests in src/runs/ run the whole program on a simulated machine, and src/main.tests compares it with a model. The scripts in test/ use real processes, signals, pipes and a terminal. `stet prove` checks the claims, and `stet test --scripts` runs all the tests.
