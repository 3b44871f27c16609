# retry
Retries a command according to the kind of failure that it had, with a separate allowance and growing delay for each kind. It's for Linux. Build it with `stet release -o out/retry`.

    $ out/retry run --policy example.policy --deadline 10m sh -c 'echo "Rate limit: try again in 2s" >&2; exit 1'
    Rate limit: try again in 2s
    retry: attempt 1 exited with 1 and said "rate limit", which is class busy: retry 1 of 2 in 2s (as the command asked)
    Rate limit: try again in 2s
    retry: attempt 2 exited with 1 and said "rate limit", which is class busy: retry 2 of 2 in 2s (as the command asked)
    Rate limit: try again in 2s
    retry: attempt 3 exited with 1 and said "rate limit", which is class busy: stopping, because its allowance of 2 retries is spent

`out/retry check --policy example.policy` runs nothing. It warns about each class that earlier ones completely hide, and exits with 1 if there is one. `run` gives the same warnings, and goes on.

## The policy
This is example.policy. Values are quoted as in a shell, and `#` begins a comment.

    wait-after "try again in"

    class usage
      exit 2 64-66
      permanent

    class busy
      phrase "service unavailable"
      phrase "rate limit"
      retries 2
      delay 500ms
      growth 1.5
      max-delay 1m

    class killed
      signal KILL
      retries 1

The first class that matches a failure decides, and a failure that matches none isn't retried. A class matches if the attempt ended with one of its exit codes, signals or limits, and its error output has one of its phrases. Leave either kind out to accept anything.

| Line | Meaning |
|-|-|
| `exit 1 64-78` | Exit codes. A script whose own child was killed exits with 128 plus the signal. |
| `signal KILL 11` | Signals that killed the command itself. STOP, TSTP, TTIN, TTOU, CONT, CHLD, URG and WINCH can't kill, so a policy that lists one is refused. |
| `limit timeout silence` | Limits at which the attempt was cut off. Such an attempt matches no `exit` or `signal` line, not even `exit 124` or `signal TERM`. |
| `phrase "text"` | Text anywhere in the attempt's error output. The case of ASCII letters is ignored. |
| `permanent` | Never retry. Each class has either this or `retries`. |
| `retries 3` | The allowance: how many of this class's failures are retried in the whole run |
| `delay 1s`, `growth 2`, `max-delay 1m` | The first delay, what each next one is multiplied by, and their ceiling. The defaults are 1s, 2 and a billion seconds, which is about 31 years. |
| `wait-after "text"` | Before the first class: another way for the command to say `Retry-After:` |

## Requested waits
A command requests a wait by writing `Retry-After:`, or one of the policy's wordings, and then a time to its error output. The retry comes after that wait or the class's delay, whichever is longer. It's never shortened: if it would reach the deadline or exceed `--max-wait`, there's no retry. With neither option, a Unix time such as `Retry-After: 1799218800` is a wait of 57 years. One single or double quote may come between `Retry-After` and its colon, as in `{"Retry-After": "30"}`. The time is on the same line, and spaces, tabs, `:`, `=` and quotes may come before it. The case of letters is ignored.

| Form | Examples |
|-|-|
| A number of seconds | `30`, `0.25` |
| A length, in parts that may have spaces, commas or `and` between them | `1.5s`, `1m30s`, `2 minutes`, `1 second 250 millis`, `1 hour, 2 minutes and 5 seconds` |
| An RFC 3339 timestamp. A space may stand for its `T`, and ` UTC` for its `Z`. | `2027-01-06T09:00:00Z`, `2027-01-06T10:00:00.5+01:00`, `2027-01-06 09:00:00 UTC` |
| That timestamp with a space and an offset, like `-0500` or `-05:00` but not `-05`, for its `Z`. A zone's name after that changes nothing. | `2027-01-06 09:00:00 +0000 UTC`, `2027-01-06 04:00:00 -0500 EST` |
| An HTTP date | `Wed, 06 Jan 2027 09:00:00 GMT`, `Wednesday, 06-Jan-27 09:00:00 GMT`, `Wed Jan  6 09:00:00 2027` |
| A timestamp or an HTTP date with `UTC` or `GMT` for its zone, and an offset straight after that | `2027-01-06 09:00:00 UTC-05:00`, `Wed, 06 Jan 2027 09:00:00 GMT+0100` |

The units are:
- `ns`
- `us`, `µs` (with U+00B5 or U+03BC), `usec`, `microsecond`, `microseconds`
- `ms`, `msec`, `msecs`, `millis`, `millisecond`, `milliseconds`
- `s`, `sec`, `secs`, `second`, `seconds`
- `m`, `min`, `mins`, `minute`, `minutes`
- `h`, `hr`, `hrs`, `hour`, `hours`
- `d`, `day`, `days`, `w`, `week`, `weeks`, and `y` for 365 days

A timestamp or an HTTP date is read whatever punctuation follows it. Other text can't always be settled, so there are limits:
- A time that can't be read is ignored.
- A number that's joined straight to more digits by `-`, `:`, `,` or `/`, and doesn't begin a timestamp that can be read, is no request. So `2020-01-06`, a timestamp with no zone, `14:30`, `5-10 seconds` and `1,500 ms` are ignored.
- Nor is a number that's joined by `-`, `:` or `/` to a month's English name or to an ISO week, as in `06-Jan-2027` and `2027-W01-3`.
- Those joins are counted from where the wording ends. So with `wait-after "at 14"`, `at 14:30` is 30 seconds.
- Any other number with no known unit is seconds, as in `retry_after=12 limit=5`. That goes for the first number of `6 Jan 2027`, `06-Okt-2027`, `6th-Jan-2027`, `2027-Q1`, `5 pm`, `2 months` and `500µsec` too.
- After a time's first space or comma, letters aren't a unit if straight after them comes any of these:
  - a letter of any alphabet (in UTF-8), `_` or `=`
  - `-` and a letter
  - a digit that begins no further part of the length

  So `30 détails`, `30 us-east-1`, `30 m5.large` and `30s, 7d41c8c` are 30s, and `5 minutes-ish` is 5s. But `1m30` is a minute, and `1 hour, 2m30s` and `5 minutes…` are read whole.
- No other way to write a length is read. So `5-minute`, or a tab between `5` and `minutes`, is 5 seconds, `1e3` is 1 second, and `.5s` is ignored.
- A length ends before any later number that has no unit, so `30s, 2 tries left` is 30s. But `5 minutes, 2 days left` is over two days.
- A `+` or `-` and a digit, straight after `UTC` or `GMT`, begin an offset. Unless it's written like `-05:00` or `-0500`, the time is ignored, as with `GMT-5`. An offset that's set apart from them, as in `GMT -0500`, isn't read, so that time is in UTC.
- The HTTP date that has no `GMT` is ignored if a word, a number or an offset comes next, since that may be another zone. `UTC` or `GMT` with an offset is the exception.
- A zone in brackets isn't read, so `Wed Jan  6 09:00:00 2027 (PST)` is in UTC, and so is that date with `(GMT-0800)`.
- A time has to be shorter than 128 bytes, from its first digit or letter, and counting a sign after its `UTC`. The rest of a longer one isn't read.

## Running
- **The deadline.** No attempt starts after `--deadline`, and if a wait would reach it, retry stops at once. A running attempt may finish.
- **A stalled reader.** Every wait runs from when it's decided, even while your reader holds output up. The retry comes once the wait is over and your reader has caught up, unless the deadline has passed.
- **The longest wait.** With `--max-wait 5s`, retry never waits longer than that before a retry. It takes any time from `0s` up. Each delay, even a class's first, is the policy's or that time, whichever is shorter, and that's what is set against the deadline. One that was shortened is explained as `retry 1 of 2 in 5s (held to --max-wait)`, unless the command asked for just that wait. The wait for late error output, the grace, and time in which your reader still holds output up after this wait are no part of it, and aren't shortened.
- **If the command asks for longer than `--max-wait`,** retry stops at once with the attempt's exit code, since it never retries sooner than it was asked to. It says `a retry in 30s (as the command asked) would exceed --max-wait`, or names the deadline if that would be missed too.
- **Limits.** `--timeout 10m` limits how long the command runs. `--silence 30s` limits how long the attempt goes without writing a byte to standard output or error output. Both start afresh with each attempt, end when the command itself does, and still apply after a request to stop. Time in which your own reader holds the output up isn't silence, but counts toward the timeout. Time under Ctrl-Z counts toward both.
- **A command looks silent while it buffers its output or waits for input,** such as a password. Many buffer their output when it's a pipe, as it is under `--silence`, so try `stdbuf -oL` or `python3 -u`.
- **Cutting off.** At a limit, retry says so. The command and all that it started get SIGTERM at once, and SIGKILL after `--grace`. If one is still there 5s later, there's no retry, and it's given the rest of a piped input. The attempt has failed by the limit that it reached first, or by the timeout in a tie, even if it then exits with 0. What it writes while it's being stopped counts, but a filter of its own is stopped with it. A stalled reader doesn't delay the cut, unless it's a paused terminal that belongs to another user.
- **Standard output** is untouched without `--silence`. With it, it's a pipe, even on a terminal, which is passed on whole and in order and isn't searched. A retry waits until your reader has taken it. If the reader closes it, the command meets a broken pipe. So it does if it can't be written, as on a full disk, and a success then exits with 125. A process named `exe --feed-leftovers` stays behind to pass on what a success's leftovers write, or what a stalled reader hasn't taken at a request to stop.
- **Late error output.** After a failure, the error output is read until it closes, or for as long as `--grace` (5s) and at least a second. So give a slow filter, as in `exec 2> >(stamp)`, a grace that's long enough. What it still holds after that may be lost, and a later class may then retry a permanent failure. A silent process that keeps the output open costs the whole wait too. A request to stop cuts it to its first second. retry reads at most 4 MiB ahead of its own reader, so a stalled reader can use the time up.
- **Processes left running** by a failed attempt get SIGTERM after that wait, and SIGKILL after another whole `--grace`. If one can't be killed, there's no retry. A successful attempt's are left alone. A child that retry inherited, as after `helper & exec retry …`, is spared, but its orphan may be stopped as if the attempt had left it.
- **Signals.** SIGTERM, SIGINT, SIGHUP and SIGQUIT reach the command, and end the retries. In a terminal's foreground, SIGINT and SIGQUIT only reach it if they come from the keyboard, so there `kill -INT` only ends the retries.
- **Other signals.** SIGUSR1, USR2, ALRM, VTALRM, PROF, XCPU, IO, PWR and the real-time signals are passed on to the running command, and do nothing between attempts. They're no request to stop, and a command that dies of one is classed as usual. One that's sent to the whole process group may arrive twice.
- **Input.** Every attempt gets the same standard input, unless that's a terminal or another character device, or a file that changes. A pipe is read ahead and kept in memory. So, as with ssh, add `< /dev/null` inside `… | while read`.
- **A pipe in the arguments,** as from `<(…)`, can't be read again. So there's no retry if one of the command's arguments contains `/dev/fd/N` or `/proc/self/fd/N`, where N is above 2 and is an inherited pipe that's open for reading. Where it would have retried, retry ends with the attempt's exit code, and names the first such path: `stopping, because /dev/fd/63 is a pipe that can't be read again`. Use standard input or a file instead. Other pipes aren't noticed, such as a named pipe that's given by its name, or one that the command finds through `<&3` or a variable.
- **Input after a success.** What the attempt leaves running gets all the rest of a piped input, including what earlier attempts read. A process named `exe --feed-leftovers` stays behind to feed it, until the input ends or nothing holds it any more. retry only waits to give that process what it has in memory, which takes about a second for each gigabyte. If the rest can't be handed on, there's a warning, and the exit code is still 0.
- **The exit code** is the last attempt's, or 128 plus its signal, or 124 if it was cut off. It's 125 if retry itself failed, 126 if the command can't be run and 127 if it wasn't found.

## What's proved
The numbers are those of the rules in NOTES.md. A proof says nothing of a run that panics or never ends, and it believes what the system answers.

**The class (1, 9).** A failure's class is the first that matches how the command ended and all that was read from its error output, however that was split into reads. After a failed command has ended, its pipe is read until it's empty or closed, or has given another megabyte. An explanation only quotes a phrase that was read.
- Only tested: how long retry waits for late output from leftovers, and that output is passed on.

**Limits (11, 12).** retry sets about cutting an attempt off exactly when its measurements show that one of your limits is reached, and the command is still running. By then the attempt has run for at least that limit's length. Of two limits, the one that was reached first counts, or the timeout in a tie. A cut-off attempt is never a success, and is classed by its limit and not by how the command then ended.
- Only tested: that retry notices a limit when it's due, measuring the silence, the signals that stop the attempt, and passing standard output on.

**Allowances (2, 3, 14).** A permanent or unmatched failure is never retried, and no class is retried more often than its allowance. Any other failure is granted a retry, unless its wait would reach the deadline, it asks for longer than `--max-wait`, or a pipe was found in the command's arguments. A command in which one was found is never run twice. Every attempt but the first was granted for the failure before it.
- Only tested: finding such a pipe, and that a run goes on to decide and to retry, unless a signal, a leftover or the deadline stops it.

**One attempt at a time, and the deadline (4, 5).** These are checked at run time, and it's proved that the checks are made and obeyed. Each retry follows the system's word that the last command has ended, and a list of retry's children that has only those that it began with. Each attempt follows a reading of the clock, made after its wait, that was before the command line's deadline.
- Only tested: that whatever an attempt leaves running turns up in that list, stopping it, and that nothing waits between that reading and the start. Starting a process takes a moment, in which the deadline can still pass.

**Delays (6, 13).** A class's first delay is the policy's. Each next one is the last times its growth, rounded up to a microsecond, as far as its ceiling. So a delay never shrinks, and other classes and requested waits don't change it. A delay that's longer than `--max-wait` is shortened to it. The wait that retry chooses is that delay or the requested wait, whichever is longer, and is never longer than `--max-wait`. No retry comes before that whole wait has passed since it was decided.
- Only tested: that retry waits no longer than it chose to or than a stalled reader takes, the reason that an explanation gives in brackets, and that `--max-wait` leaves the grace and the wait for late error output whole.

**Warnings (7).** There's one warning for each class that has no failure left to decide, even if it takes several earlier classes to hide it, and none for any other. Every exit code from 1 to 255, every signal that a policy may list and both limits count as possible failures, whatever options are given. Each class that a warning blames is earlier and decides some of the hidden class's failures, and between them they match them all. `check` exits with 1 exactly when a policy that it could read has such a class, and `run` warns before its first attempt.
- Only tested: that those are the signals that can kill, putting the blamed classes' names into the sentence, and writing it out.

**Requested waits (8).** Where the output is split never changes the wait that's found. It's the longest of the requests that could be read. Of reading one request, these are proved:
- If it begins with a number that's joined by `-`, `:` or `/` to more digits, a month's English name or an ISO week, it's never taken for a length.
- A valid timestamp that ends in `Z` or an offset such as `+01:00` is read as written, whatever punctuation follows it.
- A whole number is in the unit that the letters after it name, as in `2 minutes`, or else is seconds. It's seconds too if those letters follow a space and go on with `_`, `=` or another alphabet's letter, as in `12 day_limit=5`. That's if no digit, space, `,`, `-`, `:`, `/` or decimal point comes next.

The rest is only tested, on drawn times of every form: the length of each unit, which characters are letters, turning seconds into a wait, fractions, lengths in several parts or with more text after them, other zones, offsets after a space, `UTC` or `GMT`, HTTP dates, which characters may come before a time, and the limit of 128 bytes.

**Input after a success (10).** After a success there's a warning, unless the step that hands the input over has reported that all is well.
- Only tested: that the rest of the input is handed over, and arrives once and in order.

**The exit code.** Once its options and its policy are accepted, a run only exits with 0 if its last attempt did, and wasn't cut off.
- Only tested: every other exit code, including 125 for a bad option or policy.

Reading the options and the policy, the wording of messages, signals (15), standard input and the rest of what touches the system are only tested. src/main.tests runs the program on a simulated machine, and compares it with a model on drawn policies, failures, signals, hangs and deadlines. The scripts in test/ use real processes, signals, pipes and a terminal.
