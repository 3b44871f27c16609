# retry
Retries a command according to the kind of failure that it had, with a separate allowance and growing delay for each kind. It's for Linux. Build it with `stet release -o out/retry`.

    $ out/retry run --policy example.policy --deadline 10m sh -c 'echo "Rate limit: try again in 2s" >&2; exit 1'
    Rate limit: try again in 2s
    retry: attempt 1 exited with 1 and said "rate limit", which is class busy: retry 1 of 2 in 2s (as the command asked)
    Rate limit: try again in 2s
    retry: attempt 2 exited with 1 and said "rate limit", which is class busy: retry 2 of 2 in 2s (as the command asked)
    Rate limit: try again in 2s
    retry: attempt 3 exited with 1 and said "rate limit", which is class busy: stopping, because its allowance of 2 retries is spent

`out/retry check --policy example.policy` runs nothing. It warns about each class that earlier ones completely hide, and exits with 1 if there is one. `run` gives the same warnings, and goes on.

## The policy
This is example.policy. Values are quoted as in a shell, and `#` begins a comment.

    wait-after "try again in"

    class usage
      exit 2 64-66
      permanent

    class busy
      phrase "service unavailable"
      phrase "rate limit"
      retries 2
      delay 500ms
      growth 1.5
      max-delay 1m

    class killed
      signal KILL
      retries 1

The first class that matches a failure decides, and a failure that matches none isn't retried. A class matches if the attempt ended with one of its exit codes or signals, and its error output has one of its phrases. Leave either kind out to accept anything.

| Line | Meaning |
|-|-|
| `exit 1 64-78` | Exit codes. A script whose own child was killed exits with 128 plus the signal. |
| `signal KILL 11` | Signals that killed the command itself |
| `phrase "text"` | Text anywhere in the attempt's error output. The case of ASCII letters is ignored. |
| `permanent` | Never retry. Each class has either this or `retries`. |
| `retries 3` | The allowance: how many of this class's failures are retried in the whole run |
| `delay 1s`, `growth 2`, `max-delay 1m` | The first delay, what each next one is multiplied by, and their ceiling. The defaults are 1s, 2 and none. |
| `wait-after "text"` | Before the first class: another way for the command to say `Retry-After:` |

## Requested waits
A command requests a wait by writing `Retry-After:`, or one of the policy's wordings, and then a time to its error output. The retry comes after that wait or the class's delay, whichever is longer. The time is on the same line, and spaces, tabs, `:`, `=` and quotes may come before it. The case of letters is ignored.

| Form | Examples |
|-|-|
| A number of seconds | `30`, `0.25` |
| A length, in parts that may have spaces, commas or `and` between them | `1.5s`, `1m30s`, `2 minutes`, `1 second 250 millis`, `1 hour, 2 minutes and 5 seconds` |
| An RFC 3339 timestamp. A space may stand for its `T`, and ` UTC` for its `Z`. | `2027-01-06T09:00:00Z`, `2027-01-06T10:00:00.5+01:00`, `2027-01-06 09:00:00 UTC` |
| An HTTP date | `Wed, 06 Jan 2027 09:00:00 GMT`, `Wednesday, 06-Jan-27 09:00:00 GMT`, `Wed Jan  6 09:00:00 2027` |

The units are:
- `ns`
- `us`, `usec`, `microsecond`, `microseconds`
- `ms`, `msec`, `msecs`, `millis`, `millisecond`, `milliseconds`
- `s`, `sec`, `secs`, `second`, `seconds`
- `m`, `min`, `mins`, `minute`, `minutes`
- `h`, `hr`, `hrs`, `hour`, `hours`
- `d`, `day`, `days`, `w`, `week`, `weeks`, and `y` for 365 days

A timestamp or an HTTP date is read whatever punctuation follows it. Other text can't always be settled, so there are limits:
- A time that can't be read is ignored.
- A number that's joined straight to more digits by `-`, `:`, `,` or `/`, and doesn't begin a timestamp that can be read, is no request. So `2020-01-06`, a timestamp with no zone, `14:30`, `5-10 seconds` and `1,500 ms` are ignored.
- Nor is a number that's joined by `-`, `:` or `/` to a month's English name or to an ISO week, as in `06-Jan-2027` and `2027-W01-3`.
- Any other number with no known unit is seconds, as in `retry_after=12 limit=5`. That goes for `6 Jan 2027`, `5 pm`, `2 months` and `500µs` too.
- A length ends before any later number that has no unit, so `30s, 2 tries left` is 30s.
- The HTTP date that has no `GMT` is ignored if a word, a number or an offset comes next, since that may be another zone.
- A time has to be shorter than 128 bytes, from its first digit or letter. The rest of a longer one isn't read.

## Running
- **The deadline.** No attempt starts after `--deadline`, and if a wait would reach it, retry stops at once. A running attempt may finish. To limit one, run it under `timeout`, and give exit code 124 a class.
- **Processes left running** by a failed attempt get SIGTERM, and SIGKILL after `--grace` (5s). If one can't be killed, there's no retry. A successful attempt's are left alone.
- **Signals.** SIGTERM, SIGINT, SIGHUP and SIGQUIT reach the command, and end the retries.
- **Input.** Every attempt gets the same standard input, unless that's a terminal. A pipe is read ahead and kept in memory. So, as with ssh, add `< /dev/null` inside `… | while read`.
- **The exit code** is the last attempt's, or 128 plus its signal. It's 125 if retry itself failed, 126 if the command can't be run and 127 if it wasn't found.

## What's proved
- A failure's class is the first that matches its ending and error output, however that output is split into pieces. Getting those two from the command to the classifier is only tested.
- A permanent or unmatched failure is never granted a retry, and no class is granted more than its allowance. Any other failure is granted one, unless its wait would reach the deadline.
- Every attempt but the first was granted for the failure before it, and follows an uninterrupted call to sleep for at least the requested wait that was found. Finding requests, the sleep itself and the length of each growing delay are only tested.
- Each attempt follows a check of the deadline, made after its wait, and each retry follows a check that nothing of the last attempt is running. Those checks are made at run time, and that they answer correctly is only tested.
- A class is found to be hidden exactly when there's no failure that it would decide, even if it takes several earlier classes to hide it.

Reading the policy, the wording of messages and all that touches the system are only tested: on a simulated machine in src/main.tests, and with real processes, signals, pipes and a terminal in test/.
