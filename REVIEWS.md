# Reviews

## 2027-01-06, at 019a253
I found two bugs. Neither needs `--max-wait`, which did all that its ticket asks.

I ran the built program on:
- `--max-wait` at zero, at a tie, at 100 years and with bad values, and together with requested waits, the deadline, the limits, signals and a stalled reader
- every unit and form of a requested wait, and ordinary text after one
- policies with CRLF, a BOM or 3,000 classes, and ones that were piped, linked or emptied during the run
- input from pipes and from files that were deleted or replaced, closed streams, a full disk, nohup, Ctrl-C on a terminal, leftovers that ignore SIGTERM, and retry inside retry
- 2 GB of error output, 500 MB of piped input, and 2,000 retries with 64 file descriptors

I didn't try a process that can't be killed, another user's terminal, or suspending the machine.

### Bugs
Both use this `policy`:

    wait-after retry_after
    class busy
      retries 1

**1. The start of the word after a requested wait is taken for a unit.** So the retry comes too soon, days late, or not at all.

    retry run -p policy -d 10m sh -c 'echo "LINE" >&2; exit 1'

| LINE | The right wait | What retry did |
|-|-|-|
| `retry_after=12 ms_elapsed=5` | 12s | Read 12ms, and retried after the class's 1s |
| `Retry-After: 30 us-east-1` | 30s, as it is with `eu-west-1` | Retried after 1s |
| `retry_after=12 day_limit=500` | 12s | Stopped: `a retry in 288h0m0s (as the command asked) would miss the deadline` |
| `Retry-After: 30s, 7d41c8c is still deploying` | 30s | Stopped in the same way, for `168h0m30s` |

Likewise `12 min_backoff=5` was 12 minutes, `30 m5.large` 30 minutes, and `30 détails` 30 days. None of those words is a unit. README.md says that a number with no known unit is seconds, "as in `retry_after=12 limit=5`", and that a length ends before a later number that has no unit. All of these break rule 8 of NOTES.md, and the first two break rule 6.

**2. After a reader has held the output up, retry sleeps past the deadline for a retry that can't start.**

    time retry run -p policy -d 6s sh -c 'seq 20000 >&2; echo Retry-After: 4 >&2; exit 1' 2>&1 |
      (sleep 3; grep ^retry)

It said `retry 1 of 1 in 4s (as the command asked)`, made no retry, and ended at 7.0s with `the deadline passed before attempt 2 could start`. With `sleep 7` it ended at 11.0s, so the whole wait came after the deadline. With `sleep 0` it retried at 4.0s. The same happens with a class's own delay, with a requested timestamp, and with standard output under `--silence`.

The right answer is a retry at 4s, since NOTES.md says that a requested length "runs from the end of the attempt". If the wait only begins once the reader has caught up, as the ticket on `--max-wait` can be read, it's to stop at 3s, since README.md says of the deadline that "if a wait would reach it, retry stops at once". With `sleep 7`, it should end at 7s either way.

### For the owner to decide
I saw each of these, and each could hurt a user. README.md or NOTES.md allows them:
- **A permanent failure is retried** if a filter holds its phrase for longer than the grace, as with `--grace 1s` and `exec 2> >(sleep 2; cat >&2)`, or if the phrase goes to standard output.
- **A request that can't be read is ignored with no warning,** so the retry comes early: `{"Retry-After": "30"}`, a color code before the time, `5-10 seconds`, `1,500 ms`, `Wed, 06 Jan 2027 19:00:00 UTC` (or `+0000`), and `2027-01-06 19:00:00 GMT` (or Go's `+0000 UTC`).
- **Some requests are read as another time.** `5-minute`, `2 months`, `2 years` and `06-Okt-2027` are a few seconds. A time in `GMT -0500` or `(PST)`, or in `UTC−05:00` with a Unicode minus, is hours early. `500µs` is over 8 minutes, and a Unix time is 57 years.
- **A request longer than `--max-wait` ends the run,** even by a millisecond. This is the open question in NOTES.md.
- **`--max-wait 0s` still leaves 5s between attempts** if a silent leftover holds the error output, as in `sleep 9 & exit 75`.
- **A failed attempt's standard output stays in the result.** `retry … > out` exited with 0, and `out` had half of the first attempt's output before all of the second's.
- **`seq 3 | while read h; do retry …; done` runs once,** since retry takes the rest of the pipe. A file on standard input that's emptied during the run gives the retries nothing.
- **`--silence` cuts off a healthy Python script** that buffers its output, and that output is lost.
- **An orphan of a child that retry inherited is stopped** as a leftover. If retry is killed with SIGKILL, the command's children run on.

Neither page mentions these:
- **An input given as `<(…)` is used up by the first attempt.** With `<(seq 100)` as the command's argument, attempt 1 read 292 bytes and failed. Attempt 2 read none and succeeded, and retry exited with 0.
- **The command can get SIGTERM twice,** under `timeout 1 retry run …`, or when one retry cuts off another. Some deployment tools take a second one as an order to skip their cleanup.
- **With `2>&1` and a slow reader, lines are torn,** as in `warning: file 26uploaded file 3412 ok`. That hit 8 to 18 of 10,000 lines read by `while read`, and none without retry. The two streams' lines can also change order.

## 2027-01-06, at 06aeb81
I looked where the review above didn't, and found one more bug. The code is the same, so its two bugs are still open.

I ran the built program on:
- a command's arguments that look like retry's options, arguments and variables that aren't UTF-8, odd PATHs, and a command or working folder that's deleted during the run
- what the command inherits: descriptors, ulimits, the umask, and ignored or blocked signals
- sockets, named pipes, non-blocking pipes and /proc files as streams, and one file as both input and output
- odd quotes, signal names and extreme numbers in a policy, and extreme times in options and requests
- signals other than the four that README.md lists, and on a terminal Ctrl-Z, Ctrl-S, `Ctrl-\`, background jobs and a hangup
- 1,500 leftovers, 3,000 orphans, and processes with odd names or whose main thread has ended
- 1,500 runs stopped by a signal at a random moment, 1,000 replays of random input, 5 GB of piped input, and readers and writers that paused for 200s

I too didn't try a process that can't be killed, another user's terminal, or suspending the machine.

### Bugs
**3. SIGUSR1 makes retry kill a healthy command two seconds later,** with no SIGTERM and no grace. That's the signal that asks `dd` for its progress, and many programs to reopen their logs. Take the `policy` above, and this `job`:

    trap 'echo progress >&2' USR1
    sleep $1
    echo deployed
    echo finished >&2

Then run:

    retry run -p policy --grace 1m sh job 5 < /dev/null & sleep 0.5; kill -USR1 $!; wait $!

| Command | What retry did |
|-|-|
| `sh job 5` | Killed it at 2.5s, before `deployed`, and ended with 138. Its `sleep` was left running. |
| `sh job 1` | The job ran to its end, but retry ended with 138, and lost both `progress` and `finished`. |
| `dd if=/dev/urandom of=/dev/null bs=1M count=3000` | Killed it at 2.5s, lost its progress report, and ended with 138. |

The only explanation of a kill was `A child that hadn't exited 2 s after the signal was killed. If it needs longer, handle Signal.wait_for_term and stop the child yourself.` The command was also killed when its whole process group got SIGUSR1, SIGUSR2, SIGALRM, SIGXCPU, SIGPWR or SIGRTMIN, though it handled each one.

The right answer is that the command finishes, its error output is passed on, and the exit code is 0, as when `sh job 5` or that `dd` gets the signal without retry. Rule 13 says that an attempt is cut off only at one of my limits, and none was set. Even if the signal counts as a request to stop, NOTES.md says that the command then "gets as long as it needs", and that one that exits with 0 has succeeded. A command that handled SIGTERM or SIGHUP did finish, with 0.

### For the owner to decide
I saw each of these, and each could hurt a user. README.md or NOTES.md allows them:
- **A script that's piped to a shell ends at its first retry, with no warning.** `printf 'retry run -p policy echo one\necho two\n' | bash` never ran `echo two`, since retry took the rest of the script.
- **A file on standard input isn't used up by a success.** In `{ retry … one; retry … two; } < file`, where each command reads a line, both got the first line.
- **A wording also matches the end of a longer word.** With `wait-after retry_after`, `max_retry_after=3600 retry_after=2` asked for an hour, so `-d 10m` made no retry.
- **More requests are read too short, or not at all.** `5 more minutes`, `5 to 10 minutes` and `5 minutes` with a no-break space are 5s, `06.01.2027 23:00` is 6.01s, and `1m30` is 1m. `Wed Jan  6 23:00:00 UTC 2027`, which is what `date` prints, is ignored, as are `2027-01-06T23:00Z` and `PT30S`.
- **Two slips in a policy get no warning.** `phrase error #42` matches any `error`. In `phrase “denied”` the curly quotes are part of the phrase, so a later class retried that permanent failure.
- **The command never learns that its error output has no reader.** `retry … sh -c 'yes >&2' 2>&1 | head -1` ran on at full speed until I stopped it.

Neither page mentions these:
- **A script that cleans up with `kill 0` isn't retried.** With `trap 'trap "" TERM; kill 0' EXIT` and `exit 75`, retry took the script's own SIGTERM for a request to stop, and ended with 143. With `setsid` before the command, it was retried.
- **Cutting off a password prompt leaves the terminal's echo off,** even after retry has ended. I saw it with `--timeout 1s python3 -c 'import getpass; getpass.getpass()'`.
- **A caller's `trap '' PIPE` doesn't reach the command,** and nor does an ignored SIGXFSZ. The other ignored signals that I tried stayed ignored.
