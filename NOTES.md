# Notes

## Rules that must always hold
1. The first class that matches my command's failure decides what happens, however its error output was split across reads.
2. A permanent failure is never retried.
3. No class is retried more often than its allowance.
4. No attempt starts while the previous one is alive.
5. No attempt starts after my deadline.
6. A retry never comes sooner than the command asked, or than its class's delay as `--max-wait` leaves it. A stalled reader never shortens that wait, and delays the retry only until it has caught up.
7. I'm warned about a class exactly when earlier ones leave it no failure to decide.
8. A wait in a form that README.md gives is read as written, wherever the output is split across reads. An offset straight after a time's `UTC` or `GMT` is never dropped, and a number that's joined to more in one of the ways that README.md lists is never taken for seconds.
9. Error output that arrives within the grace after my command fails is passed on, and counts toward its class and its requested wait, unless I ask retry to stop.
10. What a successful attempt leaves running never sees my piped input end early without a warning.
11. An attempt is cut off only when it has reached one of my limits, and one that reaches a limit is always cut off.
12. An attempt that was cut off is never reported as a success, or classed by the exit code or signal that it then ended with.
13. With `--max-wait`, retry never waits longer than that before a retry.
14. A command whose arguments name an inherited pipe that's open for reading, as `/dev/fd/N` or `/proc/self/fd/N` with N above 2, is never run twice.
15. SIGUSR1, USR2, ALRM, VTALRM, PROF, XCPU, IO, PWR and the real-time signals never make retry cut off an attempt, lose its output or end the run.

## Other rules
### Attempts and classes
- An attempt is alive while something that it started is. Work that it hands to a daemon isn't followed.
- An attempt that exits with 0 and wasn't cut off has succeeded, whatever it wrote, and even after a request to stop. Nothing is printed if the first one succeeds.
- A command that can't be started isn't retried, and no class applies.
- The signals that can't kill, and that a policy may not list, are STOP, TSTP, TTIN, TTOU, CONT, CHLD, URG and WINCH. For rule 7, every other signal, every exit code from 1 to 255 and both limits are possible failures, whatever options are given.
- The command gets retry's environment, apart from variables whose names begin with STET_.
- retry needs /proc to find leftovers, and exits with 125 without it.

### Waits and the deadline
- The deadline runs from the program's start, and counts time that the machine is suspended. If it passes before the first attempt, the exit code is 125.
- A wait runs from its decision, which follows the attempt's late error output and its leftovers' end. Those, and time in which my reader still holds output up once the wait is over, are no part of rule 13's wait.
- A growing delay is rounded up to a microsecond. The default `max-delay` is a billion seconds.
- A requested wait may exceed `max-delay` and doesn't change later delays. It never earns a retry that the class doesn't allow. If it would both reach the deadline and exceed `--max-wait`, retry names the deadline.
- A delay that `--max-wait` shortened, even a class's first, is set against the deadline as shortened. It's explained as `(held to --max-wait)`, unless the command asked for that wait. One that just equals `--max-wait` wasn't shortened.

### Reading a time
- A time begins where the wording ends, so with `wait-after "at 14"`, `at 14:30` is 30 seconds. Its 128 bytes are counted from its first digit or letter, and include a sign after its `UTC`.
- Only spaces may come between a number and its unit. `1e3` is 1 second, and the first number of `6 Jan 2027`, `06-Okt-2027`, `6th-Jan-2027`, `2027-Q1` or `500µsec` is seconds.
- Letters run on into a longer word if straight after them comes a letter of any alphabet (in UTF-8), `_`, `=`, `-` and a letter, or a digit that begins no further part of the length. So `30 m5.large` and `30s, 7d41c8c` are 30s, but `1 hour, 2m30s` and `5 minutes…` are read whole.
- A length ends before any later number that has no unit, so `1m30` is a minute and `30s, 2 tries left` is 30s. But `5 minutes, 2 days left` is over two days.
- A date is read whatever punctuation follows it. A timestamp that has its own offset is read by that one, even if a zone's name like `UTC-8` follows.
- A `+` or `-` and a digit, straight after `UTC` or `GMT`, begin an offset. Unless it's in a form that README.md gives, the time is ignored.
- The HTTP date that has no `GMT` is ignored if a word, a number or an offset comes next, since that may be another zone. `UTC` or `GMT` with an offset is the exception.

### Limits
- `--timeout` and `--silence` start afresh with each attempt, end when the command itself does, and still apply after a request to stop. In a tie, the timeout counts. A command that has ended by the time that retry sees a limit isn't cut off.
- The limits count time in which the command is suspended, as by Ctrl-Z, but not time in which the machine is.
- It isn't silence while any of the attempt's output, of either kind, is waiting in retry for my reader. That time does count toward the timeout. A stalled reader doesn't delay the cut, unless it's a paused terminal that belongs to another user.
- retry says when it cuts an attempt off. The attempt gets no more piped input, and a request to stop still reaches its command. Its wait for late error output runs from the cut, so a filter of its own gets SIGTERM with the rest.

### Leftovers and late error output
- A failed attempt's leftovers are stopped even if no retry follows. They all get SIGTERM together, whatever their depth, and then SIGCONT in case they're suspended. A helper that one starts afterward only gets it if its parent ends first. One that's still there 5s after SIGKILL can't be killed.
- What an attempt writes while it or its leftovers are being stopped counts toward its class and its requested wait.
- A silent process that keeps the error output open costs the whole wait for late output. retry reads at most 4 MiB ahead of my reader, so a stalled reader can use that time up. At its end, the pipe is read until it's empty or has given another megabyte.
- A request to stop cuts that wait to its first second, but leftovers still get their whole grace after SIGTERM.
- If leftovers keep the error output open after a success, it's read for up to a second, and then a `cat` stays behind to copy it.

### Signals
- After a request to stop, the command gets as long as it needs, within my limits. Unless it succeeds, retry then ends by that signal. Either way, a stalled reader of standard error gets 5 more seconds, and loses the rest.
- If retry is killed with SIGKILL, so is the command, but not its children, and any of them may first see a piped input end early.
- While retry is in a terminal's foreground, it sends SIGINT and SIGQUIT on only if the command has moved to a process group of its own, as `timeout` does, and then to that group.
- Rule 15's real-time signals are SIGRTMIN to SIGRTMAX. That rule's signals reach the command while it's being cut off too, but never what it started or left running, and a command that dies of one is classed as usual. Once `run` has read its options, they do nothing while no command runs, and they don't end a feeder. Several of one kind that come together may be passed on as one, and a value that's sent with one isn't.

### Input
- A file on standard input is given to each attempt from the caller's position, which doesn't move. If a pipe or a socket there fails, the attempt is stopped and the exit code is 125.
- What a failed attempt leaves running never sees a piped input end early. It waits for more until it's stopped. If it can't be killed, it's given the rest, as after a success.
- The rest of the input after a success includes what earlier attempts read. retry only waits to give the feeder what it has in memory, which takes about a second for each gigabyte. If it can't, the exit code is still 0.
- That feeder stays until the input ends or nothing holds it any more. It has a session of its own, so the terminal's signals miss it. It only keeps standard error open if the input is a socket, which may still fail. If it's killed, the input ends early with no warning.
- For rule 14, the path may be anywhere in an argument, N is all the digits that follow, a named pipe is a pipe and a socket isn't, and it doesn't matter whether the attempt read any of it. retry names the first such path, unless it has another reason to stop. If the system won't say whether such a descriptor is a pipe, nothing is run and the exit code is 125.

### Output
- A failed attempt's standard output is passed on too. The command's standard error is a pipe, even on a terminal.
- With `--silence`, a retry and retry's own end wait until my reader has taken the standard output so far. A request to stop ends that wait. A feeder writes the rest, and whatever a success's leftovers write later.
- With `--silence`, the command meets a broken pipe if my reader closes standard output. So it does if that can't be written, as on a full disk. retry then says so, and a run that would have exited with 0 exits with 125.
- If standard error is closed or its disk is full, messages are dropped and the retries go on.
