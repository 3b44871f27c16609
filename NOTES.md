# Notes

## Rules that must always hold
1. The first class that matches my command's failure decides what happens, however its error output was split across reads.
2. A permanent failure is never retried.
3. No class is retried more often than its allowance.
4. No attempt starts while the previous one is alive.
5. No attempt starts after my deadline.
6. A retry never comes sooner than the command asked, or than its class's delay as `--max-wait` leaves it. A stalled reader never shortens that wait, and delays the retry only until it has caught up.
7. I'm warned about a class exactly when earlier ones leave it no failure to decide.
8. A wait in a form that README.md gives is read as written, wherever the output is split across reads. So an offset straight after `UTC` or `GMT` is never dropped, and a number that's joined to more in one of the ways that README.md lists is never taken for seconds.
9. Error output that arrives within the grace after my command fails is passed on, and counts toward its class and its requested wait, unless I ask retry to stop.
10. What a successful attempt leaves running never sees my piped input end early without a warning.
11. An attempt is cut off only when it has reached one of my limits, and one that reaches a limit is always cut off.
12. An attempt that was cut off is never reported as a success, or classed by the exit code or signal that it then ended with.
13. With `--max-wait`, retry never waits longer than that before a retry.
14. A command whose arguments name an inherited pipe that's open for reading, as `/dev/fd/N` or `/proc/self/fd/N` with N above 2, is never run twice.
15. SIGUSR1, USR2, ALRM, VTALRM, PROF, XCPU, IO, PWR and the real-time signals never make retry cut off an attempt, lose its output or end the run.

## Other rules
- The deadline doesn't stop an attempt that's running, since a deployment that's cut off halfway can do more harm than a late one.
- `--timeout` and `--silence` do stop one. They start afresh with each attempt, end when the command itself does, and still apply after a request to stop. The one that's reached first counts, or the timeout in a tie.
- It isn't silence while any of the attempt's output, of either kind, is waiting in retry for my reader. That time does count toward the timeout.
- The limits count time in which the command is suspended, as by Ctrl-Z, but not time in which the machine is. A command that has ended by the time that retry sees a limit isn't cut off.
- A cut-off attempt gets no more piped input, and doesn't see it end. A request to stop still reaches its command. Its wait for late error output runs from the cut, so a filter of its own gets SIGTERM with the rest.
- An attempt is alive while something that it started is. What a failed attempt leaves running is stopped. What a successful one leaves running, such as a server, is left alone.
- A command requests a wait by writing `Retry-After:` and a time to its error output. A policy can add other wordings.
- Rule 8 covers no other joined number. So `06-Jan-2027` is ignored, while `06-Okt-2027`, `6th-Jan-2027` and `2027-Q1` are seconds, as is the 30 of `at 14:30` with `wait-after "at 14"`.
- A length is only read in the forms that README.md gives. A zone in brackets isn't read, even if it has an offset, so rule 8 doesn't cover it. A timestamp that has its own offset is read by that one, even if a zone's name like `UTC-8` follows.
- A requested wait is never shortened. If it would reach the deadline or is longer than `--max-wait`, retry stops at once, with the attempt's exit code. If both are so, it names the deadline.
- With `--max-wait`, a class's delay is the policy's or that time, whichever is shorter. That's what is set against the deadline.
- A delay that was shortened is explained as `(held to --max-wait)`, unless the command asked for that wait. One that just equals `--max-wait` wasn't shortened.
- The wait for late error output, the grace, and time in which my reader still holds output up once the wait is over are no part of rule 13's wait, and aren't shortened.
- A failure that no class matches isn't retried. A last class with no conditions catches everything.
- A class needs one of its exit codes, signals or limits, if it lists any, and one of its phrases, if it lists any.
- If standard input is a pipe, a retry reads the same bytes again, since one that got only the unread rest could succeed at half a job. So retry reads the pipe even if the command wouldn't have.
- For rule 14, N is all the digits that follow, a named pipe is a pipe and a socket isn't, and it doesn't matter whether the attempt read any of it. Any other reason to stop is given in its place. If the system won't say whether such a descriptor is a pipe, nothing is run and the exit code is 125.
- What a failed attempt leaves running never sees a piped input end early. It waits for more until it's stopped. If it can't be killed, it's given the rest, as after a success.
- The process that feeds input after a success has a session of its own, so the terminal's signals miss it. It only keeps standard error open if the input is a socket, which may still fail. If it's killed, the input ends early with no warning.
- A failed attempt's standard output is passed on too. Without `--silence` it isn't read at all. The command's standard error is a pipe, even on a terminal.
- With `--silence`, a retry and retry's own end wait until my reader has taken the standard output so far. A request to stop ends that wait, and a process stays behind to write the rest.
- If standard output can't be written under `--silence`, as on a full disk, the command meets a broken pipe, retry says so, and a run that would have exited with 0 exits with 125.
- An attempt that exits with 0 and wasn't cut off has succeeded, whatever it wrote, and even after a request to stop. Nothing is printed if the first one succeeds.
- A command that can't be started isn't retried, and no class applies.
- Of several requested waits, the longest counts. A length runs from the decision, which follows the attempt's late error output and its leftovers' end. It may exceed `max-delay` and doesn't change later delays. A request never earns a retry that the class doesn't allow.
- The deadline runs from the program's start, and counts time that the machine is suspended. If it passes before the first attempt, the exit code is 125.
- What leftovers write while they're being stopped counts toward the class too. If they keep the error output open after a success, it's read for up to a second, and then a `cat` stays behind to copy it.
- If a request to stop cuts the wait for late error output short, leftovers still get their whole grace after SIGTERM.
- Leftovers all get SIGTERM together, whatever their depth, and then SIGCONT in case they're suspended. A helper that one starts afterward only gets it if its parent ends first.
- A failed attempt's leftovers are stopped even if no retry follows. Children that this process already had, such as the tee in `2> >(tee log)`, are spared, but orphans of theirs can't be told from the command's, and may be stopped. Work that the command hands to a daemon isn't followed.
- After a request to stop, the command gets as long as it needs, within my limits. Unless it succeeds, retry then ends by that signal. Either way, a stalled reader of standard error gets 5 more seconds, and loses the rest. If retry is killed with SIGKILL, so is the command, but not its children, and any of them may first see a piped input end early.
- While retry is in a terminal's foreground, SIGINT and SIGQUIT are taken to come from the keyboard, which has signaled the command too, so they aren't sent again, and `kill -INT` only ends the retries. If the command has moved to a process group of its own, as `timeout` does, they're sent to that group.
- Rule 15's signals are SIGRTMIN to SIGRTMAX and the eight that it names. They reach the command while it's being cut off too, but never what it started or left running. They do nothing from when `run` has read its options until the first attempt, or after the last, and don't end a feeder. Several of one kind that come together may be passed on as one, and a value that's sent with one isn't.
- A file on standard input is given to each attempt from the caller's position, which doesn't move. If a pipe or a socket there fails, the attempt is stopped and the exit code is 125.
- If standard error is closed or its disk is full, messages are dropped and the retries go on.
- The command gets retry's environment, apart from variables whose names begin with STET_.
- It needs /proc to find leftovers, and exits with 125 without it.
