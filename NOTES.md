# Notes

## Open questions about the spec
- **Does the deadline stop an attempt that's running?** The spec only says that none starts after it. A deployment that's cut off halfway can do more harm than a late one, so a running attempt is left to finish.
- **Is an attempt alive while something that it started is?** Taken as yes. What a failed attempt leaves running is stopped. What a successful one leaves running, such as a server, is left alone.
- **How does a command request a wait?** Taken as writing `Retry-After:` and a time to its error output. A policy can add other wordings.
- **What about a failure that no class matches?** It isn't retried. A last class with no conditions catches everything.
- **Does a class need all of its conditions?** It needs one of its exit codes or signals, if it lists any, and one of its phrases, if it lists any.

## Rules that must always hold
1. The first class that matches my command's failure decides what happens, however its error output was split across reads.
2. A permanent failure is never retried.
3. No class is retried more often than its allowance.
4. No attempt starts while the previous one is alive.
5. No attempt starts after my deadline.
6. A retry never comes sooner than the command asked, or than its class's delay.
7. I'm warned about a class exactly when earlier ones leave it no failure to decide.

## Other rules
