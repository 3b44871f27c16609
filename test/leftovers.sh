#!/bin/bash
# What happens to real processes that outlive the command.
set -eu
. "$(dirname "$0")/helpers.sh"

# The first attempt leaves a daemon that has its own session, ignores SIGTERM and has a child. They
# hold a lock, so the second attempt can only take it if they're gone.
cat > stubborn <<'END'
exec 9> lock
flock -n 9 || exit 2
if [ -e ready ]; then exit 0; fi
setsid sh -c 'trap "" TERM; sleep 30 & touch ready; wait' &
until [ -e ready ]; do sleep 0.01; done
exit 1
END
expect_exit 0 "$PROGRAM" run -p policy --grace 200ms sh stubborn
expect_text err 'stopping what the failed attempt left running'
expect_text err 'attempt 2 succeeded'

# One that obeys SIGTERM gets to clean up, and its last words are passed on.
cat > polite <<'END'
sh -c 'trap "echo cleaned up >&2; exit" TERM; sleep 30 & touch trapped; wait' &
until [ -e trapped ]; do sleep 0.01; done
exit 2
END
expect_exit 2 "$PROGRAM" run -p policy sh polite
expect_text err 'cleaned up'

# So does one whose parent, a script with a trap, waits for it to end.
cat > tool <<'END'
trap 'sleep 0.2; echo unlocked; exit' TERM
touch locked
while :; do sleep 0.05; done
END
cat > nested <<'END'
sh -c 'trap : TERM; sh tool' &
until [ -e locked ]; do sleep 0.01; done
exit 2
END
expect_exit 2 "$PROGRAM" run -p policy sh nested
expect_file out unlocked

# A script isn't let go on to its next command by the end of the one that it was running.
expect_exit 2 "$PROGRAM" run -p policy sh -c '( (sleep 30; echo on); echo on) & exit 2'
expect_file out ""

# One that floods the error output doesn't hold up the end.
code=0
timeout 20 "$PROGRAM" run -p policy sh -c 'yes >&2 & exit 2' 2> /dev/null || code=$?
[ $code = 2 ] || fail "a flood gave exit code $code"

# A server that a successful attempt started lives on, and can still write errors.
cat > server <<'END'
for _ in $(seq 400); do [ -e go ] || sleep 0.05; done
echo still here >&2
END
expect_exit 0 "$PROGRAM" run -p policy sh -c 'sh server &'
touch go
wait_for grep -q 'still here' err

# That's so even if PATH has only the deployment's own tools.
rm go
expect_exit 0 env PATH=/absent "$PROGRAM" run -p policy /bin/sh -c 'PATH=$1; sh server &' - "$PATH"
touch go
wait_for grep -q 'still here' err

# A child that the program inherited from the shell, here its own logger, isn't a leftover.
"$PROGRAM" run -p policy sh -c 'exit 1' 2> >(cat > err) || true
wait_for grep -q 'attempt 2 exited with 1' err

# Nor are that child's own children, when there are leftovers to stop.
"$PROGRAM" run -p policy sh -c 'sleep 30 & exit 2' 2> >(cat | cat > err) || true
wait_for grep -q 'attempt 1 exited with 2' err

# An orphan that exits is reaped at once, or a script that waits for it would never end.
cat > poll <<'END'
(sleep 0.1 & echo $! > pid)
while kill -0 "$(cat pid)" 2> /dev/null; do sleep 0.01; done
END
expect_exit 0 timeout 20 "$PROGRAM" run -p policy sh poll

# Reaping orphans never takes the command's own exit code.
printf 'class any\n exit 7\n retries 200\n delay 0s\n' > eager
expect_exit 7 "$PROGRAM" run -p eager sh -c '(true &); (true &); exit 7'
expect_text err 'attempt 201 exited with 7'
