#!/bin/bash
# Cuts off real processes that run for too long.
set -eu
. "$(dirname "$0")/helpers.sh"

printf 'class undone\n phrase "rollback failed"\n permanent\n' > policy
printf 'class slow\n limit timeout\n retries 1\n delay 10ms\n' >> policy

# The next attempt gets all of the input.
cat > upload <<'END'
cat
if [ ! -e first ]; then touch first; exec sleep 20; fi
echo done
END
expect_exit 0 "$PROGRAM" run -p policy --timeout 1s sh upload < <(printf 'a\nb\n')
expect_file out "$(printf 'a\nb\na\nb\ndone')"
expect_text err 'attempt 1 timed out after 1s'

# Nothing sees an input end that hasn't, even if it outlives the command.
expect_exit 124 "$PROGRAM" run -p policy --timeout 1s --grace 500ms bash -c \
  '(trap "" TERM; cat; echo deployed) <&0 & wait' < <(echo half; exec sleep 10 2> /dev/null)
expect_file out "half
half"

# A command that catches SIGTERM and exits with 0 hasn't succeeded.
printf 'class ended\n exit 1-255\n signal TERM KILL\n retries 2\n delay 10ms\n' > ended
cat > polite <<'END'
trap 'echo cleaned; exit 0' TERM
echo ran
while :; do sleep 0.1; done
END
expect_exit 124 "$PROGRAM" run -p ended --timeout 1s sh polite
expect_file out "ran
cleaned"
expect_text err 'matches no class'

# What ignores SIGTERM is killed before the next attempt, even in a session of its own.
cat > stubborn <<'END'
if [ -e pids ]; then
  for pid in $(cat pids); do kill -0 $pid 2>/dev/null && echo alive || echo gone; done
  exit 0
fi
trap '' TERM
setsid sleep 20 &
echo $$ $! > pids
wait
END
expect_exit 0 "$PROGRAM" run -p policy --timeout 1s --grace 1s sh stubborn
expect_file out "gone
gone"
expect_text err 'attempt 2 succeeded'

# SIGTERM reaches a child whose parent waits for it, an orphan and a suspended command.
cat > tool <<'END'
trap 'echo "$1"; exit' TERM
while :; do sleep 0.05; done
END
expect_exit 124 "$PROGRAM" run -p ended --timeout 1s --grace 20s sh -c \
  'trap : TERM; (setsid sh tool orphan &); sh tool child & kill -STOP $$; wait; wait'
[ "$(sort out | xargs)" = "child orphan" ] || fail "not all got SIGTERM: $(cat out)"

# A reader that's stalled holds up neither SIGTERM nor the last words, which decide the class.
cat > noisy <<'END'
trap 'echo rollback failed >&2; touch said; exit' TERM
yes | tee /dev/stderr & wait
END
"$PROGRAM" run -p policy --timeout 1s --grace 30s sh noisy 2>&1 |
  { wait_for test -e said; tail -n 1 > err; }
expect_text err 'timed out after 1s and said "rollback failed"'

# Nor does a flood hold up the cut.
code=0
timeout -s KILL 20 "$PROGRAM" run -p ended --timeout 500ms sh -c 'yes >&2' 2> /dev/null || code=$?
[ $code = 124 ] || fail "a flood gave exit code $code"

# Neither the wait for late error output nor what a success leaves running is limited.
expect_exit 3 "$PROGRAM" run -p policy --timeout 1s sh -c \
  '(sleep 2; echo rollback failed >&2) & exit 3'
expect_text err 'exited with 3 and said "rollback failed"'
expect_exit 0 "$PROGRAM" run -p policy --timeout 1s sh -c '(sleep 2; touch served) &'
wait_for test -e served
