#!/bin/bash
# Cuts off real processes that go silent, and passes their standard output on.
set -eu
. "$(dirname "$0")/helpers.sh"

printf 'class %s\n limit %s\n retries 1\n delay 10ms\n' quiet silence slow timeout > hangs
{ printf 'class half-done\n phrase "rollback failed"\n permanent\n'; cat hangs; } > policy
printf 'class any\n permanent\n' > once

# A byte on either stream ends a silence.
cat > progress <<'END'
for i in 1 2 3 4 5; do printf $i; sleep 0.4; done
for i in 1 2 3 4 5; do printf . >&2; sleep 0.4; done
echo ' done'
END
expect_exit 0 "$PROGRAM" run -p hangs --silence 1500ms sh progress
expect_file out '12345 done'

# Each limit has its own class, and so its own allowance.
cat > mixed <<'END'
echo >> attempts
n=$(wc -l < attempts)
echo $n
while [ $n = 2 ]; do printf . >&2; sleep 0.2; done
exec sleep 20
END
expect_exit 124 "$PROGRAM" run -p hangs --timeout 2s --silence 1s sh mixed
expect_file out "$(seq 3)"
expect_text err 'attempt 2 timed out after 2s'
expect_text err 'attempt 3 was silent for 1s'

# Last words on both streams are passed on, and those on the error output count.
cat > parting <<'END'
trap 'seq 50000; printf "rollback " >&2; sleep 0.3; echo failed >&2; exit 1' TERM
while :; do sleep 0.1; done
END
expect_exit 124 "$PROGRAM" run -p policy --silence 1s sh parting
seq 50000 | cmp - out
expect_text err permanent

# Standard output isn't searched, and is only a pipe under --silence.
expect_exit 3 "$PROGRAM" run -p policy --silence 1m sh -c 'echo rollback failed; exit 3'
expect_text err 'matches no class'
expect_exit 0 "$PROGRAM" run -p policy --timeout 1m test -f /dev/stdout

# A stalled reader of either stream isn't silence, but what follows the stall is.
for stream in 1 2; do
  "$PROGRAM" run -p once --silence 1s sh -c "seq 200000 >&$stream; echo end; exec sleep 20" 2>&1 |
    { sleep 2.5; cat > err; }
  expect_text err end
  expect_text err 'was silent for 1s'
done

# It does count toward the timeout, and doesn't hold up the cut.
"$PROGRAM" run -p once --silence 500ms --timeout 2s sh -c 'trap "touch cut" TERM; yes & wait' 2> err |
  wait_for test -e cut
expect_text err 'timed out after 2s'

# What the command wrote while retry itself was suspended isn't silence either.
for stream in 1 2; do
  expect_exit 0 "$PROGRAM" run -p once --silence 1s sh -c \
    "sleep 0.2; kill -STOP \$PPID; sleep 1.2; echo >&$stream; kill -CONT \$PPID; sleep 0.3"
done

# A slow reader gets every attempt's output, whole and in order.
"$PROGRAM" run -p hangs --silence 1m --timeout 1s sh -c 'seq 22000; exec sleep 20' 2> err |
  { sleep 2; cat > out; }
{ seq 22000; seq 22000; } | cmp - out

# A gigabyte passes through, and a file is shared with whoever writes to it next.
[ "$("$PROGRAM" run -p once --silence 1m head -c 1G /dev/zero | wc -c)" = 1073741824 ]
{ echo 1; "$PROGRAM" run -p once --silence 1m echo 2; echo 3; } > out
expect_file out "$(seq 3)"

# The command meets a broken pipe, whether the reader goes before it starts, writes or ends.
{ sleep 0.3; "$PROGRAM" run -p once --silence 1m echo lost 2> err; } | true
expect_text err SIGPIPE
"$PROGRAM" run -p once --silence 1m sh -c 'sleep 1; echo lost' 2> err | sleep 0.2
expect_text err SIGPIPE
"$PROGRAM" run -p once --silence 1m yes 2> err | head -n 1 > out
expect_text err SIGPIPE

# Output that's lost to a full disk isn't taken for a success. A reader that has gone is no loss.
expect_exit 125 sh -c '"$PROGRAM" run -p once --silence 1m echo backup > /dev/full'
expect_text err "can't write standard output: the disk is full"
expect_exit 141 sh -c '"$PROGRAM" run -p once --silence 1m yes > /dev/full'
expect_exit 0 bash -o pipefail -c '"$PROGRAM" run -p once --silence 1m seq 18000 | sleep 1'
