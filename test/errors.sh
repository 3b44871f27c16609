#!/bin/bash
# The command's error output, when there's a lot of it or its reader is slow.
set -eu
. "$(dirname "$0")/helpers.sh"

# A gigabyte with no line break, and the phrase at its very end.
printf 'class busy\n phrase "service unavailable"\n permanent\n' > once
"$PROGRAM" run -p once sh -c 'head -c 1G /dev/zero >&2; printf "service unavailable" >&2; exit 1' \
  2>&1 | tail -n 1 > err
expect_text err 'which is class busy'

# A gigabyte of spaces between a request's wording and its time.
"$PROGRAM" run -p policy -d 1h sh -c \
  '{ printf Retry-After:; head -c 1G /dev/zero | tr "\0" " "; echo 2 hours; } >&2; exit 1' \
  2>&1 | tail -c 200 > err
expect_text err 'a retry in 2h0m0s (as the command asked) would miss the deadline'

# A reader that's slower than the time to settle loses nothing, even through a helper.
{ seq 35000; echo service unavailable; } > expected
"$PROGRAM" run -p once bash -c 'cat expected > >(cat >&2); exit 1' 2>&1 | { sleep 2; cat > err; }
grep -v '^retry: ' err | cmp - expected
expect_text err 'which is class busy'

# A leftover's last words count, even if a stalled reader leaves them in the pipe until it has gone.
cat > parting <<'END'
sh -c 'trap "echo service unavailable >&2; touch said; exit" TERM; sleep 30 & touch trapped; wait' &
until [ -e trapped ]; do sleep 0.01; done
seq 100000 >&2 &
exit 1
END
"$PROGRAM" run -p once sh parting 2>&1 | { wait_for test -e said; sleep 0.5; cat > err; }
expect_text err 'which is class busy'

# A retry that's granted in time doesn't start late because the reader has held it up.
"$PROGRAM" run -p policy -d 2s sh -c 'echo ran >> starts; head -c 100000 /dev/zero >&2; exit 1' \
  2>&1 | { wait_for test -e starts; sleep 2.5; tail -c 200 > err; }
expect_file starts ran

# A reader that goes away doesn't stop the retries.
"$PROGRAM" run -p policy sh -c 'seq 100000 >&2; echo ran >> runs; exit 1' 2>&1 | true
expect_file runs "ran
ran"

# Output and errors can share one file.
"$PROGRAM" run -p policy sh -c 'echo out; echo error >&2; exit 1' > both 2>&1 || true
[ "$(cut -c 1-5 both | tr "\n" " ")" = "out error retry out error retry " ] || fail "$(cat both)"
