#!/bin/sh
# Holds real waits to --max-wait.
set -eu
. "$(dirname "$0")/helpers.sh"

cat > policy <<'END'
class denied
  phrase "access denied"
  permanent
class busy
  exit 75
  retries 2
  delay 10m
END

# A delay that was shortened is still waited out.
expect_exit 0 "$PROGRAM" run -p policy --max-wait 500ms --deadline 1m sh -c \
  'date +%s%N; [ -e tried ] || { touch tried; exit 75; }'
[ $(($(tail -n 1 out) - $(head -n 1 out))) -ge 500000000 ] || fail "the retry came early"
expect_text err 'retry 1 of 2 in 500ms (held to --max-wait)'

# Late error output has its whole time, so a permanent failure isn't retried.
expect_exit 75 "$PROGRAM" run -p policy --max-wait 10ms sh -c \
  'echo ran; (sleep 2; echo "access denied" >&2) & exit 75'
expect_file out ran
expect_text err "class denied: stopping, because it's permanent"
