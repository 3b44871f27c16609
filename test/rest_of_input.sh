#!/bin/bash
# The piped input of a process that a successful attempt leaves running.
set -eu
. "$(dirname "$0")/helpers.sh"

seq 200000 | "$PROGRAM" run -p policy sh -c 'exec 3<&0; wc -l <&3 &' 2> err | cat > out
expect_file out 200000

# It includes what an earlier attempt has read.
cat > deploy <<'END'
if [ ! -e first ]; then cat > first; exit 1; fi
exec 3<&0
(sleep 2; cmp -s - first && echo whole || echo cut) <&3 &
END
seq 200000 | "$PROGRAM" run -p policy sh deploy 2> err | cat > out
expect_file out whole

# A server that never reads an endless input isn't waited for.
expect_exit 0 "$PROGRAM" run -p policy --grace 30s sh -c \
  'exec 3<&0; sleep 20 <&3 & echo $! > server' < <(yes)
kill "$(cat server)" || fail "the server wasn't running"
