#!/bin/bash
# Collecting the orphans that exit while the command runs.
set -eu
. "$(dirname "$0")/helpers.sh"

# An orphan that exits is reaped at once, or a script that waits for it would never end.
cat > poll <<'END'
(sleep 0.1 & echo $! > pid)
while kill -0 "$(cat pid)" 2> /dev/null; do sleep 0.01; done
END
expect_exit 0 timeout 20 "$PROGRAM" run -p policy sh poll

# Reaping orphans never takes the command's own exit code.
printf 'class any\n exit 7\n retries 200\n delay 0s\n' > eager
expect_exit 7 "$PROGRAM" run -p eager sh -c '(true &); (true &); exit 7'
expect_text err 'attempt 201 exited with 7'
